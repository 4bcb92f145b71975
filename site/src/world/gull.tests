import ./crowd { Crowd }
import ./helpers { drop_among }

const view = Camera2d { top_left: vec2(3000, 1500), size: vec2(1000, 700) }

fn fly_for(seconds: Int, edit gull: Gull, edit beach: Beach) {
  for _ in 0..seconds * 10 {
    gull.step(edit beach, view, 0.1)
    beach.advance(0.1)
  }
}

test "a gull brings one shell to a quiet beach, in view, and flies off" {
  var gull = Gull(each(1, 2, 3)), beach = Beach(Crowd.scattered(0, 1))
  fly_for(15, edit gull, edit beach)
  expect beach.gifts_given == 0

  fly_for(10, edit gull, edit beach)
  expect beach.gifts_given == 1 and gull.flight is none
  expect beach.gifts[0].giver == :gull
  at = beach.gifts[0].origin
  expect 3000 < at.x < 4000 and 1500 < at.y < 2200
}

test "no gull comes while there's an empty shell" {
  var gull = Gull(1), beach = drop_among([], 40)
  fly_for(60, edit gull, edit beach)
  expect beach.gifts_given == 1
}

test "no gull comes to a full beach" {
  var gull = Gull(1), beach = Beach(Crowd.scattered(3000, 1))
  fly_for(25, edit gull, edit beach)
  expect beach.gifts_given == 0
}
