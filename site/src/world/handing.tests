// Handing a shell to an adopted crab, which is what Give does.
import ../rules/colony { CrabId }
import ../rules/fit { Millimeters }
import ./beach { Beach, Refusal, use_up_sand }
import ./gift { Label }
import ./helpers { are_alike, drop_among, first_line, homes_of, open_sand, whole_beach }
import ./pet { Move, lone_pet, story_of }

test "a crab that's handed a shell leaves its line, and its move is a new gift's first" {
  var beach = drop_among([15, 25, 10], 60)
  beach.advance(8)
  expect beach.adopt(0) and first_line(beach) == [1, 0, 2]
  (stood_at, old_home) = (beach.crowd.walkers[0].at, beach.crowd.colony.crabs[0].home)
  left_at = beach.hand_over(0, 20, whole_beach)
  expect homes_of(beach) == [20, 25, 10] and first_line(beach) == [1, 2]
  expect (beach.gifts_given, beach.moves, beach.longest_chain) == (2, 1, 1)

  (gift, gathering) = (copy beach.gifts[1], copy beach.gatherings[1])
  label = Label { id: gathering.vacancy, size: 20, dye: :blue, giver: :player }
  expect gift.label() == label and story_of(beach, 0) == [Move { from: 15, to: 20, gift: label }]
  expect gift.origin == stood_at and gift.knots.map(knot => knot.at) == [stood_at]
  expect gathering.shell(beach.crowd) == old_home and gathering.spot().at == left_at
  expect 30 < (left_at - stood_at).length() < 200

  // It trails a strand as it shows off.
  beach.advance(5)
  walker = beach.crowd.walkers[0]
  expect walker.errand is :parading(_) and (walker.at - stood_at).length() > 50
  expect beach.gifts[1].stitches.last()?.to == walker.at
}

test "a cramped crab is handed any shell that fits it better, and no other" {
  var beach = lone_pet(34, 30)
  size: Millimeters = each(1..=62)
  before = copy beach
  if 31 <= size <= 37 {
    _ = beach.hand_over(0, size, whole_beach)
    expect homes_of(beach) == [size]
  } else {
    why = if size > 37 { Refusal.too_large } else { :too_small }
    expect refusal(edit beach, 0, size) == why and are_alike(beach, before)
  }
}

fn refusal(edit beach: Beach, id: CrabId, size: Millimeters) -> Refusal? {
  _ = beach.hand_over(id, size, whole_beach) catch why { return why }
  none
}

test "nothing is handed to a crab that has just moved, or been let go" {
  var beach = lone_pet(34, 30)
  why = each(Refusal.not_cramped, :not_adopted)
  if why == :not_adopted { beach.let_go(0) } else { _ = beach.hand_over(0, 31, whole_beach) }
  before = copy beach
  expect refusal(edit beach, 0, 34) == why and are_alike(beach, before)
}

test "the old shell can be the sixteenth empty one, and a refusal leaves the crab in its line" {
  var beach = drop_among([15], 60)
  beach.advance(8)
  expect beach.adopt(0)
  empty = each(15, 16)
  for _ in 1..empty { expect beach.drop(20, open_sand, whole_beach) }
  before = copy beach
  if empty == 15 {
    expect refusal(edit beach, 0, 20) is none and beach.gatherings.size == 16
  } else {
    expect refusal(edit beach, 0, each(20, 60)) == :no_room and are_alike(beach, before)
    expect first_line(beach) == [0]
  }
}

test "no shell is handed over when there's no room for the old one's line" {
  var beach = drop_among([15], 60)
  expect beach.adopt(0)
  use_up_sand(edit beach)
  before = copy beach
  expect beach.hand_over(0, 20, whole_beach) fails Refusal.no_room
  expect are_alike(beach, before)
}

test "a crab that's handed a shell on its way to another doesn't go on, or hold up the rush" {
  var beach = drop_among([45, 19], 50)
  expect beach.adopt(1)
  beach.advance(0.9)
  expect beach.crowd.walkers[1].errand is :called and first_line(beach).is_empty()
  _ = beach.hand_over(1, 20, whole_beach)
  expect story_of(beach, 1).map(move => (move.from, move.to, move.gift.size)) == [(19, 20, 20)]

  // A straggler would be waited for until 24 seconds had passed.
  for _ in 0..40 {
    beach.advance(0.1)
    expect beach.crowd.walkers[1].errand is :parading(_) and not first_line(beach).has(1)
  }

  expect homes_of(beach) == [50, 20]
}

test "the old shell draws a line, whose moves are the same gift's" {
  // None of them wants the shell that's dropped.
  var beach = drop_among([35, 30, 25], 5)
  expect beach.adopt(0)
  _ = beach.hand_over(0, 40, whole_beach)
  beach.advance(15)
  expect homes_of(beach)[..3] == [40, 35, 30]
  expect beach.gifts[1].knots.size == 3 and beach.longest_chain == 3
}

test "the old shell has a full minute before it sinks" {
  var beach = lone_pet(34, 30)
  beach.advance(100)
  _ = beach.hand_over(0, 34, whole_beach)
  beach.advance(59.9)
  expect beach.gatherings[0].sunk() == 0
  beach.advance(0.2)
  expect beach.gatherings[0].sunk() > 0
}

test "a crab that's handed a shell while it's showing off another trails only the new strand" {
  var beach = lone_pet(34, 30)
  _ = beach.hand_over(0, 31, whole_beach)
  beach.advance(6)
  earlier = copy beach.gifts[0].stitches
  _ = beach.hand_over(0, 35, whole_beach)
  beach.advance(5)
  expect beach.gifts[0].stitches == earlier and beach.gifts[1].stitches.size > 5
}

test "a crab that's handed a shell gets one note, in that frame" {
  var beach = drop_among([15], 60)
  expect beach.adopt(0)
  _ = beach.hand_over(0, 20, whole_beach)
  beach.advance(each(0, 0.1))
  expect beach.take_movers() == [0]
  beach.advance(0.1)
  expect beach.take_movers().is_empty()
}
