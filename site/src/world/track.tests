import shading { vec2 }

const whole_beach = Camera2d { top_left: vec2(0, 0), size: vec2(shore.width, shore.height) }

test "a track starts at its shell, and its crabs face the front" {
  track = Track.plan(vec2(2400, 1200), 700, [], whole_beach)
  expect (track.spot(0).at - vec2(2400, 1200)).length() < 0.01
  (ahead, behind) = (track.spot(100), track.spot(110))
  expect (behind.at + behind.facing * 10 - ahead.at).length() < 0.5
}

test "a track keeps to the sand, from a corner, the water's edge or a rock" {
  start = shore.nearest_sand(
    each(vec2(0, 0), vec2(4800, 2900), vec2(2400, 0), vec2(2350, 1940)),
    shore.shell_room,
  )
  expect Track.plan(start, 800, [], whole_beach).samples().all(at => shore.is_on_sand(at))
}

test "a second track keeps clear of the first" {
  first = Track.plan(vec2(2400, 1200), 700, [], whole_beach)
  beside = first.spot(300)
  second = Track.plan(beside.at + beside.facing.perpendicular() * 130, 700, [first], whole_beach)
  for at in second.samples() {
    expect first.samples().all(other => (other - at).length() > 100)
  }
}
