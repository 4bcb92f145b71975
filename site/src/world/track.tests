import shading { vec2 }
import ./gathering { longest_line }
import ./helpers { whole_beach }

fn planned(start: Vec2, taken: [Plot]) -> Track {
  Track.plan(start, longest_line(54), taken, whole_beach) else panic("there's room for a line")
}

test "a track starts at its shell, and its crabs face the front" {
  track = planned(vec2(2400, 1200), [])
  expect (track.spot(0).at - vec2(2400, 1200)).length() < 0.01
  (ahead, behind) = (track.spot(100), track.spot(110))
  expect (behind.at + behind.facing * 10 - ahead.at).length() < 0.5
}

test "a track keeps to the sand, from a corner, the water's edge or a rock" {
  start = shore.nearest_sand(
    each(vec2(0, 0), vec2(4800, 2900), vec2(2400, 0), vec2(2350, 1940)),
    shore.shell_room,
  )
  expect planned(start, []).samples().all(at => shore.is_on_sand(at))
}

test "a second track keeps clear of the first" {
  first = planned(vec2(2400, 1200), [])
  beside = first.spot(300)
  second = planned(beside.at + beside.facing.perpendicular() * 130, first.plots())
  for at in second.samples() {
    expect first.samples().all(other => (other - at).length() > 100)
  }
}

test "no track starts on another line's sand, or where other lines hem it in" {
  start = vec2(2400, 1200)
  ring = List.filled_by(13, k => Plot { at: start + direction(F32(k) / 2) * 200, radius: 50 })
  expect Track.plan(start, longest_line(54), ring, whole_beach) is none
  expect Track.plan(start, longest_line(20), ring, whole_beach) is not none
  expect Track.plan(start, longest_line(20), [Plot { at: start, radius: 5 }], whole_beach) is none
}
