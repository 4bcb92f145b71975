import shading { direction }
import test_tabs { wait }
import ./gesture { crowd_of }
import ./visit {
  canvas, card_says, fourth_in_line, gift_count, news, paused_phone, rest_finger, tap_at, totals,
}

// Which of these crabs a finger would shoo, and which a mouse would, if only the first is in line.
fn waiters_among(crabs: [(Int, F64)]) -> (CrabId?, CrabId?) {
  camera = Camera(375, 740)
  var crowd = crowd_of(crabs, camera)
  expect crowd.join(0, crowd.add_shell(62))
  place = camera.place_at(200, 400)
  (Targets.at(place, true, camera, crowd).to_shoo, Targets.at(place, false, camera, crowd).to_shoo)
}

test "a finger shoos the crab that it picks if that's in line, and otherwise the one a mouse would" {
  expect waiters_among([(13, 21.9)]) == (0, none)
  expect waiters_among([(13, 22.1)]) == (none, none)
  expect waiters_among([(13, 20), (13, -15)]) == (none, none)
  expect waiters_among([(57, 12), (9, -10)]) == (0, 0)
}

test "a finger's tap reaches as far as a hold to shoo a crab, and a click doesn't" with test_tabs {
  set_time_limit(8m)
  tab = paused_phone().tab
  expect rest_finger(tab, 265, 353, 600ms)[0].ends_with("number 11 in line. Tap to shoo it")
  tab.point_at(canvas, 265, 353)
  is_finger = each(true, false)
  if is_finger { tap_at(tab, 265, 353) } else { tab.click(canvas) }
  wait(100ms)
  expect gift_count(tab) == (if is_finger { "1" } else { "2" })
  expect news(tab).last() == (if is_finger { "10 in line" } else { "11 in line" })
}

test "a finger's tap drops a shell where a hold picks a crab that isn't in line" with test_tabs {
  set_time_limit(8m)
  tab = paused_phone().tab
  expect rest_finger(tab, 280, 520, 600ms) == ["13 mm crab in a shell of 10 mm: getting snug"]
  tap_at(tab, 280, 520)
  expect gift_count(tab) == "2" and news(tab).last() == "11 in line"
}

test "wherever a hold says to tap, a tap shoos that crab and drops nothing" with test_tabs {
  set_time_limit(8m)
  visit = paused_phone()
  (tab, beach) = (visit.tab, visit.twin.beach)
  var waiting = 11
  for miss in [21.0, 14, 7, 0] {
    for rank, place in beach.gatherings[0].places(beach.crowd) {
      middle = visit.pixel_of(beach.crowd.walkers[place.crab].at)
      Vec2 { x, y } = middle + direction(F32(rank) * 2.4) * F32(miss)
      [before] = rest_finger(tab, x, y, 600ms) else continue
      if not before.ends_with("Tap to shoo it") { continue }

      tap_at(tab, x, y)
      waiting -= 1
      expect (x, y, gift_count(tab)) == (x, y, "1")
      expect rest_finger(tab, x, y, 600ms) == ["{before.cut(':').0}: cramped, and house hunting"]
      if waiting == 0 { return }
      expect news(tab) == ["{waiting} in line"]
    }
  }

  panic("a tap on its middle shoos any crab that's left")
}

type Intent = shoo | adopt | drop

test "a finger's tap is for the crab that was there when it came down, though the line moves up"
    with test_tabs {
  set_time_limit(8m)
  var visit = paused_phone()
  (tab, intent) = (visit.tab, each(Intent.all))
  line = visit.twin.beach.gatherings[0].places(visit.twin.beach.crowd).map(place => place.crab)
  stood_at = line.map(id => visit.twin.beach.crowd.walkers[id].at)
  for at in stood_at[..3] { visit.click(at, 50) }
  wait(100ms)

  // The fourth crab walks away from the finger, or else up to it.
  var ahead = copy visit.twin
  for _ in 0..4 { ahead.advance(F32(0.1) * 3, visit.view()) }
  comes_to = ahead.beach.crowd.walkers[line[3]].at
  expect (visit.pixel_of(comes_to) - visit.pixel_of(stood_at[3])).length() > 30
  Vec2 { x, y } = visit.pixel_of(if intent == :drop { comes_to } else { stood_at[3] })

  if intent == :adopt { tab.press("a") }
  tab.finger_down(canvas, x, y)
  for key in ["f", "p"] { tab.press(key) }
  wait(400ms)
  tab.press("p")
  tab.finger_up()
  wait(100ms)
  expect gift_count(tab) == (if intent == :drop { "2" } else { "1" })
  if intent == :adopt {
    expect card_says(tab) == ["Pebble, 39 mm crab in a shell of 35 mm: number 2 in line"]
  } else {
    seen = visit.pixel_of(comes_to)
    state = if intent == :shoo { "cramped, and house hunting" } else { "number 2 in line" }
    expect rest_finger(tab, seen.x, seen.y, 600ms)[0]
      .starts_with("39 mm crab in a shell of 35 mm: {state}")
  }
}

test "a tap shoos the crab that it came down on, or does nothing if that has left its line"
    with test_tabs {
  set_time_limit(8m)
  var visit = paused_phone()
  (tab, has_left) = (visit.tab, each(true, false))
  visit.adopt(fourth_in_line)
  tab.finger_down(canvas, 187, 348)
  if has_left { tab.press_in("Give Medium", "enter") }
  wait(200ms)
  tab.finger_up()
  wait(100ms)
  expect news(tab).last() == "10 in line"
  if has_left {
    expect totals(tab) == ["2", "1", "1"]
    expect card_says(tab) == ["Pebble, 39 mm crab in a shell of 40 mm: comfortable"]
  } else {
    expect totals(tab) == ["1", "0", "0"] and tab.is_visible("Give Medium")
    expect card_says(tab)
      == ["Pebble, 39 mm crab in a shell of 35 mm: cramped, and house hunting", "Try Medium"]
  }
}
