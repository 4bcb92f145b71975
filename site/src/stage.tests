// What fingers do on the beach.
import shading { Vec2, direction }
import test_tabs { BrowserTab, css, wait }
import extra/gestures { Motion }
import ./visit {
  Visit, canvas, captions, card_says, every_panel, fourth_in_line, gift_count, is_dark, news,
  out_of_view, paused_phone, tap_at, totals,
}

with test_tabs

const shoo_fourth = "39 mm crab in a shell of 35 mm: number 4 in line. Tap to shoo it"

// Keeps a finger on a pixel and then lifts it. Returns what was captioned just before the lift.
fn rest_finger(tab: BrowserTab, x: F64, y: F64, time: Duration) -> List<Text> {
  tab.finger_down(canvas, x, y)
  wait(time)
  shown = captions(tab)
  tab.finger_up()
  expect captions(tab).is_empty()
  wait(200ms)
  shown
}

test "a hold captions a waiting crab, and only a short tap shoos it" {
  set_time_limit(8m)
  tab = paused_phone().tab
  expect rest_finger(tab, 147, 317, 1s) == [shoo_fourth]
  expect gift_count(tab) == "1" and news(tab) == ["11 in line"]

  expect rest_finger(tab, 147, 317, 100ms).is_empty()
  expect captions(tab).is_empty()
  expect gift_count(tab) == "1" and news(tab) == ["10 in line"]
}

test "a hold away from the line drops nothing, and a short tap there does" {
  set_time_limit(8m)
  tab = paused_phone().tab
  _ = rest_finger(tab, 280, 520, 1s)
  expect gift_count(tab) == "1"
  _ = rest_finger(tab, 280, 520, 100ms)
  expect gift_count(tab) == "2"
}

test "a finger taps exactly if it lifts within half a second of real time, at any speed" {
  set_time_limit(8m)
  tab = paused_phone().tab
  var gifts = 1

  // The beach is paused, then at its usual speed, and then in fast forward.
  for key in ["4", "p", "f"] {
    tab.press(key)
    for time in [0ms, 490ms, 510ms, 1200ms] {
      // This is in the sea, where there's never a crab to shoo.
      _ = rest_finger(tab, 187, 155, time)
      if time < 500ms { gifts += 1 }
      expect (key, time, gift_count(tab)) == (key, time, "{gifts}")
    }
  }
}

type Ending = lift | second_finger | finger_on_panel | interruption | lost_gpu | drag

test "however a hold ends, its caption goes, and nothing is shooed or dropped" {
  set_time_limit(8m)
  tab = paused_phone().tab
  for ending in Ending.all {
    // No real finger is quite still.
    tab.finger_down(canvas, 145, 316)
    tab.finger_move(canvas, 147, 317)
    wait(400ms)
    expect captions(tab).is_empty()
    wait(200ms)
    tab.finger_move(canvas, 146, 318)
    expect (ending, captions(tab)) == (ending, [shoo_fourth])

    match ending {
      :lift => tab.finger_up()
      :second_finger => tab.finger_down(canvas, 280, 520, finger: 2)
      :finger_on_panel => tab.finger_down(css(".ledger dl"), 20, 20, finger: 2)
      :interruption => tab.cancel_touch()
      :lost_gpu => {
        tab.lose_gpu(missing_for: 1s)
        tab.finger_up()
      }
      :drag => tab.finger_move(canvas, 247, 317)
    }

    expect (ending, captions(tab).size) == (ending, 0)
    wait(if ending == :lost_gpu { 3s } else { 700ms })
    expect (ending, captions(tab).size) == (ending, 0)
    if ending is :second_finger | :finger_on_panel { tab.finger_up(finger: 2) }
    if ending is :second_finger | :finger_on_panel | :drag { tab.finger_up() }
    wait(200ms)
    expect (ending, gift_count(tab), news(tab)) == (ending, "1", ["11 in line"])
  }
}

test "in fast forward, a slow tap drops a shell, and so does a mouse button that's held" {
  set_time_limit(8m)
  tab = Visit(width: 375, height: 740, has_touch: true).tab
  tab.tap("Fast forward")
  _ = rest_finger(tab, 280, 520, 300ms)
  expect gift_count(tab) == "2"

  tab.point_at(canvas, 320, 250)
  tab.pointer_down()
  wait(2s)
  tab.pointer_up()
  wait(200ms)
  expect gift_count(tab) == "3"
}

test "a hold's caption keeps up with a crab that walks off, until the finger drags the view" {
  set_time_limit(8m)
  var visit = Visit(width: 375, height: 740, has_touch: true)

  // The twin goes ahead, to see where a large crab will be when the hold begins.
  for _ in 0..5 { visit.twin.advance(0.1, visit.view()) }
  walkers = copy visit.twin.beach.crowd.walkers
  near = visit.camera.place_at(140, 480)
  id = walkers.find_last_where(
    walker => walker.errand is :strolling and (walker.at - near).length() < 200
  ) else panic("crabs stroll there")
  finger = walkers[id].at
  Vec2 { x, y } = visit.pixel_of(finger)
  visit.tab.finger_down(canvas, x, y)
  wait(500ms)

  // A finger reaches 47 mm here.
  visit.run_until(world => (world.beach.crowd.walkers[id].at - finger).length() > 60)
  crab = visit.twin.beach.crowd.colony.crabs[id]
  expect captions(visit.tab)[0].starts_with("{crab.size} mm crab in a shell of {crab.home.size} mm")

  visit.tab.finger_move(canvas, x + 100, y)
  visit.tab.finger_up()
  visit.camera.follow(Motion { x: x + 100, y, dx: 100 })
  expect (visit.camera.place_at(x + 100, y) - finger).length() < 1
  visit.look()
  expect is_dark(visit.opening_color(0))
  expect captions(visit.tab).is_empty() and gift_count(visit.tab) == "1"
}

test "no panel or notice hides a hold's caption, whichever way the phone is held" {
  set_time_limit(8m)
  tab = paused_phone().tab

  // This shell lands under the row that the list gains.
  for _ in 0..2 { tab.press_in(canvas, "down") }
  _ = rest_finger(tab, 300, 125, 0ms)
  expect tab.is_visible(out_of_view)
  tab.finger_down(canvas, 147, 317 - 148)
  wait(600ms)
  for (width, height) in [(375, 740), (320, 568), (740, 360), (844, 390)] {
    tab.resize(width, height)
    shown = tab.bounding_box(css(".caption"))
    others = tab.bounding_boxes(every_panel) + tab.bounding_boxes(css(".toast"))
    expect (width, others.count(other => other.overlaps(shown))) == (width, 0)
  }
}

test "a finger's tap reaches as far as a hold to shoo a crab, and a click doesn't" {
  set_time_limit(8m)
  tab = paused_phone().tab
  expect rest_finger(tab, 265, 353, 600ms)[0].ends_with("number 11 in line. Tap to shoo it")
  tab.point_at(canvas, 265, 353)
  is_finger = each(true, false)
  if is_finger { tap_at(tab, 265, 353) } else { tab.click(canvas) }
  wait(100ms)
  expect gift_count(tab) == (if is_finger { "1" } else { "2" })
  expect news(tab).last() == (if is_finger { "10 in line" } else { "11 in line" })
}

test "a finger's tap drops a shell where a hold picks a crab that isn't in line" {
  set_time_limit(8m)
  tab = paused_phone().tab
  expect rest_finger(tab, 280, 520, 600ms) == ["13 mm crab in a shell of 10 mm: getting snug"]
  tap_at(tab, 280, 520)
  expect gift_count(tab) == "2" and news(tab).last() == "11 in line"
}

test "wherever a hold says to tap, a tap shoos that crab and drops nothing" {
  set_time_limit(8m)
  visit = paused_phone()
  (tab, beach) = (visit.tab, visit.twin.beach)
  var waiting = 11
  for miss in [21.0, 14, 7, 0] {
    for rank, place in beach.gatherings[0].places(beach.crowd) {
      middle = visit.pixel_of(beach.crowd.walkers[place.crab].at)
      Vec2 { x, y } = middle + direction(F32(rank) * 2.4) * F32(miss)
      [before] = rest_finger(tab, x, y, 600ms) else continue
      if not before.ends_with("Tap to shoo it") { continue }

      tap_at(tab, x, y)
      waiting -= 1
      expect (x, y, gift_count(tab)) == (x, y, "1")
      expect rest_finger(tab, x, y, 600ms) == ["{before.cut(':').0}: cramped, and house hunting"]
      if waiting == 0 { return }
      expect news(tab) == ["{waiting} in line"]
    }
  }

  panic("a tap on its middle shoos any crab that's left")
}

type Meaning = shoo | adopt | drop

test "a finger's tap is for the crab that was there when it came down, though the line moves up" {
  set_time_limit(8m)
  var visit = paused_phone()
  (tab, meaning) = (visit.tab, each(Meaning.all))
  line = visit.twin.beach.gatherings[0].places(visit.twin.beach.crowd).map(place => place.crab)
  stood_at = line.map(id => visit.twin.beach.crowd.walkers[id].at)
  for at in stood_at[..3] { visit.click(at, 50) }
  wait(100ms)

  // The fourth crab walks away from the finger, or else up to it.
  var ahead = copy visit.twin
  for _ in 0..4 { ahead.advance(F32(0.1) * 3, visit.view()) }
  comes_to = ahead.beach.crowd.walkers[line[3]].at
  expect (visit.pixel_of(comes_to) - visit.pixel_of(stood_at[3])).length() > 30
  Vec2 { x, y } = visit.pixel_of(if meaning == :drop { comes_to } else { stood_at[3] })

  if meaning == :adopt { tab.press("a") }
  tab.finger_down(canvas, x, y)
  for key in ["f", "p"] { tab.press(key) }
  wait(400ms)
  tab.press("p")
  tab.finger_up()
  wait(100ms)
  expect gift_count(tab) == (if meaning == :drop { "2" } else { "1" })
  if meaning == :adopt {
    expect card_says(tab) == ["Pebble, 39 mm crab in a shell of 35 mm: number 2 in line"]
  } else {
    seen = visit.pixel_of(comes_to)
    state = if meaning == :shoo { "cramped, and house hunting" } else { "number 2 in line" }
    expect rest_finger(tab, seen.x, seen.y, 600ms)[0]
      .starts_with("39 mm crab in a shell of 35 mm: {state}")
  }
}

test "a tap shoos the crab that it came down on, or does nothing if that has left its line" {
  set_time_limit(8m)
  var visit = paused_phone()
  (tab, has_left) = (visit.tab, each(true, false))
  visit.adopt(fourth_in_line)
  tab.finger_down(canvas, 187, 348)
  if has_left { tab.press_in("Give Medium", "enter") }
  wait(200ms)
  tab.finger_up()
  wait(100ms)
  expect news(tab).last() == "10 in line"
  if has_left {
    expect totals(tab) == ["2", "1", "1"]
    expect card_says(tab) == ["Pebble, 39 mm crab in a shell of 40 mm: comfortable"]
  } else {
    expect totals(tab) == ["1", "0", "0"] and tab.is_visible("Give Medium")
    expect card_says(tab)
      == ["Pebble, 39 mm crab in a shell of 35 mm: cramped, and house hunting", "Try Medium"]
  }
}

test "a finger that came down while the GPU was away doesn't tap once it's back" {
  set_time_limit(8m)
  tab = paused_phone().tab
  tap_at(tab, 280, 520)
  tab.lose_gpu(missing_for: 1s)
  wait(1800ms)
  tab.finger_down(canvas, 320, 260)
  wait(400ms)
  tab.finger_up()
  wait(100ms)
  expect gift_count(tab) == "2"
  tap_at(tab, 320, 260)
  expect gift_count(tab) == "3"
}

test "a finger can hold while an earlier one rests on a panel" {
  set_time_limit(8m)
  tab = paused_phone().tab
  tab.finger_down(css(".ledger dl"), 20, 20, finger: 2)
  expect rest_finger(tab, 147, 317, 600ms) == [shoo_fourth]
}

test "a finger on the help leaves a hold alone, but counts as a second finger" {
  set_time_limit(8m)
  (tab, time) = (paused_phone().tab, each(100ms, 600ms))
  tab.finger_down(canvas, 147, 317)
  wait(time)
  tab.press("?")
  tab.finger_down(css("dialog h2"), 10, 10, finger: 2)
  wait(100ms)
  expect tab.count(css(".caption")) == (if time > 500ms { 1 } else { 0 })
  for finger in 1..=2 { tab.finger_up(finger: finger) }
  wait(100ms)
  expect tab.has_text(css(".ledger"), "11 in line")
}
