import test_tabs { css, wait }
import ./visit { Visit, canvas, captions, gift_count, is_dark, news, paused_phone, rest_finger }
import ./world/helpers { add_cramped }

fn finger_at(time: F64) -> PointerEvent {
  PointerEvent { x: 200, y: 400, touch: true, id: 2, time_stamp: time }
}

// Each crab has a size, and stands so many pixels to the right of the finger.
pub fn crowd_of(crabs: [(Int, F64)], camera: Camera) -> Crowd {
  var crowd = Crowd(1)
  for (size, _) in crabs { _ = add_cramped(edit crowd, size, camera.place_at(200, 400)) }

  // A step files the crabs by where they are, but also jostles them.
  crowd.step(0.01)
  for id, (_, offset) in crabs { crowd.walkers[id].at = camera.place_at(200 + offset, 400) }
  crowd
}

fn hold_among(crabs: [(Int, F64)], camera: Camera) -> Hold {
  crowd = crowd_of(crabs, camera)
  var gesture = Gesture()
  gesture.press(finger_at(1000))
  gesture.step(1499, camera, crowd)
  expect gesture.hold is :coming(_, _)
  gesture.step(1500, camera, crowd)
  gesture.hold
}

test "a hold picks the crab whose middle is nearest, within 22 pixels at any zoom" {
  var camera = Camera(375, 740)
  camera.zoom_by(each(0.0, 1.0, 4.0, 99.0))
  expect hold_among([], camera) == :holding(none)
  expect hold_among([(5, 21.9)], camera) == :holding(0)
  expect hold_among([(5, 22.1)], camera) == :holding(none)
  expect hold_among([(57, 21), (5, -20), (30, 20.5)], camera) == :holding(1)
}

test "with no middle in reach, a hold picks the crab that a mouse would" {
  var camera = Camera(375, 740)
  camera.zoom_by(4)
  expect hold_among([(9, -25), (57, 90)], camera) == :holding(1)
  expect hold_among([(9, -25), (57, 100)], camera) == :holding(none)
}

test "a mouse or a pen still taps after any time, and never holds" (is_pen: Bool, time: u16) {
  var gesture = Gesture()
  gesture.press(PointerEvent { pen: is_pen })
  gesture.step(F64(time), Camera(375, 740), Crowd(1))
  expect gesture.hold == :off
  expect gesture.lift(PointerEvent { pen: is_pen, time_stamp: F64(time) })
}

test "two still fingers never hold, nor does the one that stays" {
  (camera, crowd) = (Camera(375, 740), Crowd(1))
  (first, second) = (finger_at(0), PointerEvent { ..finger_at(0), x: 300, id: 3 })
  var gesture = Gesture()
  for finger in [first, second] { gesture.press(finger) }
  gesture.step(600, camera, crowd)
  expect gesture.hold == :off
  expect not gesture.lift(each(first, second))
  gesture.step(1200, camera, crowd)
  expect gesture.hold == :off
}

test "a mouse that passes by leaves a hold alone" {
  var gesture = Gesture()
  gesture.press(finger_at(0))
  expect gesture.move(PointerEvent { x: 10, y: 10, id: 1 }) is none
  expect gesture.hold == :coming(200, 400)
}

test "a pinch isn't a drag, even if its last finger slips, until that finger goes on" {
  (first, second) = (finger_at(0), PointerEvent { ..finger_at(0), x: 300, id: 3 })
  var gesture = Gesture()
  for finger in [first, second] { gesture.press(finger) }
  expect gesture.move(PointerEvent { ..second, x: 360 }) is not none and not gesture.is_dragging()
  expect not gesture.lift(PointerEvent { ..second, x: 360 })
  expect gesture.move(PointerEvent { ..first, x: 215 }) is not none and not gesture.is_dragging()
  expect gesture.move(PointerEvent { ..first, x: 230 }) is not none and gesture.is_dragging()
}

// The rest hold a finger on the page itself.

const shoo_fourth = "39 mm crab in a shell of 35 mm: number 4 in line. Tap to shoo it"

test "a hold captions a waiting crab, and only a short tap shoos it" with test_tabs {
  set_time_limit(8m)
  tab = paused_phone().tab
  expect rest_finger(tab, 147, 317, 1s) == [shoo_fourth]
  expect gift_count(tab) == "1" and news(tab) == ["11 in line"]

  expect rest_finger(tab, 147, 317, 100ms).is_empty()
  expect captions(tab).is_empty()
  expect gift_count(tab) == "1" and news(tab) == ["10 in line"]
}

test "a hold away from the line drops nothing, and a short tap there does" with test_tabs {
  set_time_limit(8m)
  tab = paused_phone().tab
  _ = rest_finger(tab, 280, 520, 1s)
  expect gift_count(tab) == "1"
  _ = rest_finger(tab, 280, 520, 100ms)
  expect gift_count(tab) == "2"
}

test "a finger taps exactly if it lifts within half a second of real time, at any speed"
    with test_tabs {
  set_time_limit(8m)
  tab = paused_phone().tab
  var gifts = 1

  // The beach is paused, then at its usual speed, and then in fast forward.
  for key in ["4", "p", "f"] {
    tab.press(key)
    for time in [0ms, 490ms, 510ms, 1200ms] {
      // This is in the sea, where there's never a crab to shoo.
      _ = rest_finger(tab, 187, 155, time)
      if time < 500ms { gifts += 1 }
      expect (key, time, gift_count(tab)) == (key, time, "{gifts}")
    }
  }
}

test "in fast forward, a slow tap drops a shell, and so does a mouse button that's held"
    with test_tabs {
  set_time_limit(8m)
  tab = Visit(width: 375, height: 740, has_touch: true).tab
  tab.tap("Fast forward")
  _ = rest_finger(tab, 280, 520, 300ms)
  expect gift_count(tab) == "2"

  tab.point_at(canvas, 320, 250)
  tab.pointer_down()
  wait(2s)
  tab.pointer_up()
  wait(200ms)
  expect gift_count(tab) == "3"
}

type Ending = lift | second_finger | finger_on_panel | interruption | lost_gpu | drag

test "however a hold ends, its caption goes, and nothing is shooed or dropped" with test_tabs {
  set_time_limit(8m)
  tab = paused_phone().tab
  for ending in Ending.all {
    // No real finger is quite still.
    tab.finger_down(canvas, 145, 316)
    tab.finger_move(canvas, 147, 317)
    wait(400ms)
    expect captions(tab).is_empty()
    wait(200ms)
    tab.finger_move(canvas, 146, 318)
    expect (ending, captions(tab)) == (ending, [shoo_fourth])

    match ending {
      :lift => tab.finger_up()
      :second_finger => tab.finger_down(canvas, 280, 520, finger: 2)
      :finger_on_panel => tab.finger_down(css(".ledger dl"), 20, 20, finger: 2)
      :interruption => tab.cancel_touch()
      :lost_gpu => {
        tab.lose_gpu(missing_for: 1s)
        tab.finger_up()
      }
      :drag => tab.finger_move(canvas, 247, 317)
    }

    expect (ending, captions(tab).size) == (ending, 0)
    wait(if ending == :lost_gpu { 3s } else { 700ms })
    expect (ending, captions(tab).size) == (ending, 0)
    if ending is :second_finger | :finger_on_panel { tab.finger_up(finger: 2) }
    if ending is :second_finger | :finger_on_panel | :drag { tab.finger_up() }
    wait(200ms)
    expect (ending, gift_count(tab), news(tab)) == (ending, "1", ["11 in line"])
  }
}

test "a finger can hold while an earlier one rests on a panel" with test_tabs {
  set_time_limit(8m)
  tab = paused_phone().tab
  tab.finger_down(css(".ledger dl"), 20, 20, finger: 2)
  expect rest_finger(tab, 147, 317, 600ms) == [shoo_fourth]
}

test "a finger on the help leaves a hold alone, but counts as a second finger" with test_tabs {
  set_time_limit(8m)
  (tab, time) = (paused_phone().tab, each(100ms, 600ms))
  tab.finger_down(canvas, 147, 317)
  wait(time)
  tab.press("?")
  tab.finger_down(css("dialog h2"), 10, 10, finger: 2)
  wait(100ms)
  expect tab.count(css(".caption")) == (if time > 500ms { 1 } else { 0 })
  for finger in 1..=2 { tab.finger_up(finger: finger) }
  wait(100ms)
  expect tab.has_text(css(".ledger"), "11 in line")
}

test "a hold's caption keeps up with a crab that walks off, until the finger drags the view"
    with test_tabs {
  set_time_limit(8m)
  var visit = Visit(width: 375, height: 740, has_touch: true)

  // The twin goes ahead, to see where a large crab will be when the hold begins.
  for _ in 0..5 { visit.twin.advance(0.1, visit.view()) }
  walkers = copy visit.twin.beach.crowd.walkers
  near = visit.camera.place_at(140, 480)
  id = walkers.find_last_where(
    walker => walker.errand is :strolling and (walker.at - near).length() < 200
  ) else panic("crabs stroll there")
  finger = walkers[id].at
  Vec2 { x, y } = visit.pixel_of(finger)
  visit.tab.finger_down(canvas, x, y)
  wait(500ms)

  // A finger reaches 47 mm here.
  visit.run_until(world => (world.beach.crowd.walkers[id].at - finger).length() > 60)
  crab = visit.twin.beach.crowd.colony.crabs[id]
  expect captions(visit.tab)[0].starts_with("{crab.size} mm crab in a shell of {crab.home.size} mm")

  visit.tab.finger_move(canvas, x + 100, y)
  visit.tab.finger_up()
  visit.camera.follow(Motion { x: x + 100, y, dx: 100 })
  expect (visit.camera.place_at(x + 100, y) - finger).length() < 1
  visit.look()
  expect is_dark(visit.opening_color(0))
  expect captions(visit.tab).is_empty() and gift_count(visit.tab) == "1"
}
