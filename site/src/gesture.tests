import ./world/helpers { add_cramped }

fn finger_at(time: F64) -> PointerEvent {
  PointerEvent { x: 200, y: 400, touch: true, id: 2, time_stamp: time }
}

// Each crab has a size, and stands so many pixels to the right of the finger.
pub fn crowd_of(crabs: [(Int, F64)], camera: Camera) -> Crowd {
  var crowd = Crowd(1)
  for (size, _) in crabs { _ = add_cramped(edit crowd, size, camera.place_at(200, 400)) }

  // A step files the crabs by where they are, but also jostles them.
  crowd.step(0.01)
  for id, (_, offset) in crabs { crowd.walkers[id].at = camera.place_at(200 + offset, 400) }
  crowd
}

fn hold_among(crabs: [(Int, F64)], camera: Camera) -> Hold {
  crowd = crowd_of(crabs, camera)
  var gesture = Gesture()
  gesture.press(finger_at(1000))
  gesture.step(1499, camera, crowd)
  expect gesture.hold is :coming(_, _)
  gesture.step(1500, camera, crowd)
  gesture.hold
}

test "a hold picks the crab whose middle is nearest, within 22 pixels at any zoom" {
  var camera = Camera(375, 740)
  camera.zoom_by(each(0.0, 1.0, 4.0, 99.0))
  expect hold_among([], camera) == :holding(none)
  expect hold_among([(5, 21.9)], camera) == :holding(0)
  expect hold_among([(5, 22.1)], camera) == :holding(none)
  expect hold_among([(57, 21), (5, -20), (30, 20.5)], camera) == :holding(1)
}

test "with no middle in reach, a hold picks the crab that a mouse would" {
  var camera = Camera(375, 740)
  camera.zoom_by(4)
  expect hold_among([(9, -25), (57, 90)], camera) == :holding(1)
  expect hold_among([(9, -25), (57, 100)], camera) == :holding(none)
}

test "a mouse or a pen still taps after any time, and never holds" (is_pen: Bool, time: u16) {
  var gesture = Gesture()
  gesture.press(PointerEvent { pen: is_pen })
  gesture.step(F64(time), Camera(375, 740), Crowd(1))
  expect gesture.hold == :off
  expect gesture.lift(PointerEvent { pen: is_pen, time_stamp: F64(time) })
}

test "two still fingers never hold, nor does the one that stays" {
  (camera, crowd) = (Camera(375, 740), Crowd(1))
  (first, second) = (finger_at(0), PointerEvent { ..finger_at(0), x: 300, id: 3 })
  var gesture = Gesture()
  for finger in [first, second] { gesture.press(finger) }
  gesture.step(600, camera, crowd)
  expect gesture.hold == :off
  expect not gesture.lift(each(first, second))
  gesture.step(1200, camera, crowd)
  expect gesture.hold == :off
}

test "a mouse that passes by leaves a hold alone" {
  var gesture = Gesture()
  gesture.press(finger_at(0))
  expect gesture.move(PointerEvent { x: 10, y: 10, id: 1 }) is none
  expect gesture.hold == :coming(200, 400)
}

test "a pinch isn't a drag, even if its last finger slips, until that finger goes on" {
  (first, second) = (finger_at(0), PointerEvent { ..finger_at(0), x: 300, id: 3 })
  var gesture = Gesture()
  for finger in [first, second] { gesture.press(finger) }
  expect gesture.move(PointerEvent { ..second, x: 360 }) is not none and not gesture.is_dragging()
  expect not gesture.lift(PointerEvent { ..second, x: 360 })
  expect gesture.move(PointerEvent { ..first, x: 215 }) is not none and not gesture.is_dragging()
  expect gesture.move(PointerEvent { ..first, x: 230 }) is not none and gesture.is_dragging()
}
