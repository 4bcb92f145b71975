// The pointers that are down on the beach. extra/gestures tells a tap from a drag or a pinch, and
// this adds the hold: one finger that's kept still, which picks a crab.
import shading { Vec2 }
import extra/gestures { Motion, Pointers }
import ./camera { Camera }
import ./rules/colony { CrabId }
import ./world/crowd { Crowd }

const hold_milliseconds = 500.0
const reach_pixels = 22.0

// The last finger of a pinch slides a little as it lifts, and that much isn't a drag.
const pinch_slack_pixels = 22.0

// A hold that's `coming` has the pixel where its finger is.
pub type Hold = off | coming(x: F64, y: F64) | holding(CrabId?)

// `finger` is the id of the last one to come down, and `pressed_at` is when it did.
pub type Gesture {
  pub readonly hold: Hold = :off,
  pointers: Pointers = Pointers.new(),
  finger: Int = 0,
  pressed_at: F64 = 0,
  slack: F64 = 0,
}
  // A hold never changes its crab.
  claim every method {
    if old @hold is :holding(_) and @hold is :holding(_) { @hold == old @hold }
  }
  claim every method except [press] {
    @finger == old @finger and identical(@pressed_at, old @pressed_at)
  }

pub fn Gesture.new() -> Gesture { Gesture {} }

pub fn Gesture.press(edit self, event: PointerEvent) {
  claim if event.touch {
    @finger == event.id and identical(@pressed_at, event.time_stamp)
  }

  @pointers.press(event)
  @slack = if @pointers.count() > 1 { pinch_slack_pixels } else { 0 }
  if event.touch { (@finger, @pressed_at) = (event.id, event.time_stamp) }
  @hold = if event.touch and @pointers.count() == 1 { :coming(event.x, event.y) } else { :off }
}

// Call this for a second finger, even on a panel. It ends any hold but its own.
pub fn Gesture.interrupt(edit self, finger: PointerEvent) {
  if not @is_finger(finger) { @hold = :off }
}

pub fn Gesture.move(edit self, event: PointerEvent) -> Motion? {
  motion = @pointers.move(event)
  if motion is not none { @hold = :off }
  if motion is some(slide) and slide.pointer_count == 1 { @slack -= slide.dx.hypot(slide.dy) }
  if @hold is :coming(_, _) and @is_finger(event) { @hold = :coming(event.x, event.y) }
  motion
}

// Whether the latest motion was a drag, and not part of a pinch.
pub fn Gesture.is_dragging(self) -> Bool { @slack < 0 }

// Returns whether it was a tap.
pub fn Gesture.lift(edit self, event: PointerEvent) -> Bool {
  // A finger that has picked a crab, or found none, doesn't tap.
  claim if event.touch and event.id == old @finger and old @hold is :holding(_) { not result }

  // Nor does one that stayed for half a second, even if no frame saw it.
  claim if event.touch and event.time_stamp - old @pressed_at >= 500 { not result }

  is_tap = @pointers.lift(event)
  was_hold = @hold is :holding(_) or @has_lasted(event.time_stamp)
  if @is_finger(event) { @hold = :off }
  is_tap and not (event.touch and was_hold)
}

pub fn Gesture.cancel(edit self, event: PointerEvent) {
  @pointers.cancel(event)
  @hold = :off
}

// Call this on each frame, with its time. It picks a hold's crab when that's due.
pub fn Gesture.step(edit self, now: F64, camera: Camera, crowd: Crowd) {
  :coming(x, y) = @hold else return
  if not @has_lasted(now) { return }
  @hold = :holding(crab_in_reach(camera.place_at(x, y), camera, crowd))
}

// The crab that a hold at this place would pick.
pub fn crab_in_reach(place: Vec2, camera: Camera, crowd: Crowd) -> CrabId? {
  reach = camera.place_at(reach_pixels, 0).x - camera.place_at(0, 0).x
  crowd.nearest_crab(place, reach) else crowd.crab_at(place)
}

fn Gesture.is_finger(self, event: PointerEvent) -> Bool { event.touch and event.id == @finger }
fn Gesture.has_lasted(self, now: F64) -> Bool { now - @pressed_at >= hold_milliseconds }
