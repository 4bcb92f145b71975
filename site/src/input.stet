// What the pointers and the keys do on the canvas, and the caption of the crab that they're on.
import shading { Vec2 }
import extra/gestures
import ./gesture { Gesture }
import ./orders
import ./presses
import ./rules/colony { CrabId }
import ./taps { Tap }
import ./tray
import ./viewport
import ./world/caption { Verb }
import ./world/crowd { Crowd }

var gesture = Gesture()

type Pointer = mouse(x: F64, y: F64) | keys | nothing

// What the player last pointed with, and what there is to say of the crab under it.
var pointer = Pointer.nothing
var pointed_caption: Text? = none
pub live shows_sight = @pointer == :keys

// A hold's caption goes as soon as the hold does, even if no frames are being drawn.
var held_caption: Text? = none
pub live crab_caption = if @gesture.hold is :holding(_) { @held_caption } else { @pointed_caption }

// Call this on each frame, with its time.
pub fn update(now: F64, crowd: Crowd) {
  @gesture.step(now, viewport.camera, crowd)
  @pointed_caption = crab_pointed_at(crowd).map(id => caption_for(id, crowd, :click))
  if @gesture.hold is :holding(crab) {
    @held_caption = crab.map(id => caption_for(id, crowd, :tap))
  }
}

fn crab_pointed_at(crowd: Crowd) -> CrabId? {
  match @pointer {
    :mouse(x, y) => crowd.crab_at(viewport.camera.place_at(x, y))
    :keys => crowd.crab_at(viewport.camera.aim())
    :nothing => none
  }
}

// While Adopt is on, no press would shoo the crab.
fn caption_for(id: CrabId, crowd: Crowd, verb: Verb) -> Text {
  caption.describe(crowd, id, if tray.is_adopting { none } else { verb })
}

// This hears the presses on the panels as well as those on the canvas.
pub fn press_anywhere(event: PointerEvent) {
  presses.come_down(event)
  if presses.is_one_of_two(event) { @gesture.interrupt(event) }
}

pub fn press_pointer(event: PointerEvent) {
  if event.button != 0 { return }
  @gesture.press(event)
  if event.touch { orders.add(:finger_down(place_of(event))) }
}

pub fn move_pointer(event: PointerEvent) {
  if not event.touch { @pointer = :mouse(event.x, event.y) }
  motion = @gesture.move(event) else return
  viewport.move_by(motion, is_drag: @gesture.is_dragging())
}

pub fn lift_pointer(event: PointerEvent) {
  if @gesture.lift(event) and presses.may_tap(event) {
    order_tap(place_of(event), is_finger: event.touch)
  }
}

pub fn cancel_pointer(event: PointerEvent) { @gesture.cancel(event) }

pub fn lose_pointer() {
  if @pointer != :keys { @pointer = :nothing }
}

pub fn turn_wheel(event: PointerEvent) {
  viewport.move_by(gestures.wheel(event, always_zooms: true), is_drag: false)
}

pub fn steer_by_key(event: KeyEvent) {
  motion = gestures.key(event, viewport.camera.width, viewport.camera.height) else return
  event.prevent_default()
  @pointer = :keys
  viewport.steer(motion, event.shift)
}

pub fn tap_by_key(event: KeyEvent) {
  @pointer = :keys
  if not event.repeat { order_tap(viewport.camera.aim(), is_finger: false) }
}

pub fn lose_focus() {
  if @pointer == :keys { @pointer = :nothing }
}

fn order_tap(place: Vec2, is_finger: Bool) {
  orders.add(:tap(Tap { place, is_finger, is_adopting: tray.is_adopting }))
}

fn place_of(event: PointerEvent) -> Vec2 { viewport.camera.place_at(event.x, event.y) }
