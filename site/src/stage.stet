// The canvas. It moves and draws the beach on each frame, and passes it what the player does.
import browser
import shading { Vec2 }
import extra/gestures
import extra/zoomable/buttons
import ./chimes
import ./controls
import ./device
import ./draw/scene
import ./gesture { Gesture }
import ./ledger
import ./orders
import ./pets { NameTags }
import ./presses
import ./rules/colony { CrabId }
import ./taps { Tap }
import ./tray
import ./viewport
import ./world/beach { Beach }
import ./world/caption
import ./world/world { World }

var screen: HTMLCanvasElement? = none
var gesture = Gesture()

type Pointer = mouse(x: F64, y: F64) | keys | nothing

// What the player last pointed with, and what there is to say of the crab under it.
var pointer = Pointer.nothing
var pointed_caption: Text? = none

// A hold's caption goes as soon as the hold does, even if no frames are being drawn.
var held_caption: Text? = none
pub live crab_caption = if @gesture.hold is :holding(_) { @held_caption } else { @pointed_caption }

task play {
  run while @screen is some(canvas)

  // None of the world is kept on the GPU, so it outlasts the loss of one.
  var world = World(viewport.camera.shown())
  var last_frame = await Window.next_frame()
  loop {
    now = await Window.next_frame()

    // A hidden tab gets no frames, so the gap is limited.
    seconds = F32(min(now - last_frame, 100) / 1000)
    last_frame = now
    if device.has_gpu != true {
      orders.discard_all()
      continue
    }

    viewport.fit_to_window(canvas)
    orders.obey_all(edit world)
    world.advance(seconds * controls.speed, viewport.camera.shown())
    for id in world.take_movers() { chimes.ring(world.beach.crowd.colony.crabs[id].size) }
    viewport.keep_up(world.beach.crowd)
    @gesture.step(now, viewport.camera, world.beach.crowd)
    ledger.update(world.beach)
    update_captions(world.beach)
    pets.update(world.beach.crowd)
    scene.draw(canvas, world, viewport.camera.shown(), ledger.picked_gift)
  }
}

fn update_captions(beach: Beach) {
  @pointed_caption = crab_pointed_at(beach).map(id => caption_for(id, beach, :click))
  if @gesture.hold is :holding(crab) {
    @held_caption = crab.map(id => caption_for(id, beach, :tap))
  }
}

// While Adopt is on, no press would shoo the crab.
fn caption_for(id: CrabId, beach: Beach, verb: caption.Verb) -> Text {
  caption.describe(beach.crowd, id, if tray.is_adopting { none } else { verb })
}

fn crab_pointed_at(beach: Beach) -> CrabId? {
  match @pointer {
    :mouse(x, y) => beach.crowd.crab_at(viewport.camera.place_at(x, y))
    :keys => beach.crowd.crab_at(viewport.camera.aim())
    :nothing => none
  }
}

fn follow_pointer(event: PointerEvent) {
  if not event.touch { @pointer = :mouse(event.x, event.y) }
  motion = @gesture.move(event) else return
  viewport.move_by(motion, is_drag: @gesture.is_dragging())
}

fn press_pointer(event: PointerEvent) {
  @gesture.press(event)
  if event.touch {
    orders.add(:finger_down(viewport.camera.place_at(event.x, event.y)))
  }
}

fn lift_pointer(event: PointerEvent) {
  if @gesture.lift(event) and presses.may_tap(event) {
    order_tap(viewport.camera.place_at(event.x, event.y), is_finger: event.touch)
  }
}

fn order_tap(place: Vec2, is_finger: Bool) {
  orders.add(:tap(Tap { place, is_finger, is_adopting: tray.is_adopting }))
}

pub fn press_anywhere(event: PointerEvent) { @gesture.press_anywhere(event) }

fn steer_by_key(event: KeyEvent) {
  motion = gestures.key(event, viewport.camera.width, viewport.camera.height) else return
  event.prevent_default()
  @pointer = :keys
  viewport.steer(motion, event.shift)
}

fn tap_by_key(event: KeyEvent) {
  @pointer = :keys
  if not event.repeat { order_tap(viewport.camera.aim(), is_finger: false) }
}

pub view Stage() {
  <canvas
    role="img"
    aria-label="A beach of hermit crabs, seen from above. The arrow keys move the view, and Enter drops a shell."
    tabindex="0"
    on.mount={@screen = element}
    on.keydown={steer_by_key(event)}
    on.keydown.enter={tap_by_key(event)}
    on.blur={if @pointer == :keys { @pointer = :nothing }}
    on.pointerdown={if event.button == 0 { press_pointer(event) }}
    on.pointermove={follow_pointer(event)}
    on.pointerleave={if @pointer != :keys { @pointer = :nothing }}
    on.pointerup={lift_pointer(event)}
    on.pointercancel={@gesture.cancel(event)}
    on.contextmenu={if event.touch { event.prevent_default() }}
    on.wheel.prevent={viewport.move_by(gestures.wheel(event, always_zooms: true), is_drag: false)}
  ></canvas>
  <NameTags/>
  if @pointer == :keys {
    <div
      class="sight"
      style.left="{viewport.camera.sight.0}px"
      style.top="{viewport.camera.sight.1}px"
    ></div>
  }
  <div class="zoom">
    <buttons.Buttons
      can_zoom_in={viewport.camera.can_zoom_in()}
      can_zoom_out={viewport.camera.can_zoom_out()}
      on.zoom={viewport.zoom_by(value)}
    />
  </div>
}
