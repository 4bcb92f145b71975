// The canvas. It moves and draws the beach on each frame, and passes it what the player does.
import browser
import shading { Vec2 }
import extra/gestures
import extra/zoomable/buttons
import ./card { Card }
import ./chimes
import ./controls
import ./device
import ./draw/scene
import ./gesture { Aim, Gesture }
import ./ledger
import ./notices
import ./pets { NameTags }
import ./presses
import ./rules/colony { CrabId }
import ./rules/fit { Millimeters }
import ./tray { Choice }
import ./viewport
import ./world/beach { Beach }
import ./world/caption
import ./world/crowd { Crowd }
import ./world/pet { Name }
import ./world/world { World }

var screen: HTMLCanvasElement? = none
var gesture = Gesture()

type Pointer = mouse(x: F64, y: F64) | keys | nothing

// What the player last pointed with, and what there is to say of the crab under it.
var pointer = Pointer.nothing
var pointed_caption: Text? = none

// A hold's caption goes as soon as the hold does, even if no frames are being drawn.
var held_caption: Text? = none
pub live crab_caption = if @gesture.hold is :holding(_) { @held_caption } else { @pointed_caption }

data Tap { place: Vec2, is_finger: Bool }

// What the last finger came down on. The crabs may have moved by the time that it lifts.
var finger_aim: Aim? = none

// What the player has asked of the beach since the last frame.
type Order =
  | aim_finger(Vec2)
  | touch(Tap)
  | adopt(Tap)
  | hand_over(CrabId, Name, Millimeters)
  | let_go(CrabId)

var orders: List<Order> = []

task play {
  run while @screen is some(canvas)

  // None of the world is kept on the GPU, so it outlasts the loss of one.
  var world = World(viewport.camera.shown())
  var last_frame = await Window.next_frame()
  loop {
    now = await Window.next_frame()

    // A hidden tab gets no frames, so the gap is limited.
    seconds = F32(min(now - last_frame, 100) / 1000)
    last_frame = now
    asked = replace(edit @orders, [])
    if device.has_gpu != true {
      @finger_aim = none
      continue
    }

    viewport.fit_to_window(canvas)
    for order in asked { obey(edit world, order) }
    world.advance(seconds * controls.speed, viewport.camera.shown())
    for id in world.take_movers() { chimes.ring(world.beach.crowd.colony.crabs[id].size) }
    viewport.keep_up(world.beach.crowd)
    @gesture.step(now, viewport.camera, world.beach.crowd)
    ledger.update(world.beach)
    update_captions(world.beach)
    pets.update(world.beach.crowd)
    scene.draw(canvas, world, viewport.camera.shown(), ledger.picked_gift)
  }
}

fn update_captions(beach: Beach) {
  @pointed_caption = crab_pointed_at(beach).map(id => caption_for(id, beach, :click))
  if @gesture.hold is :holding(crab) {
    @held_caption = crab.map(id => caption_for(id, beach, :tap))
  }
}

// While Adopt is on, no press would shoo the crab.
fn caption_for(id: CrabId, beach: Beach, verb: caption.Verb) -> Text {
  caption.describe(beach.crowd, id, if tray.is_adopting { none } else { verb })
}

fn crab_pointed_at(beach: Beach) -> CrabId? {
  match @pointer {
    :mouse(x, y) => beach.crowd.crab_at(viewport.camera.place_at(x, y))
    :keys => beach.crowd.crab_at(viewport.camera.aim())
    :nothing => none
  }
}

fn follow_pointer(event: PointerEvent) {
  if not event.touch { @pointer = :mouse(event.x, event.y) }
  motion = @gesture.move(event) else return
  viewport.move_by(motion, is_drag: @gesture.is_dragging())
}

fn press_pointer(event: PointerEvent) {
  @gesture.press(event)
  if event.touch {
    @orders.push(:aim_finger(viewport.camera.place_at(event.x, event.y)))
  }
}

fn lift_pointer(event: PointerEvent) {
  if @gesture.lift(event) and presses.may_tap(event) {
    order_tap(Tap { place: viewport.camera.place_at(event.x, event.y), is_finger: event.touch })
  }
}

pub fn press_anywhere(event: PointerEvent) { @gesture.press_anywhere(event) }

pub fn hand_over(pet: Card, offer: Choice) {
  @orders.push(:hand_over(pet.crab, pet.name, offer.size))
}

pub fn let_go(id: CrabId) { @orders.push(:let_go(id)) }

// What a tap means is settled as it's made, so one that's meant to adopt can never drop or shoo.
fn order_tap(tap: Tap) {
  @orders.push(if tray.is_adopting { :adopt(tap) } else { :touch(tap) })
}

fn obey(edit world: World, order: Order) {
  match order {
    :aim_finger(place) => @finger_aim = Aim.at(place, true, viewport.camera, world.beach.crowd)
    :touch(tap) => touch(edit world, tap)
    :adopt(tap) => adopt(edit world, tap)
    :hand_over(id, name, size) => try_handing_over(edit world, id, name, size)
    :let_go(id) => world.let_go(id)
  }
}

// It's none for a finger that came down while there was no GPU.
fn aim_of(tap: Tap, crowd: Crowd) -> Aim? {
  if tap.is_finger { @finger_aim } else { Aim.at(tap.place, false, viewport.camera, crowd) }
}

fn adopt(edit world: World, tap: Tap) {
  // It doesn't drop or shoo, even if it finds no crab.
  claim never uses World.touch

  id = aim_of(tap, world.beach.crowd)?.to_adopt else return

  // An earlier tap of the same frame may have turned Adopt off.
  if not (tray.is_adopting and world.adopt(id)) { return }
  tray.set_adopting(false)
  pets.show_card(id)
}

fn touch(edit world: World, tap: Tap) {
  aim = aim_of(tap, world.beach.crowd) else return
  given = world.beach.gifts_given
  if not world.touch(aim.to_shoo, tap.place, tray.chosen.size, viewport.camera.shown()) {
    notices.refuse_drop()
  } else if world.beach.gifts_given > given and world.beach.gifts.last() is some(gift) {
    notices.announce_if_hidden(gift.origin)
  }
}

fn try_handing_over(edit world: World, id: CrabId, name: Name, size: Millimeters) {
  left_at = world.hand_over(id, size, viewport.camera.shown()) catch refusal {
    return notices.refuse_handing(refusal, name, size)
  }

  notices.announce_if_hidden(left_at)
}

fn steer_by_key(event: KeyEvent) {
  motion = gestures.key(event, viewport.camera.width, viewport.camera.height) else return
  event.prevent_default()
  @pointer = :keys
  viewport.steer(motion, event.shift)
}

fn tap_by_key(event: KeyEvent) {
  @pointer = :keys
  if not event.repeat {
    order_tap(Tap { place: viewport.camera.aim(), is_finger: false })
  }
}

pub view Stage() {
  <canvas
    role="img"
    aria-label="A beach of hermit crabs, seen from above. The arrow keys move the view, and Enter drops a shell."
    tabindex="0"
    on.mount={@screen = element}
    on.keydown={steer_by_key(event)}
    on.keydown.enter={tap_by_key(event)}
    on.blur={if @pointer == :keys { @pointer = :nothing }}
    on.pointerdown={if event.button == 0 { press_pointer(event) }}
    on.pointermove={follow_pointer(event)}
    on.pointerleave={if @pointer != :keys { @pointer = :nothing }}
    on.pointerup={lift_pointer(event)}
    on.pointercancel={@gesture.cancel(event)}
    on.contextmenu={if event.touch { event.prevent_default() }}
    on.wheel.prevent={viewport.move_by(gestures.wheel(event, always_zooms: true), is_drag: false)}
  ></canvas>
  <NameTags/>
  if @pointer == :keys {
    <div
      class="sight"
      style.left="{viewport.camera.sight.0}px"
      style.top="{viewport.camera.sight.1}px"
    ></div>
  }
  <div class="zoom">
    <buttons.Buttons
      can_zoom_in={viewport.camera.can_zoom_in()}
      can_zoom_out={viewport.camera.can_zoom_out()}
      on.zoom={viewport.zoom_by(value)}
    />
  </div>
}
