// The canvas. It moves and draws the beach on each frame, and passes it what the player does.
import browser
import gpu
import graphics
import shading { Vec2 }
import extra/gestures
import extra/zoomable/buttons
import widgets/toasts
import ./camera { Camera }
import ./card { Card }
import ./chimes
import ./controls
import ./draw/scene
import ./gesture { Aim, Gesture }
import ./panels
import ./presses
import ./rules/colony { CrabId, VacancyId }
import ./rules/fit { Millimeters }
import ./tags { Tag }
import ./tray { Choice }
import ./world/beach { Beach, Refusal }
import ./world/caption
import ./world/crowd { Crowd }
import ./world/pet { Name }
import ./world/summary { Entry, Summary }
import ./world/world { World }

const no_room_notice = "The crabs have enough shells to look at for now."

var screen: HTMLCanvasElement? = none
pub var has_gpu: Bool? = none
var camera = Camera(F64(Window.size().0), F64(Window.size().1))
var gesture = Gesture()

type Pointer = mouse(x: F64, y: F64) | keys | nothing

// What the player last pointed with, and what there is to say of the crab under it.
var pointer = Pointer.nothing
var pointed_caption: Text? = none

// A hold's caption goes as soon as the hold does, even if no frames are being drawn.
var held_caption: Text? = none
pub live crab_caption = if @gesture.hold is :holding(_) { @held_caption } else { @pointed_caption }

pub var latest = Summary {}

// The gift that the player has picked out from the others.
pub var picked_gift: VacancyId? = none

var name_tags: List<Tag> = []
pub var cards: List<Card> = []
pub live can_adopt = @cards.size < Name.all.size

// The adopted crab whose card is open, and whether the view still follows it.
pub var open_card: CrabId? = none
var is_following = false

data Tap { place: Vec2, is_finger: Bool }

// What the last finger came down on. The crabs may have moved by the time that it lifts.
var finger_aim: Aim? = none

// What the player has asked of the beach since the last frame.
type Order =
  | aim_finger(Vec2)
  | touch(Tap)
  | adopt(Tap)
  | hand_over(CrabId, Name, Millimeters)
  | let_go(CrabId)

var orders: List<Order> = []

// A browser may take its GPU away, as after a long sleep, and then have none for a while.
task find_gpu {
  loop {
    @has_gpu = await gpu.start()
    if @has_gpu == true {
      await gpu.lost()
      @has_gpu = none
    }

    await sleep(2s)
  }
}

task play {
  run while @screen is some(canvas)

  // None of the world is kept on the GPU, so it outlasts the loss of one.
  var world = World(@camera.shown())
  var last_frame = await Window.next_frame()
  loop {
    now = await Window.next_frame()

    // A hidden tab gets no frames, so the gap is limited.
    seconds = F32(min(now - last_frame, 100) / 1000)
    last_frame = now
    asked = replace(edit @orders, [])
    if @has_gpu != true {
      @finger_aim = none
      continue
    }

    fit_to_window(canvas)
    for order in asked { obey(edit world, order) }
    world.advance(seconds * controls.speed, @camera.shown())
    for id in world.take_movers() { chimes.ring(world.beach.crowd.colony.crabs[id].size) }
    follow_pet(world.beach.crowd)
    @gesture.step(now, @camera, world.beach.crowd)
    report_on(world.beach)
    report_on_pets(world.beach.crowd)
    scene.draw(canvas, world, @camera.shown(), @picked_gift)
  }
}

fn follow_pet(crowd: Crowd) {
  id = @open_card else return
  if @is_following { @camera.look_at(crowd.walkers[id].seen_at()) }
}

fn turn_to(place: Vec2) {
  @is_following = false
  @camera.look_at(place)
}

fn report_on(beach: Beach) {
  fresh = Summary.of(beach)

  // A new gift unpicks an old one, or its own thread would be faint.
  is_listed = fresh.entries.any(entry => @picked_gift == entry.id)
  if fresh.gifts > @latest.gifts or not is_listed { @picked_gift = none }
  if fresh != @latest { @latest = fresh }

  @pointed_caption = crab_pointed_at(beach).map(id => caption_for(id, beach, :click))
  if @gesture.hold is :holding(crab) {
    @held_caption = crab.map(id => caption_for(id, beach, :tap))
  }
}

fn report_on_pets(crowd: Crowd) {
  (placed, written) = (tags.all_on(crowd, @camera), card.all_on(crowd))
  if placed != @name_tags { @name_tags = placed }
  if written != @cards { @cards = written }
  if @open_card is some(id) and not crowd.pets.has(id) { @open_card = none }
}

// While Adopt is on, no press would shoo the crab.
fn caption_for(id: CrabId, beach: Beach, verb: caption.Verb) -> Text {
  caption.describe(beach.crowd, id, if tray.is_adopting { none } else { verb })
}

fn crab_pointed_at(beach: Beach) -> CrabId? {
  match @pointer {
    :mouse(x, y) => beach.crowd.crab_at(@camera.place_at(x, y))
    :keys => beach.crowd.crab_at(@camera.aim())
    :nothing => none
  }
}

fn follow_pointer(event: PointerEvent) {
  if not event.touch { @pointer = :mouse(event.x, event.y) }
  motion = @gesture.move(event) else return
  if @gesture.is_dragging() { @is_following = false }
  @camera.follow(motion)
}

fn press_pointer(event: PointerEvent) {
  @gesture.press(event)
  if event.touch {
    @orders.push(:aim_finger(@camera.place_at(event.x, event.y)))
  }
}

fn lift_pointer(event: PointerEvent) {
  if @gesture.lift(event) and presses.may_tap(event) {
    order_tap(Tap { place: @camera.place_at(event.x, event.y), is_finger: event.touch })
  }
}

pub fn press_anywhere(event: PointerEvent) { @gesture.press_anywhere(event) }

// Picks a gift and turns to it, or unpicks it if it's picked already.
pub fn pick_gift(entry: Entry) {
  if @picked_gift == entry.id {
    @picked_gift = none
  } else {
    @picked_gift = entry.id
    turn_to(entry.origin)
  }
}

// Opens an adopted crab's card and follows the crab, or closes the card if it's open already.
pub fn toggle_card(id: CrabId) {
  (@open_card, @is_following) = if @open_card == id { (none, false) } else { (id, true) }
}

pub fn hand_over(pet: Card, offer: Choice) {
  @orders.push(:hand_over(pet.crab, pet.name, offer.size))
}

pub fn let_go(id: CrabId) { @orders.push(:let_go(id)) }

// What a tap means is settled as it's made, so one that's meant to adopt can never drop or shoo.
fn order_tap(tap: Tap) {
  @orders.push(if tray.is_adopting { :adopt(tap) } else { :touch(tap) })
}

fn obey(edit world: World, order: Order) {
  match order {
    :aim_finger(place) => @finger_aim = Aim.at(place, true, @camera, world.beach.crowd)
    :touch(tap) => touch(edit world, tap)
    :adopt(tap) => adopt(edit world, tap)
    :hand_over(id, name, size) => try_handing_over(edit world, id, name, size)
    :let_go(id) => world.let_go(id)
  }
}

// It's none for a finger that came down while there was no GPU.
fn aim_of(tap: Tap, crowd: Crowd) -> Aim? {
  if tap.is_finger { @finger_aim } else { Aim.at(tap.place, false, @camera, crowd) }
}

fn adopt(edit world: World, tap: Tap) {
  // It doesn't drop or shoo, even if it finds no crab.
  claim never uses World.touch

  id = aim_of(tap, world.beach.crowd)?.to_adopt else return

  // An earlier tap of the same frame may have turned Adopt off.
  if not (tray.is_adopting and world.adopt(id)) { return }
  tray.set_adopting(false)
  (@open_card, @is_following) = (id, true)
}

fn touch(edit world: World, tap: Tap) {
  aim = aim_of(tap, world.beach.crowd) else return
  given = world.beach.gifts_given
  if not world.touch(aim.to_shoo, tap.place, tray.chosen.size, @camera.shown()) {
    toasts.show(no_room_notice)
  } else if world.beach.gifts_given > given and world.beach.gifts.last() is some(gift) {
    announce_if_hidden(gift.origin)
  }
}

fn try_handing_over(edit world: World, id: CrabId, name: Name, size: Millimeters) {
  left_at = world.hand_over(id, size, @camera.shown()) catch refusal {
    return toasts.show(explain(refusal, name, size))
  }

  announce_if_hidden(left_at)
}

fn explain(refusal: Refusal, name: Name, size: Millimeters) -> Text {
  match refusal {
    :not_adopted => "{name.label} has been let go."
    :not_cramped => "{name.label} has just moved house."
    :no_room => no_room_notice
    :too_large => "A {size} mm shell is too large for {name.label}."
    :too_small => "A {size} mm shell is too small for {name.label}."
  }
}

action announce_if_hidden(landing: Vec2) {
  overlap if running

  // The gift's own row may be what covers it, so that has to be drawn first.
  await next_draw()
  (x, y) = @camera.pixel_of(landing)
  if not @camera.shows(landing) or panels.cover(x, y) { offer_to_show(landing) }
}

action offer_to_show(landing: Vec2) {
  restart if running

  notice = "The shell landed out of view."
  if await toasts.show_with_button(notice, "Show") { turn_to(landing) }
}

fn fit_to_window(canvas: HTMLCanvasElement) {
  graphics.resize_to_display(canvas)
  (width, height) = (F64(canvas.client_width), F64(canvas.client_height))
  if (width, height) != (@camera.width, @camera.height) { @camera.resize(width, height) }
}

fn steer_by_key(event: KeyEvent) {
  motion = gestures.key(event, @camera.width, @camera.height) else return
  event.prevent_default()
  @pointer = :keys
  if (motion.dx, motion.dy) != (0, 0) { @is_following = false }
  @camera.steer(motion, event.shift)
}

fn tap_by_key(event: KeyEvent) {
  @pointer = :keys
  if not event.repeat { order_tap(Tap { place: @camera.aim(), is_finger: false }) }
}

pub view Stage() {
  <canvas
    role="img"
    aria-label="A beach of hermit crabs, seen from above. The arrow keys move the view, and Enter drops a shell."
    tabindex="0"
    on.mount={@screen = element}
    on.keydown={steer_by_key(event)}
    on.keydown.enter={tap_by_key(event)}
    on.blur={if @pointer == :keys { @pointer = :nothing }}
    on.pointerdown={if event.button == 0 { press_pointer(event) }}
    on.pointermove={follow_pointer(event)}
    on.pointerleave={if @pointer != :keys { @pointer = :nothing }}
    on.pointerup={lift_pointer(event)}
    on.pointercancel={@gesture.cancel(event)}
    on.contextmenu={if event.touch { event.prevent_default() }}
    on.wheel.prevent={@camera.follow(gestures.wheel(event, always_zooms: true))}
  ></canvas>
  for tag in @name_tags {
    <span class="name-tag" aria-hidden="true" style.left="{tag.x}px" style.top="{tag.y}px">
      {tag.name.label}
    </span>
  }
  if @pointer == :keys {
    <div class="sight" style.left="{@camera.sight.0}px" style.top="{@camera.sight.1}px"></div>
  }
  <div class="zoom">
    <buttons.Buttons
      can_zoom_in={@camera.can_zoom_in()}
      can_zoom_out={@camera.can_zoom_out()}
      on.zoom={@camera.zoom_by(value)}
    />
  </div>
}
