// A page in a tab, and a twin of its world. The twin is given the same touches and the same steps,
// so it can tell a test where in the picture to look.
import shading { Camera2d, Vec2 }
import test_tabs { BrowserTab, TestColor, css, open_blank_tab, wait }
import extra/gestures { Motion }
import ./camera { Camera }
import ./rules/colony { CrabId }
import ./rules/fit { Millimeters }
import ./tray { Choice }
import ./world/helpers { click_on }
import ./world/world { World }

pub const canvas = css("canvas")
pub const whole_page = css("html")
pub const every_panel = css(".title, .ledger, .pets, .pet-card, .tray, .controls, .zoom button")
pub const out_of_view = "The shell landed out of view."

// Clicks are aimed by `camera`. A test that only looks can work out `view` for itself.
pub data Visit { tab: BrowserTab, twin: World, view: Camera2d, camera: Camera }

// Drawing in software is slow, so it's off except for the frames that a test looks at.
pub fn Visit.new(width: Int = 960, height: Int = 640, has_touch: Bool = false) -> Visit {
  tab = open_blank_tab()
  if has_touch { tab.add_touch_screen() }
  tab.add_gpu()
  tab.resize(width, height)
  tab.set_frame_rate(10)
  tab.visit("/")
  tab.set_gpu_drawing(false)
  camera = Camera(F64(width), F64(height))
  view = camera.shown()
  Visit { tab, twin: World(view), view, camera }
}

pub fn paused_phone() -> Visit {
  visit = Visit(width: 375, height: 740, has_touch: true)
  visit.tab.tap("Pause")
  visit
}

pub fn Visit.run(edit self, frames: Int) {
  for _ in 0..frames { @twin.advance(0.1, @view) }
  wait(100ms * frames)
}

pub fn Visit.run_until(edit self, is_done: fn(World) -> Bool) {
  var frames = 0
  while not is_done(@twin) {
    @twin.advance(0.1, @view)
    frames += 1
    expect frames < 600
  }

  wait(100ms * frames)
}

// Runs for up to a minute, while the view follows a crab.
pub fn Visit.run_following(edit self, id: CrabId, is_done: fn(World) -> Bool) {
  for frames in 1..=600 {
    @twin.advance(0.1, @view)
    @follow(id)
    if is_done(@twin) { return wait(100ms * frames) }
  }

  panic("a minute has passed")
}

// Lets two more frames pass, and draws them.
pub fn Visit.look(edit self) {
  @tab.set_gpu_drawing(true)
  @run(2)
  @tab.set_gpu_drawing(false)
}

pub fn Visit.look_while_paused(self) {
  @tab.set_gpu_drawing(true)
  wait(200ms)
  @tab.set_gpu_drawing(false)
}

pub fn Visit.shows(self, place: Vec2) -> Bool {
  pixel = @pixel_of(place)
  0 < pixel.x < @camera.width and 0 < pixel.y < @camera.height
}

pub fn Visit.clearly_shows(self, place: Vec2) -> Bool {
  @shows(place) and not @is_behind(every_panel, place)
}

pub fn Visit.is_behind(self, target: Str, place: Vec2) -> Bool {
  Vec2 { x, y } = @pixel_of(place)
  boxes = @tab.bounding_boxes(target)
  boxes.any(box => box.x <= x <= box.x + box.width and box.y <= y <= box.y + box.height)
}

// The places that are in view, with no crab or shadow on them.
pub fn Visit.uncovered(self, places: [Vec2]) -> List<Vec2> {
  walkers = @twin.beach.crowd.walkers
  places.filter(
    at => @shows(at) and walkers.all(walker => (walker.at - at).length() > walker.size * 1.5)
  )
}

pub fn Visit.pixel_of(self, place: Vec2) -> Vec2 {
  (place - @view.top_left) * (F32(@camera.width) / @view.size.x)
}

pub fn Visit.color_at(self, place: Vec2) -> TestColor {
  @tab.color_at(canvas, @pixel_of(place).x, @pixel_of(place).y)
}

// The middle of the opening of a gathering's shell.
pub fn Visit.opening_color(self, rank: Size) -> TestColor {
  gathering = @twin.beach.gatherings[rank]
  size = F32(gathering.shell(@twin.beach.crowd).size)
  @color_at(gathering.spot().at + gathering.spot().facing * size * 0.36)
}

pub fn is_dark(color: TestColor) -> Bool { max(color.r, max(color.g, color.b)) < 110 }

pub fn Visit.point_at(self, place: Vec2) {
  @tab.point_at(canvas, @pixel_of(place).x.round(), @pixel_of(place).y.round())
}

// Drags the sand from the middle of the window, by this many pixels.
pub fn Visit.drag(edit self, dx: F64, dy: F64) {
  (x, y) = ((@camera.width / 2).round(), (@camera.height / 2).round())
  @tab.point_at(canvas, x, y)
  @tab.pointer_down()
  @tab.point_at(canvas, x + dx, y + dy)
  @tab.pointer_up()
  @camera.follow(Motion { x: x + dx, y: y + dy, dx, dy })
  @view = @camera.shown()
}

// `size` is that of the shell which the test expects to be chosen.
pub fn Visit.click(edit self, place: Vec2, size: Millimeters) {
  @point_at(place)
  @tab.pointer_down()
  @tab.pointer_up()
  pixel = @pixel_of(place)
  _ = click_on(edit @twin, @camera.place_at(pixel.x.round(), pixel.y.round()), size, @view)
}

pub fn tap_at(tab: BrowserTab, x: F64, y: F64) {
  tab.finger_down(canvas, x, y)
  tab.finger_up()
  wait(100ms)
}

// Gifts, Moves and Best chain.
pub fn totals(tab: BrowserTab) -> List<Text> { tab.texts(css(".ledger dd"))[1..] }

pub fn story(tab: BrowserTab) -> List<Text> { tab.texts(css(".pet-card li")) }
pub fn names(tab: BrowserTab) -> List<Text> { tab.texts(css(".pets .name")) }

// The open card's caption, and its remark if it has one.
pub fn card_says(tab: BrowserTab) -> List<Text> { tab.texts(css(".pet-card p, .pet-card strong")) }

// Adopts the crab that's at this pixel of a phone's first view.
pub fn Visit.adopt(edit self, x: F64, y: F64) -> CrabId {
  id = @twin.beach.crowd.nearest_crab(Camera(375, 740).place_at(x, y), 47)
    else panic("a crab is there")
  @tab.press("a")
  pixel = @pixel_of(@twin.beach.crowd.walkers[id].at)
  tap_at(@tab, pixel.x.round(), pixel.y.round())
  expect @twin.adopt(id)
  @follow(id)
  id
}

// Presses Give, in a pause. Returns where the crab's old shell lies.
pub fn Visit.press_give(edit self, id: CrabId, choice: Choice) -> Vec2 {
  @tab.click("Give {choice.label}")
  wait(100ms)
  @twin.hand_over(id, choice.size, @view)
}

// Call this when the page's view has turned to a crab.
pub fn Visit.follow(edit self, id: CrabId) {
  @camera.look_at(@twin.beach.crowd.walkers[id].seen_at())
  @view = @camera.shown()
}

// The last one's card is left open.
pub fn Visit.adopt_three(edit self) -> List<CrabId> {
  [@adopt(147, 317), @adopt(199, 375), @adopt(280, 520)]
}
