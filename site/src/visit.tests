// A page in a tab, and a twin of its world. The twin is given the same touches and the same steps,
// so it can tell a test where in the picture to look.
import shading { Camera2d, Vec2 }
import test_tabs { BrowserTab, TestColor, css, open_blank_tab, wait }
import extra/gestures { Motion }
import ./camera { Camera }
import ./gesture { crab_in_reach }
import ./rules/colony { Crab, CrabId }
import ./rules/fit { Millimeters }
import ./tray { Choice }
import ./world/helpers { click_on }
import ./world/walker { Walker }
import ./world/world { World }

pub const canvas = css("canvas")
pub const whole_page = css("html")
pub const every_panel = css(".title, .ledger, .pets, .pet-card, .tray, .controls, .zoom button")
pub const out_of_view = "The shell landed out of view."

// These crabs are in a phone's first view, at the pixels that the test below gives. The snug one is
// 13 mm in a shell of 10, and the giant is 61 mm in a shell of 57.
pub const third_in_line: CrabId = 2190
pub const fourth_in_line: CrabId = 2114
pub const snug_crab: CrabId = 439
pub const giant_crab: CrabId = 2399

test "the crabs that the tests name are where a phone first shows them" {
  camera = Camera(375, 740)
  crowd = World(camera.shown()).beach.crowd
  pixels = [(120.0, 338.0), (147.0, 317.0), (280.0, 520.0), (199.0, 375.0)]
  expect pixels.map(((x, y)) => crab_in_reach(camera.place_at(x, y), camera, crowd))
    == [third_in_line, fourth_in_line, snug_crab, giant_crab].map(id => some(id))
}

// `camera` is the twin of the page's.
pub data Visit { tab: BrowserTab, twin: World, camera: Camera }

// Drawing in software is slow, so it's off except for the frames that a test looks at.
pub fn Visit.new(width: Int = 960, height: Int = 640, has_touch: Bool = false) -> Visit {
  tab = open_blank_tab()
  if has_touch { tab.add_touch_screen() }
  tab.add_gpu()
  tab.resize(width, height)
  tab.set_frame_rate(10)
  tab.visit("/")
  tab.set_gpu_drawing(false)
  camera = Camera(F64(width), F64(height))
  Visit { tab, twin: World(camera.shown()), camera }
}

pub fn Visit.view(self) -> Camera2d { @camera.shown() }

pub fn paused_phone() -> Visit {
  visit = Visit(width: 375, height: 740, has_touch: true)
  visit.tab.tap("Pause")
  visit
}

pub fn Visit.run(edit self, frames: Int) {
  for _ in 0..frames { @twin.advance(0.1, @view()) }
  wait(100ms * frames)
}

pub fn Visit.run_until(edit self, is_done: fn(World) -> Bool) {
  var frames = 0
  while not is_done(@twin) {
    @twin.advance(0.1, @view())
    frames += 1
    expect frames < 600
  }

  wait(100ms * frames)
}

// Runs for up to a minute, while the view follows a crab.
pub fn Visit.run_following(edit self, id: CrabId, is_done: fn(World) -> Bool) {
  for frames in 1..=600 {
    @twin.advance(0.1, @view())
    @follow(id)
    if is_done(@twin) { return wait(100ms * frames) }
  }

  panic("a minute has passed")
}

// Lets two more frames pass, and draws them.
pub fn Visit.look(edit self) {
  @tab.set_gpu_drawing(true)
  @run(2)
  @tab.set_gpu_drawing(false)
}

pub fn Visit.look_while_paused(self) {
  @tab.set_gpu_drawing(true)
  wait(200ms)
  @tab.set_gpu_drawing(false)
}

pub fn Visit.shows(self, place: Vec2) -> Bool {
  pixel = @pixel_of(place)
  0 < pixel.x < @camera.width and 0 < pixel.y < @camera.height
}

pub fn Visit.clearly_shows(self, place: Vec2) -> Bool {
  @shows(place) and not @is_behind(every_panel, place)
}

pub fn Visit.is_behind(self, target: Str, place: Vec2) -> Bool {
  Vec2 { x, y } = @pixel_of(place)
  boxes = @tab.bounding_boxes(target)
  boxes.any(box => box.x <= x <= box.x + box.width and box.y <= y <= box.y + box.height)
}

// The places that are in view, with no crab or shadow on them.
pub fn Visit.uncovered(self, places: [Vec2]) -> List<Vec2> {
  walkers = @twin.beach.crowd.walkers
  places.filter(
    at => @shows(at) and walkers.all(walker => (walker.at - at).length() > walker.size * 1.5)
  )
}

pub fn Visit.pixel_of(self, place: Vec2) -> Vec2 {
  (place - @view().top_left) * (F32(@camera.width) / @view().size.x)
}

pub fn Visit.color_at(self, place: Vec2) -> TestColor {
  @tab.color_at(canvas, @pixel_of(place).x, @pixel_of(place).y)
}

// The middle of the opening of a gathering's shell.
pub fn Visit.opening_color(self, rank: Size) -> TestColor {
  gathering = @twin.beach.gatherings[rank]
  size = F32(gathering.shell(@twin.beach.crowd).size)
  @color_at(gathering.spot().at + gathering.spot().facing * size * 0.36)
}

pub fn is_dark(color: TestColor) -> Bool { max(color.r, max(color.g, color.b)) < 110 }
pub fn is_blue(color: TestColor) -> Bool { color.b > 190 and color.r < 110 }

// Granite is a little warm in the morning sun, but less so than sand is, even in shadow.
pub fn is_gray(color: TestColor) -> Bool { (color.r - color.b).abs() < 30 and color.r < 200 }

pub fn Visit.point_at(self, place: Vec2) {
  @tab.point_at(canvas, @pixel_of(place).x.round(), @pixel_of(place).y.round())
}

// Drags the sand from the middle of the window, by this many pixels.
pub fn Visit.drag(edit self, dx: F64, dy: F64) {
  @drag_from((@camera.width / 2).round(), (@camera.height / 2).round(), dx, dy)
}

pub fn Visit.drag_from(edit self, x: F64, y: F64, dx: F64, dy: F64) {
  @tab.point_at(canvas, x, y)
  @tab.pointer_down()
  @tab.point_at(canvas, x + dx, y + dy)
  @tab.pointer_up()
  @camera.follow(Motion { x: x + dx, y: y + dy, dx, dy })
}

// `size` is that of the shell which the test expects to be chosen.
pub fn Visit.click(edit self, place: Vec2, size: Millimeters) {
  (x, y) = (@pixel_of(place).x.round(), @pixel_of(place).y.round())
  press_at(@tab, canvas, x, y, is_finger: false)
  _ = click_on(edit @twin, @camera.place_at(x, y), size, @view())
}

// Taps or clicks a pixel of the window. It fails unless what's there is `target`, or is part of it.
pub fn press_at(tab: BrowserTab, target: Str, x: F64, y: F64, is_finger: Bool) {
  if is_finger {
    tab.finger_down(target, x, y)
    tab.finger_up()
  } else {
    tab.point_at(target, x, y)
    tab.pointer_down()
    tab.pointer_up()
  }
}

// Taps the beach, and lets a frame pass.
pub fn tap_at(tab: BrowserTab, x: F64, y: F64) {
  press_at(tab, canvas, x, y, is_finger: true)
  wait(100ms)
}

// Keeps a finger on a pixel and then lifts it. Returns what was captioned just before the lift.
pub fn rest_finger(tab: BrowserTab, x: F64, y: F64, time: Duration) -> List<Text> {
  tab.finger_down(canvas, x, y)
  wait(time)
  shown = captions(tab)
  tab.finger_up()
  expect captions(tab).is_empty()
  wait(200ms)
  shown
}

// Crabs, Gifts, Moves and Best chain.
pub fn figures(tab: BrowserTab) -> List<Text> { tab.texts(css(".ledger dd")) }

// The last three of those, for a test that doesn't count the hatchlings.
pub fn totals(tab: BrowserTab) -> List<Text> { figures(tab)[1..] }

pub fn gift_count(tab: BrowserTab) -> Text { figures(tab)[1] }
pub fn gift_rows(tab: BrowserTab) -> List<Text> { tab.texts(css(".ledger li")) }
pub fn news(tab: BrowserTab) -> List<Text> { tab.texts(css(".ledger small")) }
pub fn picked_gifts(tab: BrowserTab) -> List<Text> { tab.texts(css(".ledger [aria-pressed=true]")) }
pub fn captions(tab: BrowserTab) -> List<Text> { tab.texts(css(".caption")) }
pub fn story(tab: BrowserTab) -> List<Text> { tab.texts(css(".pet-card li")) }
pub fn names(tab: BrowserTab) -> List<Text> { tab.texts(css(".pets .name")) }

// The open card's caption, and its remark if it has one.
pub fn card_says(tab: BrowserTab) -> List<Text> { tab.texts(css(".pet-card p, .pet-card strong")) }

// The first crab in clear view that's as the test wants it.
pub fn Visit.find_crab(self, is_wanted: fn(Crab, Walker) -> Bool) -> CrabId {
  crowd = @twin.beach.crowd
  for id, walker in crowd.walkers {
    if is_wanted(crowd.colony.crabs[id], walker) and @clearly_shows(walker.at) { return id }
  }

  panic("such a crab is in view")
}

// Turns Adopt on, and taps a crab that's in view.
pub fn Visit.adopt(edit self, id: CrabId) {
  @tab.press("a")
  pixel = @pixel_of(@twin.beach.crowd.walkers[id].at)
  tap_at(@tab, pixel.x.round(), pixel.y.round())
  expect @twin.adopt(id)
  @follow(id)
}

// Presses Give, in a pause. Returns where the crab's old shell lies.
pub fn Visit.press_give(edit self, id: CrabId, choice: Choice) -> Vec2 {
  @tab.click("Give {choice.label}")
  wait(100ms)
  @twin.hand_over(id, choice.size, @view())
}

// Call this when the page should have brought a place to the very middle of its window.
pub fn Visit.turn_to(edit self, place: Vec2) {
  @camera.look_at(place)
  expect (@view().top_left + @view().size / 2 - place).length() < 1
}

// Call this when the page's view has turned to a crab.
pub fn Visit.follow(edit self, id: CrabId) {
  @camera.look_at(@twin.beach.crowd.walkers[id].seen_at())
}

// They become Pebble, Kelp and Winkle, whose card is left open.
pub fn Visit.adopt_three(edit self) {
  for id in [fourth_in_line, giant_crab, snug_crab] { @adopt(id) }
}
