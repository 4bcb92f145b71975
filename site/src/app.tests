import shading { Vec2, vec2 }
import test_tabs { BrowserTab, TestColor, css, open_blank_tab, open_tab, wait }
import ./camera { Camera }
import ./world/crowd { Crowd }

with test_tabs

const canvas = css("canvas")

fn open_beach() -> BrowserTab {
  tab = open_blank_tab()
  tab.add_gpu()
  tab.resize(800, 600)
  tab.set_frame_rate(10)
  tab.visit("/")
  wait(300ms)
  tab
}

fn is_sea(color: TestColor) -> Bool { color.b > color.r + 30 and color.g > color.r + 30 }

fn is_sand(color: TestColor) -> Bool {
  color.r > color.g > color.b > 140 and color.r > color.b + 30
}

fn is_crab(color: TestColor) -> Bool { color.r > color.g + 40 and color.r > color.b + 30 }

// Where a place on the beach is in the first view, unless it's outside.
fn pixel_of(place: Vec2) -> Vec2? {
  shown = Camera(800, 600).shown()
  pixel = (place - shown.top_left) * (800 / shown.size.x)
  if 0 < pixel.x < 800 and 0 < pixel.y < 600 { pixel } else { none }
}

fn color_on(tab: BrowserTab, place: Vec2) -> TestColor {
  pixel = pixel_of(place) else panic("that place is out of view")
  tab.color_at(canvas, pixel.x, pixel.y)
}

test "the first screen has the sea, the sand, and each large crab where it stands" {
  set_time_limit(2m)
  tab = open_beach()
  expect is_sea(tab.color_at(canvas, 400, 5))
  expect List.filled_by(10, k => tab.color_at(canvas, F64(k) * 80, 400)).count(is_sand) >= 6

  // The same seed and the same steps give the same crowd as the page's.
  var crowd = Crowd.scattered(2400, 1)
  for _ in 0..3 { crowd.step(0.1) }
  for walker in crowd.walkers {
    head = walker.at + walker.facing * walker.size * 0.55
    if walker.size > 50 and pixel_of(head) is not none { expect is_crab(color_on(tab, head)) }
  }
}

test "a browser with no GPU is told what it needs" {
  tab = open_tab("/")
  expect tab.is_visible("This beach needs a browser that has WebGPU.")
}

fn click_on(tab: BrowserTab, place: Vec2) {
  pixel = pixel_of(place) else panic("that place is out of view")
  tab.point_at(canvas, pixel.x, pixel.y)
  tab.pointer_down()
  tab.pointer_up()
}

test "a click drops a shell there" {
  set_time_limit(2m)
  tab = open_beach()
  place = vec2(2400, 730)
  expect is_sand(color_on(tab, place))
  click_on(tab, place)
  wait(700ms)
  expect not is_sand(color_on(tab, place))
  expect tab.texts(css(".ledger dd")) == ["2,400", "1", "0", "0"]
  expect tab.texts(css(".ledger li")) == ["50 mm shell Nobody in line yet"]
}

test "one shell in the tray is chosen at a time" {
  tab = open_tab("/")
  expect tab.texts(css(".tray [aria-pressed=true] small")) == ["50 mm"]
  tab.click("Tiny")
  expect tab.texts(css(".tray [aria-pressed=true] small")) == ["20 mm"]
}
