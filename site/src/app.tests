import shading { Vec2, vec2 }
import test_tabs { TestColor, css, open_tab, wait }
import ./world/summary { Summary }
import ./visit { Visit }
import ./world/shore

with test_tabs

fn is_sea(color: TestColor) -> Bool { color.b > color.r + 30 and color.g > color.r + 30 }

fn is_sand(color: TestColor) -> Bool {
  color.r > 220 and 10 < color.r - color.g < 40 and 25 < color.g - color.b < 60
}

fn is_crab(color: TestColor) -> Bool { color.r > color.g + 40 and color.r > color.b + 30 }
fn is_dark(color: TestColor) -> Bool { max(color.r, max(color.g, color.b)) < 110 }

// Granite is a little warm in the morning sun, but less so than sand is, even in shadow.
fn is_gray(color: TestColor) -> Bool { (color.r - color.b).abs() < 30 and color.r < 200 }

fn is_blue(color: TestColor) -> Bool { color.b > 190 and color.r < 110 }

// The middle of the opening of a gathering's shell.
fn opening_color(visit: Visit, rank: Size) -> TestColor {
  gathering = visit.twin.beach.gatherings[rank]
  size = F32(gathering.shell(visit.twin.beach.crowd).size)
  visit.color_at(gathering.spot().at + gathering.spot().facing * size * 0.36)
}

// A place near the bottom of the view, with no crab or shadow on it.
fn bare_place(visit: Visit) -> Vec2 {
  walkers = visit.twin.beach.crowd.walkers
  List
      .filled_by(100, k => vec2(1900 + F32(k) * 10, 980))
      .first_where(at => walkers.all(walker => (walker.at - at).length() > walker.size * 2))
    else panic("the sand is covered")
}

test "the first screen has the sea, the sand, a rock, an empty shell and a line of crabs" {
  set_time_limit(3m)
  var visit = Visit()
  visit.look()
  expect is_sea(visit.color_at(vec2(2400, 275)))
  expect is_sand(visit.color_at(bare_place(visit)))
  expect is_gray(visit.color_at(shore.rocks[11].at))
  expect is_dark(opening_color(visit, 0))

  beach = visit.twin.beach
  line = beach.gatherings[0].places(beach.crowd)
  expect line.size >= 6
  expect visit.tab.texts(css(".ledger li")) == ["54 mm shell {line.size} in line"]

  large = beach.crowd.walkers.filter(walker => walker.size > 45 and walker.errand is :strolling)
  claws = large
    .map(walker => walker.at + vec2(0.68, -0.26).rotate(walker.facing) * walker.size)
    .filter(claw => visit.shows(claw))
  expect claws.size >= 2
  for claw in claws { expect is_crab(visit.color_at(claw)) }
}

test "a click drops the chosen shell there, in a ring of the next color" {
  set_time_limit(3m)
  var visit = Visit()
  visit.tab.click("Medium")
  visit.click(vec2(2600, 640), 40)
  visit.run(5)
  visit.look()
  expect is_dark(opening_color(visit, 1))
  expect is_blue(visit.color_at(vec2(2600, 640 - 42)))
  expect visit.tab.texts(css(".ledger dd")) == ["2,400", "2", "0", "0"]
  expect visit.tab.texts(css(".ledger li"))[0] == "40 mm shell Nobody in line yet"
}

test "a browser with no GPU is told what it needs" {
  tab = open_tab("/")
  expect tab.is_visible("This beach needs a browser that has WebGPU.")
}

test "one shell in the tray is chosen at a time" {
  tab = open_tab("/")
  expect tab.texts(css(".tray [aria-pressed=true] small")) == ["50 mm"]
  tab.click("Tiny")
  expect tab.texts(css(".tray [aria-pressed=true] small")) == ["20 mm"]
}

test "the keys choose a shell and open the help" {
  tab = open_tab("/")
  tab.press("5")
  expect tab.texts(css(".tray [aria-pressed=true] small")) == ["60 mm"]
  tab.press("?")
  expect tab.is_visible("Back to the beach")
  tab.click("Back to the beach")
  expect not tab.is_visible("Back to the beach")
}

test "a pause stops the beach, and fast forward runs it at three times the speed" {
  set_time_limit(3m)
  var visit = Visit()
  visit.run(1)
  visit.tab.click("Pause")
  before = visit.tab.texts(css(".ledger"))
  wait(20s)
  expect visit.tab.texts(css(".ledger")) == before

  visit.tab.press("p")
  visit.tab.click("Fast forward")
  wait(7s)
  for _ in 0..70 { visit.twin.advance(F32(0.1) * 3, visit.view) }
  expect visit.twin.beach.moves > 0
  expect visit.tab.texts(css(".ledger small")) == [Summary.of(visit.twin.beach).entries[0].news]
}

test "the panels fit a phone or a tablet without overlapping" {
  set_time_limit(3m)
  tab = open_tab("/")
  for width in [360, 768] {
    tab.resize(width, 740)
    boxes = tab.bounding_boxes(css(".title, .ledger, .tray, .controls, .zoom button"))
    for rank, box in boxes {
      expect box.x >= 0 and box.x + box.width <= F64(width)
      expect not boxes[..rank].any(other => other.overlaps(box))
    }
  }
}
