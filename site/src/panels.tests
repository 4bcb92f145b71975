import shading { Vec2 }
import test_tabs { BrowserTab, css, role, wait }
import ./visit {
  Visit, canvas, every_panel, fourth_in_line, giant_crab, gift_count, is_dark, out_of_view,
  paused_phone, tap_at,
}
import ./world/helpers { click_on }

with test_tabs

const bottom_row = css(".tray, .controls, .zoom button")

fn expect_panels_fit(tab: BrowserTab, width: Int, height: Int) {
  boxes = tab.bounding_boxes(every_panel)
  for rank, box in boxes {
    expect box.x >= 0 and box.x + box.width <= F64(width)
    expect box.y >= 0 and box.y + box.height <= F64(height)
    expect (width, height, boxes[..rank].count(other => other.overlaps(box))) == (width, height, 0)
  }
}

fn expect_one_bottom_row(tab: BrowserTab, height: Int) {
  for box in tab.bounding_boxes(bottom_row) { expect F64(height) - (box.y + box.height) <= 20 }
}

test "at 740 by 360, the buttons are along the bottom edge, beside the tray" {
  set_time_limit(8m)
  tab = Visit(width: 740, height: 360, has_touch: each(true, false)).tab
  wait(200ms)
  expect_panels_fit(tab, 740, 360)
  expect_one_bottom_row(tab, 360)
}

test "in any window the panels keep apart, and on any sideways phone they keep to the edges" {
  set_time_limit(8m)
  (has_touch, has_pets) = each((true, false), (false, false), (true, true))
  var visit = if has_pets { paused_phone() } else { Visit(has_touch: has_touch) }
  tab = visit.tab
  if has_pets { visit.adopt_three() } else { tab.click("Pause") }
  for _ in 0..4 { tab.press_in(canvas, "enter") }
  wait(200ms)
  expect tab.count(css(".ledger li")) == 5

  sideways = [(568, 320), (640, 360), (667, 375), (740, 300), (760, 480), (761, 360), (932, 430)]
  others = [(320, 568), (375, 740), (760, 481), (761, 740), (1280, 760)]
  for (width, height) in sideways[..] + others {
    tab.resize(width, height)
    expect_panels_fit(tab, width, height)
    expect not tab.overflows_horizontally(css(".tray button, .pets button, .pet-card"))
    if sideways.has((width, height)) { expect_one_bottom_row(tab, height) }
  }
}

test "a shell that lands behind the tray is announced, and Show uncovers it" {
  set_time_limit(8m)
  var visit = Visit(width: 1280, height: 760)
  visit.tab.click("Pause")
  for gifts in 2..=3 {
    visit.click(visit.camera.place_at(640, 620), 50)
    wait(200ms)
    expect gift_count(visit.tab) == "{gifts}"
    expect visit.tab.is_visible(out_of_view) == (gifts == 3)
  }

  landing = visit.twin.beach.gifts[2].origin
  expect visit.is_behind(css(".tray"), landing)
  visit.tab.click("Show")
  visit.turn_to(landing)
  expect visit.clearly_shows(landing)
  visit.tab.click("Pause")
  visit.run(5)
  visit.look()
  expect is_dark(visit.opening_color(2))
}

// Presses just above or below a panel, and lets go `slip` pixels nearer to it, on sand that has
// room for a tiny shell. Returns where that lands.
fn click_beside(edit visit: Visit, panel: Str, slip: F64) -> Vec2 {
  box = visit.tab.bounding_box(panel)
  (edge, inward) = if box.y < 20 { (box.y + box.height, -1.0) } else { (box.y, 1.0) }
  (x, down) = ((box.x + box.width / 2).round(), edge.round() - 2 * inward)
  up = down + slip * inward
  while not has_room(visit, visit.camera.place_at(x, up)) { visit.drag(90, -60) }

  visit.tab.point_at(canvas, x, down)
  visit.tab.pointer_down()
  visit.tab.point_at(canvas, x, up)
  visit.tab.pointer_up()
  landing = visit.camera.place_at(x, up)
  expect click_on(edit visit.twin, landing, 20, visit.view())
  wait(100ms)
  landing
}

fn has_room(visit: Visit, aim: Vec2) -> Bool {
  var trial = copy visit.twin
  click_on(edit trial, aim, 20, visit.view())
    and trial.beach.gifts.get(visit.twin.beach.gifts.size)?.origin == aim
}

test "on either side of any panel's edge, a shell is announced exactly if it's hidden" {
  set_time_limit(8m)
  (width, height) = each((1280, 760), (740, 360), (375, 740))
  var visit = Visit(width: width, height: height, has_touch: width < 800)
  for label in ["Pause", "Tiny"] { visit.tab.click(label) }

  ledger = css(".ledger")
  for slip in [0.0, 3.0] {
    for panel in [ledger, css(".title"), "Zoom in", css(".tray"), css(".controls"), "Show all"] {
      landing = click_beside(edit visit, panel, slip)

      // The list grows over the first shell, which is dropped just below it.
      is_hidden = slip > 0 or panel == ledger
      expect (panel, slip, visit.is_behind(panel, landing)) == (panel, slip, is_hidden)
      expect (panel, slip, visit.tab.is_visible(out_of_view)) == (panel, slip, is_hidden)
      if is_hidden { visit.tab.click("Dismiss") }
    }
  }
}

test "a shell in clear view leaves the notice of a hidden one standing" {
  set_time_limit(8m)
  var visit = Visit(width: 1280, height: 760)
  visit.tab.click("Pause")
  pause = each(0ms, 200ms)
  for y in [620.0, 620.0, 300.0] {
    visit.click(visit.camera.place_at(640, y), 50)
    wait(pause)
  }

  wait(200ms)
  expect visit.clearly_shows(visit.twin.beach.gifts[3].origin)
  expect visit.tab.is_visible(out_of_view)
}

test "the gull's shell gets no notice, even behind a panel" {
  set_time_limit(8m)
  var visit = Visit()
  visit.run_until(world => world.gull.flight is not none)
  target = visit.pixel_of(visit.twin.gull.flight?.target else panic("the gull is flying"))
  for _ in 0..2 {
    visit.drag(75 - (target.x / 2).round(), 30 - (target.y / 2).round())
  }

  visit.run_until(world => world.beach.gifts_given == 2)
  visit.run(2)
  expect visit.is_behind(css(".title"), visit.twin.beach.gifts[1].origin)
  expect gift_count(visit.tab) == "2"
  expect not visit.tab.is_visible(out_of_view)
}

test "the help opens at its top in any window, and Enter closes it" {
  set_time_limit(8m)
  tab = Visit(has_touch: true).tab
  tab.click("Pause")
  for (width, height) in [(740, 360), (568, 320), (375, 740), (1280, 760)] {
    tab.resize(width, height)
    tab.click("Help")
    wait(500ms)
    (help, heading) = (tab.bounding_box(role(:dialog)), tab.bounding_box(css("dialog h2")))
    expect 0 <= help.y <= heading.y and heading.y + heading.height <= F64(height)
    tab.press("enter")
    expect not tab.is_visible(role(:dialog))
  }
}

test "a shell that lands behind Adopt or the card is announced, and one just beside them isn't" {
  set_time_limit(8m)
  var visit = paused_phone()
  visit.adopt(giant_crab)
  visit.tab.click("Tiny")
  for _ in 0..2 { visit.drag(0, -150) }

  // The first fills the list of gifts, so that the panels stay where they are.
  _ = click_beside(edit visit, css(".tray"), 0)
  for slip in [0.0, 3.0] {
    for panel in [css(".pets"), css(".pet-card")] {
      landing = click_beside(edit visit, panel, slip)
      expect (panel, slip, visit.is_behind(panel, landing)) == (panel, slip, slip > 0)
      expect (panel, slip, visit.tab.is_visible(out_of_view)) == (panel, slip, slip > 0)
      if slip > 0 { visit.tab.click("Dismiss") }
    }
  }
}

// Drops whichever shell the open card suggests, until it says that its crab is fully grown.
fn raise(tab: BrowserTab) {
  for key in ["f", "p"] { tab.press(key) }
  for _ in 0..300 {
    wait(1s)
    remark = tab.texts(css(".pet-card strong")).first() else continue
    choice = remark.strip_prefix("Try ") else return tab.press("p")
    tab.click(choice)
    tab.press_in(canvas, "enter")
    wait(2s)
  }
}

test "with three adopted, every line of a 15-move story can be scrolled to, and the panels fit" {
  set_time_limit(15m)
  var visit = paused_phone()
  tab = visit.tab
  visit.adopt(fourth_in_line)
  visit.adopt(giant_crab)

  // This crab starts in a shell of 9 mm.
  visit.adopt(46)
  raise(tab)
  expect tab.texts(css(".pet-card strong")) == ["Fully grown after 15 moves"]

  for (width, height) in [(375, 740), (740, 360), (1280, 760), (320, 568), (568, 320), (761, 360)] {
    tab.resize(width, height)
    expect_panels_fit(tab, width, height)

    // The keys' sight is on the crab that's followed, so it has a caption.
    tab.press_in(canvas, "+")
    wait(100ms)
    caption = tab.bounding_box(css(".caption"))
    expect (width, tab.bounding_boxes(every_panel).count(box => box.overlaps(caption)))
      == (width, 0)
    expect (width, lines_scrolled_to(tab)) == (width, 15)
  }
}

// Scrolls down the open card, and counts the lines of its story that come wholly into it.
fn lines_scrolled_to(tab: BrowserTab) -> Int {
  var seen = Set<Int>()
  (card, box) = (css(".pet-card"), tab.bounding_box(css(".pet-card")))
  tab.scroll_by(card, 0, -1000)
  for _ in 0..20 {
    for rank, line in tab.bounding_boxes(css(".pet-card li")) {
      if box.y <= line.y and line.y + line.height <= box.y + box.height { seen.add(rank) }
    }

    tab.scroll_by(card, 0, 35)
  }

  seen.size
}

test "with three adopted, Try, Give and Let go can all be read, and nothing overlaps" {
  set_time_limit(8m)
  var visit = paused_phone()
  tab = visit.tab

  // Pebble is shooed first, since a crab that's in line has no Try.
  tap_at(tab, 147, 317)
  visit.adopt_three()
  row = css(".pet-card strong, .pet-card button")

  // Medium has the longest name.
  for (name, choice) in [("Kelp", "Huge"), ("Pebble", "Medium")] {
    tab.click(name)
    expect tab.texts(row) == ["Give {choice}", "Try {choice}", "Let go"]
    for (width, height) in [(375, 740), (740, 360), (1280, 760), (320, 568), (640, 360)] {
      tab.resize(width, height)
      expect_panels_fit(tab, width, height)
      expect not tab.overflows_horizontally(css(".pet-card, .pet-card button"))
      card = tab.bounding_box(css(".pet-card"))
      parts = tab.bounding_boxes(css(".pet-card p")) + tab.bounding_boxes(row)
      for rank, part in parts {
        expect card.y <= part.y and part.y + part.height <= card.y + card.height
        expect (width, parts[..rank].count(other => other.overlaps(part))) == (width, 0)
      }
    }
  }
}

test "a given crab's old shell is announced if it's out of view, though the crab is in view" {
  set_time_limit(8m)
  var visit = paused_phone()
  id = fourth_in_line
  visit.adopt(id)
  while visit.camera.can_zoom_in() {
    visit.tab.click("Zoom in")
    visit.camera.zoom_by(2)
  }

  visit.follow(id)
  left_at = visit.press_give(id, :medium)
  expect visit.clearly_shows(visit.twin.beach.gifts[1].origin) and not visit.clearly_shows(left_at)
  expect visit.tab.is_visible(out_of_view)

  visit.tab.click("Show")
  visit.turn_to(left_at)
  visit.look_while_paused()
  expect is_dark(visit.opening_color(1))
}

test "in a wide, low window, the title loses its sentences while a crab is adopted" {
  set_time_limit(8m)
  var visit = paused_phone()
  tab = visit.tab
  visit.adopt(fourth_in_line)
  tab.resize(844, 390)
  expect tab.texts(css(".title")) == ["The Shell Exchange"]
  tab.tap("Let go")
  wait(100ms)
  expect tab.texts(css(".title p"))
    == ["Pick a shell and tap the sand. Crabs line up by size, then all move house at once."]
}
