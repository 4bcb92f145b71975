// That the panels fit the window and keep apart.
import test_tabs { BrowserTab, css, open_tab, wait }
import ./visit {
  Visit, canvas, every_panel, fourth_in_line, giant_crab, out_of_view, paused_phone, rest_finger,
  tap_at,
}

with test_tabs

const bottom_row = css(".tray, .controls, .zoom button")

fn expect_panels_fit(tab: BrowserTab, width: Int, height: Int) {
  boxes = tab.bounding_boxes(every_panel)
  for rank, box in boxes {
    expect box.x >= 0 and box.x + box.width <= F64(width)
    expect box.y >= 0 and box.y + box.height <= F64(height)
    expect (width, height, boxes[..rank].count(other => other.overlaps(box))) == (width, height, 0)
  }
}

fn expect_one_bottom_row(tab: BrowserTab, height: Int) {
  for box in tab.bounding_boxes(bottom_row) { expect F64(height) - (box.y + box.height) <= 20 }
}

test "at 740 by 360, the buttons are along the bottom edge, beside the tray" {
  set_time_limit(8m)
  tab = Visit(width: 740, height: 360, has_touch: each(true, false)).tab
  wait(200ms)
  expect_panels_fit(tab, 740, 360)
  expect_one_bottom_row(tab, 360)
}

test "the panels fit a phone or a tablet before the beach has started" {
  set_time_limit(8m)
  tab = open_tab("/")
  for width in [360, 768] {
    tab.resize(width, 740)
    expect_panels_fit(tab, width, 740)
  }
}

test "in any window the panels keep apart, and on any sideways phone they keep to the edges" {
  set_time_limit(8m)
  (has_touch, has_pets) = each((true, false), (false, false), (true, true))
  var visit = if has_pets { paused_phone() } else { Visit(has_touch: has_touch) }
  tab = visit.tab
  if has_pets { visit.adopt_three() } else { tab.click("Pause") }
  for _ in 0..4 { tab.press_in(canvas, "enter") }
  wait(200ms)
  expect tab.count(css(".ledger li")) == 5

  sideways = [(568, 320), (640, 360), (667, 375), (740, 300), (760, 480), (761, 360), (932, 430)]
  others = [(320, 568), (375, 740), (760, 481), (761, 740), (1280, 760)]
  for (width, height) in sideways[..] + others {
    tab.resize(width, height)
    expect_panels_fit(tab, width, height)
    expect not tab.overflows_horizontally(css(".tray button, .pets button, .pet-card"))
    if sideways.has((width, height)) { expect_one_bottom_row(tab, height) }
  }
}

// Drops whichever shell the open card suggests, until it says that its crab is fully grown.
fn raise(tab: BrowserTab) {
  for key in ["f", "p"] { tab.press(key) }
  for _ in 0..300 {
    wait(1s)
    remark = tab.texts(css(".pet-card strong")).first() else continue
    choice = remark.strip_prefix("Try ") else return tab.press("p")
    tab.click(choice)
    tab.press_in(canvas, "enter")
    wait(2s)
  }
}

test "with three adopted, every line of a 15-move story can be scrolled to, and the panels fit" {
  set_time_limit(15m)
  var visit = paused_phone()
  tab = visit.tab
  visit.adopt(fourth_in_line)
  visit.adopt(giant_crab)

  // This crab starts in a shell of 9 mm.
  visit.adopt(46)
  raise(tab)
  expect tab.texts(css(".pet-card strong")) == ["Fully grown after 15 moves"]

  for (width, height) in [(375, 740), (740, 360), (1280, 760), (320, 568), (568, 320), (761, 360)] {
    tab.resize(width, height)
    expect_panels_fit(tab, width, height)

    // The keys' sight is on the crab that's followed, so it has a caption.
    tab.press_in(canvas, "+")
    wait(100ms)
    caption = tab.bounding_box(css(".caption"))
    expect (width, tab.bounding_boxes(every_panel).count(box => box.overlaps(caption)))
      == (width, 0)
    expect (width, lines_scrolled_to(tab)) == (width, 15)
  }
}

// Scrolls down the open card, and counts the lines of its story that come wholly into it.
fn lines_scrolled_to(tab: BrowserTab) -> Int {
  var seen = Set<Int>()
  (card, box) = (css(".pet-card"), tab.bounding_box(css(".pet-card")))
  tab.scroll_by(card, 0, -1000)
  for _ in 0..20 {
    for rank, line in tab.bounding_boxes(css(".pet-card li")) {
      if box.y <= line.y and line.y + line.height <= box.y + box.height { seen.add(rank) }
    }

    tab.scroll_by(card, 0, 35)
  }

  seen.size
}

test "with three adopted, Try, Give and Let go can all be read, and nothing overlaps" {
  set_time_limit(8m)
  var visit = paused_phone()
  tab = visit.tab

  // Pebble is shooed first, since a crab that's in line has no Try.
  tap_at(tab, 147, 317)
  visit.adopt_three()
  row = css(".pet-card strong, .pet-card button")

  // Medium has the longest name.
  for (name, choice) in [("Kelp", "Huge"), ("Pebble", "Medium")] {
    tab.click(name)
    expect tab.texts(row) == ["Give {choice}", "Try {choice}", "Let go"]
    for (width, height) in [(375, 740), (740, 360), (1280, 760), (320, 568), (640, 360)] {
      tab.resize(width, height)
      expect_panels_fit(tab, width, height)
      expect not tab.overflows_horizontally(css(".pet-card, .pet-card button"))
      card = tab.bounding_box(css(".pet-card"))
      parts = tab.bounding_boxes(css(".pet-card p")) + tab.bounding_boxes(row)
      for rank, part in parts {
        expect card.y <= part.y and part.y + part.height <= card.y + card.height
        expect (width, parts[..rank].count(other => other.overlaps(part))) == (width, 0)
      }
    }
  }
}

test "in a wide, low window, the title loses its sentences while a crab is adopted" {
  set_time_limit(8m)
  var visit = paused_phone()
  tab = visit.tab
  visit.adopt(fourth_in_line)
  tab.resize(844, 390)
  expect tab.texts(css(".title")) == ["The Shell Exchange"]
  tab.tap("Let go")
  wait(100ms)
  expect tab.texts(css(".title p"))
    == ["Pick a shell and tap the sand. Crabs line up by size, then all move house at once."]
}

test "no panel or notice hides a hold's caption, whichever way the phone is held" {
  set_time_limit(8m)
  tab = paused_phone().tab

  // This shell lands under the row that the list gains.
  for _ in 0..2 { tab.press_in(canvas, "down") }
  _ = rest_finger(tab, 300, 125, 0ms)
  expect tab.is_visible(out_of_view)
  tab.finger_down(canvas, 147, 317 - 148)
  wait(600ms)
  for (width, height) in [(375, 740), (320, 568), (740, 360), (844, 390)] {
    tab.resize(width, height)
    shown = tab.bounding_box(css(".caption"))
    others = tab.bounding_boxes(every_panel) + tab.bounding_boxes(css(".toast"))
    expect (width, others.count(other => other.overlaps(shown))) == (width, 0)
  }
}
