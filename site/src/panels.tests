import shading { Vec2 }
import test_tabs { BrowserTab, css, wait }
import ./visit { Visit, canvas, is_dark, out_of_view }

with test_tabs

const every_panel = css(".title, .ledger, .tray, .controls, .zoom button")
const bottom_row = css(".tray, .controls, .zoom button")

fn expect_panels_fit(tab: BrowserTab, width: Int, height: Int) {
  boxes = tab.bounding_boxes(every_panel)
  for rank, box in boxes {
    expect box.x >= 0 and box.x + box.width <= F64(width)
    expect box.y >= 0 and box.y + box.height <= F64(height)
    expect (width, height, boxes[..rank].count(other => other.overlaps(box))) == (width, height, 0)
  }
}

fn expect_one_bottom_row(tab: BrowserTab, height: Int) {
  for box in tab.bounding_boxes(bottom_row) { expect F64(height) - (box.y + box.height) <= 20 }
}

test "at 740 by 360, the buttons are along the bottom edge, beside the tray" {
  set_time_limit(8m)
  tab = Visit(width: 740, height: 360, has_touch: each(true, false)).tab
  wait(200ms)
  expect_panels_fit(tab, 740, 360)
  expect_one_bottom_row(tab, 360)
}

test "in any window the panels keep apart, and on any sideways phone they keep to the edges" {
  set_time_limit(8m)
  tab = Visit(has_touch: each(true, false)).tab
  tab.click("Pause")
  for _ in 0..4 { tab.press_in(canvas, "enter") }
  wait(200ms)
  expect tab.count(css(".ledger li")) == 5

  sideways = [(568, 320), (640, 360), (667, 375), (740, 300), (760, 480), (761, 360), (932, 430)]
  others = [(320, 568), (375, 740), (760, 481), (761, 740), (1280, 760)]
  for (width, height) in sideways[..] + others {
    tab.resize(width, height)
    expect_panels_fit(tab, width, height)
    expect not tab.overflows_horizontally(css(".tray button"))
    if sideways.has((width, height)) { expect_one_bottom_row(tab, height) }
  }
}

fn is_behind_a_panel(visit: Visit, place: Vec2) -> Bool {
  Vec2 { x, y } = visit.pixel_of(place)
  visit.tab.bounding_boxes(every_panel)
    .any(box => box.x <= x <= box.x + box.width and box.y <= y <= box.y + box.height)
}

test "a shell that lands behind the tray is announced, and Show uncovers it" {
  set_time_limit(8m)
  var visit = Visit(width: 1280, height: 760)
  visit.tab.click("Pause")
  for gifts in 2..=3 {
    visit.click(visit.first_camera.place_at(640, 620), 50)
    wait(200ms)
    expect visit.tab.texts(css(".ledger dd"))[1] == "{gifts}"
    expect visit.tab.is_visible(out_of_view) == (gifts == 3)
  }

  landing = visit.twin.beach.gifts[2].origin
  expect is_behind_a_panel(visit, landing)
  visit.tab.click("Show")
  visit.view.top_left = landing - visit.view.size / 2
  expect not is_behind_a_panel(visit, landing)
  visit.tab.click("Pause")
  visit.run(5)
  visit.look()
  expect is_dark(visit.opening_color(2))
}
