import test_tabs { BrowserTab, css, wait }
import ./visit { Visit }

with test_tabs

const every_panel = css(".title, .ledger, .tray, .controls, .zoom button")
const bottom_row = css(".tray, .controls, .zoom button")

fn expect_panels_fit(tab: BrowserTab, width: Int, height: Int) {
  boxes = tab.bounding_boxes(every_panel)
  for rank, box in boxes {
    expect box.x >= 0 and box.x + box.width <= F64(width)
    expect box.y >= 0 and box.y + box.height <= F64(height)
    expect (width, height, boxes[..rank].count(other => other.overlaps(box))) == (width, height, 0)
  }
}

fn expect_one_bottom_row(tab: BrowserTab, height: Int) {
  for box in tab.bounding_boxes(bottom_row) { expect F64(height) - (box.y + box.height) <= 20 }
}

test "at 740 by 360, the buttons are along the bottom edge, beside the tray" {
  set_time_limit(8m)
  tab = Visit(width: 740, height: 360, has_touch: each(true, false)).tab
  wait(200ms)
  expect_panels_fit(tab, 740, 360)
  expect_one_bottom_row(tab, 360)
}
