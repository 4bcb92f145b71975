// What fingers do on the beach.
import test_tabs { BrowserTab, css, wait }
import ./visit { Visit, canvas }

with test_tabs

const fourth_in_line = "39 mm crab in a shell of 35 mm: number 4 in line. Tap to shoo it"

fn paused_phone() -> Visit {
  visit = Visit(width: 375, height: 740, has_touch: true)
  visit.tab.tap("Pause")
  visit
}

fn captions(tab: BrowserTab) -> List<Text> { tab.texts(css(".caption")) }
fn gift_count(tab: BrowserTab) -> Text { tab.texts(css(".ledger dd"))[1] }
fn news(tab: BrowserTab) -> List<Text> { tab.texts(css(".ledger small")) }

// Keeps a finger on a pixel and then lifts it. Returns what was captioned just before the lift.
fn rest_finger(tab: BrowserTab, x: F64, y: F64, time: Duration) -> List<Text> {
  tab.finger_down(canvas, x, y)
  wait(time)
  shown = captions(tab)
  tab.finger_up()
  expect captions(tab).is_empty()
  wait(200ms)
  shown
}

test "a hold captions a waiting crab, and only a short tap shoos it" {
  set_time_limit(8m)
  tab = paused_phone().tab
  expect rest_finger(tab, 147, 317, 1s) == [fourth_in_line]
  expect gift_count(tab) == "1" and news(tab) == ["11 in line"]

  expect rest_finger(tab, 147, 317, 100ms).is_empty()
  expect captions(tab).is_empty()
  expect gift_count(tab) == "1" and news(tab) == ["10 in line"]
}

test "a hold away from the line drops nothing, and a short tap there does" {
  set_time_limit(8m)
  tab = paused_phone().tab
  _ = rest_finger(tab, 280, 520, 1s)
  expect gift_count(tab) == "1"
  _ = rest_finger(tab, 280, 520, 100ms)
  expect gift_count(tab) == "2"
}
