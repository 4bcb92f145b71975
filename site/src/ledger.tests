import test_tabs { css, wait }
import ./visit { paused_phone, tap_at, totals }

with test_tabs

test "a tap picks a gift, and a later one unpicks it" {
  set_time_limit(8m)
  tab = paused_phone().tab
  wait(100ms)
  for picked in [1, 0] {
    tab.tap(css(".ledger button"))
    wait(1100ms)
    expect tab.count(css(".ledger [aria-pressed=true]")) == picked
  }

  expect totals(tab)[0] == "1"
}

test "the list shows two gifts on a phone, and five in a large window" {
  set_time_limit(8m)
  tab = paused_phone().tab
  for _ in 0..5 { tap_at(tab, 320, 260) }
  row = "Your 50 mm shell Nobody in line yet"
  expect totals(tab)[0] == "6" and tab.texts(css(".ledger li")) == [row, row]
  tab.resize(1280, 760)
  expect tab.texts(css(".ledger li")) == [row, row, row, row, row]
}
