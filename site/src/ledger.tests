import test_tabs { css, wait }
import ./visit { gift_count, gift_rows, paused_phone, picked_gifts, tap_at }

with test_tabs

test "a tap picks a gift, and a later one unpicks it" {
  set_time_limit(8m)
  tab = paused_phone().tab
  wait(100ms)
  for picked in [1, 0] {
    tab.tap(css(".ledger button"))
    wait(1100ms)
    expect picked_gifts(tab).size == picked
  }

  expect gift_count(tab) == "1"
}

test "the list shows two gifts on a phone, and five in a large window" {
  set_time_limit(8m)
  tab = paused_phone().tab
  for _ in 0..5 { tap_at(tab, 320, 260) }
  row = "Your 50 mm shell Nobody in line yet"
  expect gift_count(tab) == "6" and gift_rows(tab) == [row, row]
  tab.resize(1280, 760)
  expect gift_rows(tab) == [row, row, row, row, row]
}
