import test_tabs { css, open_tab }

with test_tabs

test "one shell in the tray is chosen at a time" {
  tab = open_tab("/")
  expect tab.texts(css(".tray [aria-pressed=true] small")) == ["50 mm"]
  tab.click("Tiny")
  expect tab.texts(css(".tray [aria-pressed=true] small")) == ["20 mm"]
}
