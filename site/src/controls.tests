// The switches, their keys, and the help.
import test_tabs { css, open_tab, role, wait }
import ./visit { Visit, news }
import ./world/summary { Summary }

with test_tabs

test "the keys choose a shell and open the help" {
  tab = open_tab("/")
  tab.press("5")
  expect tab.texts(css(".tray [aria-pressed=true] small")) == ["60 mm"]
  tab.press("?")
  expect tab.is_visible("Back to the beach")
  expect tab.has_text(role(:dialog), "hold a finger on it")
  expect tab.has_text(role(:dialog), "Press Adopt and tap a crab")
  expect tab.has_text(role(:dialog), "its card has Give, which names that size")
  tab.click("Back to the beach")
  expect not tab.is_visible("Back to the beach")
}

test "the help opens at its top in any window, and Enter closes it" {
  set_time_limit(8m)
  tab = Visit(has_touch: true).tab
  tab.click("Pause")
  for (width, height) in [(740, 360), (568, 320), (375, 740), (1280, 760)] {
    tab.resize(width, height)
    tab.click("Help")
    wait(500ms)
    (help, heading) = (tab.bounding_box(role(:dialog)), tab.bounding_box(css("dialog h2")))
    expect 0 <= help.y <= heading.y and heading.y + heading.height <= F64(height)
    tab.press("enter")
    expect not tab.is_visible(role(:dialog))
  }
}

test "a held key flips its switch once, however long it's held" {
  (key, label) = each(("p", "Pause"), ("f", "Fast forward"), ("s", "Sound"))
  tab = open_tab("/")
  tab.key_down(key)
  for _ in 0..3 {
    tab.key_repeat(key)
    expect tab.attribute(label, "aria-pressed") == "true"
  }
}

test "a pause stops the beach, and fast forward runs it at three times the speed" {
  set_time_limit(8m)
  var visit = Visit()
  visit.run(1)
  visit.tab.click("Pause")
  before = visit.tab.texts(css(".ledger"))
  wait(20s)
  expect visit.tab.texts(css(".ledger")) == before

  visit.tab.press("p")
  visit.tab.click("Fast forward")

  // Nothing hears the notes, but a fault in playing one would stop the page.
  visit.tab.click("Sound")
  wait(7s)
  for _ in 0..70 { visit.twin.advance(F32(0.1) * 3, visit.view()) }
  expect visit.twin.beach.moves > 0
  expect news(visit.tab) == [Summary.of(visit.twin.beach).entries[0].news]
}
