// That a press does one thing, to what was there when it came down. The tests' clock has no frame
// between a lift and its click, so here the keys change the panels while the finger is down.
// slow/real_time.py has the race itself.
import test_tabs { BrowserTab, css, wait }
import ./visit { Visit, canvas, card_says, paused_phone, story, tap_at, totals }

with test_tabs

fn picked_gifts(tab: BrowserTab) -> List<Text> { tab.texts(css(".ledger [aria-pressed=true]")) }

test "a tap that adopts a crab gives it nothing, and nor does one that its card opens under" {
  set_time_limit(8m)
  tab = paused_phone().tab
  for label in ["Tiny", "Adopt"] { tab.tap(label) }
  tap_at(tab, 60, 548)
  expect card_says(tab)[0] == "Pebble, 18 mm crab in a shell of 14 mm: cramped, and house hunting"
  expect story(tab).is_empty() and totals(tab) == ["1", "0", "0"]

  tab.press_in("Pebble", "enter")
  tab.finger_down(canvas, 60, 548)
  tab.press("enter")
  tab.finger_up()
  wait(100ms)
  expect tab.is_visible("Give Tiny") and story(tab).is_empty() and totals(tab) == ["2", "0", "0"]
}

test "a tap that drops a shell picks no gift, though the list grows under it" {
  set_time_limit(8m)
  (tab, grows_early) = (Visit(width: 740, height: 360, has_touch: true).tab, each(false, true))
  tab.tap("Pause")
  wait(100ms)
  tab.finger_down(canvas, 600, 125)
  if grows_early {
    // Enter drops the shell in place of the finger, whose own gift would hide a pick by ending it.
    for key in ["enter", "a"] { tab.press_in(canvas, key) }
    wait(100ms)
  }

  tab.finger_up()
  wait(1s)
  expect totals(tab)[0] == "2" and picked_gifts(tab).is_empty()

  tab.tap(css(".ledger button", showing: "The gull's"))
  expect picked_gifts(tab).size == 1 and picked_gifts(tab)[0].starts_with("The gull's 54 mm shell")
}
