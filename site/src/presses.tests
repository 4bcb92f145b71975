// That a press does one thing, to what was there when it came down. The tests' clock has no frame
// between a lift and its click, so here the keys change the panels while the finger is down.
// slow/real_time.py has the race itself.
import test_tabs { BrowserTab, css, role, wait }
import ./visit {
  Visit, canvas, card_says, fourth_in_line, gift_count, gift_rows, names, out_of_view, paused_phone,
  picked_gifts, press_at, story, tap_at, totals, whole_page,
}

with test_tabs

test "a tap that adopts a crab gives it nothing, and nor does one that its card opens under" {
  set_time_limit(8m)
  tab = paused_phone().tab
  for label in ["Tiny", "Adopt"] { tab.tap(label) }
  tap_at(tab, 60, 548)
  expect card_says(tab)[0] == "Pebble, 18 mm crab in a shell of 14 mm: cramped, and house hunting"
  expect story(tab).is_empty() and totals(tab) == ["1", "0", "0"]

  tab.press_in("Pebble", "enter")
  tab.finger_down(canvas, 60, 548)
  tab.press("enter")
  tab.finger_up()
  wait(100ms)
  expect tab.is_visible("Give Tiny") and story(tab).is_empty() and totals(tab) == ["2", "0", "0"]
}

test "a tap that drops a shell picks no gift, though the list grows under it" {
  set_time_limit(8m)
  (tab, grows_early) = (Visit(width: 740, height: 360, has_touch: true).tab, each(false, true))
  tab.tap("Pause")
  wait(100ms)
  tab.finger_down(canvas, 600, 125)
  if grows_early {
    // Enter drops the shell in place of the finger, whose own gift would hide a pick by ending it.
    for key in ["enter", "a"] { tab.press_in(canvas, key) }
    wait(100ms)
  }

  tab.finger_up()
  wait(1s)
  expect gift_count(tab) == "2" and picked_gifts(tab).is_empty()

  tab.tap(css(".ledger button", showing: "The gull's"))
  expect picked_gifts(tab).size == 1 and picked_gifts(tab)[0].starts_with("The gull's 54 mm shell")
}

// Uses the keys to leave this crab's card open, or no card.
fn open_card(tab: BrowserTab, name: Str?) {
  for open in tab.texts(css(".name[aria-pressed=true]")) { tab.press_in(open.cut(' ').0, "enter") }
  if name is some(label) { tab.press_in(label, "enter") }
}

test "whichever card comes under a finger that's down, the finger presses nothing on it" {
  set_time_limit(8m)
  var visit = paused_phone()
  (tab, (width, height)) = (visit.tab, each((375, 740), (740, 360)))
  visit.adopt_three()
  tab.resize(width, height)

  // Pebble's card has Give, Kelp's has Give and Try, and Winkle's has neither.
  adopted = ["Pebble", "Kelp", "Winkle"]
  for after in adopted {
    for before in [none, "Pebble", "Kelp", "Winkle"] {
      if before == after { continue }
      open_card(tab, after)
      for box in tab.bounding_boxes(css(".pet-card button")) {
        open_card(tab, before)
        wait(600ms)
        tab.finger_down(whole_page, box.x + box.width / 2, box.y + box.height / 2)
        open_card(tab, after)
        tab.finger_up()
        wait(100ms)
        expect (before, after, names(tab).size, totals(tab)[1]) == (before, after, 3, "0")
      }
    }
  }
}

test "whichever gift's row comes under a finger that's down, the finger doesn't pick it" {
  set_time_limit(8m)
  tab = Visit(has_touch: true).tab
  tab.tap("Pause")
  wait(100ms)
  first = tab.bounding_box(css(".ledger button"))

  // The finger is just under the list as that grows, and then on each row as the rows move down.
  for rank in [1, 2, 3, 4, 0, 1, 2, 3, 4] {
    wait(600ms)
    tab.finger_down(whole_page, first.x + 100, first.y + first.height * (F64(rank) + 0.7))
    for key in ["1", "enter", "a"] { tab.press_in(canvas, key) }
    wait(100ms)
    tab.finger_up()
    wait(100ms)
    expect (rank, picked_gifts(tab).size) == (rank, 0)
  }
}

test "two taps on Give give one shell and keep the crab, and one on Let go then lets it go" {
  set_time_limit(8m)
  var visit = paused_phone()
  tab = visit.tab
  visit.adopt(fourth_in_line)
  tab.resize(568, 320)
  give = tab.bounding_box("Give Medium")
  (x, y) = (give.x + give.width - 4, give.y + give.height / 2)
  press_at(tab, whole_page, x, y, is_finger: true)
  wait(500ms)
  press_at(tab, whole_page, x, y, is_finger: true)
  wait(100ms)
  expect names(tab) == ["Pebble content"] and story(tab) == ["35 to 40 mm, by your 40 mm shell"]
  expect totals(tab) == ["2", "1", "1"]

  // The spot itself works again soon after.
  if each(true, false) {
    tab.tap("Let go")
  } else {
    wait(700ms)
    press_at(tab, whole_page, x, y, is_finger: true)
  }

  wait(100ms)
  expect names(tab).is_empty() and totals(tab) == ["2", "1", "1"]
}

test "in any window, two presses on any spot of Give give one shell and do nothing else" {
  set_time_limit(8m)
  (width, height) = each((568, 320), (600, 360), (844, 340), (320, 568), (1280, 760))
  var visit = paused_phone(), given = 0
  tab = visit.tab

  // Each has a share of Give's width and of its height, and the time between the presses.
  spots = [(0.98, 0.5, 1s), (0.9, 0.1, 600ms), (0.1, 0.9, 150ms)]
  for is_finger in [true, false] {
    for (across, down, gap) in spots {
      // Medium has the widest Give.
      id = visit.find_crab((crab, _) => crab.is_cramped() and 33 <= crab.home.size <= 39)
      visit.adopt(id)
      tab.resize(width, height)
      tab.scroll_by(css(".pet-card"), 0, 200)
      wait(600ms)
      give = tab.bounding_box("Give Medium")
      (x, y) = (give.x + give.width * across, give.y + give.height * down)
      press_at(tab, whole_page, x, y, is_finger: is_finger)
      wait(gap)

      // No hand comes back to quite the same pixel.
      press_at(tab, whole_page, x + 3, y + 3, is_finger: is_finger)
      wait(100ms)
      given += 1
      expect (is_finger, gap, names(tab), story(tab).size)
        == (is_finger, gap, ["Pebble content"], 1)
      expect totals(tab) == ["{given + 1}", "{given}", "1"] and picked_gifts(tab).is_empty()

      tab.resize(375, 740)
      wait(100ms)
      tab.press_in("Let go", "enter")

      // The next crab may be on the same pixel as Give was.
      wait(1s)
      _ = visit.twin.hand_over(id, 40, visit.view())
      visit.twin.let_go(id)
    }
  }
}

test "a finger on the sand and another on the tray drop, shoo and adopt nothing" {
  set_time_limit(8m)
  tab = paused_phone().tab
  for (x, y, is_adopting) in [(280.0, 520.0, false), (147.0, 317.0, false), (147.0, 317.0, true)] {
    if is_adopting { tab.press("a") }
    tab.finger_down(canvas, x, y)
    tab.finger_down(whole_page, 250, 690, finger: 2)
    for finger in 1..=2 { tab.finger_up(finger: finger) }
    wait(100ms)
    expect gift_rows(tab) == ["The gull's 54 mm shell 11 in line"]
    expect names(tab).is_empty()
  }

  tab.press("a")
  tap_at(tab, 280, 520)
  expect gift_count(tab) == "2"
}

type Step = down(Int) | up(Int) | slide(Int)

// Finger 1 is on the sand. In each of these it's down together with finger 2, which is elsewhere.
const overlaps: List<List<Step>> = [
  [:down(1), :down(2), :up(1), :up(2)],
  [:down(1), :down(2), :up(2), :up(1)],
  [:down(2), :down(1), :up(1), :up(2)],
  [:down(2), :down(1), :up(2), :up(1)],
  [:down(2), :down(1), :up(1), :down(1), :up(1), :up(2)],
  [:down(2), :down(1), :up(2), :down(2), :up(2), :up(1)],
  [:down(2), :slide(2), :down(1), :up(1), :up(2)],
]

test "two fingers never tap, wherever the other is and whichever comes or goes first" {
  set_time_limit(8m)
  var visit = paused_phone()
  tab = visit.tab

  // That disables Adopt, and opens a card. A shell that lands out of view brings a notice.
  visit.adopt_three()
  while not tab.is_visible(out_of_view) { tap_at(tab, 4, 300) }
  gifts = gift_count(tab)
  before = tab.texts(css("[aria-pressed=true], .ledger, .pet-card"))

  for other in [
    "Show",
    "Tiny",
    "Adopt",
    "Let go",
    "Pause",
    "Zoom in",
    css(".ledger li:first-child"),
  ] {
    box = tab.bounding_box(other)
    (x, y) = (box.x + box.width / 2, box.y + box.height / 2)
    for rank, steps in overlaps {
      for step in steps {
        match step {
          :down(1) => tab.finger_down(canvas, 320, 280)
          :down(finger) => tab.finger_down(whole_page, x, y, finger: finger)
          :slide(finger) => tab.finger_move(whole_page, x, y - 50, finger: finger)
          :up(finger) => tab.finger_up(finger: finger)
        }
      }

      wait(100ms)
      after = tab.texts(css("[aria-pressed=true], .ledger, .pet-card"))
      expect (other, rank, after) == (other, rank, before)
    }
  }

  tap_at(tab, 320, 280)
  expect gift_count(tab) != gifts
}

test "Enter presses Let go at once after Give, since a key has no spot" {
  set_time_limit(8m)
  var visit = paused_phone()
  tab = visit.tab
  visit.adopt(fourth_in_line)
  tab.press_in("Give Medium", "enter")
  wait(200ms)
  expect story(tab) == ["35 to 40 mm, by your 40 mm shell"]
  tab.press_in("Let go", "enter")
  wait(100ms)
  expect names(tab).is_empty() and totals(tab) == ["2", "1", "1"]
}

test "a button in the help can be pressed at once after Give, even on the same spot" {
  set_time_limit(8m)
  var visit = paused_phone()
  tab = visit.tab
  visit.adopt(fourth_in_line)
  give = tab.bounding_box("Give Medium")
  (x, y) = (give.x + give.width - 4, give.y + give.height / 2)
  press_at(tab, whole_page, x, y, is_finger: false)

  // The help's button is 66 pixels above the foot of the window, which brings it to that spot.
  tab.press("?")
  tab.resize(375, y.to_int_clamped() + 66)
  wait(600ms)
  tab.scroll_by(role(:dialog), 0, 2000)
  back = tab.bounding_box("Back to the beach")
  tab.point_at("Back to the beach", x - back.x, y - back.y)
  tab.click("Back to the beach")
  expect not tab.is_visible(role(:dialog)) and totals(tab) == ["2", "1", "1"]
}

test "a finger on a tooltip is a second finger too" {
  set_time_limit(8m)
  (tab, has_second) = (Visit(has_touch: true).tab, each(true, false))
  tab.tap("Pause")
  tab.finger_down(canvas, 700, 400)
  tab.focus("Sound")
  tab.press("tab")
  wait(400ms)
  if has_second { tab.finger_down(role(:tooltip), 10, 10, finger: 2) }
  tab.finger_up()
  wait(100ms)
  expect gift_count(tab) == (if has_second { "1" } else { "2" })
}
