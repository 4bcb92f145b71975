// The Give button. presses.tests has two presses on one spot of it.
import shading { vec2 }
import test_tabs { css, wait }
import ./pets { give_button, opening_gift, pebble_in_line }
import ./visit {
  card_says, fourth_in_line, giant_crab, gift_count, gift_rows, is_dark, names, out_of_view,
  paused_phone, snug_crab, story, totals,
}

with test_tabs

test "Give moves a crab out of its line and into a new shell, and its old one carries the gift on" {
  set_time_limit(8m)
  var visit = paused_phone()
  tab = visit.tab
  id = fourth_in_line
  visit.adopt(id)
  expect card_says(tab) == [pebble_in_line] and tab.texts(give_button) == ["Give Medium"]
  old_home = visit.twin.beach.crowd.colony.crabs[id].home
  left_at = visit.press_give(id, :medium)
  expect card_says(tab) == ["Pebble, 39 mm crab in a shell of 40 mm: comfortable"]
  expect tab.count(give_button) == 0 and story(tab) == ["35 to 40 mm, by your 40 mm shell"]
  expect tab.attribute(css(".pet-card circle"), "fill") == "rgb(31 111 224)"
  expect totals(tab) == ["2", "1", "1"]
  expect gift_rows(tab)
    == ["Your 40 mm shell 1 housed, 0 in line", "The gull's 54 mm shell 10 in line"]

  visit.look_while_paused()
  expect visit.twin.beach.gatherings[1].shell(visit.twin.beach.crowd).size == 35
  expect visit.clearly_shows(left_at) and is_dark(visit.opening_color(1))
  expect not tab.is_visible(out_of_view)

  // The keys still work, though the button that had the focus has gone.
  tab.press("p")
  given_at = visit.twin.beach.time
  for (seconds, size) in [(4.9, 39), (5.0, 40), (24.9, 43), (25.0, 44)] {
    visit.run_following(id, world => world.beach.time - given_at > seconds - 0.05)
    expect card_says(tab)[0].starts_with("Pebble, {size} mm crab in a shell of 40 mm")
    expect tab.count(give_button) == 0
  }

  expect names(tab) == ["Pebble cramped"]
  heir = visit.twin.beach.crowd.colony.crabs.find_where(crab => crab.home == old_home)
  knots = visit.twin.beach.gifts[1].knots.size
  expect heir is not none and heir != id and knots >= 2
  expect gift_rows(tab)[0].starts_with("Your 40 mm shell {knots} housed")
}

test "Give hands a large crab a huge shell though Large is chosen, and it's then fully grown" {
  set_time_limit(8m)
  var visit = paused_phone()
  tab = visit.tab
  id = giant_crab
  visit.adopt(id)
  expect tab.texts(give_button) == ["Give Huge"] and card_says(tab)[1] == "Try Huge"

  _ = visit.press_give(id, :huge)
  expect story(tab) == ["57 to 60 mm, by your 60 mm shell"]
  expect card_says(tab)[1] == "Fully grown after 1 move" and gift_rows(tab)[1] == opening_gift
}

test "a crab that isn't cramped has no Give, and nor has one whose shell to try is too large" {
  set_time_limit(8m)
  var visit = paused_phone()
  tab = visit.tab
  visit.adopt(snug_crab)
  expect card_says(tab) == ["Pebble, 13 mm crab in a shell of 10 mm: getting snug"]
  expect tab.count(give_button) == 0

  tab.tap("Pause")
  wait(5100ms)
  for label in ["Pause", "Tiny"] { tab.tap(label) }
  wait(100ms)
  expect names(tab) == ["Pebble cramped"] and tab.count(give_button) == 0
  expect gift_count(tab) == "1" and story(tab).is_empty() and card_says(tab)[1] == "Try Tiny"
}

test "a double press within one frame gives one shell" {
  set_time_limit(8m)
  var visit = paused_phone()
  tab = visit.tab
  visit.adopt(giant_crab)
  tab.double_click("Give Huge")
  wait(100ms)
  expect tab.is_visible("Pebble has just moved house.") and totals(tab) == ["2", "1", "1"]
  expect story(tab) == ["57 to 60 mm, by your 60 mm shell"]
}

test "a crab that's given a shell on its way to another moves in, though it gains only 1 mm" {
  set_time_limit(8m)
  var visit = paused_phone()
  tab = visit.tab
  id = visit.find_crab(
    (crab, walker) => (crab.size, crab.home.size) == (23, 19) and walker.errand is :strolling
  )

  visit.adopt(id)
  visit.click(visit.twin.beach.crowd.walkers[id].at + vec2(200, 0), 50)
  tab.tap("Pause")
  visit.run_following(id, world => world.beach.crowd.walkers[id].errand is :called)
  tab.tap("Pause")
  _ = visit.press_give(id, :tiny)
  expect story(tab) == ["19 to 20 mm, by your 20 mm shell"]
  expect card_says(tab) == ["Pebble, 23 mm crab in a shell of 20 mm: getting snug"]
}

test "Give names the one size that fits, whatever is chosen, and there's no Give if none does" {
  set_time_limit(8m)
  var visit = paused_phone()
  tab = visit.tab
  visit.adopt(fourth_in_line)
  expect tab.texts(give_button) == ["Give Medium"]
  tab.tap("Tiny")
  tab.tap("Give Medium")
  wait(100ms)
  expect story(tab) == ["35 to 40 mm, by your 40 mm shell"]
  expect tab.texts(css(".tray [aria-pressed=true] small")) == ["20 mm"]

  tab.tap("Pause")
  wait(26s)
  expect card_says(tab)
    == ["Pebble, 44 mm crab in a shell of 40 mm: cramped, and house hunting", "Try Large"]
  for label in ["Tiny", "Small", "Medium", "Large", "Huge"] {
    tab.tap(label)
    wait(100ms)
    expect (label, tab.count(give_button)) == (label, 0)
  }
}
