// Adopting and raising a crab on the page. give.tests has the Give button.
import shading { Vec2, direction, vec2 }
import test_tabs { BrowserTab, becomes_true, css, open_tab, wait }
import ./visit {
  Visit, canvas, captions, card_says, fourth_in_line, giant_crab, gift_rows, names, paused_phone,
  story, tap_at, third_in_line,
}
import ./world/helpers { homes_of }

with test_tabs

pub const pebble_in_line = "Pebble, 39 mm crab in a shell of 35 mm: number 4 in line"
pub const opening_gift = "The gull's 54 mm shell 11 in line"
pub const give_button = css(".pet-card .give")

fn is_adopting(tab: BrowserTab) -> Bool { tab.attribute("Adopt", "aria-pressed") == "true" }

test "Adopt is turned on by its button or its key, and off by those or by choosing a shell" {
  tab = open_tab("/")
  for key in ["a", "4", "1"] {
    tab.click("Adopt")
    expect is_adopting(tab)
    tab.press(key)
    expect not is_adopting(tab)
  }

  for label in ["Adopt", "Huge"] {
    tab.press("a")
    expect is_adopting(tab)
    tab.click(label)
    expect not is_adopting(tab)
  }
}

test "with Adopt on, only a tap on an ordinary crab does anything, and it doesn't shoo" {
  set_time_limit(8m)
  tab = paused_phone().tab
  tab.tap("Adopt")
  tap_at(tab, 187, 130)
  expect is_adopting(tab)

  // A hold only captions, and without a hint that would be untrue.
  tab.finger_down(canvas, 147, 317)
  wait(600ms)
  expect captions(tab) == ["39 mm crab in a shell of 35 mm: number 4 in line"]
  tab.finger_up()
  wait(100ms)
  expect is_adopting(tab)

  tap_at(tab, 147, 317)
  expect not is_adopting(tab) and gift_rows(tab) == [opening_gift]
  expect card_says(tab) == [pebble_in_line] and story(tab).is_empty()
  tag = tab.bounding_box(css(".name-tag", text: "Pebble"))
  (x, y) = (tag.x + tag.width / 2, tag.y - 18)
  tab.point_at(canvas, x, y)
  wait(100ms)
  expect captions(tab) == ["{pebble_in_line}. Click to shoo it"]

  tab.tap("Adopt")
  tap_at(tab, x, y)
  expect is_adopting(tab) and gift_rows(tab) == [opening_gift] and tab.count(css(".name-tag")) == 1

  tab.tap("Adopt")
  tap_at(tab, x, y)
  expect gift_rows(tab) == ["The gull's 54 mm shell 10 in line"]
    and tab.count(css(".name-tag")) == 1
}

test "a mouse and Enter adopt a crab whose middle is within 22 pixels" {
  set_time_limit(8m)
  var visit = Visit()
  (tab, is_by_key) = (visit.tab, each(true, false))
  for label in ["Pause", "Adopt"] { tab.click(label) }
  walkers = copy visit.twin.beach.crowd.walkers
  loner = walkers.first_where(walker => {
    neighbors = walkers.count(other => (other.at - walker.at).length() < 70)
    walker.size < 15 and visit.shows(walker.at) and walker.at.y > 700 and neighbors == 1
  }) else panic("some small crab is by itself")

  for (miss, adopted) in [(24.0, 0), (20.0, 1)] {
    visit.drag(0, -60)
    pixel = visit.pixel_of(loner.at)
    visit.drag(480 + miss - pixel.x.round(), 320 - pixel.y.round())
    if is_by_key { tab.press_in(canvas, "enter") } else { tab.click(canvas) }
    wait(100ms)
    expect tab.count(css(".name-tag")) == adopted and is_adopting(tab) == (adopted == 0)
  }

  expect gift_rows(tab).size == 1
}

test "three can be adopted, one card is open at a time, and letting go frees a name" {
  set_time_limit(8m)
  var visit = paused_phone()
  tab = visit.tab
  visit.adopt_three()
  expect names(tab) == ["Pebble cramped", "Kelp cramped", "Winkle content"]
  tab.press("a")
  expect tab.is_disabled("Adopt") and not is_adopting(tab)

  tab.tap("Kelp")
  expect card_says(tab)
    == ["Kelp, 61 mm crab in a shell of 57 mm: cramped, and house hunting", "Try Huge"]
  tab.tap("Kelp")
  expect card_says(tab).is_empty()

  for label in ["Pebble", "Let go"] { tab.tap(label) }
  wait(100ms)
  expect names(tab) == ["Kelp cramped", "Winkle content"] and card_says(tab).is_empty()
  expect gift_rows(tab) == [opening_gift] and tab.count(css(".name-tag")) == 2

  visit.twin.let_go(fourth_in_line)
  visit.follow(fourth_in_line)
  visit.adopt(third_in_line)
  expect card_says(tab)[0].starts_with("Pebble, ") and story(tab).is_empty()
  expect names(tab)[0].starts_with("Pebble")

  tab.tap("Winkle")
  wait(20s)
  tab.tap("Pause")
  wait(4900ms)
  expect card_says(tab) == ["Winkle, 13 mm crab in a shell of 10 mm: getting snug"]
  wait(200ms)
  expect card_says(tab)
    == ["Winkle, 14 mm crab in a shell of 10 mm: cramped, and house hunting", "Try Tiny"]
  expect names(tab)[2] == "Winkle cramped"
}

test "a large crab that's given a huge shell is fully grown, and stops at 62 mm" {
  set_time_limit(8m)
  var visit = paused_phone()
  tab = visit.tab
  id = giant_crab
  visit.adopt(id)
  expect card_says(tab)
    == ["Pebble, 61 mm crab in a shell of 57 mm: cramped, and house hunting", "Try Huge"]

  tab.tap("Huge")
  visit.click(visit.twin.beach.crowd.walkers[id].at + vec2(0, 150), 60)
  tab.tap("Pause")
  expect becomes_true(1m, () => not story(tab).is_empty())
  expect story(tab) == ["57 to 60 mm, by your 60 mm shell"]
  expect card_says(tab)[1] == "Fully grown after 1 move"

  tab.tap("Fast forward")
  wait(7s)
  expect card_says(tab)
    == ["Pebble, 62 mm crab in a shell of 60 mm: getting snug", "Fully grown after 1 move"]
}

// Whether there's a dark line just inside 30 cm from a place, wherever no crab is on it.
fn shows_circle(visit: Visit, middle: Vec2) -> Bool {
  visit.look_while_paused()
  rim = visit.uncovered(List.filled_by(40, k => middle + direction(F32(k)) * 297.5))
  expect rim.size > 10
  rim.all(at => visit.color_at(at).r < 150)
}

test "a crab that's adopted in line moves up, grows, is given a shell, and keeps its story" {
  set_time_limit(8m)
  var visit = paused_phone()
  tab = visit.tab
  id = fourth_in_line
  visit.adopt(id)
  tab.tap("Pause")
  visit.run_following(id, world => homes_of(world.beach)[id] != 35)
  moved_at = visit.twin.beach.time
  expect moved_at < 9 + 10 and story(tab) == ["35 to 39 mm, by the gull's 54 mm shell"]
  expect tab.attribute(css(".pet-card circle"), "fill") == "rgb(232 38 122)"

  for (seconds, size) in [(4.9, 39), (5.0, 40), (19.9, 42), (20.0, 43)] {
    visit.run_following(id, world => world.beach.time - moved_at > seconds - 0.05)
    expect card_says(tab)[0].starts_with("Pebble, {size} mm crab in a shell of 39 mm")
    if size < 42 { continue }
    tab.tap("Pause")
    expect shows_circle(visit, visit.twin.beach.crowd.walkers[id].at) == (size == 43)
    tab.tap("Pause")
  }

  expect card_says(tab)[1] == "Try Large" and names(tab) == ["Pebble cramped"]
  expect tab.texts(give_button) == ["Give Medium"]
  visit.click(visit.twin.beach.crowd.walkers[id].at + vec2(0, 100), 50)
  visit.run_following(id, world => homes_of(world.beach)[id] != 39)
  home = visit.twin.beach.crowd.colony.crabs[id].home.size
  told = ["35 to 39 mm, by the gull's 54 mm shell", "39 to {home} mm, by your 50 mm shell"]
  expect 42 <= home <= 46 and story(tab) == told

  tab.tap("Fast forward")
  wait(70s)
  expect not gift_rows(tab).any(gift => gift.starts_with("Your"))
  expect story(tab)[..2] == told
}
