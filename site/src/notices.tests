// That a shell which can't be seen is announced, and that a refusal says why.
import shading { vec2 }
import test_tabs { css, wait }
import ./visit {
  Visit, canvas, card_says, fourth_in_line, giant_crab, gift_count, is_dark, out_of_view,
  paused_phone, story, tap_at, totals,
}
import ./world/helpers { click_on }

with test_tabs

test "a shell that lands out of view is announced" {
  set_time_limit(8m)
  tab = Visit().tab
  for _ in 0..2 { tab.click("Zoom in") }
  for _ in 0..25 { tab.press_in(canvas, "up") }
  tab.press("enter")
  wait(100ms)
  expect gift_count(tab) == "2"
  expect tab.is_visible(out_of_view)
}

test "the notice's button turns to the shell" {
  set_time_limit(8m)
  var visit = Visit()
  visit.tab.click("Huge")
  for _ in 0..2 {
    visit.click(visit.view().top_left + visit.view().size * vec2(0.01, 0.5), 60)
  }

  visit.run(5)
  visit.tab.click("Show")
  visit.turn_to(visit.twin.beach.gifts[2].origin)
  visit.look()
  expect is_dark(visit.opening_color(2))
}

test "each click on the sand shows its shell, or says why not" {
  set_time_limit(8m)
  var visit = Visit(), unseen = 0
  aim = visit.view().top_left + visit.view().size * each(vec2(0.01, 0.5), vec2(0.8, 0.8))
  visit.tab.click("Huge")
  for _ in 0..15 {
    visit.click(aim, 60)
    visit.run(1)
    is_seen = visit.clearly_shows(visit.twin.beach.gifts[visit.twin.beach.gifts_given - 1].origin)
    expect visit.tab.is_visible(out_of_view) == not is_seen
    if not is_seen {
      visit.tab.click("Dismiss")
      unseen += 1
    }
  }

  expect unseen > 0
  visit.click(aim, 60)
  visit.run(1)
  expect visit.tab.is_visible("The crabs have enough shells to look at for now.")
}

test "a shell that lands behind the tray is announced, and Show uncovers it" {
  set_time_limit(8m)
  var visit = Visit(width: 1280, height: 760)
  visit.tab.click("Pause")
  for gifts in 2..=3 {
    visit.click(visit.camera.place_at(640, 620), 50)
    wait(200ms)
    expect gift_count(visit.tab) == "{gifts}"
    expect visit.tab.is_visible(out_of_view) == (gifts == 3)
  }

  landing = visit.twin.beach.gifts[2].origin
  expect visit.is_behind(css(".tray"), landing)
  visit.tab.click("Show")
  visit.turn_to(landing)
  expect visit.clearly_shows(landing)
  visit.tab.click("Pause")
  visit.run(5)
  visit.look()
  expect is_dark(visit.opening_color(2))
}

// Presses just above or below a panel, and lets go `slip` pixels nearer to it, on sand that has
// room for a tiny shell. Returns where that lands.
fn click_beside(edit visit: Visit, panel: Str, slip: F64) -> Vec2 {
  box = visit.tab.bounding_box(panel)
  (edge, inward) = if box.y < 20 { (box.y + box.height, -1.0) } else { (box.y, 1.0) }
  (x, down) = ((box.x + box.width / 2).round(), edge.round() - 2 * inward)
  up = down + slip * inward
  while not has_room(visit, visit.camera.place_at(x, up)) { visit.drag(90, -60) }

  visit.tab.point_at(canvas, x, down)
  visit.tab.pointer_down()
  visit.tab.point_at(canvas, x, up)
  visit.tab.pointer_up()
  landing = visit.camera.place_at(x, up)
  expect click_on(edit visit.twin, landing, 20, visit.view())
  wait(100ms)
  landing
}

fn has_room(visit: Visit, aim: Vec2) -> Bool {
  var trial = copy visit.twin
  click_on(edit trial, aim, 20, visit.view())
    and trial.beach.gifts.get(visit.twin.beach.gifts.size)?.origin == aim
}

test "on either side of any panel's edge, a shell is announced exactly if it's hidden" {
  set_time_limit(8m)
  (width, height) = each((1280, 760), (740, 360), (375, 740))
  var visit = Visit(width: width, height: height, has_touch: width < 800)
  for label in ["Pause", "Tiny"] { visit.tab.click(label) }

  ledger = css(".ledger")
  for slip in [0.0, 3.0] {
    for panel in [ledger, css(".title"), "Zoom in", css(".tray"), css(".controls"), "Show all"] {
      landing = click_beside(edit visit, panel, slip)

      // The list grows over the first shell, which is dropped just below it.
      is_hidden = slip > 0 or panel == ledger
      expect (panel, slip, visit.is_behind(panel, landing)) == (panel, slip, is_hidden)
      expect (panel, slip, visit.tab.is_visible(out_of_view)) == (panel, slip, is_hidden)
      if is_hidden { visit.tab.click("Dismiss") }
    }
  }
}

test "a shell that lands behind Adopt or the card is announced, and one just beside them isn't" {
  set_time_limit(8m)
  var visit = paused_phone()
  visit.adopt(giant_crab)
  visit.tab.click("Tiny")
  for _ in 0..2 { visit.drag(0, -150) }

  // The first fills the list of gifts, so that the panels stay where they are.
  _ = click_beside(edit visit, css(".tray"), 0)
  for slip in [0.0, 3.0] {
    for panel in [css(".pets"), css(".pet-card")] {
      landing = click_beside(edit visit, panel, slip)
      expect (panel, slip, visit.is_behind(panel, landing)) == (panel, slip, slip > 0)
      expect (panel, slip, visit.tab.is_visible(out_of_view)) == (panel, slip, slip > 0)
      if slip > 0 { visit.tab.click("Dismiss") }
    }
  }
}

test "a shell in clear view leaves the notice of a hidden one standing" {
  set_time_limit(8m)
  var visit = Visit(width: 1280, height: 760)
  visit.tab.click("Pause")
  pause = each(0ms, 200ms)
  for y in [620.0, 620.0, 300.0] {
    visit.click(visit.camera.place_at(640, y), 50)
    wait(pause)
  }

  wait(200ms)
  expect visit.clearly_shows(visit.twin.beach.gifts[3].origin)
  expect visit.tab.is_visible(out_of_view)
}

test "the gull's shell gets no notice, even behind a panel" {
  set_time_limit(8m)
  var visit = Visit()
  visit.run_until(world => world.gull.flight is not none)
  target = visit.pixel_of(visit.twin.gull.flight?.target else panic("the gull is flying"))
  for _ in 0..2 {
    visit.drag(75 - (target.x / 2).round(), 30 - (target.y / 2).round())
  }

  visit.run_until(world => world.beach.gifts_given == 2)
  visit.run(2)
  expect visit.is_behind(css(".title"), visit.twin.beach.gifts[1].origin)
  expect gift_count(visit.tab) == "2"
  expect not visit.tab.is_visible(out_of_view)
}

test "a given crab's old shell is announced if it's out of view, though the crab is in view" {
  set_time_limit(8m)
  var visit = paused_phone()
  id = fourth_in_line
  visit.adopt(id)
  while visit.camera.can_zoom_in() {
    visit.tab.click("Zoom in")
    visit.camera.zoom_by(2)
  }

  visit.follow(id)
  left_at = visit.press_give(id, :medium)
  expect visit.clearly_shows(visit.twin.beach.gifts[1].origin) and not visit.clearly_shows(left_at)
  expect visit.tab.is_visible(out_of_view)

  visit.tab.click("Show")
  visit.turn_to(left_at)
  visit.look_while_paused()
  expect is_dark(visit.opening_color(1))
}

test "with 16 empty shells, Give is refused as a drop is" {
  set_time_limit(8m)
  var visit = paused_phone()
  tab = visit.tab
  visit.adopt(giant_crab)
  tab.tap("Tiny")
  for _ in 0..15 { tap_at(tab, 320, 260) }
  notice = "The crabs have enough shells to look at for now."
  expect gift_count(tab) == "16" and not tab.is_visible(notice)

  tab.tap("Give Huge")
  wait(100ms)
  expect tab.is_visible(notice) and totals(tab) == ["16", "0", "0"] and story(tab).is_empty()
  expect card_says(tab)[0] == "Pebble, 61 mm crab in a shell of 57 mm: cramped, and house hunting"
}

// No press gets these two, so their words are tested directly.
expect explain(:too_small, :pebble, 50) == "A 50 mm shell is too small for Pebble."
expect explain(:too_large, :pebble, 20) == "A 20 mm shell is too large for Pebble."
