import shading { vec2 }
import test_tabs { TestColor, css, open_tab, role, wait }
import ./visit {
  Visit, canvas, captions, every_panel, figures, gift_count, gift_rows, is_dark, news, out_of_view,
  picked_gifts,
}
import ./world/beach { Beach }
import ./world/shore
import ./world/summary { Summary }

with test_tabs

fn is_sea(color: TestColor) -> Bool { color.b > color.r + 30 and color.g > color.r + 30 }

fn is_sand(color: TestColor) -> Bool {
  color.r > 220 and 10 < color.r - color.g < 40 and 25 < color.g - color.b < 60
}

fn is_crab(color: TestColor) -> Bool { color.r > color.g + 40 and color.r > color.b + 30 }

// Granite is a little warm in the morning sun, but less so than sand is, even in shadow.
fn is_gray(color: TestColor) -> Bool { (color.r - color.b).abs() < 30 and color.r < 200 }

fn is_pink(color: TestColor) -> Bool { color.r > color.g + 25 and color.b > color.g }
fn is_flesh(color: TestColor) -> Bool { color.r > color.g + 45 and 150 < color.b < color.g }
fn is_blue(color: TestColor) -> Bool { color.b > 190 and color.r < 110 }

test "the first screen has the sea, the sand, a rock, an empty shell and a line of crabs" {
  set_time_limit(8m)
  var visit = Visit()
  visit.look()
  expect is_sea(visit.color_at(vec2(2400, 275)))
  bare = visit.uncovered(List.filled_by(100, k => vec2(1900 + F32(k) * 10, 980)))
  expect is_sand(visit.color_at(bare[0]))
  expect is_gray(visit.color_at(shore.rocks[11].at))
  expect is_dark(visit.opening_color(0))

  beach = visit.twin.beach
  line = beach.gatherings[0].places(beach.crowd)
  expect line.size >= 6
  expect gift_rows(visit.tab) == ["The gull's 54 mm shell {line.size} in line"]

  large = beach.crowd.walkers.filter(walker => walker.size > 45 and walker.errand is :strolling)
  claws = large
    .map(walker => walker.at + vec2(0.68, -0.26).rotate(walker.facing) * walker.size)
    .filter(claw => visit.shows(claw))
  expect claws.size >= 2
  for claw in claws { expect is_crab(visit.color_at(claw)) }

  // Every ninth shell is slate blue.
  var blue_shells = 0
  for id, crab in beach.crowd.colony.crabs {
    at = beach.crowd.walkers[id].at
    if crab.home.id % 9 != 2 or crab.size < 30 or not visit.shows(at) { continue }
    expect visit.color_at(at).b > visit.color_at(at).r
    blue_shells += 1
  }

  expect blue_shells > 0
}

test "a click drops the chosen shell there, in a ring of the next color" {
  set_time_limit(8m)
  var visit = Visit()
  visit.tab.click("Medium")
  visit.click(vec2(2600, 640), 40)
  visit.run(5)
  visit.look()
  expect is_dark(visit.opening_color(1))
  expect is_blue(visit.color_at(vec2(2600, 640 - 42)))

  // The morning sun is at the top left, so the shell's shadow falls the other way.
  expect visit.color_at(vec2(2622, 660)).r < visit.color_at(vec2(2573, 615)).r - 15
  expect figures(visit.tab) == ["2,400", "2", "0", "0"]
  expect gift_rows(visit.tab)[0] == "Your 40 mm shell Nobody in line yet"
}

test "a waiting crab is on its mat, and leaves when it's clicked" {
  set_time_limit(8m)
  var visit = Visit()
  visit.run(1)
  visit.run_until(world => is_settled(world.beach))
  visit.tab.click("Pause")
  visit.look_while_paused()

  gathering = visit.twin.beach.gatherings[0]
  line = gathering.places(visit.twin.beach.crowd)
  third = visit.twin.beach.crowd.walkers[line[2].crab]
  crab = visit.twin.beach.crowd.colony.crabs[line[2].crab]
  expect is_pink(visit.color_at(third.at + vec2(-0.35, 0.7).rotate(third.facing) * third.size))

  visit.point_at(third.at)
  wait(100ms)
  expect captions(visit.tab)
    == ["{crab.size} mm crab in a shell of {crab.home.size} mm: number 3 in line. Click to shoo it"]

  visit.click(third.at, 50)
  wait(100ms)
  expect gift_rows(visit.tab) == ["The gull's 54 mm shell {line.size - 1} in line"]
}

test "the keys find out what the mouse does, about the crabs that they pass" {
  set_time_limit(8m)
  tab = Visit().tab
  tab.click("Pause")
  var crabs = 0
  for _ in 0..12 {
    tab.hover("Pause")
    tab.press_in(canvas, "down")
    wait(100ms)
    by_keys = captions(tab)
    tab.hover(canvas)
    wait(100ms)
    expect by_keys == captions(tab)
    crabs += by_keys.size
  }

  expect crabs > 0
}

test "the keys have a sight, which goes on to the beach's edge, and Enter drops a shell there" {
  set_time_limit(8m)
  var visit = Visit()
  for _ in 0..25 { visit.tab.press_in(canvas, "left") }
  for key in ["right", "shift+right", "down"] { visit.tab.press(key) }
  box = visit.tab.bounding_box(css(".sight"))
  (x, y) = (box.x + box.width / 2, box.y + box.height / 2)
  expect (x - 105.6).abs() < 0.1

  visit.tab.press("enter")
  visit.run(5)
  visit.look()
  expect is_blue(visit.tab.color_at(canvas, x, y - 41))
  visit.tab.press("tab")
  expect visit.tab.count(css(".sight")) == 0
}

// Whether every crab in the first line has reached its place.
fn is_settled(beach: Beach) -> Bool {
  gathering = beach.gatherings[0]
  gathering.places(beach.crowd).all(
    place => (beach.crowd.walkers[place.crab].at - gathering.track.spot(place.along).at).length()
      < 1
  )
}

test "a rush shows a bare crab between two shells, and leaves knots and a thread" {
  set_time_limit(8m)
  var visit = Visit()
  visit.run_until(world => world.beach.moves == 1)
  mover = visit.twin.take_movers()[0]
  visit.look()
  leaper = visit.twin.beach.crowd.walkers[mover]
  :leaping(from, progress) = leaper.errand else panic("the mover is in the air")
  tail = vec2(-0.27, 0.36).rotate(leaper.facing) * leaper.size
  expect is_flesh(visit.color_at(from.mix(leaper.at, progress) + tail))

  visit.run(150)
  visit.look()
  gift = visit.twin.beach.gifts[0]
  eyes = visit.uncovered(gift.knots.filter(knot => knot.size > 25).map(knot => knot.at))
  expect eyes.size >= 2
  for at in eyes { expect visit.color_at(at).b > 235 }
  thread = visit.uncovered(
    gift.stitches.filter(stitch => stitch.width > 3).map(stitch => stitch.to)
  ).filter(at => gift.knots.all(knot => (knot.at - at).length() > 20))
  for k in 0..10 { expect is_pink(visit.color_at(thread[thread.size * k / 10])) }

  (housed, meters) = (gift.knots.size, (F64(gift.reach) / 1000).to_fixed(1))
  expect housed >= 10
  expect figures(visit.tab) == ["2,401", "1", "{housed}", "{housed}"]
  expect gift_rows(visit.tab) == ["The gull's 54 mm shell {housed} housed, reaching {meters} m"]
  expect visit.tab.attribute(css(".ledger circle"), "fill") == "rgb(232 38 122)"
}

test "a gull's shadow crosses a quiet beach, and it leaves a shell" {
  set_time_limit(8m)
  var visit = Visit()
  visit.run_until(world => world.gull.flight is some(flight) and flight.past > -170)
  visit.look()
  flight = visit.twin.gull.flight else panic("the gull is flying")
  body =
    visit.uncovered(List.filled_by(20, k => flight.at() + flight.heading * (F32(k) * 10 - 100)))
  expect visit.color_at(body[0]).r < 205
  visit.run(5)
  expect gift_count(visit.tab) == "2"
}

test "a drag moves the view and drops nothing, and picking a gift brings it to the middle" {
  set_time_limit(8m)
  var visit = Visit()
  before = visit.view().top_left
  visit.drag_from(700, 500, 0, -400)
  expect (visit.view().top_left - before - vec2(0, 500)).length() < 1
  visit.look()
  expect is_gray(visit.color_at(shore.rocks[11].at))
  expect gift_count(visit.tab) == "1"

  visit.tab.click(css(".ledger button"))
  visit.turn_to(visit.twin.beach.gifts[0].origin)
  visit.look()
  expect is_dark(visit.opening_color(0))

  expect picked_gifts(visit.tab).size == 1
  visit.tab.press_in(canvas, "enter")
  wait(100ms)
  expect gift_count(visit.tab) == "2"
  expect picked_gifts(visit.tab).size == 0
}

test "a shell that lands out of view is announced" {
  set_time_limit(8m)
  tab = Visit().tab
  for _ in 0..2 { tab.click("Zoom in") }
  for _ in 0..25 { tab.press_in(canvas, "up") }
  tab.press("enter")
  wait(100ms)
  expect gift_count(tab) == "2"
  expect tab.is_visible(out_of_view)
}

test "the notice's button turns to the shell" {
  set_time_limit(8m)
  var visit = Visit()
  visit.tab.click("Huge")
  for _ in 0..2 {
    visit.click(visit.view().top_left + visit.view().size * vec2(0.01, 0.5), 60)
  }

  visit.run(5)
  visit.tab.click("Show")
  visit.turn_to(visit.twin.beach.gifts[2].origin)
  visit.look()
  expect is_dark(visit.opening_color(2))
}

test "each click on the sand shows its shell, or says why not" {
  set_time_limit(8m)
  var visit = Visit(), unseen = 0
  aim = visit.view().top_left + visit.view().size * each(vec2(0.01, 0.5), vec2(0.8, 0.8))
  visit.tab.click("Huge")
  for _ in 0..15 {
    visit.click(aim, 60)
    visit.run(1)
    is_seen = visit.clearly_shows(visit.twin.beach.gifts[visit.twin.beach.gifts_given - 1].origin)
    expect visit.tab.is_visible(out_of_view) == not is_seen
    if not is_seen {
      visit.tab.click("Dismiss")
      unseen += 1
    }
  }

  expect unseen > 0
  visit.click(aim, 60)
  visit.run(1)
  expect visit.tab.is_visible("The crabs have enough shells to look at for now.")
}

test "the beach comes back as it was after the GPU is lost" {
  set_time_limit(8m)
  var visit = Visit()
  visit.click(vec2(2600, 640), 50)
  visit.run(7)
  visit.tab.click("Pause")
  visit.tab.lose_gpu()
  wait(10s)
  visit.look_while_paused()
  expect is_dark(visit.opening_color(1))
}

test "taps on a beach that has lost its GPU aren't saved up" {
  set_time_limit(8m)
  tab = Visit().tab
  tab.lose_gpu()
  for _ in 0..5 { tab.click(canvas) }
  wait(8s)
  expect gift_count(tab) == "1"
}

test "holding Enter drops one shell" {
  set_time_limit(8m)
  tab = Visit().tab
  tab.focus(canvas)
  tab.key_down("enter")
  for _ in 0..20 { tab.key_repeat("enter") }
  wait(100ms)
  expect gift_count(tab) == "2"
}

type Input = click | finger | enter | held_enter | right_click | drag | arrow

test "a tap on a live beach drops one shell, and nothing else drops any" {
  set_time_limit(8m)
  (tab, is_live) = (Visit().tab, each(true, false))
  tab.click("Pause")
  var gifts = 1
  for input in Input.all {
    if not is_live { tab.lose_gpu(missing_for: 1s) }
    match input {
      :click => tab.click(canvas)
      :finger => tab.tap(canvas)
      :enter => tab.press_in(canvas, "enter")
      :held_enter => {
        tab.key_down("enter")
        tab.key_repeat("enter")
        tab.key_up("enter")
      }
      :right_click => tab.right_click(canvas)
      :drag => tab.drag(canvas, css(".ledger dl"))
      :arrow => tab.press_in(canvas, "left")
    }

    wait(if is_live { 100ms } else { 3s })
    if is_live and input is :click | :finger | :enter | :held_enter { gifts += 1 }
    expect (input, gift_count(tab)) == (input, "{gifts}")
  }
}

test "a browser with no GPU is told what it needs" {
  tab = open_tab("/")
  expect tab.is_visible("This beach needs a browser that has WebGPU.")
}

test "one shell in the tray is chosen at a time" {
  tab = open_tab("/")
  expect tab.texts(css(".tray [aria-pressed=true] small")) == ["50 mm"]
  tab.click("Tiny")
  expect tab.texts(css(".tray [aria-pressed=true] small")) == ["20 mm"]
}

test "the keys choose a shell and open the help" {
  tab = open_tab("/")
  tab.press("5")
  expect tab.texts(css(".tray [aria-pressed=true] small")) == ["60 mm"]
  tab.press("?")
  expect tab.is_visible("Back to the beach")
  expect tab.has_text(role(:dialog), "hold a finger on it")
  expect tab.has_text(role(:dialog), "Press Adopt and tap a crab")
  expect tab.has_text(role(:dialog), "its card has Give, which names that size")
  tab.click("Back to the beach")
  expect not tab.is_visible("Back to the beach")
}

test "a held key flips its switch once, however long it's held" {
  (key, label) = each(("p", "Pause"), ("f", "Fast forward"), ("s", "Sound"))
  tab = open_tab("/")
  tab.key_down(key)
  for _ in 0..3 {
    tab.key_repeat(key)
    expect tab.attribute(label, "aria-pressed") == "true"
  }
}

test "a pause stops the beach, and fast forward runs it at three times the speed" {
  set_time_limit(8m)
  var visit = Visit()
  visit.run(1)
  visit.tab.click("Pause")
  before = visit.tab.texts(css(".ledger"))
  wait(20s)
  expect visit.tab.texts(css(".ledger")) == before

  visit.tab.press("p")
  visit.tab.click("Fast forward")

  // Nothing hears the notes, but a fault in playing one would stop the page.
  visit.tab.click("Sound")
  wait(7s)
  for _ in 0..70 { visit.twin.advance(F32(0.1) * 3, visit.view()) }
  expect visit.twin.beach.moves > 0
  expect news(visit.tab) == [Summary.of(visit.twin.beach).entries[0].news]
}

test "the panels fit a phone or a tablet without overlapping" {
  set_time_limit(8m)
  tab = open_tab("/")
  for width in [360, 768] {
    tab.resize(width, 740)
    boxes = tab.bounding_boxes(every_panel)
    for rank, box in boxes {
      expect box.x >= 0 and box.x + box.width <= F64(width)
      expect not boxes[..rank].any(other => other.overlaps(box))
    }
  }
}
