// What the picture shows.
import shading { vec2 }
import test_tabs { TestColor, css, wait }
import ../visit { Visit, captions, figures, gift_count, gift_rows, is_blue, is_dark, is_gray }

with test_tabs

fn is_sea(color: TestColor) -> Bool { color.b > color.r + 30 and color.g > color.r + 30 }

fn is_sand(color: TestColor) -> Bool {
  color.r > 220 and 10 < color.r - color.g < 40 and 25 < color.g - color.b < 60
}

fn is_crab(color: TestColor) -> Bool { color.r > color.g + 40 and color.r > color.b + 30 }

fn is_pink(color: TestColor) -> Bool { color.r > color.g + 25 and color.b > color.g }
fn is_flesh(color: TestColor) -> Bool { color.r > color.g + 45 and 150 < color.b < color.g }

test "the first screen has the sea, the sand, a rock, an empty shell and a line of crabs" {
  set_time_limit(8m)
  var visit = Visit()
  visit.look()
  expect is_sea(visit.color_at(vec2(2400, 275)))
  bare = visit.uncovered(List.filled_by(100, k => vec2(1900 + F32(k) * 10, 980)))
  expect is_sand(visit.color_at(bare[0]))
  expect is_gray(visit.color_at(shore.rocks[11].at))
  expect is_dark(visit.opening_color(0))

  beach = visit.twin.beach
  line = beach.gatherings[0].places(beach.crowd)
  expect line.size >= 6
  expect gift_rows(visit.tab) == ["The gull's 54 mm shell {line.size} in line"]

  large = beach.crowd.walkers.filter(walker => walker.size > 45 and walker.errand is :strolling)
  claws = large
    .map(walker => walker.at + vec2(0.68, -0.26).rotate(walker.facing) * walker.size)
    .filter(claw => visit.shows(claw))
  expect claws.size >= 2
  for claw in claws { expect is_crab(visit.color_at(claw)) }

  // Every ninth shell is slate blue.
  var blue_shells = 0
  for id, crab in beach.crowd.colony.crabs {
    at = beach.crowd.walkers[id].at
    if crab.home.id % 9 != 2 or crab.size < 30 or not visit.shows(at) { continue }
    expect visit.color_at(at).b > visit.color_at(at).r
    blue_shells += 1
  }

  expect blue_shells > 0
}

test "a click drops the chosen shell there, in a ring of the next color" {
  set_time_limit(8m)
  var visit = Visit()
  visit.tab.click("Medium")
  visit.click(vec2(2600, 640), 40)
  visit.run(5)
  visit.look()
  expect is_dark(visit.opening_color(1))
  expect is_blue(visit.color_at(vec2(2600, 640 - 42)))

  // The morning sun is at the top left, so the shell's shadow falls the other way.
  expect visit.color_at(vec2(2622, 660)).r < visit.color_at(vec2(2573, 615)).r - 15
  expect figures(visit.tab) == ["2,400", "2", "0", "0"]
  expect gift_rows(visit.tab)[0] == "Your 40 mm shell Nobody in line yet"
}

// Whether every crab in the first line has reached its place.
fn is_settled(beach: Beach) -> Bool {
  gathering = beach.gatherings[0]
  gathering.places(beach.crowd).all(
    place => (beach.crowd.walkers[place.crab].at - gathering.track.spot(place.along).at).length()
      < 1
  )
}

test "a waiting crab is on its mat, and leaves when it's clicked" {
  set_time_limit(8m)
  var visit = Visit()
  visit.run(1)
  visit.run_until(world => is_settled(world.beach))
  visit.tab.click("Pause")
  visit.look_while_paused()

  gathering = visit.twin.beach.gatherings[0]
  line = gathering.places(visit.twin.beach.crowd)
  third = visit.twin.beach.crowd.walkers[line[2].crab]
  crab = visit.twin.beach.crowd.colony.crabs[line[2].crab]
  expect is_pink(visit.color_at(third.at + vec2(-0.35, 0.7).rotate(third.facing) * third.size))

  visit.point_at(third.at)
  wait(100ms)
  expect captions(visit.tab)
    == ["{crab.size} mm crab in a shell of {crab.home.size} mm: number 3 in line. Click to shoo it"]

  visit.click(third.at, 50)
  wait(100ms)
  expect gift_rows(visit.tab) == ["The gull's 54 mm shell {line.size - 1} in line"]
}

test "a rush shows a bare crab between two shells, and leaves knots and a thread" {
  set_time_limit(8m)
  var visit = Visit()
  visit.run_until(world => world.beach.moves == 1)
  mover = visit.twin.take_movers()[0]
  visit.look()
  leaper = visit.twin.beach.crowd.walkers[mover]
  :leaping(from, progress) = leaper.errand else panic("the mover is in the air")
  tail = vec2(-0.27, 0.36).rotate(leaper.facing) * leaper.size
  expect is_flesh(visit.color_at(from.mix(leaper.at, progress) + tail))

  visit.run(150)
  visit.look()
  gift = visit.twin.beach.gifts[0]
  eyes = visit.uncovered(gift.knots.filter(knot => knot.size > 25).map(knot => knot.at))
  expect eyes.size >= 2
  for at in eyes { expect visit.color_at(at).b > 235 }
  thread = visit.uncovered(
    gift.stitches.filter(stitch => stitch.width > 3).map(stitch => stitch.to)
  ).filter(at => gift.knots.all(knot => (knot.at - at).length() > 20))
  for k in 0..10 { expect is_pink(visit.color_at(thread[thread.size * k / 10])) }

  (housed, meters) = (gift.knots.size, (F64(gift.reach) / 1000).to_fixed(1))
  expect housed >= 10
  expect figures(visit.tab) == ["2,401", "1", "{housed}", "{housed}"]
  expect gift_rows(visit.tab) == ["The gull's 54 mm shell {housed} housed, reaching {meters} m"]
  expect visit.tab.attribute(css(".ledger circle"), "fill") == "rgb(232 38 122)"
}

test "a gull's shadow crosses a quiet beach, and it leaves a shell" {
  set_time_limit(8m)
  var visit = Visit()
  visit.run_until(world => world.gull.flight is some(flight) and flight.past > -170)
  visit.look()
  flight = visit.twin.gull.flight else panic("the gull is flying")
  body =
    visit.uncovered(List.filled_by(20, k => flight.at() + flight.heading * (F32(k) * 10 - 100)))
  expect visit.color_at(body[0]).r < 205
  visit.run(5)
  expect gift_count(visit.tab) == "2"
}
