// Dropping shells, and the lines and rushes that come of it.
import shading { vec2 }
import ./helpers { add_cramped, drop_among, first_line, homes_of, open_sand, whole_beach }
import ./track { Berth }
import ./walker { Walker }

test "crabs line up beside a shell that's too large, with the largest nearest" {
  var beach = drop_among([15, 25, 10, 20], 40)
  beach.advance(8)
  expect first_line(beach) == [1, 3, 0, 2]

  distances = [1, 3, 0, 2].map(id => (beach.crowd.walkers[id].at - open_sand).length())
  expect distances[0] < 60
  for place in 1..4 { expect distances[place] > distances[place - 1] + 20 }
}

test "only one of two rivals waits, and a crab that's too large for the shell doesn't" {
  var beach = drop_among([20, 21, 45], 40)
  beach.advance(8)
  expect first_line(beach) is [0] | [1]
}

test "a crab that's big enough gets the shell, though one that's just too small came first" {
  var beach = drop_among([32, 33, 28], 40)
  beach.advance(20)
  expect homes_of(beach) == [32, 40, 33]
}

type Home = Int where 20 <= it <= 45
type Homes = List<Home> where it.size <= 20

test "whoever else is there, a gift is taken exactly if some crab would gain by it" (homes: Homes) {
  var beach = drop_among(homes.map(home => Millimeters(home)), 40)
  for _ in 0..300 {
    beach.advance(0.1)

    // Two rivals never wait together.
    for _, vacancy in beach.crowd.colony.vacancies {
      line = vacancy.line.waiters
      for place in 1..line.size { expect line[place - 1].size - line[place].size >= 3 }
    }
  }

  expect (beach.moves > 0) == homes.any(home => 33 <= home <= 37)
}

test "a shell that's aimed at the sea or a rock lands on the sand" {
  var beach = Beach(Crowd.scattered(0, 1))
  expect beach.drop(30, each(vec2(2400, 100), shore.rocks[0].at), whole_beach)
  expect shore.is_on_sand(beach.gatherings[0].spot().at)
}

test "the seventeenth empty shell is refused" {
  var beach = Beach(Crowd.scattered(0, 1))
  for _ in 0..16 { expect beach.drop(30, open_sand, whole_beach) }
  expect not beach.drop(30, open_sand, whole_beach)
  expect beach.crowd.colony.vacancies.size == 16
}

test "the line forms first, and then everyone moves up at once and a hatchling gets the last shell" {
  var beach = drop_among([15, 25, 10, 20], 30)
  for _ in 0..200 {
    if first_line(beach).size < 4 { beach.advance(0.1) }
  }

  expect homes_of(beach) == [15, 25, 10, 20]

  beach.advance(2.5)
  expect homes_of(beach) == [20, 30, 15, 25, 10]
  expect beach.gatherings.is_empty()
}

test "a shell that nobody can take is buried after a minute, and its line goes home" {
  var beach = drop_among([15, 20], 60)
  beach.advance(59)
  expect beach.gatherings.size == 1
  beach.advance(10)
  expect beach.gatherings.is_empty() and homes_of(beach) == [15, 20]
  expect beach.crowd.walkers.all(walker => walker.errand is :strolling)
}

test "nobody hatches on a full beach" {
  count = each(2999, 3000)
  var beach = Beach(Crowd.scattered(count, 1))
  expect beach.drop(9, open_sand, whole_beach)
  beach.advance(2)
  expect beach.crowd.walkers.size == 3000
}

test "when a crab is shooed from the middle of a line, those behind it close the gap" {
  var beach = drop_among([15, 25, 10, 20], 40)
  beach.advance(8)
  gap = beach.crowd.walkers[3].at
  expect beach.shoo(3)
  expect not beach.shoo(3)

  beach.advance(3)
  expect first_line(beach) == [1, 0, 2]
  expect beach.crowd.crab_at(gap) == 0
  expect (beach.crowd.walkers[3].at - gap).length() > 80
}

test "a rush that's stopped by a gap goes on when a big enough crab comes to fill it" {
  var beach = drop_among([10, 15, 20, 25, 30, 35], 40)
  while beach.moves == 0 and beach.time < 30 { beach.advance(0.1) }
  expect beach.shoo(3)
  beach.advance(3)
  expect homes_of(beach) == [10, 15, 20, 25, 35, 40]

  beach.advance(20)
  expect homes_of(beach) == [15, 20, 25, 30, 35, 40, 10]
}

type Gap = Int where 1 <= it <= 7
type Few = Int where 0 <= it <= 3

// A crab whose shell is `gap` smaller than the last one's. It may be shooed after a few moves.
data Rung { gap: Gap, shooed_after: Few? }
type Ladder = List<Rung> where it.size <= 8

test "whoever is shooed, no shell sinks while a crab that's yet to move would gain by it" (
  ladder: Ladder,
) {
  set_time_limit(4m)
  homes =
    List.filled_by(ladder.size, id => Millimeters(58 - ladder[..id + 1].sum(rung => rung.gap)))
  var beach = drop_among(homes, 58), shooed = Set<Int>()
  while beach.gatherings.first() is some(gathering) {
    if gathering.sunk() > 0 {
      sinking = gathering.shell(beach.crowd).size
      for id, home in homes {
        expect homes_of(beach)[id] != home or not (3 <= sinking - home <= 7)
      }
    }

    for id, rung in ladder {
      is_due = rung.shooed_after is some(moves) and moves == beach.moves and not shooed.has(id)
      if is_due and beach.shoo(id) { shooed.add(id) }
    }

    beach.advance(0.1)
  }
}

test "the thud of a shell makes the crabs nearby duck, and then they come out again" {
  var beach = Beach(Crowd.scattered(2400, 1))
  expect beach.drop(40, open_sand, whole_beach)
  beach.advance(0.8)
  ducked = beach.crowd.walkers.filter(walker => walker.tucked > 0.5)
  expect ducked.size > 10 and ducked.all(walker => (walker.at - open_sand).length() < 220)
  beach.advance(2)
  expect beach.crowd.walkers.all(walker => walker.tucked == 0)
}

test "gift after gift in one patch each house a long line, and the patch keeps its crabs" {
  set_time_limit(4m)
  var beach = Beach(Crowd.scattered(2400, 1))
  at_first = crabs_in_patch(beach)
  for k in 0..12 {
    moves_before = beach.moves
    expect beach.drop(50, vec2(2000 + F32(k * 373 % 800), 650 + F32(k * 191 % 400)), whole_beach)
    for _ in 0..40 {
      if not beach.gatherings.is_empty() { beach.advance(1) }
    }

    expect beach.gatherings.is_empty() and beach.moves - moves_before >= 9
  }

  expect crabs_in_patch(beach) > at_first * 3 / 4
}

fn crabs_in_patch(beach: Beach) -> Int {
  beach.crowd.walkers.count(walker => 1700 < walker.at.x < 3100 and walker.at.y < 1200)
}

test "shells that are aimed at one place land apart, even in a corner" {
  var beach = Beach(Crowd.scattered(0, 1))
  aim = each(open_sand, vec2(0, 0))
  for _ in 0..16 { expect beach.drop(30, aim, whole_beach) }
  for rank, gift in beach.gifts {
    expect beach.gifts[..rank].all(other => (other.origin - gift.origin).length() > 99)
  }
}

type Play =
  | drop(size: Millimeters, x: i8, y: i8)
  | shoo(crab: u8)
  | hand_over(crab: u8)
  | wait(twentieths: u8)

test "however gifts compete for the same crabs, everyone is strolling in the end" (
  plays: List<Play>,
) {
  set_time_limit(4m)
  var beach = drop_among([9, 10, 12, 13, 16, 16, 20, 23, 26, 30, 33, 37], 40)
  for play in plays {
    match play {
      :drop(size, x, y) => _ = beach.drop(size, open_sand + vec2(F32(x), F32(y)) * 20, whole_beach)
      :shoo(crab) => _ = beach.shoo(crab % 12)
      :hand_over(crab) => {
        expect beach.adopt(crab % 12)
        size = min(homes_of(beach)[crab % 12] + 1, 62)
        _ = beach.hand_over(crab % 12, size, whole_beach) catch _ { open_sand }
        beach.let_go(crab % 12)
      }
      :wait(twentieths) => beach.advance(F32(twentieths) / 20)
    }

    expect beach.gatherings.size == beach.crowd.colony.vacancies.size
    expect beach.crowd.walkers.all(walker => shore.is_on_sand(walker.at))
  }

  for _ in 0..60 {
    if not beach.gatherings.is_empty() { beach.advance(10) }
  }

  beach.advance(15)
  expect beach.gatherings.is_empty()
  expect beach.crowd.walkers.all(walker => walker.errand is :strolling)
}

test "a cascade ends the same way at any frame rate" {
  rate = each(15, 60, 240)
  var beach = drop_among([15, 25, 10, 20], 30)
  for _ in 0..rate * 15 { beach.advance(1 / F32(rate)) }
  expect homes_of(beach) == [20, 30, 15, 25, 10]
}

test "two crabs that move in one frame each get a note" {
  var beach = drop_among([], 10)
  expect beach.drop(9, open_sand, whole_beach)
  beach.advance(0.7)
  expect beach.take_movers().is_empty()
  beach.advance(0.3)
  expect beach.take_movers() == [0, 1]
}

test "the notes of each frame are those of the crabs that got a shell in it" {
  set_time_limit(4m)
  frames = each(70, 200, 1200)
  var beach = Beach(Crowd.scattered(2400, 1))
  for k in 0..12 { expect beach.drop(20 + k % 5 * 10, open_sand, whole_beach) }
  for _ in 0..frames {
    before = homes_of(beach)
    beach.advance(20 / F32(frames))
    var housed = List<CrabId>()
    for id, home in homes_of(beach) {
      if before.get(id) != home { housed.push(id) }
    }

    expect beach.take_movers().sorted() == housed
  }

  expect beach.moves > 50
}

// Only this file may reach into a Beach, so pet.tests and handing.tests set their scenes with
// these.

// Adds a cramped crab of this size, well away from `open_sand`.
pub fn add_newcomer(edit beach: Beach, size: Millimeters, is_adopted: Bool) -> CrabId {
  id = add_cramped(edit beach.crowd, size, open_sand + vec2(0, 400))
  if is_adopted { expect beach.adopt(id) }
  id
}

pub fn set_walker(edit beach: Beach, id: CrabId, walker: Walker) {
  beach.crowd.walkers[id] = walker
}

// Has the first empty shell keep all of the sand for its line.
pub fn use_up_sand(edit beach: Beach) {
  all_the_sand = Track { ..beach.gatherings[0].track, berths: [Berth { along: 0, radius: 5000 }] }
  beach.gatherings[0] = Gathering(beach.gifts[0].id, all_the_sand)
}
