// Adopted crabs: their names, growth and stories, and which shells they go to.
import shading { Vec2, vec2 }
import ../rules/colony { CrabId }
import ../rules/fit { Millimeters }
import ./beach { Beach, add_newcomer, set_walker }
import ./crowd { Crowd }
import ./gift { Dye, Giver }
import ./helpers { drop_among, first_line, homes_of, open_sand, whole_beach }
import ./walker { Walker }

fn name_of(beach: Beach, id: CrabId) -> Name? { beach.crowd.pets.get(id)?.name }

test "each adopted crab gets the first free name, and there are only three" {
  var beach = drop_among([10, 15, 20, 25, 30], 60)
  expect beach.adopt(3) and not beach.adopt(3)
  expect beach.adopt(0) and beach.adopt(2) and not beach.adopt(1)
  expect [3, 0, 2, 1].map(id => name_of(beach, id)) == [Name.pebble, :kelp, :winkle, none]

  beach.let_go(2)
  beach.let_go(3)
  expect beach.adopt(1) and beach.adopt(3)
  expect [1, 0, 3, 2].map(id => name_of(beach, id)) == [Name.pebble, :kelp, :winkle, none]
}

test "a crab keeps its place in line when it's adopted, and when it's let go" {
  var beach = drop_among([15, 25, 10], 60)
  beach.advance(8)
  expect beach.adopt(0)
  beach.advance(1)
  expect first_line(beach) == [1, 0, 2]
  beach.let_go(0)
  beach.advance(1)
  expect first_line(beach) == [1, 0, 2]
}

pub fn lone_pet(size: Millimeters, home: Millimeters) -> Beach {
  var crowd = Crowd(1)
  _ = crowd.add_crab(size, crowd.add_shell(home), open_sand, vec2(1, 0))
  expect crowd.adopt(0)
  Beach(crowd)
}

test "an adopted crab grows a millimeter every 5 seconds, as far as any crab can" {
  (size, home, limit) = each((10, 10, 14), (27, 30, 34), (34, 30, 34), (61, 60, 62))
  rate = each(3, 10, 60)
  var beach = lone_pet(size, home)
  for frame in 1..=rate * 60 {
    beach.advance(1 / F32(rate))
    (least, most) = (size + (frame - 1) / (rate * 5), size + frame / (rate * 5))
    expect min(least, limit) <= beach.crowd.colony.crabs[0].size <= min(most, limit)
  }
}

test "a crab that's let go grows at the ordinary pace again" {
  var beach = lone_pet(26, 30)
  beach.let_go(0)
  beach.advance(41)
  expect beach.crowd.colony.crabs[0].size < 32
  beach.advance(600)
  expect beach.crowd.colony.crabs[0].size == 34
}

pub fn story_of(beach: Beach, id: CrabId) -> List<Move> {
  beach.crowd.pets.get(id)?.story else panic("that crab is adopted")
}

test "a story begins at the adoption, outlasts its threads, and is forgotten with its crab" {
  var beach = drop_among([20], 25)
  beach.advance(5)
  expect homes_of(beach) == [25] and beach.adopt(0) and story_of(beach, 0).is_empty()

  var moves = List<Move>()
  for (from, to, giver) in [(25, 30, Giver.gull), (30, 34, :player)] {
    beach.advance(30)
    expect beach.drop(to, beach.crowd.walkers[0].at, whole_beach, giver: giver)
    id = beach.gatherings[beach.gatherings.size - 1].vacancy
    gift = Label { id, size: to, dye: [Dye.blue, :green][moves.size], giver }
    moves.push(Move { from, to, gift })
    beach.advance(5)
    expect story_of(beach, 0) == moves
  }

  beach.advance(300)
  expect beach.gifts.is_empty() and story_of(beach, 0) == moves
  beach.let_go(0)
  expect beach.adopt(0) and story_of(beach, 0).is_empty()
}

test "adopted crabs wait until their shell sinks, though ordinary ones give up" {
  var beach = drop_among([26, 10, 42, 14, 18, 22, 30, 34, 38, 46], 60), has_given_up = false
  for id in 0..3 { expect beach.adopt(id) }
  beach.advance(11)
  expect first_line(beach).size == 10
  while beach.gatherings[0].idle < 59.8 {
    beach.advance(0.1)
    expect first_line(beach).filter(id => id < 3) == [2, 0, 1]
    if first_line(beach).size < 10 { has_given_up = true }
  }

  beach.advance(0.5)
  expect has_given_up and first_line(beach).is_empty()
  expect beach.crowd.walkers[0].errand is :leaving(_) and story_of(beach, 0).is_empty()
}

test "an adopted crab can be shooed, and stays adopted" {
  var beach = drop_among([26], 60)
  expect beach.adopt(0)
  beach.advance(59)
  expect beach.shoo(0)
  expect first_line(beach).is_empty() and story_of(beach, 0).is_empty()
}

fn put_crab(edit beach: Beach, id: CrabId, at: Vec2) {
  set_walker(edit beach, id, Walker { ..beach.crowd.walkers[id], at })
}

// Keeps a crab this far from `open_sand` for some tenths of a second. Returns whether it's set off.
fn is_drawn_from(edit beach: Beach, id: CrabId, distance: F32, tenths: Int = 1) -> Bool {
  for _ in 0..tenths {
    at = open_sand + vec2(0, distance)
    set_walker(edit beach, id, Walker { ..beach.crowd.walkers[id], at, fright: 1 })
    beach.advance(0.1)
    if beach.crowd.walkers[id].errand is :called { return true }
  }

  false
}

fn sizes_in_line(beach: Beach) -> List<Millimeters> {
  first_line(beach).map(id => beach.crowd.colony.crabs[id].size)
}

test "an adopted crab comes only from within 30 cm, and ousts two rivals or neither" {
  is_32_adopted = each(false, true)
  var beach = drop_among([32, 28, 24, 20], 50)
  beach.advance(6)
  expect sizes_in_line(beach) == [36, 32, 28, 24]
  if is_32_adopted { expect beach.adopt(1) }

  id = add_newcomer(edit beach, 30, true)
  expect not is_drawn_from(edit beach, id, 350, tenths: 20)
  expect not is_drawn_from(edit beach, id, 301, tenths: 5)
  expect is_drawn_from(edit beach, id, each(250, 299)) == not is_32_adopted
  beach.advance(3.4)
  expect sizes_in_line(beach) == if is_32_adopted { [36, 32, 28, 24][..] } else { [36, 30, 24][..] }
}

test "an adopted crab that's kept out of reach never comes, however far the scent spreads" {
  var beach = drop_among([], 50)
  id = add_newcomer(edit beach, each(30, 48), true)
  expect not is_drawn_from(edit beach, id, 350, tenths: 650)
}

test "being big enough counts for more than being adopted, and that for more than being first" {
  (winner, loser) = each(((47, false), (46, true)), ((47, true), (48, false)))
  (first, second) = each((winner, loser), (loser, winner))
  var beach = drop_among([], 50)
  beach.advance(1)
  early = add_newcomer(edit beach, first.0, first.1)
  expect is_drawn_from(edit beach, early, 200, tenths: 4)
  while first_line(beach).is_empty() { beach.advance(0.1) }

  // The first is kept from its spot in the line, or it could take the shell at once.
  late = add_newcomer(edit beach, second.0, second.1)
  put_crab(edit beach, late, open_sand + vec2(0, 200))
  for _ in 0..50 {
    if first_line(beach) != [early] { break }
    put_crab(edit beach, early, open_sand + vec2(0, -200))
    beach.advance(0.1)
  }

  expect sizes_in_line(beach) == [winner.0]
}

test "an adopted crab goes to the nearest shell where it could get a place, once that has landed" {
  var beach = drop_among([], 28)
  id = add_newcomer(edit beach, 30, true)
  for (size, offset) in [(50, vec2(-280, 100)), (60, vec2(0, 330)), (40, vec2(290, 100))] {
    expect beach.drop(size, open_sand + offset, whole_beach)
    expect beach.gifts.last()?.origin == open_sand + offset
  }

  expect not is_drawn_from(edit beach, id, 100, tenths: 4)
  expect is_drawn_from(edit beach, id, 100, tenths: 3)
  beach.advance(4)
  expect beach.crowd.colony.crabs[id].waiting_at == beach.gifts[2].id
}

test "an adopted crab doesn't go to a rush, or to a shell that's sinking" {
  var beach = drop_among([45, 40, 35, 30], 50)
  while beach.moves == 0 { beach.advance(0.1) }
  id = add_newcomer(edit beach, 14, true)
  while beach.moves < 4 { expect not is_drawn_from(edit beach, id, 0) }

  expect is_drawn_from(edit beach, id, 0, tenths: 5)
  beach.advance(60)
  expect beach.gatherings[0].sunk() > 0
  set_walker(edit beach, id, Walker { ..beach.crowd.walkers[id], errand: :strolling })
  expect not is_drawn_from(edit beach, id, 0, tenths: 10)
  expect beach.crowd.walkers[id].errand is :strolling
}

test "a crab that's adopted on its way from afar carries on" {
  var beach = drop_among([], 50)
  id = add_newcomer(edit beach, 30, false)
  expect is_drawn_from(edit beach, id, 550, tenths: 10)
  expect beach.adopt(id)
  beach.advance(8)
  expect first_line(beach) == [id]
}
