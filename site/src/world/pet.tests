import shading { vec2 }
import ../rules/colony { CrabId }
import ../rules/fit { Millimeters }
import ./beach { Beach }
import ./crowd { Crowd }
import ./gift { Dye, Giver }
import ./helpers { drop_among, first_line, homes_of, open_sand, whole_beach }

fn name_of(beach: Beach, id: CrabId) -> Name? { beach.crowd.pets.get(id)?.name }

test "each adopted crab gets the first free name, and there are only three" {
  var beach = drop_among([10, 15, 20, 25, 30], 60)
  expect beach.adopt(3) and not beach.adopt(3)
  expect beach.adopt(0) and beach.adopt(2) and not beach.adopt(1)
  expect [3, 0, 2, 1].map(id => name_of(beach, id)) == [Name.pebble, :kelp, :winkle, none]

  beach.let_go(2)
  beach.let_go(3)
  expect beach.adopt(1) and beach.adopt(3)
  expect [1, 0, 3, 2].map(id => name_of(beach, id)) == [Name.pebble, :kelp, :winkle, none]
}

test "a crab keeps its place in line when it's adopted, and when it's let go" {
  var beach = drop_among([15, 25, 10], 60)
  beach.advance(8)
  expect beach.adopt(0)
  beach.advance(1)
  expect first_line(beach) == [1, 0, 2]
  beach.let_go(0)
  beach.advance(1)
  expect first_line(beach) == [1, 0, 2]
}

fn lone_pet(size: Millimeters, home: Millimeters) -> Beach {
  var crowd = Crowd(1)
  _ = crowd.add_crab(size, crowd.add_shell(home), open_sand, vec2(1, 0))
  expect crowd.adopt(0)
  Beach(crowd)
}

test "an adopted crab grows a millimeter every 5 seconds, as far as any crab can" {
  (size, home, limit) = each((10, 10, 14), (27, 30, 34), (34, 30, 34), (61, 60, 62))
  rate = each(3, 10, 60)
  var beach = lone_pet(size, home)
  for frame in 1..=rate * 60 {
    beach.advance(1 / F32(rate))
    (least, most) = (size + (frame - 1) / (rate * 5), size + frame / (rate * 5))
    expect min(least, limit) <= beach.crowd.colony.crabs[0].size <= min(most, limit)
  }
}

test "a crab that's let go grows at the ordinary pace again" {
  var beach = lone_pet(26, 30)
  beach.let_go(0)
  beach.advance(41)
  expect beach.crowd.colony.crabs[0].size < 32
  beach.advance(600)
  expect beach.crowd.colony.crabs[0].size == 34
}

fn story_of(beach: Beach, id: CrabId) -> List<Move> {
  beach.crowd.pets.get(id)?.story else panic("that crab is adopted")
}

test "a story begins at the adoption, outlasts its threads, and is forgotten with its crab" {
  var beach = drop_among([20], 25)
  beach.advance(5)
  expect homes_of(beach) == [25] and beach.adopt(0) and story_of(beach, 0).is_empty()

  var moves = List<Move>()
  for (from, to, giver) in [(25, 30, Giver.gull), (30, 34, :player)] {
    beach.advance(30)
    expect beach.drop(to, beach.crowd.walkers[0].at, whole_beach, giver: giver)
    id = beach.gatherings[beach.gatherings.size - 1].vacancy
    gift = Label { id, size: to, dye: [Dye.blue, :green][moves.size], giver }
    moves.push(Move { from, to, gift })
    beach.advance(5)
    expect story_of(beach, 0) == moves
  }

  beach.advance(300)
  expect beach.gifts.is_empty() and story_of(beach, 0) == moves
  beach.let_go(0)
  expect beach.adopt(0) and story_of(beach, 0).is_empty()
}

test "adopted crabs wait until their shell sinks, though ordinary ones give up" {
  var beach = drop_among([26, 10, 42, 14, 18, 22, 30, 34, 38, 46], 60), has_given_up = false
  for id in 0..3 { expect beach.adopt(id) }
  beach.advance(11)
  expect first_line(beach).size == 10
  while beach.gatherings[0].idle < 59.8 {
    beach.advance(0.1)
    expect first_line(beach).filter(id => id < 3) == [2, 0, 1]
    if first_line(beach).size < 10 { has_given_up = true }
  }

  beach.advance(0.5)
  expect has_given_up and first_line(beach).is_empty()
  expect beach.crowd.walkers[0].errand is :leaving(_) and story_of(beach, 0).is_empty()
}

test "an adopted crab can be shooed, and stays adopted" {
  var beach = drop_among([26], 60)
  expect beach.adopt(0)
  beach.advance(59)
  expect beach.shoo(beach.crowd.walkers[0].at)
  expect first_line(beach).is_empty() and story_of(beach, 0).is_empty()
}
