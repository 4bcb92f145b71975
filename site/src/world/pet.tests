import shading { vec2 }
import ../rules/colony { CrabId }
import ../rules/fit { Millimeters }
import ./beach { Beach, Refusal }
import ./crowd { Crowd }
import ./gift { Dye, Giver }
import ./helpers { are_alike, drop_among, first_line, homes_of, open_sand, whole_beach }

fn name_of(beach: Beach, id: CrabId) -> Name? { beach.crowd.pets.get(id)?.name }

test "each adopted crab gets the first free name, and there are only three" {
  var beach = drop_among([10, 15, 20, 25, 30], 60)
  expect beach.adopt(3) and not beach.adopt(3)
  expect beach.adopt(0) and beach.adopt(2) and not beach.adopt(1)
  expect [3, 0, 2, 1].map(id => name_of(beach, id)) == [Name.pebble, :kelp, :winkle, none]

  beach.let_go(2)
  beach.let_go(3)
  expect beach.adopt(1) and beach.adopt(3)
  expect [1, 0, 3, 2].map(id => name_of(beach, id)) == [Name.pebble, :kelp, :winkle, none]
}

test "a crab keeps its place in line when it's adopted, and when it's let go" {
  var beach = drop_among([15, 25, 10], 60)
  beach.advance(8)
  expect beach.adopt(0)
  beach.advance(1)
  expect first_line(beach) == [1, 0, 2]
  beach.let_go(0)
  beach.advance(1)
  expect first_line(beach) == [1, 0, 2]
}

fn lone_pet(size: Millimeters, home: Millimeters) -> Beach {
  var crowd = Crowd(1)
  _ = crowd.add_crab(size, crowd.add_shell(home), open_sand, vec2(1, 0))
  expect crowd.adopt(0)
  Beach(crowd)
}

test "an adopted crab grows a millimeter every 5 seconds, as far as any crab can" {
  (size, home, limit) = each((10, 10, 14), (27, 30, 34), (34, 30, 34), (61, 60, 62))
  rate = each(3, 10, 60)
  var beach = lone_pet(size, home)
  for frame in 1..=rate * 60 {
    beach.advance(1 / F32(rate))
    (least, most) = (size + (frame - 1) / (rate * 5), size + frame / (rate * 5))
    expect min(least, limit) <= beach.crowd.colony.crabs[0].size <= min(most, limit)
  }
}

test "a crab that's let go grows at the ordinary pace again" {
  var beach = lone_pet(26, 30)
  beach.let_go(0)
  beach.advance(41)
  expect beach.crowd.colony.crabs[0].size < 32
  beach.advance(600)
  expect beach.crowd.colony.crabs[0].size == 34
}

fn story_of(beach: Beach, id: CrabId) -> List<Move> {
  beach.crowd.pets.get(id)?.story else panic("that crab is adopted")
}

test "a story begins at the adoption, outlasts its threads, and is forgotten with its crab" {
  var beach = drop_among([20], 25)
  beach.advance(5)
  expect homes_of(beach) == [25] and beach.adopt(0) and story_of(beach, 0).is_empty()

  var moves = List<Move>()
  for (from, to, giver) in [(25, 30, Giver.gull), (30, 34, :player)] {
    beach.advance(30)
    expect beach.drop(to, beach.crowd.walkers[0].at, whole_beach, giver: giver)
    id = beach.gatherings[beach.gatherings.size - 1].vacancy
    gift = Label { id, size: to, dye: [Dye.blue, :green][moves.size], giver }
    moves.push(Move { from, to, gift })
    beach.advance(5)
    expect story_of(beach, 0) == moves
  }

  beach.advance(300)
  expect beach.gifts.is_empty() and story_of(beach, 0) == moves
  beach.let_go(0)
  expect beach.adopt(0) and story_of(beach, 0).is_empty()
}

test "adopted crabs wait until their shell sinks, though ordinary ones give up" {
  var beach = drop_among([26, 10, 42, 14, 18, 22, 30, 34, 38, 46], 60), has_given_up = false
  for id in 0..3 { expect beach.adopt(id) }
  beach.advance(11)
  expect first_line(beach).size == 10
  while beach.gatherings[0].idle < 59.8 {
    beach.advance(0.1)
    expect first_line(beach).filter(id => id < 3) == [2, 0, 1]
    if first_line(beach).size < 10 { has_given_up = true }
  }

  beach.advance(0.5)
  expect has_given_up and first_line(beach).is_empty()
  expect beach.crowd.walkers[0].errand is :leaving(_) and story_of(beach, 0).is_empty()
}

test "an adopted crab can be shooed, and stays adopted" {
  var beach = drop_among([26], 60)
  expect beach.adopt(0)
  beach.advance(59)
  expect beach.shoo(0)
  expect first_line(beach).is_empty() and story_of(beach, 0).is_empty()
}

test "a crab that's handed a shell leaves its line, and its move is a new gift's first" {
  var beach = drop_among([15, 25, 10], 60)
  beach.advance(8)
  expect beach.adopt(0) and first_line(beach) == [1, 0, 2]
  (stood_at, old_home) = (beach.crowd.walkers[0].at, beach.crowd.colony.crabs[0].home)
  left_at = beach.hand_over(0, 20, whole_beach)
  expect homes_of(beach) == [20, 25, 10] and first_line(beach) == [1, 2]
  expect (beach.gifts_given, beach.moves, beach.longest_chain) == (2, 1, 1)

  (gift, gathering) = (copy beach.gifts[1], copy beach.gatherings[1])
  label = Label { id: gathering.vacancy, size: 20, dye: :blue, giver: :player }
  expect gift.label() == label and story_of(beach, 0) == [Move { from: 15, to: 20, gift: label }]
  expect gift.origin == stood_at and gift.knots.map(knot => knot.at) == [stood_at]
  expect gathering.shell(beach.crowd) == old_home and gathering.spot().at == left_at
  expect 30 < (left_at - stood_at).length() < 200

  // It trails a strand as it shows off.
  beach.advance(5)
  walker = beach.crowd.walkers[0]
  expect walker.errand is :parading(_) and (walker.at - stood_at).length() > 50
  expect beach.gifts[1].stitches.last()?.to == walker.at
}

test "a cramped crab is handed any shell that fits it better, and no other" {
  var beach = lone_pet(34, 30)
  size: Millimeters = each(1..=62)
  before = copy beach
  if 31 <= size <= 37 {
    _ = beach.hand_over(0, size, whole_beach)
    expect homes_of(beach) == [size]
  } else {
    why = if size > 37 { Refusal.too_large } else { :too_small }
    expect refusal(edit beach, 0, size) == why and are_alike(beach, before)
  }
}

fn refusal(edit beach: Beach, id: CrabId, size: Millimeters) -> Refusal? {
  _ = beach.hand_over(id, size, whole_beach) catch why { return why }
  none
}

test "nothing is handed to a crab that has just moved, or been let go" {
  var beach = lone_pet(34, 30)
  why = each(Refusal.not_cramped, :not_adopted)
  if why == :not_adopted { beach.let_go(0) } else { _ = beach.hand_over(0, 31, whole_beach) }
  before = copy beach
  expect refusal(edit beach, 0, 34) == why and are_alike(beach, before)
}

test "the old shell can be the sixteenth empty one, and a refusal leaves the crab in its line" {
  var beach = drop_among([15], 60)
  beach.advance(8)
  expect beach.adopt(0)
  empty = each(15, 16)
  for _ in 1..empty { expect beach.drop(20, open_sand, whole_beach) }
  before = copy beach
  if empty == 15 {
    expect refusal(edit beach, 0, 20) is none and beach.gatherings.size == 16
  } else {
    expect refusal(edit beach, 0, each(20, 60)) == :no_room and are_alike(beach, before)
    expect first_line(beach) == [0]
  }
}

test "a crab that's handed a shell on its way to another doesn't go on, or hold up the rush" {
  var beach = drop_among([45, 19], 50)
  expect beach.adopt(1)
  beach.advance(0.9)
  expect beach.crowd.walkers[1].errand is :called and first_line(beach).is_empty()
  _ = beach.hand_over(1, 20, whole_beach)
  expect story_of(beach, 1).map(move => (move.from, move.to, move.gift.size)) == [(19, 20, 20)]

  // A straggler would be waited for until 24 seconds had passed.
  for _ in 0..40 {
    beach.advance(0.1)
    expect beach.crowd.walkers[1].errand is :parading(_) and not first_line(beach).has(1)
  }

  expect homes_of(beach) == [50, 20]
}

test "the old shell draws a line, whose moves are the same gift's" {
  // None of them wants the shell that's dropped.
  var beach = drop_among([35, 30, 25], 5)
  expect beach.adopt(0)
  _ = beach.hand_over(0, 40, whole_beach)
  beach.advance(15)
  expect homes_of(beach)[..3] == [40, 35, 30]
  expect beach.gifts[1].knots.size == 3 and beach.longest_chain == 3
}

test "the old shell has a full minute before it sinks" {
  var beach = lone_pet(34, 30)
  beach.advance(100)
  _ = beach.hand_over(0, 34, whole_beach)
  beach.advance(59.9)
  expect beach.gatherings[0].sunk() == 0
  beach.advance(0.2)
  expect beach.gatherings[0].sunk() > 0
}

test "a crab that's handed a shell while it's showing off another trails only the new strand" {
  var beach = lone_pet(34, 30)
  _ = beach.hand_over(0, 31, whole_beach)
  beach.advance(6)
  earlier = copy beach.gifts[0].stitches
  _ = beach.hand_over(0, 35, whole_beach)
  beach.advance(5)
  expect beach.gifts[0].stitches == earlier and beach.gifts[1].stitches.size > 5
}
