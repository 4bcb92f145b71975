import shading { vec2 }
import ./helpers { drop_among, first_line, open_sand, whole_beach }

test "crabs line up beside a shell that's too large, with the largest nearest" {
  var beach = drop_among([15, 25, 10, 20], 40)
  beach.advance(8)
  expect first_line(beach) == [1, 3, 0, 2]

  distances = [1, 3, 0, 2].map(id => (beach.crowd.walkers[id].at - open_sand).length())
  expect distances[0] < 60
  for place in 1..4 { expect distances[place] > distances[place - 1] + 20 }
}

test "only one of two rivals waits, and a crab that's too large for the shell doesn't" {
  var beach = drop_among([20, 21, 45], 40)
  beach.advance(8)
  expect first_line(beach) is [0] | [1]
}

test "a shell that's aimed at the sea or a rock lands on the sand" {
  var beach = Beach(Crowd.scattered(0, 1))
  expect beach.drop(30, each(vec2(2400, 100), shore.rocks[0].at), whole_beach)
  expect shore.is_on_sand(beach.gatherings[0].spot().at)
}

test "the seventeenth empty shell is refused" {
  var beach = Beach(Crowd.scattered(0, 1))
  for _ in 0..16 { expect beach.drop(30, open_sand, whole_beach) }
  expect not beach.drop(30, open_sand, whole_beach)
  expect beach.crowd.colony.vacancies.size == 16
}
