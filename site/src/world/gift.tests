import ./helpers { drop_among, open_sand, whole_beach }

test "a gift that nobody has taken has no thread" {
  var beach = drop_among([15, 20], 60)
  beach.advance(20)
  expect beach.gifts[0].stitches.is_empty() and beach.gifts[0].reach == 0
}

test "an unbroken thread runs from where the gift fell to each crab that it helped, and no other" {
  var beach = drop_among([15, 25, 10, 20, 50], 30)
  beach.advance(15)  // The crabs are halfway through their parades.
  gift = beach.gifts[0]
  expect gift.knots.size == 5

  var ends: List<Vec2> = [open_sand]
  for stitch in gift.stitches {
    expect ends.any(end => (end - stitch.from).length() < 0.01)
    ends.push(stitch.to)
  }

  expect beach.crowd.walkers.map(walker => ends.has(walker.at))
    == [true, true, true, true, false, true]
}

test "a gift's reach is the farthest that its thread has been carried" {
  var beach = drop_among([15, 25, 10, 20], 30), farthest: F32 = 0
  for _ in 0..600 {
    beach.advance(0.05)
    for stitch in beach.gifts[0].stitches {
      farthest = max(farthest, (stitch.to - open_sand).length())
    }

    expect beach.gifts[0].reach == farthest
  }

  expect farthest > 200
}

test "a thread lasts a few minutes, and then wears away" {
  var beach = drop_among([10], 15)
  beach.advance(160)
  expect beach.gifts[0].strength() == 1
  beach.advance(30)
  expect beach.gifts.is_empty()
}

test "the oldest threads make way when there are many" {
  var beach = drop_among([], 10)
  for _ in 0..30 {
    expect beach.drop(10, open_sand, whole_beach)
    beach.advance(1)
  }

  beach.advance(40)
  expect beach.gifts.map(gift => gift.id) == List.filled_by(20, k => k + 11)
}
