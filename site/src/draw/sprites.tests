import ../world/helpers { drop_among, whole_beach }

test "a shell looks the same and lies in the same place as a crab leaps into it" {
  var beach = drop_among([25], 30), empty = List<ShellSprite>()
  while beach.moves == 0 {
    empty = Sprites.of(beach, whole_beach, Light(0, 1)).shells[1..]
    beach.advance(0.05)
  }

  expect Sprites.of(beach, whole_beach, Light(0, 1)).shells[..1] == empty
}

test "through a rush, each shell is drawn once at its own size, where its crab or its vacancy is" {
  var beach = drop_among([15, 25, 10, 20], 30)
  beach.advance(1)
  for _ in 0..200 {
    beach.advance(0.05)
    var expected = List<ShellSprite>()
    for id, crab in beach.crowd.colony.crabs {
      walker = beach.crowd.walkers[id]
      pose = Pose { at: walker.at, facing: walker.facing, size: F32(crab.home.size) }
      expected.push(ShellSprite(crab.home.id, pose, walker.errand is :leaping(_, _)))
    }

    for _, empty in beach.crowd.colony.vacancies {
      spot = beach.gatherings[0].spot()
      pose = Pose { at: spot.at, facing: spot.facing, size: F32(empty.shell.size) }
      expected.push(ShellSprite(empty.shell.id, pose, true))
    }

    expect expected.size == 5 and Sprites.of(beach, whole_beach, Light(0, 1)).shells == expected
  }

  expect beach.moves == 5
}
