import ../world/helpers { drop_among, whole_beach }

test "a shell looks the same and lies in the same place as a crab leaps into it" {
  var beach = drop_among([25], 30), empty = List<ShellSprite>()
  while beach.moves == 0 {
    empty = Sprites.of(beach, whole_beach, Light(0, 1)).shells[1..]
    beach.advance(0.05)
  }

  expect Sprites.of(beach, whole_beach, Light(0, 1)).shells[..1] == empty
}
