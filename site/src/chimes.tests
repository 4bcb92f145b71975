test "each crab in a line rings higher than the one ahead" {
  size = each(4..=62)
  expect pitch_of(size - 3) > pitch_of(size)
}

test "five notes make an octave" { expect (pitch_of(62), pitch_of(47)) == (196.0, 392.0) }
