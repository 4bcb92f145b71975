test "a 24 mm crab in a 20 mm shell would take any from 21 to 27 mm" {
  expect judge(24, 20, each(1, 19, 20)) == :too_small
  expect judge(24, 20, each(21, 24, 27)) == :better
  expect judge(24, 20, each(28, 62)) == :too_large
}

test "a crab with a perfect fit wants no other shell" (size: Millimeters, offer: Millimeters) {
  expect judge(size, size, offer) != :better
}
