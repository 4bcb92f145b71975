test "the nearest sand to any place is sand" (x: i16, y: i16) {
  expect is_on_sand(nearest_sand(vec2(F32(x), F32(y)), 30))
}

test "the very middle of a rock leads to its edge" {
  rock = each(rocks)
  at = nearest_sand(rock.at, 30)
  expect ((at - rock.at).length() - rock.radius - 30).abs() < 0.01
  expect is_on_sand(at)
}

test "the sea isn't sand, and open sand stays where it is" {
  expect not is_on_sand(vec2(2400, 200))
  expect nearest_sand(vec2(2400, 1000), 30) == vec2(2400, 1000)
}
