import shading { vec2 }
import ./helpers { open_sand }

test "a caption tells how the shell fits, or where the crab stands" {
  var crowd = Crowd(1)
  for size in [20, 21, 24, 25] {
    _ = crowd.add_crab(size, crowd.add_shell(max(size - 4, 20)), open_sand, vec2(1, 0))
  }

  expect describe(crowd, 0, :click) == "20 mm crab in a shell of 20 mm: comfortable"
  expect describe(crowd, 1, :click) == "21 mm crab in a shell of 20 mm: getting snug"
  expect describe(crowd, 2, :click) == "24 mm crab in a shell of 20 mm: cramped, and house hunting"

  at = crowd.add_shell(50)
  expect crowd.join(2, at) and crowd.join(3, at)
  expect describe(crowd, 2, :click)
    == "24 mm crab in a shell of 20 mm: number 2 in line. Click to shoo it"
  expect describe(crowd, 3, :tap)
    == "25 mm crab in a shell of 21 mm: number 1 in line. Tap to shoo it"

  expect crowd.adopt(0) and crowd.adopt(3)
  expect describe(crowd, 0, :click) == "Pebble, 20 mm crab in a shell of 20 mm: comfortable"
  expect describe(crowd, 3, none) == "Kelp, 25 mm crab in a shell of 21 mm: number 1 in line"
}
