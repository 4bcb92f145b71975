test "a caption tells how the shell fits, or where the crab stands" {
  var colony = Colony()
  for size in [20, 21, 24] { _ = colony.add_crab(size, colony.add_shell(20)) }
  expect describe(colony, 0, :click) == "20 mm crab in a shell of 20 mm: comfortable"
  expect describe(colony, 1, :click) == "21 mm crab in a shell of 20 mm: getting snug"
  expect describe(colony, 2, :click) == "24 mm crab in a shell of 20 mm: cramped, and house hunting"

  at = colony.add_shell(50)
  expect colony.join(0, at) and colony.join(2, at)
  expect describe(colony, 0, :click)
    == "20 mm crab in a shell of 20 mm: number 2 in line. Click to shoo it"
  expect describe(colony, 2, :tap)
    == "24 mm crab in a shell of 20 mm: number 1 in line. Tap to shoo it"
}
