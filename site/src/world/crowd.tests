test "there are shells of every size, and most are small" {
  homes = Crowd.scattered(2400, 1).colony.crabs.map(crab => crab.home.size)
  expect homes.size == 2400
  for size in 9..=57 { expect homes.has(size) }
  expect homes.count(size => size < 20) > 1200
}

test "crabs wander, stay on the sand, and outgrow their shells" {
  var crowd = Crowd.scattered(40, 1)
  start = copy crowd.walkers
  expect not crowd.colony.crabs.all(crab => crab.is_cramped())
  for _ in 0..4000 {
    crowd.step(0.1)
    expect crowd.walkers.all(walker => shore.is_on_sand(walker.at))
  }

  for id, crab in crowd.colony.crabs {
    expect crab.is_cramped() and (crowd.walkers[id].size - F32(crab.size)).abs() < 0.1
    expect (crowd.walkers[id].at - start[id].at).length() > 10
  }
}

test "two crabs in the very same place move apart" {
  var crowd = Crowd(1)
  for _ in 0..2 {
    _ = crowd.add_crab(30, crowd.add_shell(30), vec2(2400, 1000), vec2(1, 0))
  }

  crowd.neighbors = Neighbors(crowd.walkers)
  for _ in 0..20 { crowd.jostle(0.05) }
  expect (crowd.walkers[0].at - crowd.walkers[1].at).length() > 50
}
