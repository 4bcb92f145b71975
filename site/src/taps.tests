import ./gesture { crowd_of }

// Which of these crabs a finger would shoo, and which a mouse would, if only the first is in line.
fn waiters_among(crabs: [(Int, F64)]) -> (CrabId?, CrabId?) {
  camera = Camera(375, 740)
  var crowd = crowd_of(crabs, camera)
  expect crowd.join(0, crowd.add_shell(62))
  place = camera.place_at(200, 400)
  (Targets.at(place, true, camera, crowd).to_shoo, Targets.at(place, false, camera, crowd).to_shoo)
}

test "a finger shoos the crab that it picks if that's in line, and otherwise the one a mouse would" {
  expect waiters_among([(13, 21.9)]) == (0, none)
  expect waiters_among([(13, 22.1)]) == (none, none)
  expect waiters_among([(13, 20), (13, -15)]) == (none, none)
  expect waiters_among([(57, 12), (9, -10)]) == (0, 0)
}
