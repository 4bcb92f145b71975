import shading { vec2 }

// These spots cover a few squares, and reach past the beach's corner.
fn place_of(spot: (u8, u8)) -> Vec2 { vec2(F32(spot.0), F32(spot.1)) * 2 - 50 }

test "each crab within reach is visited once" (spots: List<(u8, u8)>, middle: (u8, u8), reach: u8) {
  walkers = spots.map(spot => Walker {
    at: place_of(spot),
    haunt: vec2(0, 0),
    facing: vec2(1, 0),
    size: 20,
  })

  var visits = List.filled(walkers.size, 0)
  Neighbors(walkers).each_near(place_of(middle), F32(reach), id => { visits[id] += 1 })
  for id, walker in walkers {
    if (walker.at - place_of(middle)).length() <= F32(reach) { expect visits[id] == 1 }
  }
}
