import ../rules/colony { Colony, Shell }
import ./helpers { drop_among, open_sand, whole_beach }

// Someone who counts the shells after each frame or tap, with a watch of their own. They don't rely
// on the colony's books, or on a gathering's idea of the time.
data Warden {
  seen: Colony,
  gifts: Int,
  empty_for: Map<Int, F64> = Map(),
  moves: Int = 0,
  burials: Int = 0,
}

fn Warden.new(world: World) -> Warden {
  Warden { seen: world.beach.crowd.colony, gifts: world.beach.gifts_given }
}

fn shells_in(colony: Colony) -> Set<Shell> {
  shells = colony.crabs.map(crab => crab.home) + colony.vacancies.values().map(empty => empty.shell)
  expect Set.of(shells.map(shell => shell.id)).size == shells.size
  Set.of(shells)
}

fn Warden.look(edit self, world: World, seconds: F32) {
  colony = world.beach.crowd.colony
  for id, was in @seen.crabs {
    now = colony.crabs[id]
    if now.home == was.home { continue }
    expect (now.home.size - now.size).abs() < (was.home.size - now.size).abs()
    @moves += 1
  }

  (before, after) = (shells_in(@seen), shells_in(colony))
  var gone = 0
  for shell in before {
    if after.has(shell) { continue }

    // It lay for a minute, and took three seconds to sink.
    expect @empty_for.get(shell.id) is some(waited) and waited + F64(seconds) > 62.9
    gone += 1
  }

  expect after.size == before.size - gone + (world.beach.gifts_given - @gifts)
  @empty_for = Map.of(
    colony.vacancies.values(),
    empty => (empty.shell.id, (@empty_for.get(empty.shell.id) else 0) + F64(seconds)),
  )
  expect @empty_for.all((_, waited) => waited < 64)
  (@seen, @gifts, @burials) = (colony, world.beach.gifts_given, @burials + gone)
}

test "on the real beach, each frame and tap accounts for every shell and every move" {
  set_time_limit(4m)
  var world = World(whole_beach)
  var warden = Warden(world)
  for frame in 0..700 {
    waiter = world.beach.crowd.colony.crabs.find_where(crab => crab.waiting_at is not none)
    if frame % 10 == 0 and waiter is some(id) {
      _ = world.touch(world.beach.crowd.walkers[id].at, 20, whole_beach)
      warden.look(world, 0)
    }

    // The beach runs out of crabs that can take a huge shell, so the later ones are buried.
    if frame % 3 == 0 {
      _ = world.touch(open_sand + vec2(F32(frame * 373 % 900), 0), 60, whole_beach)
      warden.look(world, 0)
    }

    // This is the longest frame that the page can have, in fast forward.
    world.advance(0.3, whole_beach)
    warden.look(world, 0.3)
  }

  expect warden.moves > 100 and warden.burials > 0 and world.beach.crowd.walkers.size > 2400
}

type Play = tap_sand(size: Millimeters, x: i8, y: i8) | tap_crab(u8) | run(frames: u8, ms: u8)

test "whatever the player does, every shell and every move is accounted for" (plays: List<Play>) {
  set_time_limit(4m)
  var world = World {
    beach: drop_among([9, 12, 13, 16, 16, 20, 23, 26, 30, 37], 40),
    gull: Gull(2),
  }

  var warden = Warden(world)
  for play in plays + [Play.run(255, 255)] {
    match play {
      :tap_sand(size, x, y) =>
        _ = world.touch(open_sand + vec2(F32(x), F32(y)) * 20, size, whole_beach)
      :tap_crab(id) => _ = world.touch(world.beach.crowd.walkers[id % 10].at, 30, whole_beach)
      :run(frames, ms) => for _ in 0..frames {
        world.advance(F32(ms) / 1000, whole_beach)
        warden.look(world, F32(ms) / 1000)
      }
    }

    warden.look(world, 0)
  }
}

test "a tap on a waiting crab shoos it, and a second tap there drops a shell" {
  var world = World { beach: drop_among([15, 25], 40), gull: Gull(2) }
  world.advance(8, whole_beach)
  at = world.beach.crowd.walkers[0].at
  expect world.touch(at, 30, whole_beach)
  expect world.beach.crowd.colony.crabs[0].waiting_at is none and world.beach.gifts_given == 1
  expect world.touch(at, 30, whole_beach)
  expect world.beach.crowd.colony.vacancies.values().map(empty => empty.shell.size) == [40, 30]
}
