// The rules that hold across whole plays, of dropping, shooing, adopting and handing over.
import ../rules/colony { Colony, Shell }
import ./gift { Dye, Giver, Label }
import ./helpers { click_on, are_alike, drop_among, open_sand, whole_beach }
import ./pet { Move }

// Someone who counts the shells after each frame or tap, with a watch of their own. They don't rely
// on the colony's books, or on a gathering's idea of the time.
data Warden {
  seen: Colony,
  gifts: Int,
  empty_for: Map<Int, F64> = Map(),
  moves: Int = 0,
  burials: Int = 0,
}

fn Warden.new(world: World) -> Warden {
  Warden { seen: world.beach.crowd.colony, gifts: world.beach.gifts_given }
}

fn shells_in(colony: Colony) -> Set<Shell> {
  shells = colony.crabs.map(crab => crab.home) + colony.vacancies.values().map(empty => empty.shell)
  expect Set.of(shells.map(shell => shell.id)).size == shells.size
  Set.of(shells)
}

fn Warden.look(edit self, world: World, seconds: F32) {
  colony = world.beach.crowd.colony
  for id, was in @seen.crabs {
    now = colony.crabs[id]
    if now.home == was.home { continue }
    expect (now.home.size - now.size).abs() < (was.home.size - now.size).abs()
    @moves += 1
  }

  (before, after) = (shells_in(@seen), shells_in(colony))
  var gone = 0
  for shell in before {
    if after.has(shell) { continue }

    // It lay for a minute, and took three seconds to sink.
    expect @empty_for.get(shell.id) is some(waited) and waited + F64(seconds) > 62.9
    gone += 1
  }

  expect after.size == before.size - gone + (world.beach.gifts_given - @gifts)
  @empty_for = Map.of(
    colony.vacancies.values(),
    empty => (empty.shell.id, (@empty_for.get(empty.shell.id) else 0) + F64(seconds)),
  )
  expect @empty_for.all((_, waited) => waited < 64)
  (@seen, @gifts, @burials) = (colony, world.beach.gifts_given, @burials + gone)
}

test "on the real beach, each frame and tap accounts for every shell and every move" {
  set_time_limit(4m)
  var world = World(whole_beach)
  var warden = Warden(world)
  for frame in 0..700 {
    waiter = world.beach.crowd.colony.crabs.find_where(crab => crab.waiting_at is not none)
    if frame % 10 == 0 and waiter is some(id) {
      _ = click_on(edit world, world.beach.crowd.walkers[id].at, 20, whole_beach)
      warden.look(world, 0)
    }

    // The beach runs out of crabs that can take a huge shell, so the later ones are buried.
    if frame % 3 == 0 {
      _ = click_on(edit world, open_sand + vec2(F32(frame * 373 % 900), 0), 60, whole_beach)
      warden.look(world, 0)
    }

    // This is the longest frame that the page can have, in fast forward.
    world.advance(0.3, whole_beach)
    warden.look(world, 0.3)
  }

  expect warden.moves > 100 and warden.burials > 0 and world.beach.crowd.walkers.size > 2400
}

type Play = tap_sand(size: Millimeters, x: i8, y: i8) | tap_crab(u8) | run(frames: u8, ms: u8)

test "whatever the player does, every shell and every move is accounted for" (plays: List<Play>) {
  set_time_limit(4m)
  var world = World {
    beach: drop_among([9, 12, 13, 16, 16, 20, 23, 26, 30, 37], 40),
    gull: Gull(2),
  }

  var warden = Warden(world)
  for play in plays + [Play.run(255, 255)] {
    match play {
      :tap_sand(size, x, y) =>
        _ = click_on(edit world, open_sand + vec2(F32(x), F32(y)) * 20, size, whole_beach)
      :tap_crab(id) =>
        _ = click_on(edit world, world.beach.crowd.walkers[id % 10].at, 30, whole_beach)
      :run(frames, ms) => for _ in 0..frames {
        world.advance(F32(ms) / 1000, whole_beach)
        warden.look(world, F32(ms) / 1000)
      }
    }

    warden.look(world, 0)
  }
}

test "a tap on a waiting crab shoos it, and a second tap there drops a shell" {
  var world = World { beach: drop_among([15, 25], 40), gull: Gull(2) }
  world.advance(8, whole_beach)
  at = world.beach.crowd.walkers[0].at
  expect click_on(edit world, at, 30, whole_beach)
  expect world.beach.crowd.colony.crabs[0].waiting_at is none and world.beach.gifts_given == 1
  expect click_on(edit world, at, 30, whole_beach)
  expect world.beach.crowd.colony.vacancies.values().map(empty => empty.shell.size) == [40, 30]
}

// Someone who writes each adopted crab's story for themselves, from the shells that they see it in.
// `gifts` has the gift that each shell was last seen empty for.
data Biographer {
  homes: Map<CrabId, Shell> = Map(),
  stories: Map<CrabId, List<Move>> = Map(),
  labels: Map<Int, Label> = Map(),
  gifts: Map<Shell, Label> = Map(),
}

// Call this after each tap and each short frame. `giver` gave any gift that's new.
fn Biographer.look(edit self, world: World, giver: Giver) {
  colony = world.beach.crowd.colony
  for id, edit home in @homes {
    now = colony.crabs[id].home
    if now == home { continue }
    gift = @gifts.get(now) else panic("a shell lies empty before it's taken")
    @stories.get_or_insert(id, []).push(Move { from: home.size, to: now.size, gift })
    home = now
  }

  for id, empty in colony.vacancies {
    label = Label { id, size: empty.shell.size, dye: Dye.all[@labels.size % 8], giver }
    @gifts[empty.shell] = @labels.get_or_insert(id, label)
    sizes = empty.line.waiters.map(waiter => waiter.size)
    for place in 1..sizes.size { expect sizes[place - 1] - sizes[place] >= 3 }
  }

  expect world.beach.crowd.pets.size == @homes.size
  for id, pet in world.beach.crowd.pets { expect pet.story == (@stories.get(id) else []) }
}

// Hands a crab a shell, and expects one gift and one move, or no change at all.
fn Biographer.watch_handing(edit self, edit world: World, id: CrabId, size: Millimeters) {
  before = copy world.beach
  (crab, others) = (before.crowd.colony.crabs[id], before.crowd.colony.crabs)
  is_due = @homes.has(id)
    and crab.size == crab.home.size + 4
    and 1 <= size - crab.home.size <= 7
    and before.gatherings.size < 16
  _ = world.hand_over(id, size, whole_beach) catch _ {
    expect not is_due and are_alike(world.beach, before)
    return
  }

  crabs = world.beach.crowd.colony.crabs
  home = crabs[id].home
  expect is_due and home.size == size and not shells_in(before.crowd.colony).has(home)
  expect (world.beach.gifts_given, world.beach.moves) == (before.gifts_given + 1, before.moves + 1)
  for other, was in others { expect other == id or crabs[other] == was }

  label = Label { id: home.id, size, dye: Dye.all[@labels.size % 8], giver: :player }
  @labels[home.id] = label
  @gifts[home] = label
}

type Gain = Int where 3 <= it <= 12
type AnyGain = Int where -1 <= it <= 9

type Care =
  | adopt(u8)
  | let_go(u8)
  | drop_near(crab: u8, gain: Gain)
  | hand_over(crab: u8, gain: AnyGain)
  | tap(crab: u8)
  | run(tenths: u8)

// Returns how many moves the stories have at the end.
fn follow_cares(cares: [Care]) -> Int {
  var world = World { beach: drop_among([9, 12, 13, 14, 16, 20, 23, 26], 30), gull: Gull(2) }
  var warden = Warden(world), biographer = Biographer {}
  biographer.look(world, :player)
  for care in cares {
    before = copy world.beach
    (crabs, walkers) = (before.crowd.colony.crabs, before.crowd.walkers)
    match care {
      :adopt(id) => if world.adopt(id % 8) { biographer.homes[id % 8] = crabs[id % 8].home }
      :let_go(id) => {
        world.let_go(id % 8)
        _ = biographer.homes.swap_remove(id % 8)
        _ = biographer.stories.swap_remove(id % 8)
      }
      :drop_near(id, gain) => {
        size = min(crabs[id % 8].home.size + gain, 60)
        _ = click_on(edit world, walkers[id % 8].at + vec2(0, 100), size, whole_beach)
      }
      :hand_over(id, gain) =>
        biographer.watch_handing(edit world, id % 8, min(crabs[id % 8].home.size + gain, 60))
      :tap(id) => _ = click_on(edit world, walkers[id % 8].at, 30, whole_beach)
      :run(tenths) => for _ in 0..tenths {
        world.advance(0.1, whole_beach)
        warden.look(world, 0.1)
        biographer.look(world, :gull)
      }
    }

    if care is :adopt(_) | :let_go(_) {
      crowd = world.beach.crowd
      expect crowd.colony.crabs == crabs and crowd.walkers == walkers
      expect crowd.colony.vacancies == before.crowd.colony.vacancies
    }

    warden.look(world, 0)
    biographer.look(world, :player)
  }

  biographer.stories.values().sum(story => story.size)
}

test "whatever the player does, a story has its crab's moves, and every rule holds" (
  cares: List<Care>,
) {
  set_time_limit(4m)
  _ = follow_cares([Care.adopt(1), :adopt(5)][..] + cares + [Care.run(255)])
}

test "three crabs that are raised side by side, on competing gifts, keep their stories apart" {
  set_time_limit(4m)
  var cares: List<Care> = [:adopt(1), :adopt(2), :adopt(4)]
  for _ in 0..10 {
    cares.extend([:drop_near(1, 4), :drop_near(2, 9), :drop_near(4, 5), :run(255), :run(200)])
  }

  expect follow_cares(cares) >= 15
}

test "three crabs can be handed shells in one frame, wherever they've got to with a dropped one" {
  set_time_limit(4m)
  var cares: List<Care> = [:adopt(1), :adopt(2), :adopt(4)]
  for tenths in [0, 3, 8, 15, 25, 40, 70] {
    cares.extend([:drop_near(4, 12), :run(u8(tenths))])
    cares.extend([
      :hand_over(1, 1), :hand_over(2, 2), :hand_over(4, 3), :hand_over(4, 3), :run(255),
    ])
  }

  expect follow_cares(cares) >= 21
}
