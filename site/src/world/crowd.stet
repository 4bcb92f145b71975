// All of the crabs: the colony, which keeps the rules, and a walker for each crab in it.
import shading { Vec2, mix, saturate, vec2 }
import ../rules/colony {
  Colony, CrabId, Vacancy, VacancyId, nobody_moved, only_crab_changed, only_moved_up,
  only_vacancy_changed, same_shells,
}
import ../rules/fit { Millimeters, worst_misfit }
import ./dice { Dice }
import ./gift { Label }
import ./neighbors { Neighbors }
import ./pet { Move, Name, Pet }
import ./shore
import ./track { Spot }
import ./walker { Walker }

const smallest_home = 9
const largest_home = 57
const largest_cradle = 11
const most_crabs = 3000

// On average, an ordinary crab with room to grow takes this many seconds to add a millimeter.
const growth_seconds = 30

// A crab has the same position in `walkers` as in the colony. `pets` has the adopted ones.
pub type Crowd {
  pub readonly colony: Colony = Colony(),
  pub readonly pets: Map<CrabId, Pet> = Map(),
  pub walkers: List<Walker> = [],
  pub dice: Dice,
  neighbors: Neighbors = Neighbors([]),
}
  // Only a cramped crab waits, which is why each move is to a larger shell.
  claim every crab in @colony.crabs { crab.waiting_at is none or crab.is_cramped() }
  claim every method { only_moved_up(old @colony.crabs, @colony.crabs) }
  claim every method except [swap] { nobody_moved(old @colony.crabs, @colony.crabs) }
  claim every method except [add_shell, bury] { same_shells(old @colony, @colony) }
  // No two adopted crabs share a name, so there are at most three.
  claim every id, _ in @pets { id < @colony.crabs.size }
  claim every a, one in @pets {
    every b, other in @pets { a == b or one.name != other.name }
  }
  // A story has no gap, and ends in the shell that its crab has now.
  claim every id, pet in @pets { leads_to(pet.story, @colony.crabs[id].home.size) }
  // Only a swap writes a story, as only a swap moves a crab.
  claim every method except [swap, adopt, let_go] { same_stories(old @pets, @pets) }

spec fn leads_to(story: [Move], home: Millimeters) -> Bool {
  every rank, move in story {
    move.from < move.to
      and move.to == (if rank + 1 < story.size { story[rank + 1].from } else { home })
  }
}

// The same crabs are adopted, with the same names and stories.
pub spec fn same_stories(before: Map<CrabId, Pet>, after: Map<CrabId, Pet>) -> Bool {
  every id: CrabId {
    after.get(id)?.name == before.get(id)?.name and after.get(id)?.story == before.get(id)?.story
  }
}

// No shell, line or crab has changed, nor has any adopted crab but this one.
pub spec fn only_pet_changed(before: Crowd, after: Crowd, id: CrabId) -> Bool {
  identical(after.colony, before.colony)
    and identical(after.walkers, before.walkers)
    and every other: CrabId {
      other == id or identical(after.pets.get(other), before.pets.get(other))
    }
}

pub fn Crowd.new(seed: u16) -> Crowd { Crowd { dice: Dice(seed) } }

// Crabs of all sizes, all over the beach. Most of them have outgrown their shells.
pub fn Crowd.scattered(count: Size, seed: u16) -> Crowd {
  var crowd = Crowd(seed)
  for rank in 0..count {
    home = home_size(F32(rank) / F32(count))
    squeeze = crowd.dice.between(0, 12).to_int_clamped(0, worst_misfit)
    x = crowd.dice.between(0, shore.width)
    place = shore.nearest_sand(vec2(x, crowd.dice.between(shore.tide_line(x), shore.height)), 10)
    _ = crowd.add_crab(home + squeeze, crowd.add_shell(home), place, crowd.dice.heading())
  }

  crowd
}

// The size of shell that this share of the first crabs fall below. Small ones are far more common.
fn home_size(share: F32) -> Millimeters {
  (1 / mix(1.0 / smallest_home, 1.0 / (largest_home + 1), share)).to_int_clamped(
    smallest_home, largest_home,
  )
}

pub fn Crowd.add_shell(edit self, size: Millimeters) -> VacancyId { @colony.add_shell(size) }
pub fn Crowd.bury(edit self, at: VacancyId) -> Bool { @colony.bury(at) }

// Has the next mover take the gift's empty shell. If it's adopted, that goes into its story.
pub fn Crowd.swap(edit self, gift: Label) -> CrabId? {
  claim result == old @colony.next_mover(gift.id)
  claim if result is none { nobody_moved(old @colony.crabs, @colony.crabs) }
  claim every id: CrabId { @pets.get(id)?.name == (old @pets).get(id)?.name }

  // The mover's shell and the empty one change places, and no other crab or line is touched.
  spec was = old @colony
  claim only_vacancy_changed(was, @colony, gift.id)
  claim if result is some(id) {
    was.vacancies.get(gift.id)?.shell == @colony.crabs[id].home
      and @colony.vacancies.get(gift.id)?.shell == was.crabs[id].home
      and @colony.crabs[id].waiting_at is none
      and only_crab_changed(was.crabs, @colony.crabs, id)
  }

  // An adopted crab's story gains this move if it's the one that took the gift's shell, and
  // otherwise it has the shell and the story that it had.
  claim every id, before in old @pets {
    (left, taken) = (old @colony.crabs[id].home, @colony.crabs[id].home)
    @pets.get(id) is some(after)
      and if result == id {
        (old @colony.vacancies).get(gift.id)?.shell == taken
          and after.story == before.story + [Move { from: left.size, to: taken.size, gift }]
      } else {
        taken == left and after.story == before.story
      }
  }

  mover = try @colony.swap(gift.id)
  if edit @pets.get(mover) is some(pet) {
    left = @colony.vacancies.get(gift.id) else panic("a mover leaves its shell empty")
    pet.story.push(Move { from: left.shell.size, to: @colony.crabs[mover].home.size, gift })
  }

  mover
}

pub fn Crowd.join(edit self, id: CrabId, at: VacancyId) -> Bool {
  require id < @colony.crabs.size
  proved require @colony.crabs[id].is_cramped()

  @colony.join(id, at)
}

pub fn Crowd.add_crab(
  edit self,
  size: Millimeters,
  home: VacancyId,
  at: Vec2,
  facing: Vec2,
) -> CrabId? {
  id = try @colony.add_crab(size, home)
  @walkers.push(Walker { at, haunt: at, facing, size: F32(size) })
  id
}

// Gives a crab the first free name. Returns false if it's adopted already, or no name is free.
pub fn Crowd.adopt(edit self, id: CrabId) -> Bool {
  require id < @colony.crabs.size
  claim only_pet_changed(old self, self, id)
  spec has_free_name = any name: Name {
    every _, pet in old @pets { pet.name != name }
  }

  claim result == (has_free_name and not (old @pets).has(id))
  claim if result {
    @pets.get(id) is some(pet) and pet.story.is_empty()
  } else {
    identical(self, old self)
  }

  if @pets.has(id) { return false }
  name = Name.all.first_where(name => @pets.all((_, pet) => pet.name != name)) else return false
  @pets[id] = Pet { name }
  true
}

pub fn Crowd.let_go(edit self, id: CrabId) {
  claim only_pet_changed(old self, self, id) and not @pets.has(id)

  _ = @pets.swap_remove(id)
}

pub fn Crowd.is_full(self) -> Bool { @walkers.size >= most_crabs }

// Has a hatchling dig out of the sand and take the shell, if it's small enough and there's room.
pub fn Crowd.hatch(edit self, home: VacancyId, spot: Spot) -> CrabId? {
  claim every id, left in @colony.vacancies { (old @colony.vacancies).get(id) == left }

  size = @vacancy(home).shell.size
  if size > largest_cradle or @is_full() { return none }
  id = try @add_crab(size, home, spot.at - spot.facing * 25, spot.facing)
  @walkers[id].size = 4
  @walkers[id].leap_to(spot)
  id
}

pub fn Crowd.vacancy(self, id: VacancyId) -> read Vacancy {
  @colony.vacancies.get(id) else panic("a gathering has outlived its shell")
}

// Takes a crab out of any line that it's in, and has it hurry off.
pub fn Crowd.send_away(edit self, id: CrabId) {
  @colony.leave(id)
  @walkers[id].hurry_off(edit @dice)
}

// Makes the strolling crabs in a circle duck into their shells for a moment.
pub fn Crowd.startle(edit self, at: Vec2, radius: F32) {
  @neighbors.each_near(at, radius, id => {
    edit walker = @walkers[id]
    if walker.errand is :strolling and (walker.at - at).length() < radius {
      walker.fright = @dice.between(0.4, 1.3)
    }
  })
}

// The crab at this place. Where two overlap, it's the one whose middle is nearer.
pub fn Crowd.crab_at(self, place: Vec2) -> CrabId? {
  var found: CrabId? = none, least: F32 = fit.largest_size
  @neighbors.each_near(place, fit.largest_size * 2, id => {
    distance = (@walkers[id].at - place).length()
    if distance < min(least, @walkers[id].radius()) { (found, least) = (id, distance) }
  })

  found
}

// The crab at this place, if it's in a line.
pub fn Crowd.waiter_at(self, place: Vec2) -> CrabId? {
  id = try @crab_at(place)
  if @colony.crabs[id].waiting_at is none { none } else { id }
}

// The crab whose middle is nearest to a place, if that's within `reach`.
pub fn Crowd.nearest_crab(self, place: Vec2, reach: F32) -> CrabId? {
  var found: CrabId? = none, least = reach
  for id, walker in @walkers {
    distance = (walker.at - place).length()
    if distance <= least { (found, least) = (id, distance) }
  }

  found
}

// Has the strolling crabs keep out of a circle.
pub fn Crowd.make_room(edit self, at: Vec2, radius: F32, seconds: F32) {
  @neighbors.each_near(at, radius + fit.largest_size, id => {
    edit walker = @walkers[id]
    if walker.errand is :strolling { walker.back_off(at, radius + walker.radius(), seconds * 0.4) }
  })
}

pub fn Crowd.step(edit self, seconds: F32) {
  for id, edit pet in @pets {
    if pet.feed(@colony.crabs[id], seconds) { @colony.grow(id) }
  }

  for id in 0..@walkers.size {
    if @dice.chance(seconds / growth_seconds) and not @pets.has(id) { @colony.grow(id) }
    edit walker = @walkers[id]
    walker.size = mix(walker.size, F32(@colony.crabs[id].size), saturate(seconds))
    walker.step(seconds, edit @dice)
  }

  @neighbors = Neighbors(@walkers)
  @jostle(seconds)
}

// Moves apart the crabs that overlap. Each pair is found by its larger crab, so that the many small
// ones only have to look a little way.
fn Crowd.jostle(edit self, seconds: F32) {
  for large in 0..@walkers.size {
    (at, radius) = (@walkers[large].at, @walkers[large].radius())
    @neighbors.each_near(at, radius * 2, small => {
      (small_at, small_radius) = (@walkers[small].at, @walkers[small].radius())
      reach = radius + small_radius
      if small == large or small_radius > radius { return }
      if (small_at - at).length_squared() >= reach * reach { return }
      @walkers[small].back_off(at, reach, seconds)
      @walkers[large].back_off(small_at, reach, seconds * small_radius / reach)
    })
  }
}
