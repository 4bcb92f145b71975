import shading { Camera2d, Vec2, direction, vec2 }
import ../rules/colony { CrabId }
import ../rules/fit { Millimeters }
import ./beach { Beach }
import ./crowd { Crowd }
import ./world { World }

pub const open_sand = vec2(2400, 1200)
pub const whole_beach = Camera2d { top_left: vec2(0, 0), size: vec2(4800, 2900) }

// Adds a crab of this size, in a shell that it has outgrown.
pub fn add_cramped(edit crowd: Crowd, size: Millimeters, at: Vec2) -> CrabId {
  crowd.add_crab(size, crowd.add_shell(size - 4), at, vec2(1, 0)) else panic("that shell fits")
}

// A shell that's dropped in a ring of cramped crabs, whose own shells have these sizes.
pub fn drop_among(homes: [Millimeters], size: Millimeters) -> Beach {
  var crowd = Crowd(1)
  for id, home in homes {
    _ = add_cramped(edit crowd, home + 4, open_sand + direction(F32(id)) * 200)
  }

  var beach = Beach(crowd)
  expect beach.drop(size, open_sand, whole_beach)
  beach
}

// What a mouse's click at this place does. Returns false if that's a drop, and it's refused.
pub fn click_on(edit world: World, place: Vec2, size: Millimeters, view: Camera2d) -> Bool {
  id = world.beach.crowd.waiter_at(place) else return world.drop(size, place, view) is not none
  world.shoo(id)
  true
}

// The crabs in the first line, from front to back.
pub fn first_line(beach: Beach) -> List<Size> {
  beach.gatherings[0].places(beach.crowd).map(place => place.crab)
}

pub fn homes_of(beach: Beach) -> List<Millimeters> {
  beach.crowd.colony.crabs.map(crab => crab.home.size)
}

// Whether two beaches are alike in all but the books that only proofs keep.
pub fn are_alike(one: Beach, other: Beach) -> Bool {
  (a, b) = (one.crowd, other.crowd)
  (a.colony.crabs, a.colony.vacancies) == (b.colony.crabs, b.colony.vacancies)
    and (a.pets, a.walkers, a.dice) == (b.pets, b.walkers, b.dice)
    and (one.gatherings, one.gifts) == (other.gatherings, other.gifts)
    and (one.gifts_given, one.moves, one.longest_chain)
      == (other.gifts_given, other.moves, other.longest_chain)
}
