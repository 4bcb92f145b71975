// The beach and its gull, as the page plays them. `view` is the part that the player can see.
import shading { Camera2d, Vec2, vec2 }
import ../rules/colony { CrabId, nobody_moved }
import ../rules/fit { Millimeters }
import ./beach { Beach, follows, was_handed }
import ./crowd { Crowd, only_pet_changed, same_stories }
import ./gull { Gull }

const first_crabs = 2400

pub type World { pub readonly beach: Beach, pub readonly gull: Gull }
  claim every method { follows(old @beach, @beach) }
  claim every method { @beach.gifts_given <= old @beach.gifts_given + 1 }

// The gull left a shell a few seconds ago, so the first screen already has a line on it.
pub fn World.new(view: Camera2d) -> World {
  var beach = Beach(Crowd.scattered(first_crabs, 1))
  _ = beach.drop(54, view.top_left + view.size * vec2(0.28, 0.56), view, giver: :gull)
  beach.advance(9)
  World { beach, gull: Gull(2) }
}

// No crab has changed its shell, no story has changed, and no shell has sunk.
spec fn all_stay_put(before: Crowd, after: Crowd) -> Bool {
  nobody_moved(before.colony.crabs, after.colony.crabs)
    and same_stories(before.pets, after.pets)
    and after.colony.buried == before.colony.buried
}

// Returns where the shell lands, or none if there's no room for another.
pub fn World.drop(edit self, size: Millimeters, place: Vec2, view: Camera2d) -> Vec2? {
  claim all_stay_put(old @beach.crowd, @beach.crowd)
  claim (result is none) == (@beach.gifts_given == old @beach.gifts_given)
  claim every shell in @beach.crowd.colony.added {
    (old @beach.crowd.colony.added).has(shell) or (result is not none and shell.size == size)
  }

  if @beach.drop(size, place, view) { @beach.gifts.last()?.origin } else { none }
}

// It does nothing to a crab that isn't in a line.
pub fn World.shoo(edit self, id: CrabId) {
  claim all_stay_put(old @beach.crowd, @beach.crowd)
  claim @beach.crowd.colony.added == old @beach.crowd.colony.added
  claim @beach.gifts_given == old @beach.gifts_given
  claim @beach.crowd.colony.crabs[id].waiting_at is none

  _ = @beach.shoo(id)
}

// Returns false if the crab is adopted already, or three others are.
pub fn World.adopt(edit self, id: CrabId) -> Bool {
  claim only_pet_changed(old @beach.crowd, @beach.crowd, id)

  @beach.adopt(id)
}

pub fn World.let_go(edit self, id: CrabId) {
  claim only_pet_changed(old @beach.crowd, @beach.crowd, id)

  @beach.let_go(id)
}

// Returns where the crab's old shell lies, or fails with a `beach.Refusal`.
pub fn World.hand_over(edit self, id: CrabId, size: Millimeters, view: Camera2d) -> Vec2 {
  claim if fails { identical(self, old self) } else { was_handed(old @beach, @beach, id, size) }

  @beach.hand_over(id, size, view)
}

pub fn World.take_movers(edit self) -> List<CrabId> { @beach.take_movers() }

pub fn World.advance(edit self, seconds: F32, view: Camera2d) {
  claim never uses Crowd.adopt
  claim never uses Crowd.let_go

  @gull.step(edit @beach, view, seconds)
  @beach.advance(seconds)
}
