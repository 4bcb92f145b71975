// Which crab an empty shell draws next.
import shading { Vec2 }
import ../rules/colony { Crab, CrabId, Shell }
import ../rules/fit { Millimeters, Verdict, worst_misfit }
import ./crowd { Crowd }

// A crab won't trouble to move for less than this. So two crabs that are closer than this in size
// are after the same shell, and only one of them stays.
pub const least_gain = 3

// A crab that's after an empty shell.
pub data Suitor { crab: Crab, is_adopted: Bool }

pub fn Suitor.of(crowd: Crowd, id: CrabId) -> Suitor {
  Suitor { crab: crowd.colony.crabs[id], is_adopted: crowd.pets.has(id) }
}

// `rivals` are the crabs that have come already.
pub data Scent { shell: Shell, at: Vec2, reach: F32, rivals: List<Suitor> }

pub fn are_rivals(one: Millimeters, other: Millimeters) -> Bool { (one - other).abs() < least_gain }

// Of two rivals, the only one that's big enough for the shell stays, or else the only one that's
// adopted, or else the first to come.
fn Suitor.beats(self, first: Suitor, shell: Shell) -> Bool {
  least_size = shell.size - worst_misfit + 1
  is_big_enough = @crab.size >= least_size
  if is_big_enough != (first.crab.size >= least_size) { return is_big_enough }
  @is_adopted and not first.is_adopted
}

// Whether the crab would gain by the shell, and beats every rival among those that came before it.
pub fn Suitor.has_hope(self, shell: Shell, others: [Suitor]) -> Bool {
  // A crab that wants the shell now is never kept from it by crabs that are too small for it.
  spec wants_it =
    @crab.size == @crab.home.size + 4 and @crab.size - 1 <= shell.size <= @crab.size + 3
  claim if wants_it and (every other in others { other.crab.size + 4 <= shell.size }) { result }

  // Nor is an adopted crab that wants it kept from it by ordinary ones, whatever their size.
  claim if wants_it and @is_adopted and (every other in others { not other.is_adopted }) { result }

  // No crab, adopted or not, takes the place of a rival that's big enough when it isn't itself.
  claim if result and @crab.size + 4 <= shell.size {
    every other in others {
      other.crab.size + 4 <= shell.size or other.crab.size >= @crab.size + 3
    }
  }

  @crab.is_cramped()
    and shell.size - @crab.home.size >= least_gain
    and others.all(other => not are_rivals(other.crab.size, @crab.size) or @beats(other, shell))
}

// The nearest idle crab that has something to hope for, and would give the shell this verdict.
// Adopted crabs aren't drawn, but choose a shell for themselves.
pub fn Scent.nearest(self, crowd: Crowd, verdict: Verdict) -> CrabId? {
  var found: CrabId? = none, least = @reach * @reach
  for id, walker in crowd.walkers {
    distance_squared = (walker.at - @at).length_squared()
    if distance_squared >= least or walker.errand is not :strolling { continue }
    suitor = Suitor.of(crowd, id)
    if suitor.is_adopted { continue }
    if suitor.has_hope(@shell, @rivals) and suitor.crab.judge(@shell) == verdict {
      (found, least) = (id, distance_squared)
    }
  }

  found
}
