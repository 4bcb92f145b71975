// Which crab an empty shell draws next.
import shading { Vec2 }
import ../rules/colony { Crab, CrabId, Shell }
import ../rules/fit { Millimeters, Verdict, worst_misfit }
import ./crowd { Crowd }

// A crab won't trouble to move for less than this. So two crabs that are closer than this in size
// are after the same shell, and only one of them stays.
pub const least_gain = 3

// `rivals` are the sizes of the crabs that have come already.
pub data Scent { shell: Shell, at: Vec2, reach: F32, rivals: List<Millimeters> }

pub fn are_rivals(one: Millimeters, other: Millimeters) -> Bool { (one - other).abs() < least_gain }

// Of two rivals the first to come stays, unless only the second is big enough for the shell.
pub fn has_hope(crab: Crab, shell: Shell, rivals: [Millimeters]) -> Bool {
  // A crab that wants the shell now is never kept from it by crabs that are too small for it.
  spec wants_it = crab.size == crab.home.size + 4 and crab.size - 1 <= shell.size <= crab.size + 3
  claim if wants_it and (every rival in rivals { rival + 4 <= shell.size }) { result }

  least_size = shell.size - worst_misfit + 1
  crab.is_cramped()
    and shell.size - crab.home.size >= least_gain
    and rivals.all(rival => not are_rivals(rival, crab.size) or rival < least_size <= crab.size)
}

// The nearest idle crab that has something to hope for, and would give the shell this verdict.
pub fn Scent.nearest(self, crowd: Crowd, verdict: Verdict) -> CrabId? {
  var found: CrabId? = none, least = @reach * @reach
  for id, walker in crowd.walkers {
    distance_squared = (walker.at - @at).length_squared()
    if distance_squared >= least or walker.errand is not :strolling { continue }
    crab = crowd.colony.crabs[id]
    if has_hope(crab, @shell, @rivals) and crab.judge(@shell) == verdict {
      (found, least) = (id, distance_squared)
    }
  }

  found
}
