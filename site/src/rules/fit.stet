// How well a shell fits a crab. Both are measured in whole millimeters, and a shell of the crab's
// own size is a perfect fit.

pub const largest_size = 62

// A crab can outgrow its shell by this much, and then has to move before it grows any more.
pub const worst_misfit = 4

pub type Millimeters = Int where 1 <= it <= largest_size

// What a crab makes of an empty shell, compared with the one that it has.
pub type Verdict = better | too_large | too_small

pub fn misfit(body: Millimeters, shell: Millimeters) -> Int {
  claim result >= 0 and (shell == body + result or shell == body - result)

  (shell - body).abs()
}

pub fn judge(body: Millimeters, home: Millimeters, offer: Millimeters) -> Verdict {
  claim (result == :better) == (misfit(body, offer) < misfit(body, home))
  claim if result == :too_large { offer > body }
  claim if result == :too_small { offer <= body }

  // A crab that's squeezed already never picks a shell that would squeeze it more.
  claim if result == :better and home <= body { offer > home }

  if misfit(body, offer) < misfit(body, home) { return :better }
  if offer > body { :too_large } else { :too_small }
}
