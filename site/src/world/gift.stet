// The story of one dropped shell. Its thread runs down the line with a knot at each move, and each
// crab that moved trails a strand of it away across the sand.
import shading { Vec2, saturate }
import ../rules/colony { CrabId, VacancyId }
import ../rules/fit { Millimeters }
import ./walker { Walker }

const shortest_stitch = 3
const longest_stitch = 24
const lasting_seconds = 160
const fading_seconds = 12

pub table Dye | hex: u32 {
  rose        | 0xe8267a
  blue        | 0x1f6fe0
  green       | 0x13a04f
  violet      | 0x8a3ae0
  orange      | 0xf26a00
  teal        | 0x00a5b5
  red         | 0xd91f2e
  lime        | 0x7fae00
}

// `whose` begins a sentence.
pub table Giver | whose: Str {
  player        | "Your"
  gull          | "The gull's"
}

// What's remembered of a gift, even after its thread has gone.
pub data Label { id: VacancyId, size: Millimeters, dye: Dye, giver: Giver }

// `run` is the length of thread between the place where the gift fell and `from`.
pub data Stitch { from: Vec2, to: Vec2, width: F32, run: F32 }
pub data Knot { at: Vec2, size: F32, age: F32 = 0 }

// A strand's last stitch stretches to follow its crab.
data Strand { crab: CrabId, last: Size }

// `reach` is the farthest that its thread has been carried from `origin`.
pub type Gift {
  pub readonly id: VacancyId,
  pub readonly size: Millimeters,
  pub readonly dye: Dye,
  pub readonly giver: Giver,
  pub readonly origin: Vec2,
  pub readonly reach: F32 = 0,
  pub readonly stitches: List<Stitch> = [],
  pub readonly knots: List<Knot> = [],
  strands: List<Strand> = [],
  spine_length: F32 = 0,
  seconds_left: F32 = lasting_seconds,
}

pub fn Gift.new(id: VacancyId, size: Millimeters, dye: Dye, giver: Giver, origin: Vec2) -> Gift {
  Gift { id, size, dye, giver, origin }
}

pub fn Gift.label(self) -> Label { Label { id: @id, size: @size, dye: @dye, giver: @giver } }

// Records that a crab has taken the empty shell, and that the vacancy has passed on to `left_at`.
pub fn Gift.tie(edit self, crab: CrabId, walker: Walker, left_at: Vec2) {
  (from, width, run) = (walker.at, 1.8 + walker.size * 0.035, @spine_length)
  @knots.push(Knot { at: from, size: walker.size })
  @stitches.push(Stitch { from, to: left_at, width: width * 1.5, run })
  @strands.push(Strand { crab, last: @stitches.size })
  @stitches.push(Stitch { from, to: from, width, run })
  @spine_length += (left_at - from).length()
  @reach = max(@reach, (left_at - @origin).length())
}

// Ends the strand that this crab is trailing, if it has one.
pub fn Gift.release(edit self, crab: CrabId) { @strands.retain(strand => strand.crab != crab) }

// The thread only starts to age once its shells are all taken and its crabs have let go.
pub fn Gift.step(edit self, walkers: [Walker], has_empty_shell: Bool, seconds: F32) {
  for edit knot in @knots { knot.age += seconds }
  @strands.retain(strand => walkers[strand.crab].errand is :leaping(_, _) | :parading(_))
  for edit strand in @strands {
    walker = walkers[strand.crab]
    strand.pull(edit @stitches, walker)
    @reach = max(@reach, (walker.at - @origin).length())
  }

  @seconds_left = if has_empty_shell or not @strands.is_empty() {
    lasting_seconds
  } else {
    @seconds_left - seconds
  }
}

// Stitches are shorter where the crab turns, so that a curl looks smooth.
fn Strand.pull(edit self, edit stitches: List<Stitch>, walker: Walker) {
  to = walker.at
  stitches[@last].to = to
  Stitch { from, width, run, .. } = stitches[@last]
  length = (to - from).length()
  has_turned = (to - from).dot(walker.facing) < length * 0.999
  if length < (if has_turned { shortest_stitch } else { longest_stitch }) { return }
  @last = stitches.size
  stitches.push(Stitch { from: to, to, width, run: run + length })
}

pub fn Gift.fade_early(edit self) { @seconds_left = min(@seconds_left, fading_seconds) }

// This falls from 1 to 0 as the thread wears away.
pub fn Gift.strength(self) -> F32 { saturate(@seconds_left / fading_seconds) }
