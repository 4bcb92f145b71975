// Where one crab is, and how it moves. Which shell it has is the colony's business.
import shading { Vec2, clamp, direction, saturate }
import ./dice { Dice }
import ./shore
import ./track { Spot }

// How fast a crab can turn, in radians a second.
const turn_rate = 7

// A crab that has strayed this far from its haunt drifts back, or a busy patch would empty out.
const haunt_radius = 280

pub const leap_seconds = 0.3

// How long a crab shows off its new shell.
const parade_seconds = 13

// Only a strolling crab heeds an empty shell, and once it's been called, that shell's gathering
// steers it. It leaps from its old shell to its new one, and then parades that. A `progress` runs
// from 0 to 1.
pub type Errand =
  | strolling
  | called
  | leaping(from: Vec2, progress: F32)
  | parading(progress: F32)
  | leaving(seconds_left: F32)

// `size` follows the crab's size in the colony, but smoothly. `stride` is the phase of its legs. It
// keeps to `pace`, a share of its top speed, and to `veer` for `whim` seconds, and then picks
// again.
pub data Walker {
  at: Vec2,
  haunt: Vec2,
  facing: Vec2,
  size: F32,
  errand: Errand = :strolling,
  stride: F32 = 0,
  pace: F32 = 0,
  veer: F32 = 0,
  whim: F32 = 0,
  fright: F32 = 0,  // It stays in its shell for this many more seconds.
  tucked: F32 = 0,  // This is how far in it has drawn, from 0 to 1.
}

// How much room a crab or a shell of this size takes up.
pub fn radius_of(size: F32) -> F32 { size * 0.9 }

pub fn Walker.radius(self) -> F32 { radius_of(@size) }

// In a leap, `at` is already the new shell's place, and this is the place on the way there.
pub fn Walker.seen_at(self) -> Vec2 {
  if @errand is :leaping(from, progress) { from.mix(@at, progress) } else { @at }
}

// In millimeters a second.
fn Walker.top_speed(self) -> F32 { 85 + @size * 1.1 }

pub fn Walker.step(edit self, seconds: F32, edit dice: Dice) {
  @fright = max(@fright - seconds, 0)
  @tucked = saturate(@tucked + (if @fright > 0 { seconds * 9 } else { -seconds * 2 }))
  match @errand {
    :called => return
    :strolling => if @fright == 0 { @wander(seconds, edit dice) }
    :leaping(from, progress) if progress < 1 =>
      @errand = :leaping(from, min(progress + seconds / leap_seconds, 1))
    :leaping(_, _) => @start_parade(edit dice)
    :parading(progress) => @parade(progress, seconds)
    :leaving(left) => {
      @wander(seconds, edit dice)
      @errand = if left > seconds { :leaving(left - seconds) } else { :strolling }
    }
  }
}

pub fn Walker.leap_to(edit self, shell: Spot) {
  (@errand, @at, @facing) = (:leaping(@at, 0), shell.at, shell.facing)
}

// It leaves by either side of the line, and dawdles if there isn't much sand on that side.
pub fn Walker.start_parade(edit self, edit dice: Dice) {
  (@errand, @pace) = (:parading(0), dice.between(0.09, 0.24) + @size * 0.0015)
  @veer = if dice.chance(0.5) { 1 } else { -1 }
  if not shore.is_on_sand(@at + @facing.rotate(direction(@veer * 1.2)) * 280) { @pace *= 0.4 }
}

// The crab peels away from the line, swings gently back, and ends with a twirl. That's what gives
// its thread the shape of a fern's frond.
fn Walker.parade(edit self, progress: F32, seconds: F32) {
  turning = 2.4 * (1 - progress).powi(16) - 0.16 + 4 * progress.powi(4)
  @facing = @facing.rotate(direction(@veer * turning * seconds))
  dash = 0.5 * (1 - progress).powi(16)
  @go_forward(dash + @pace * (1.6 - progress), seconds)
  @errand = if progress < 1 { :parading(progress + seconds / parade_seconds) } else { :strolling }
}

// It darts to one side, and keeps away for a while.
pub fn Walker.hurry_off(edit self, edit dice: Dice) {
  (@errand, @pace, @whim) = (:leaving(6), 1.2, 0.4)
  @veer = if dice.chance(0.5) { 4 } else { -4 }
}

// A strolling crab spends half of its time picking at the sand.
fn Walker.change_mind(edit self, edit dice: Dice) {
  @whim = dice.between(1.5, 4)
  if @errand is :leaving(_) {
    (@pace, @veer) = (dice.between(0.3, 0.4), dice.between(-0.45, 0.45))
  } else {
    @pace = if dice.chance(0.5) { 0 } else { dice.between(0.08, 0.22) }
    has_strayed = (@haunt - @at).length() > haunt_radius
    @veer = if has_strayed { @angle_to(@haunt - @at) / @whim } else { dice.between(-0.7, 0.7) }
  }
}

fn Walker.wander(edit self, seconds: F32, edit dice: Dice) {
  if @whim <= 0 { @change_mind(edit dice) }
  @whim -= seconds

  if @pace == 0 { return }
  @facing = @facing.rotate(direction(@veer * seconds)).normalize_or_zero()
  @go_forward(@pace, seconds)
}

// It looks a second or so ahead, so as to curve away from the sea and the rocks.
fn Walker.go_forward(edit self, pace: F32, seconds: F32) {
  speed = pace * @top_speed()
  ahead = @at + @facing * (speed * 1.2)
  rebuff = shore.nearest_sand(ahead, @size * 0.6) - ahead
  if rebuff != Vec2.zero() { @turn_toward(rebuff, seconds * 0.2) }
  @walk(@facing, speed * seconds)
}

// Walks up to a shell, and sidles around it. Returns whether it's near enough to touch it.
pub fn Walker.inspect(edit self, shell_at: Vec2, shell_size: F32, seconds: F32) -> Bool {
  toward = (shell_at - @at).normalize_or_zero()
  gap = (shell_at - @at).length() - shell_size * 0.5 - @size * 0.8
  @turn_toward(toward, seconds)
  if gap > 0 { @walk(toward, min(gap, @top_speed() * seconds)) }
  if gap > 10 { return false }
  @walk(toward.perpendicular(), 45 * seconds)
  true
}

// Goes to its spot in a line. For the last few steps it faces the front and shuffles.
pub fn Walker.stand_at(edit self, spot: Spot, seconds: F32) {
  (toward, gap) = ((spot.at - @at).normalize_or_zero(), (spot.at - @at).length())
  @turn_toward(if gap > 110 { toward } else { spot.facing }, seconds)
  @walk(toward, min(gap, @top_speed() * 1.3 * seconds))
}

fn Walker.walk(edit self, toward: Vec2, distance: F32) {
  @at = shore.nearest_sand(@at + toward * distance, @size * 0.5)
  @stride += distance * 11 / (@size + 12)
}

fn Walker.angle_to(self, toward: Vec2) -> F32 { @facing.cross(toward).atan2(@facing.dot(toward)) }

fn Walker.turn_toward(edit self, toward: Vec2, seconds: F32) {
  angle = @angle_to(toward)
  @facing = @facing.rotate(direction(clamp(angle, -turn_rate * seconds, turn_rate * seconds)))
}

// Gives way to something that's nearer than `reach`. A crab on an errand clambers over it instead.
pub fn Walker.back_off(edit self, from: Vec2, reach: F32, seconds: F32) {
  if @errand is not :strolling { return }
  away = @at - from
  overlap = reach - away.length()
  if overlap <= 0 { return }
  @walk(away.normalize() else @facing, overlap * saturate(seconds * 5))
  @turn_toward(away, seconds * 0.25)
}
