// Where one crab is, and how it moves. Which shell it has is the colony's business.
import shading { Vec2, clamp, direction, saturate }
import ./dice { Dice }
import ./shore

// How fast a crab can turn, in radians a second.
const turn_rate = 7

// `size` follows the crab's size in the colony, but smoothly. `stride` is the phase of its legs. It
// keeps to `pace`, a share of its top speed, and to `veer` for `whim` seconds, and then picks
// again.
pub data Walker {
  at: Vec2,
  facing: Vec2,
  size: F32,
  stride: F32 = 0,
  pace: F32 = 0,
  veer: F32 = 0,
  whim: F32 = 0,
}

// How much room it takes up.
pub fn Walker.radius(self) -> F32 { @size * 0.9 }

// In millimeters a second.
fn Walker.top_speed(self) -> F32 { 85 + @size * 1.1 }

// Wanders about, with stops to pick at the sand.
pub fn Walker.stroll(edit self, seconds: F32, edit dice: Dice) {
  @whim -= seconds
  if @whim <= 0 {
    @whim = dice.between(1.5, 5)
    @pace = if dice.chance(0.5) { 0 } else { dice.between(0.08, 0.22) }
    @veer = dice.between(-0.7, 0.7)
  }

  if @pace == 0 { return }
  @facing = @facing.rotate(direction(@veer * seconds)).normalize_or_zero()
  rebuff = @walk(@facing, @pace * @top_speed() * seconds)
  if rebuff != Vec2.zero() { @turn_toward(rebuff, seconds * 0.4) }
}

// Returns how far the sea or a rock turned it aside.
fn Walker.walk(edit self, toward: Vec2, distance: F32) -> Vec2 {
  wanted = @at + toward * distance
  @at = shore.nearest_sand(wanted, @size * 0.5)
  @stride += distance * 11 / (@size + 12)
  @at - wanted
}

fn Walker.turn_toward(edit self, toward: Vec2, seconds: F32) {
  angle = @facing.cross(toward).atan2(@facing.dot(toward))
  @facing = @facing.rotate(direction(clamp(angle, -turn_rate * seconds, turn_rate * seconds)))
}

// Gives way to something that's nearer than `reach`.
pub fn Walker.back_off(edit self, from: Vec2, reach: F32, seconds: F32) {
  away = @at - from
  overlap = reach - away.length()
  if overlap > 0 {
    _ = @walk(away.normalize() else @facing, overlap * saturate(seconds * 5))
  }
}
