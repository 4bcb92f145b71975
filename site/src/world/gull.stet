// A gull, which brings a shell whenever the beach has had none for a while. Only its shadow shows.
import shading { Camera2d, Vec2, vec2 }
import ./beach { Beach }
import ./dice { Dice }

const speed = 520
const quiet_seconds = 16
const scare_radius = 190

// The gull is `past` its target by this much, which goes from minus `range` to plus `range`.
pub data Flight { target: Vec2, heading: Vec2, past: F32, range: F32 }

pub fn Flight.at(self) -> Vec2 { @target + @heading * @past }

pub type Gull { pub readonly flight: Flight? = none, quiet_for: F32 = 0, dice: Dice }

pub fn Gull.new(seed: u16) -> Gull { Gull { dice: Dice(seed) } }

pub fn Gull.step(edit self, edit beach: Beach, view: Camera2d, seconds: F32) {
  // Each gift adds a large shell, so a gull that never stopped would jam the beach with giants.
  is_needed = beach.gatherings.is_empty() and not beach.crowd.is_full()
  @quiet_for = if is_needed { @quiet_for + seconds } else { 0 }
  if @flight is none and @quiet_for > quiet_seconds { @flight = @plan_flight(beach, view) }

  edit flight = @flight else return
  was_short = flight.past < 0
  flight.past += speed * seconds
  beach.startle(flight.at(), scare_radius)
  if was_short and flight.past >= 0 {
    size = @dice.between(30, 59).to_int_clamped(30, 58)
    _ = beach.drop(size, flight.target, view, giver: :gull)
  }

  if flight.past > flight.range { @flight = none }
}

// It aims for a part of the view that has few knots on it, and starts and ends out of sight.
fn Gull.plan_flight(edit self, beach: Beach, view: Camera2d) -> Flight {
  var aims = List<Vec2>()
  for _ in 0..8 {
    aims.push(view.top_left + view.size * vec2(@dice.between(0.15, 0.85), @dice.between(0.35, 0.8)))
  }

  target = aims.min_by(aim => knots_near(aim, beach)) else panic("there are aims")
  range = view.size.length() * 0.8 + scare_radius
  Flight { target, heading: @dice.heading(), past: -range, range }
}

fn knots_near(at: Vec2, beach: Beach) -> Int {
  beach.gifts.sum(gift => gift.knots.count(knot => (knot.at - at).length() < 350))
}
