// A crab that the player has adopted.
import ../rules/colony { Crab }
import ../rules/fit { Millimeters }
import ./gift { Label }

const meal_seconds = 5

// It's shy, and heeds no empty shell that's more than this many millimeters away.
pub const shy_reach = 300

pub table Name | label: Str {
  pebble       | "Pebble"
  kelp         | "Kelp"
  winkle       | "Winkle"
}

// `from` and `to` are the sizes of the two shells.
pub data Move { from: Millimeters, to: Millimeters, gift: Label }

// `story` is oldest first. `fed_for` is how long it has had room since it last grew.
pub data Pet { name: Name, story: List<Move> = [], fed_for: F64 = 0 }

// Returns whether it's time for the crab to grow a millimeter.
pub fn Pet.feed(edit self, crab: Crab, seconds: F32) -> Bool {
  @fed_for = if crab.is_cramped() { 0 } else { @fed_for + F64(seconds) }
  if @fed_for < meal_seconds { return false }
  @fed_for -= meal_seconds
  true
}
