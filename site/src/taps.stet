// What a tap on the beach means. A click of the mouse or a press of Enter is a tap too.
import shading { Vec2 }
import ./camera { Camera }
import ./gesture { crab_in_reach }
import ./rules/colony { CrabId }
import ./world/crowd { Crowd }

// `place` is where it ended, and `is_adopting` is whether Adopt was on then.
pub data Tap { place: Vec2, is_finger: Bool, is_adopting: Bool }

pub type Meaning = adopt(CrabId) | shoo(CrabId) | drop(Vec2) | nothing

// The crabs that a tap would be for.
pub type Targets { to_adopt: CrabId?, to_shoo: CrabId? }

// A finger reaches as far to shoo as it does to hold. Anything else has to be on the crab.
pub fn Targets.at(place: Vec2, is_finger: Bool, camera: Camera, crowd: Crowd) -> Targets {
  reached = crab_in_reach(place, camera, crowd)
  is_in_line = reached is some(id) and crowd.colony.crabs[id].waiting_at is not none
  to_shoo = if is_finger and is_in_line { reached } else { crowd.waiter_at(place) }
  Targets { to_adopt: reached, to_shoo }
}

// A finger's tap is for the crabs that were `under_finger` as it came down, since they may have
// moved by the time that it lifts. That's none if the beach wasn't running then.
pub fn Tap.meaning(self, under_finger: Targets?, camera: Camera, crowd: Crowd) -> Meaning {
  // A tap that's meant to adopt never drops or shoos, even if it finds no crab.
  claim if @is_adopting { result is :adopt(_) | :nothing }

  targets = if @is_finger {
    under_finger else return :nothing
  } else {
    Targets.at(@place, false, camera, crowd)
  }

  match (@is_adopting, targets.to_adopt, targets.to_shoo) {
    (true, some(id), _) => :adopt(id)
    (true, none, _) => :nothing
    (false, _, some(id)) => :shoo(id)
    (false, _, none) => :drop(@place)
  }
}
