// The shape of the beach, seen from above. Places are in millimeters from its top left corner, and
// the sea runs along its top.
import shading { Vec2, clamp, direction, random, sin, vec2 }

pub const width = 4800
pub const height = 2900
const margin = 50

// The largest shell, or the largest crab, needs this much room.
pub const shell_room = 32

pub data Rock { at: Vec2, radius: F32 }

const boulders: List<Rock> = [
  Rock { at: vec2(520, 980), radius: 120 },
  Rock { at: vec2(1000, 2250), radius: 95 },
  Rock { at: vec2(1680, 1080), radius: 70 },
  Rock { at: vec2(2350, 1950), radius: 135 },
  Rock { at: vec2(3130, 830), radius: 80 },
  Rock { at: vec2(3600, 2380), radius: 85 },
  Rock { at: vec2(4200, 1400), radius: 125 },
]

// Each boulder has a smaller stone near it, with room for a crab to pass between them.
pub const rocks: List<Rock> = boulders + List.filled_by(boulders.size, k => {
  boulder = boulders[k]
  Rock {
    at: boulder.at + direction(random(k) * 3) * (boulder.radius * 1.4 + 70),
    radius: boulder.radius * 0.4,
  }
})

// How far down the beach the highest waves come.
pub fn tide_line(x: F32) -> F32 { 520 + 70 * sin(x / 520) + 30 * sin(x / 190 + 1) }

// The nearest place where something of this radius is clear of the sea, the rocks and the edges.
pub fn nearest_sand(place: Vec2, radius: F32) -> Vec2 {
  x = clamp(place.x, margin, width - margin)
  at = vec2(x, clamp(place.y, tide_line(x) + radius, height - margin))
  for rock in rocks {
    reach = rock.radius + radius
    if (at.x - rock.at.x).abs() < reach and (at - rock.at).length() < reach {
      return rock.at + ((at - rock.at).normalize() else vec2(0, 1)) * reach
    }
  }

  at
}

// The slack allows for rounding.
pub fn is_on_sand(at: Vec2) -> Bool { (nearest_sand(at, 0) - at).length() < 0.01 }
