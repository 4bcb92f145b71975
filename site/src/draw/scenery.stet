// What lies flat on the sand for the crabs to walk over: weed along the tide line, starfish and
// sand dollars above that, and grass where the dunes begin.
import math { tau }
import shading {
  Quad, Rgb, Rgba, Vec2, abs, direction, floor, fract, mix, sin, smoothstep, srgb, transparent,
  vec2,
}
import ../world/dice { Dice }
import ../world/shore
import ./light { Light }
import ./shapes { Pose, coverage, limb, paint }

type Kind = weed | starfish | sand_dollar | grass

pub type Prop { kind: Kind, pose: Pose, color: Rgb }

pub const props: List<Prop> = scatter()

fn scatter() -> List<Prop> {
  var dice = Dice(5), found = List<Prop>()
  for _ in 0..46 { found.push(place(:weed, 20, 90, 42, 0x8c9a4c, edit dice)) }
  for _ in 0..14 {
    found.push(place(:starfish, 40, 1500, 44, 0xf5a95c, edit dice))
  }

  for _ in 0..22 {
    found.push(place(:sand_dollar, 40, 1900, 27, 0xfaf3e4, edit dice))
  }

  for _ in 0..44 {
    found.push(place(:grass, 2200, 2450, 150, 0x8fb065, edit dice))
  }

  found
}

// `nearest` and `farthest` are measured from the tide line.
fn place(kind: Kind, nearest: F32, farthest: F32, size: F32, hex: u32, edit dice: Dice) -> Prop {
  x = dice.between(0, shore.width)
  at = vec2(x, shore.tide_line(x) + dice.between(nearest, farthest))
  pose = Pose { at, facing: dice.heading(), size: size * dice.between(0.65, 1.2) }
  Prop { kind, pose, color: srgb(hex) * dice.between(0.8, 1) }
}

pub fn Prop.quad(self) -> Quad { Quad.square(@pose.at, @pose.size * 1.2) }

// The color is premultiplied.
pub fn Prop.color_at(self, at: Vec2, light: Light) -> Rgba {
  edge = outline(@kind, @pose.local(at))
  shadow = outline(@kind, @pose.local(at - light.shadow_offset(@pose.size * 0.06)))
  shadowed = paint(transparent, light.sun * 0.12, smoothstep(0.05, -0.03, shadow) * 0.3)
  color = light.shade_flat(@color * mix(0.62, 1, smoothstep(0, -0.06, edge)))
  paint(shadowed, color, coverage(edge * @pose.size, light.pixel))
}

fn outline(kind: Kind, at: Vec2) -> F32 {
  match kind {
    :weed => sprig(at + vec2(0, sin(at.x * 3) * 0.16))
    :grass => min(tuft(at, 13, 0.035), tuft(at.perpendicular() * 1.4, 9, 0.05))
    :starfish => {
      arm = in_wedge(at, 5).0
      pore = vec2((fract(arm.x * 7) - 0.5) / 7, arm.y).length()
      max(limb(arm, Vec2.zero(), vec2(0.95, 0), 0.27, 0.06), -pore - 0.01)
    }
    :sand_dollar => {
      slot = limb(in_wedge(at, 5).0, vec2(0.25, 0), vec2(0.6, 0), 0.03, 0.07)
      max(at.length() - 1, -slot)
    }
  }
}

// A stem with pairs of leaves, which get shorter toward its tip.
fn sprig(at: Vec2) -> F32 {
  var nearest = limb(at, vec2(-1, 0), vec2(0.9, 0), 0.025, 0.04)
  for pair in 0..5 {
    root = vec2(F32(pair) * 0.3 - 0.75, 0)
    tip = root + vec2(0.36, 0.38 - F32(pair) * 0.05)
    nearest = min(nearest, limb(vec2(at.x, abs(at.y)), root, tip, 0.02, 0.07))
  }

  nearest
}

// Blades of different lengths, which curve out from the middle.
fn tuft(at: Vec2, blades: F32, width: F32) -> F32 {
  (blade, number) = in_wedge(at, blades)
  luck = fract(number * 0.618)
  bent = blade + vec2(0, blade.x * blade.x * (luck - 0.5) * 0.36)
  limb(bent, Vec2.zero(), vec2(0.6 + fract(luck * 4.3) * 0.4, 0), width, width * 0.25)
}

// Cuts the plane into equal wedges, and gives a place as its own wedge sees it, and which that is.
fn in_wedge(at: Vec2, count: F32) -> (Vec2, F32) {
  turns = fract(at.y.atan2(at.x + 0.0001) / tau) * count
  (direction((fract(turns) - 0.5) * tau / count) * at.length(), floor(turns))
}
