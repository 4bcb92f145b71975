// The shells. A shell's id settles its form and its markings, so it can be followed from crab to
// crab.
import math { tau }
import shading {
  Quad, Rgb, Rgba, Vec2, abs, cos, exp, floor, fract, ln, mix, random, sin, smoothstep, srgb, vec2,
}
import ./light { Light }
import ./shapes { Pose, coverage, dome }

data Colors { ground: Rgb, marking: Rgb }

const palettes: List<Colors> = [
  (0xfff6e6, 0xa5623a),
  (0xfdfaf4, 0x39364a),
  (0x6f88a8, 0xe6edf2),
  (0xf2b0a6, 0xfff3ea),
  (0xb9793f, 0xfbe7c0),
  (0x7fa795, 0xf1f0da),
  (0x97799f, 0xf3e2e6),
  (0xffffff, 0xe2a566),
  (0x5b5563, 0xc9b99c),
].map(((ground, marking)) => Colors { ground: srgb(u32(ground)), marking: srgb(u32(marking)) })

const pearl = srgb(0xffd9cf)
const hollow = srgb(0x4a2230)

// `form` and `pattern` run from 0 to 1. Only an empty shell shows its opening.
pub type ShellSprite { pose: Pose, colors: Colors, form: F32, pattern: F32, is_empty: Bool }

pub fn ShellSprite.new(id: Int, pose: Pose, is_empty: Bool) -> ShellSprite {
  form = random(id)
  ShellSprite {
    pose,
    colors: palettes[id % palettes.size],
    form,
    pattern: fract(form * 97),
    is_empty,
  }
}

pub fn ShellSprite.quad(self) -> Quad { @pose.quad(-1.3, 0.75, 0.75) }

// A point of a shell. `edge` is its distance from the outline, `bulge` is which way it slopes, and
// `seam` falls to 0 between whorls. `band` runs across its whorl, and `growth` along it.
data Surface { edge: F32, bulge: Vec2, seam: F32, band: F32, growth: F32 }

pub fn ShellSprite.color_at(self, place: Vec2, light: Light) -> Rgba {
  (at, pixel) = (@pose.local(place), light.pixel / @pose.size)
  surface = if @form < 0.45 { coil(at) } else { spire(at, @form) }
  normal = dome(surface.bulge.rotate(@pose.facing) * 0.9)
  ridges = 1 + sin(surface.growth * 26) * 0.06 * smoothstep(0.02, 0.008, pixel)
  outline = smoothstep(0, -0.035, surface.edge)
  color = @colors.ground.mix(@colors.marking, marking(surface, @pattern, pixel))
    * (ridges * mix(0.3, 1, min(surface.seam, outline)))

  var lit = light.shade(color, normal) + light.gleam(normal) * (0.35 * surface.seam)
  var edge = surface.edge
  if @is_empty {
    opening = ((at - vec2(0.36, 0)) / vec2(0.24, 0.33)).length()
    inside = hollow.mix(pearl, smoothstep(0.5, 0.85, opening)) * smoothstep(1.15, 0.88, opening)
    lit = lit.mix(light.shade_flat(inside), coverage((opening - 1) * 0.27, pixel))
    edge = min(edge, (opening - 1) * 0.27)
  }

  lit.with_alpha(coverage(edge, pixel))
}

// Bands, flames or spots, which blur as they get too small to see.
fn marking(surface: Surface, pattern: F32, pixel: F32) -> F32 {
  bands = sin(surface.band * (9 + pattern * 22))
  flames = sin(surface.growth * 7 + sin(surface.band * 11) * 1.1)
  spots = sin(surface.growth * 8) * sin(surface.band * 15)
  wave = if pattern < 0.35 { bands } else if pattern < 0.75 { flames } else { spots }
  coverage(0.3 - wave, 0.35 + pixel * 22)
}

// A round shell, like a periwinkle's: a logarithmic spiral whose last turn opens to the front.
fn coil(at: Vec2) -> Surface {
  from_apex = at - vec2(-0.02, -0.1)
  radius = max(from_apex.length(), 0.001)
  turn = fract((-from_apex.x).atan2(from_apex.y) / tau + 0.1)
  depth = ln(0.62 / radius) / 0.62 - turn
  spiral = radius - 0.62 * exp(-0.62 * turn)
  mouth = (at - vec2(0.2, 0.13)).length() - 0.3
  whorl = if mouth < spiral { floor(depth) } else { max(floor(depth), 0) }
  band = max(depth - max(whorl, -1), 0)
  Surface {
    edge: min(spiral, mouth),
    bulge: from_apex / radius * (0.95 - band * 1.15),
    seam: smoothstep(1, 0.86, band),
    band,
    growth: (whorl + turn) * 10,
  }
}

// A pointed shell, like a whelk's: a stack of whorls, each tucked under the one in front.
fn spire(at: Vec2, form: F32) -> Surface {
  taper = 0.42 + form * 0.3
  var surface = Surface { edge: 1, bulge: Vec2.zero(), seam: 0, band: 0, growth: 0 }
  var middle = vec2(0.06, 0), radius: F32 = 0.49
  for _ in 0..5 {
    offset = (at - middle) / radius
    knobs = 1 + 0.035 * cos(offset.y.atan2(offset.x + 0.0001) * 11) * fract(form * 31)
    edge = (offset.length() - knobs) * radius
    if surface.edge > 0 and edge < surface.edge {
      surface = Surface {
        edge,
        bulge: offset,
        seam: smoothstep(-0.03, 0.07, surface.edge),
        band: 0.5 + offset.x * 0.45 + offset.y * 0.1 - offset.y * offset.y * 0.18,
        growth: offset.y * (2 + abs(offset.x) * 0.8),
      }
    }

    middle += vec2(-0.82, 0.13) * radius
    radius *= taper
  }

  surface
}
