// The sand: smooth and dark where the waves reach, and rippled by the wind above that.
import shading { Rgb, Vec2, cos, floor, fract, noise, sin, smoothstep, srgb, vec2, vec3 }
import ../world/shore
import ./light { Light }
import ./shapes { coverage }

const pale_sand = srgb(0xf6e6c4)
const golden_sand = srgb(0xecd3a4)
const wet_sand = srgb(0xcfb287)
const dark_grit = srgb(0xb39770)
const pale_grit = srgb(0xfffaf0)

pub fn color_at(at: Vec2, light: Light) -> Rgb {
  drifts = noise(at / 420) * 0.65 + noise(at / 110) * 0.35
  inland = at.y - shore.tide_line(at.x)
  wetness = smoothstep(45, -25, inland + (drifts - 0.5) * 70)
  base = pale_sand.mix(golden_sand, smoothstep(0.2, 0.8, drifts)).mix(wet_sand, wetness)

  slope = ripple_slope(at) * smoothstep(20, 260, inland) * smoothstep(0.15, 0.7, drifts)
  normal = vec3(slope * 0.4, slope, 1).normalize_or_zero()
  light.shade(with_grit(base, at, light.pixel) * grain(at, light.pixel), normal)
}

// A ripple is steeper on its lee side, so its wave is skewed.
fn ripple_slope(at: Vec2) -> F32 {
  phase = (at.y + at.x * 0.4) / 8 + noise(at / 170) * 9 + noise(at / 55) * 2
  cos(phase + sin(phase) * 0.6) * 0.17
}

// Grains that are smaller than a pixel would shimmer, so they fade out.
fn grain(at: Vec2, pixel: F32) -> F32 {
  fine = (noise(at * 1.4) - 0.5) * smoothstep(1.2, 0.3, pixel)
  coarse = (noise(vec2(at.x + at.y, at.y - at.x) * 0.33) - 0.5) * smoothstep(5, 1, pixel)
  1 + fine * 0.14 + coarse * 0.08
}

// Some squares of a grid have a chip of shell or stone in them.
fn with_grit(sand: Rgb, at: Vec2, pixel: F32) -> Rgb {
  square = (at / 17).map(floor)
  luck = noise(square)
  middle = (square + vec2(fract(luck * 37), fract(luck * 91)) * 0.6 + 0.2) * 17
  chip = coverage((at - middle).length() - fract(luck * 13) * 1.3, pixel) * smoothstep(4, 1, pixel)
  if luck > 0.3 { return sand }
  sand.mix(if luck < 0.15 { dark_grit } else { pale_grit }, chip * 0.7)
}
