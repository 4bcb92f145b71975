// The sea, which is laid over the sand as a premultiplied color.
import math { pi }
import shading {
  Quad, Rgba, Vec2, abs, exp, fract, noise, rgb, sin, smoothstep, sqrt, srgb, transparent, vec2,
}
import ../world/shore
import ./light { Light }
import ./shapes { coverage, paint }

const shallows = srgb(0x52dcd6)
const deeps = srgb(0x0f7fa8)
const foam_white = srgb(0xffffff)
const plankton_glow = rgb(0.05, 0.6, 0.7)
const wave_seconds = 11

pub const quad = Quad.rectangle(vec2(shore.width / 2, 320), vec2(shore.width, 640), 0)

pub fn color_at(at: Vec2, light: Light) -> Rgba {
  offshore = shore.tide_line(at.x) - at.y
  net = lace(at, light.time)
  depth = smoothstep(60, 560, offshore + (noise(at / 150) - 0.5) * 70)
  water = shallows.mix(deeps, depth) + rgb(0.3, 0.3, 0.22) * (net.powi(8) * (1 - depth * 0.8))
  var color = paint(transparent, light.shade_flat(water), smoothstep(50, 250, offshore) * 0.96)

  // Two waves take turns, so one runs up the sand while the other drains away.
  for wave in 0..2 {
    age = fract(light.time / wave_seconds + F32(wave) * 0.5 + sin(at.x / 700) * 0.12 + 0.3)
    color = with_wave(color, offshore - wave_front(at.x, age, F32(wave)), age, net, light)
  }

  color
}

// How far offshore a wave's edge is, as its age goes from 0 to 1.
fn wave_front(x: F32, age: F32, wave: F32) -> F32 {
  scallops =
    noise(vec2(x / 130, wave * 9 + age * 1.5)) * 55 + noise(vec2(x / 28, wave + age * 4)) * 11
  scallops + 380 * (1 - sin(sqrt(age) * pi * 0.72))
}

// `behind` is how far this place is behind the wave's edge.
fn with_wave(below: Rgba, behind: F32, age: F32, net: F32, light: Light) -> Rgba {
  strength = smoothstep(0, 0.15, age) * smoothstep(1, 0.6, age)
  covered = coverage(-behind, light.pixel * 1.5) * strength
  thickness = exp(-abs(behind) / 13) * 0.75 + exp(-abs(behind) / 75) * 0.2
  foam = smoothstep(1.02, 1.12, net + thickness)
  shadow = exp(-abs(behind) / 7) * 0.14 * strength

  shaded = paint(below, light.shade_flat(deeps * 0.3), shadow)
  wet = paint(shaded, light.shade_flat(shallows), covered * 0.45 * exp(-abs(behind) / 200))
  paint(wet, light.shade_flat(foam_white) + plankton_glow * light.night, covered * foam * 0.92)
}

// A drifting net of lines, where this is near 1. It shapes both the foam and the light on the bed.
fn lace(at: Vec2, time: F32) -> F32 {
  drift = vec2(0.12, 0.2) * time
  bent = at + vec2(sin(at.y / 13 + time), sin(at.x / 17 - time * 0.8)) * 3.5
  1 - abs(noise(bent / 26 + drift) - noise(vec2(bent.x + bent.y, bent.y - bent.x) / 27 - drift))
}
