// The part of a crab that shows outside its shell.
import math { pi }
import shading {
  Quad, Rgb, Rgba, Vec2, abs, direction, mix, sin, smoothstep, srgb, transparent, vec2,
}
import ./light { Light }
import ./shapes { Pose, coverage, limb, paint }

const skins: List<Rgb> =
  [0xe2492d, 0xf06a35, 0xd13a3a, 0xee8144, 0xc9502f, 0xb5476b].map(hex => srgb(u32(hex)))

const cream = srgb(0xffe9cf)
const flesh = srgb(0xffb5a8)
const ink = srgb(0x1c1420)

// A crab is only bare, with its soft tail showing, while it leaps between shells.
pub data BodySprite { pose: Pose, skin: Rgb, stride: F32, is_bare: Bool = false }

pub fn skin_of(crab: Size) -> Rgb { skins[crab % skins.size] }

pub fn BodySprite.quad(self) -> Quad {
  @pose.quad(if @is_bare { -0.9 } else { -0.35 }, 1.45, 1.15)
}

// The color is premultiplied. The two sides are mirror images, half a stride apart.
pub fn BodySprite.color_at(self, place: Vec2, light: Light) -> Rgba {
  (at, pixel) = (@pose.local(place), light.pixel / @pose.size)
  mirrored = vec2(at.x, abs(at.y))
  stride = if at.y < 0 { @stride + pi } else { @stride }
  fidget = sin(light.time * 2.5 + stride)

  // A hermit crab's left claw is the larger, and serves as its door.
  claw_size: F32 = if at.y < 0 { 0.155 } else { 0.11 }
  skin = light.shade_flat(@skin)
  tipped = skin.mix(light.shade_flat(cream), smoothstep(0.68, 1.05, (at - vec2(0.25, 0)).length()))
  feeler = limb(mirrored, vec2(0.65, 0.03), vec2(1.35, 0.25 + fidget * 0.16), 0.012, 0.004)

  var color = with_part(transparent, legs(mirrored, stride), skin, pixel)
  if @is_bare {
    color = with_part(color, tail(at), light.shade_flat(flesh), pixel)
  }

  color = with_part(color, claw(mirrored, claw_size, fidget), tipped, pixel)
  color = paint(color, skin * 0.5, coverage(feeler, pixel) * smoothstep(0.07, 0.01, pixel))
  color = with_part(color, head(mirrored), skin.mix(light.shade_flat(cream), 0.2), pixel)
  with_eye(color, mirrored, light, pixel)
}

// A part is darker toward its edge, which makes it look round.
fn with_part(below: Rgba, distance: F32, color: Rgb, pixel: F32) -> Rgba {
  paint(
    below,
    color * mix(0.3, 1.1, smoothstep(0.012 + pixel * 0.5, -0.05, distance)),
    coverage(distance, pixel),
  )
}

fn legs(at: Vec2, stride: F32) -> F32 {
  var nearest: F32 = 1
  for leg in 0..3 {
    angle = 1.05 + F32(leg) * 0.5 + sin(stride + F32(leg) * 2.6) * 0.2
    hip = vec2(0.4 - F32(leg) * 0.08, 0.12)
    knee = hip + direction(angle) * 0.54
    toe = knee + direction(angle - 0.75) * 0.36
    nearest = min(nearest, min(limb(at, hip, knee, 0.07, 0.055), limb(at, knee, toe, 0.05, 0.014)))
  }

  nearest
}

fn claw(at: Vec2, size: F32, fidget: F32) -> F32 {
  (elbow, palm) = (vec2(0.68, 0.33), vec2(0.87, 0.3 + fidget * 0.015))
  arm = limb(at, vec2(0.42, 0.12), elbow, 0.07, 0.07)
  hand = limb(at, elbow, palm, 0.07, size)
  finger = limb(at, palm + vec2(0.4, 0.35) * size, palm + vec2(1.9, -0.2) * size, size * 0.5, 0.02)
  thumb = limb(
    at,
    palm + vec2(0.3, -0.5) * size,
    palm + vec2(1.5, -0.95 - fidget * 0.15) * size,
    size * 0.4,
    0.016,
  )
  min(min(arm, hand), min(finger, thumb))
}

// It curls to one side, to fit a shell's spiral.
fn tail(at: Vec2) -> F32 {
  (waist, bend, hook) = (vec2(-0.25, -0.04), vec2(-0.55, 0.14), vec2(-0.5, 0.42))
  upper = min(limb(at, vec2(0.15, 0), waist, 0.2, 0.24), limb(at, waist, bend, 0.24, 0.18))
  lower = min(limb(at, bend, hook, 0.18, 0.11), limb(at, hook, vec2(-0.28, 0.46), 0.11, 0.05))
  min(upper, lower)
}

fn head(at: Vec2) -> F32 {
  stalk = limb(at, vec2(0.6, 0.05), vec2(0.8, 0.1), 0.04, 0.035)
  min(limb(at, vec2(0.25, 0), vec2(0.54, 0), 0.22, 0.15), stalk)
}

fn with_eye(below: Rgba, at: Vec2, light: Light, pixel: F32) -> Rgba {
  eye = paint(
    below,
    light.shade_flat(ink),
    coverage((at - vec2(0.82, 0.1)).length() - 0.058, pixel),
  )
  glint =
    coverage((at - vec2(0.835, 0.085)).length() - 0.018, pixel) * smoothstep(0.05, 0.02, pixel)
  paint(eye, cream, glint)
}
