// The soft shadows of the shells and the gull, which multiply the color of what they fall on.
import shading { Quad, Rgba, Vec2, abs, sin, smoothstep, vec2, white }
import ./light { Light }
import ./shapes { Pose, limb }

pub fn quad(shadow: Pose) -> Quad { shadow.quad(-1.05, 0.9, 0.75) }

pub fn color_at(place: Vec2, shadow: Pose, light: Light) -> Rgba {
  distance = limb(shadow.local(place), vec2(-0.4, 0), vec2(0.15, 0), 0.3, 0.52)
  white.mix(light.shadow_tint(), smoothstep(0.18, -0.15, distance) * 0.8).opaque()
}

pub fn gull_quad(gull: Pose) -> Quad { gull.quad(-0.6, 0.55, 1.2) }

pub fn gull_color_at(place: Vec2, gull: Pose, light: Light) -> Rgba {
  at = vec2(gull.local(place).x, abs(gull.local(place).y))
  beat = light.time * 6
  wrist = vec2(0.17, 0.43 + sin(beat) * 0.04)
  tip = vec2(-0.16, 0.95 + sin(beat - 0.8) * 0.14)
  wing = min(limb(at, vec2(0.03, 0), wrist, 0.13, 0.11), limb(at, wrist, tip, 0.11, 0.012))
  body = min(
    limb(at, vec2(0.1, 0), vec2(0.46, 0), 0.11, 0.025),
    limb(at, vec2(0, 0), vec2(-0.42, 0.05), 0.09, 0.05),
  )
  white.mix(light.shadow_tint(), smoothstep(0.04, -0.04, min(wing, body)) * 0.8).opaque()
}
