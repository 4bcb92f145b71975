// The soft shadow under each shell, which multiplies the ground's color.
import shading { Quad, Rgba, Vec2, smoothstep, vec2, white }
import ./light { Light }
import ./shapes { Pose, limb }

pub fn quad(shadow: Pose) -> Quad { shadow.quad(-1.05, 0.9, 0.75) }

pub fn color_at(place: Vec2, shadow: Pose, light: Light) -> Rgba {
  distance = limb(shadow.local(place), vec2(-0.4, 0), vec2(0.15, 0), 0.3, 0.52)
  white.mix(light.shadow_tint(), smoothstep(0.18, -0.15, distance) * 0.8).opaque()
}
