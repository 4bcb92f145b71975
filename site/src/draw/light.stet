// The light at one moment of the day. Everything is shaded by it, so the parts look like one place.
import math { tau }
import shading { Rgb, Vec2, Vec3, direction, rgb, saturate, smoothstep, vec3 }

pub const day_seconds = 300

// At night, `sun` and `toward_sun` describe the moon. `night` runs from 0 to 1, and `pixel` is the
// width of one of the picture's pixels, in millimeters.
pub data Light { time: F32, pixel: F32, sun: Rgb, sky: Rgb, toward_sun: Vec3, night: F32 }

// Time begins in the morning, and about a fifth of each day is dark.
pub fn Light.new(time: F32, pixel: F32) -> Light {
  orbit = direction(time / day_seconds * tau + 0.5)
  (day, night) = (smoothstep(-0.45, 0.3, orbit.y), smoothstep(-0.45, -0.85, orbit.y))
  Light {
    time,
    pixel,
    sun: rgb(1.05, 0.56, 0.26).mix(rgb(0.74, 0.7, 0.57), day).mix(rgb(0.055, 0.1, 0.32), night),
    sky: rgb(0.27, 0.24, 0.38).mix(rgb(0.41, 0.42, 0.54), day).mix(rgb(0.012, 0.025, 0.15), night),
    toward_sun: vec3(-0.65 * orbit.x, -0.45, 0.5 + 0.45 * max(day, night)).normalize_or_zero(),
    night,
  }
}

// Living things get more than their share of the moonlight, so that they keep their colors.
pub fn Light.brightened(self) -> Light {
  Light { ..self, sky: @sky + rgb(0.3, 0.27, 0.25) * @night }
}

// How a matte surface looks when it faces along `normal`.
pub fn Light.shade(self, color: Rgb, normal: Vec3) -> Rgb {
  color * (@sky + @sun * saturate(normal.dot(@toward_sun)))
}

pub fn Light.shade_flat(self, color: Rgb) -> Rgb { @shade(color, vec3(0, 0, 1)) }

// How a dye looks, which keeps its color in the dark.
pub fn Light.glow(self, dye: Rgb) -> Rgb {
  @shade_flat(dye).mix(dye * 1.15 + 0.05 * @night, 0.4 + @night * 0.6)
}

// The highlight on a polished surface.
pub fn Light.gleam(self, normal: Vec3) -> Rgb {
  halfway = (@toward_sun + vec3(0, 0, 1)).normalize_or_zero()
  @sun * saturate(normal.dot(halfway)).powi(40)
}

// Where the shadow of something at this height falls, from the place below it.
pub fn Light.shadow_offset(self, height: F32) -> Vec2 {
  @toward_sun.xy() * (-height / @toward_sun.z)
}

// What a full shadow multiplies the ground's color by.
pub fn Light.shadow_tint(self) -> Rgb { @sky / (@sky + @sun * @toward_sun.z) }
