// The colored threads, as twisted cord. They shine by their own light at night.
import shading { Quad, Rgb, Rgba, Vec2, abs, fract, sin, smoothstep, transparent, vec2, white }
import ../rules/colony { VacancyId }
import ../world/gift { Gift, Stitch }
import ./light { Light }
import ./shapes { coverage, limb, paint }

// The stain on the sand beside a thread is this many times as wide as the thread.
const stain_width = 6

pub fn boldness(gift: Gift, picked_gift: VacancyId?) -> F32 {
  if picked_gift is none or picked_gift == gift.id {
    gift.strength()
  } else {
    gift.strength() * 0.2
  }
}

pub fn quad(stitch: Stitch) -> Quad {
  Quad.stroke(stitch.from, stitch.to, stitch.width * stain_width / 2 + 2)
}

// The color is premultiplied. A thread gets thinner as its `strength` falls.
pub fn color_at(at: Vec2, stitch: Stitch, dye: Rgb, strength: F32, light: Light) -> Rgba {
  span = stitch.to - stitch.from
  forward = span.normalize() else vec2(1, 0)
  (along, across) = ((at - stitch.from).dot(forward), (at - stitch.from).cross(forward))
  radius = max(stitch.width, light.pixel * 2) / 2
  run = stitch.run + along

  twist = sin((run + across * 1.6) * 1.7 / radius) * smoothstep(radius, radius * 0.3, light.pixel)
  pulse = fract(run / 500 - light.time * 0.25).powi(14)
  cord = light.glow(dye.mix(white, pulse * 0.45))
    * (1 + twist * 0.25 - min((across / radius).powi(2), 1) * 0.3)

  // The stain has square ends, so that it isn't doubled where two stitches meet.
  stain: F32 = if 0 <= along < span.length() {
    smoothstep(stitch.width * stain_width / 2, 0, abs(across))
  } else {
    0
  }

  stained = paint(transparent, light.glow(dye), stain * strength * (0.12 + light.night * 0.18))
  edge = limb(at, stitch.from, stitch.to, radius * strength, radius * strength)
  paint(stained, cord, coverage(edge, light.pixel) * smoothstep(0, 0.3, strength))
}
