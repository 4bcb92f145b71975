// The boulders, each with its own shadow.
import shading { Quad, Rgba, Vec2, abs, noise, smoothstep, srgb, transparent, vec2 }
import ../world/shore { Rock }
import ./light { Light }
import ./shapes { coverage, dome, paint }

const slate = srgb(0x7d8590)
const granite = srgb(0xb3aaa2)
const quartz = srgb(0xe9e4da)
const lichen = srgb(0xd9ac4a)
const shade = srgb(0x3a3550)

pub fn quad(rock: Rock) -> Quad { Quad.square(rock.at, rock.radius * 1.8) }

pub fn color_at(at: Vec2, rock: Rock, light: Light) -> Rgba {
  offset = offset_in(rock, at)
  shadow =
    smoothstep(1.1, 0.85, offset_in(rock, at - light.shadow_offset(rock.radius * 0.35)).length())
  bumps = vec2(noise(at / 22), noise(at / 22 + 40)) - 0.5
  vein = smoothstep(0.016, 0.004, abs(noise(vec2(at.x + at.y, at.x) / 260) - 0.5 + bumps.x * 0.02))
  crust = smoothstep(0.72, 0.76, noise(at / 37) * 0.75 + noise(at / 4) * 0.25)
  stone = slate.mix(granite, noise(at / 70)).mix(quartz, vein * 0.7).mix(lichen, crust * 0.8)
  lit = light.shade(
    stone * (0.88 + noise(at / 2) * 0.2),
    dome(offset * offset.length() * 0.9 + bumps * 0.2),
  )

  ground = paint(transparent, light.shade_flat(shade), shadow * 0.5)
  paint(ground, lit, coverage((offset.length() - 1) * rock.radius, light.pixel))
}

// A place's offset from the rock's middle, scaled so that its lumpy outline is 1 away.
fn offset_in(rock: Rock, at: Vec2) -> Vec2 {
  offset = (at - rock.at) / rock.radius
  offset / (0.8 + 0.27 * noise(offset.normalize_or_zero() * 1.1 + rock.at))
}
