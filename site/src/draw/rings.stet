// The circles that a gift marks on the sand, in its own color, and those around adopted crabs.
import shading { Quad, Rgb, Rgba, Vec2, abs, fract, saturate, sin, srgb, white }
import ../rules/colony { VacancyId }
import ../world/beach { Beach }
import ../world/crowd { Crowd }
import ../world/gathering { Gathering }
import ../world/gift { Knot }
import ../world/pet { shy_reach }
import ../world/walker { radius_of }
import ./light { Light }
import ./shapes { coverage }
import ./threads

const ripple_seconds = 0.9

// The band reaches inward from `radius`, so one that's thicker than that is a disk. `petals` is
// how deeply its edge is scalloped.
pub type Ring { at: Vec2, radius: F32, thickness: F32, color: Rgba, petals: F32 = 0 }

fn disk(at: Vec2, radius: F32, color: Rgba) -> Ring {
  Ring { at, radius, thickness: radius * 2, color }
}

pub fn Ring.quad(self) -> Quad { Quad.square(@at, @radius + 4) }

pub fn Ring.color_at(self, place: Vec2, light: Light) -> Rgba {
  offset = place - @at
  radius = @radius - @petals * (1 - abs(sin(offset.y.atan2(offset.x + 0.0001) * 2.5 + @at.x)))
  edge = abs(offset.length() - radius + @thickness / 2) - @thickness / 2
  light.glow(@color.rgb()).with_alpha(@color.a * coverage(edge, light.pixel))
}

pub fn all_on(beach: Beach, picked_gift: VacancyId?) -> List<Ring> {
  var rings = List<Ring>()
  for gift in beach.gifts {
    dye = srgb(gift.dye.hex)
    for knot in gift.knots {
      mark_knot(edit rings, knot, dye, threads.boldness(gift, picked_gift))
    }

    if picked_gift == gift.id {
      rings.push(Ring {
        at: gift.origin,
        radius: gift.reach,
        thickness: 6,
        color: dye.with_alpha(0.5),
      })
    }
  }

  for gift in beach.gifts {
    if beach.gathering_for(gift) is some(gathering) {
      mark_line(edit rings, gathering, beach.crowd, srgb(gift.dye.hex))
    }
  }

  for id, _ in beach.crowd.pets {
    if beach.crowd.colony.crabs[id].is_cramped() {
      mark_reach(edit rings, beach.crowd.walkers[id].at)
    }
  }

  rings
}

// How near a shell has to be for an adopted crab. The dark band shows by day, and the pale by
// night.
fn mark_reach(edit rings: List<Ring>, at: Vec2) {
  rings.push(Ring { at, radius: shy_reach, thickness: 9, color: white.with_alpha(0.7) })
  rings.push(Ring { at, radius: shy_reach, thickness: 5, color: srgb(0x0b4f57).opaque() })
}

// A small flower, which sends out a ripple as it's tied.
fn mark_knot(edit rings: List<Ring>, knot: Knot, dye: Rgb, strength: F32) {
  radius = (5.5 + knot.size * 0.17) * strength
  rings.push(Ring { ..disk(knot.at, radius, dye.with_alpha(strength)), petals: radius * 0.5 })
  rings.push(disk(knot.at, radius * 0.28, white.with_alpha(strength)))

  left = 1 - knot.age / ripple_seconds
  if left > 0 {
    spread = (30 + knot.size * 1.8) * (1 - left.powi(3))
    rings.push(Ring {
      at: knot.at,
      radius: spread,
      thickness: left * 14,
      color: dye.with_alpha(left),
    })
  }
}

// A halo around the empty shell, with its scent spreading out, and a mat for each crab in the line.
fn mark_line(edit rings: List<Ring>, gathering: Gathering, crowd: Crowd, dye: Rgb) {
  at = gathering.spot().at
  radius = (radius_of(F32(gathering.shell(crowd).size)) + 8) * (1 - gathering.sunk())
  mat = dye.mix(white, 0.42).with_alpha(0.8)
  rings.push(disk(at, radius, mat))

  wave = fract(max(gathering.idle, 0) / 2)
  faded = dye.with_alpha(saturate(0.7 - wave * 0.7 - gathering.sunk()))
  rings.push(Ring { at, radius: radius + wave * 110, thickness: 2.5, color: faded })

  for place in gathering.places(crowd) {
    walker = crowd.walkers[place.crab]
    rings.push(disk(gathering.track.spot(place.along).at, walker.radius() + 2, mat))
  }

  rings.push(Ring { at, radius, thickness: 3.5, color: dye.opaque() })
}
