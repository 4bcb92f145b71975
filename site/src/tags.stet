// Where each adopted crab's name is shown. A tag is markup, so neither zoom nor night changes it.
import shading { vec2 }
import ./camera { Camera }
import ./world/crowd { Crowd }
import ./world/pet { Name }

// These are in pixels. No tag is larger than this, by style.css.
const tag_width = 60.0
const tag_height = 20.0

// A tag hangs just below its crab, or on it if the crab looks very large.
const longest_drop = 32.0

// The pixel at the middle of the tag's top edge.
pub data Tag { key name: Name, x: F64, y: F64 }

pub fn all_on(crowd: Crowd, camera: Camera) -> List<Tag> {
  stacked(crowd.pets.map((id, pet) => {
    walker = crowd.walkers[id]
    (x, y) = camera.pixel_of(walker.seen_at())
    (_, feet) = camera.pixel_of(walker.seen_at() + vec2(0, walker.radius()))
    Tag { name: pet.name, x, y: min(feet + 2, y + longest_drop) }
  }))
}

// Moves down each tag that would lie over another.
fn stacked(take tags: List<Tag>) -> List<Tag> {
  tags.sort_with((one, other) => one.y < other.y)
  for lower in 1..tags.size {
    for upper in 0..lower {
      if (tags[upper].x - tags[lower].x).abs() < tag_width {
        tags[lower].y = max(tags[lower].y, tags[upper].y + tag_height)
      }
    }
  }

  tags
}
