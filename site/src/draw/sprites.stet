// Lists what the GPU has to draw for one frame.
import shading { Camera2d, Vec2 }
import ../rules/colony { CrabId }
import ../world/crowd { Crowd }
import ./bodies { BodySprite }
import ./light { Light }
import ./shapes { Pose }
import ./shells { ShellSprite }

// No part of a crab is farther than this from its middle.
const largest_reach = 120

pub data Sprites {
  shadows: List<Pose> = [],
  bodies: List<BodySprite> = [],
  shells: List<ShellSprite> = [],
}

pub fn Sprites.of(crowd: Crowd, camera: Camera2d, light: Light) -> Sprites {
  var sprites = Sprites {}
  for id, walker in crowd.walkers {
    if is_in_view(walker.at, camera) { sprites.add_crab(crowd, id, light) }
  }

  sprites
}

fn is_in_view(at: Vec2, camera: Camera2d) -> Bool {
  -largest_reach < at.x - camera.top_left.x < camera.size.x + largest_reach
    and -largest_reach < at.y - camera.top_left.y < camera.size.y + largest_reach
}

fn Sprites.add_crab(edit self, crowd: Crowd, id: CrabId, light: Light) {
  walker = crowd.walkers[id]
  home = crowd.colony.crabs[id].home
  pose = Pose { at: walker.at, facing: walker.facing, size: F32(home.size) }
  @shadows.push(Pose { ..pose, at: pose.at + light.shadow_offset(pose.size * 0.25) })
  @bodies.push(BodySprite {
    pose: Pose { ..pose, size: walker.size * 0.85 },
    skin: bodies.skin_of(id),
    stride: walker.stride,
  })

  @shells.push(ShellSprite(home.id, pose, false))
}
