// Lists what the GPU has to draw for one frame.
import shading { Camera2d, Vec2, direction, saturate }
import ../rules/colony { CrabId }
import ../world/beach { Beach }
import ../world/crowd { Crowd }
import ../world/gathering { Gathering, fall_seconds }
import ./bodies { BodySprite }
import ./light { Light }
import ./shapes { Pose }
import ./shells { ShellSprite }

// No part of a crab is farther than this from its middle.
const largest_reach = 120

pub data Sprites {
  shadows: List<Pose> = [],
  bodies: List<BodySprite> = [],
  shells: List<ShellSprite> = [],
  leapers: List<BodySprite> = [],
}

pub fn Sprites.of(beach: Beach, camera: Camera2d, light: Light) -> Sprites {
  var sprites = Sprites {}
  for id, walker in beach.crowd.walkers {
    if is_in_view(walker.at, camera) { sprites.add_crab(beach.crowd, id, light) }
  }

  for gathering in beach.gatherings { sprites.add_empty_shell(beach.crowd, gathering, light) }

  sprites
}

fn is_in_view(at: Vec2, camera: Camera2d) -> Bool {
  -largest_reach < at.x - camera.top_left.x < camera.size.x + largest_reach
    and -largest_reach < at.y - camera.top_left.y < camera.size.y + largest_reach
}

fn Sprites.add_crab(edit self, crowd: Crowd, id: CrabId, light: Light) {
  walker = crowd.walkers[id]
  home = crowd.colony.crabs[id].home
  pose = Pose { at: walker.at, facing: walker.facing, size: F32(home.size) }
  @shadows.push(Pose { ..pose, at: pose.at + light.shadow_offset(pose.size * 0.25) })
  @shells.push(ShellSprite(home.id, pose, walker.errand is :leaping(_, _)))

  body = BodySprite {
    pose: Pose { ..pose, size: walker.size * (0.85 - walker.tucked * 0.42) },
    skin: bodies.skin_of(id),
    stride: walker.stride,
  }

  if walker.errand is :leaping(from, progress) {
    @leapers.push(in_midair(body, from, progress))
  } else {
    @bodies.push(body)
  }
}

fn in_midair(body: BodySprite, from: Vec2, progress: F32) -> BodySprite {
  Pose { at, facing, size } = body.pose
  height = progress * (1 - progress) * 4
  swerve = facing.perpendicular() * (height * size * 0.5)
  pose = Pose { at: from.mix(at, progress) + swerve, facing, size: size * (1 + height * 0.3) }
  BodySprite { ..body, pose, stride: progress * 15, is_bare: true }
}

// A falling shell spins, and looks larger for being nearer.
fn Sprites.add_empty_shell(edit self, crowd: Crowd, gathering: Gathering, light: Light) {
  (shell, spot) = (gathering.shell(crowd), gathering.spot())
  height = 1 - saturate(1 + gathering.idle / fall_seconds).powi(2)
  pose = Pose {
    at: spot.at,
    facing: spot.facing.rotate(direction(height * 2)),
    size: F32(shell.size) * (1 - gathering.sunk() * 0.95),
  }

  @shadows.push(Pose { ..pose, at: pose.at + light.shadow_offset(pose.size * 0.2 + height * 220) })
  @shells.push(ShellSprite(shell.id, Pose { ..pose, size: pose.size * (1 + height * 1.5) }, true))
}
