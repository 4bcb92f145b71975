// Small pieces of geometry that the shaders share. A distance is negative inside its shape.
import shading { Quad, Rgb, Rgba, Vec2, Vec3, mix, saturate, sqrt, vec2 }

// How much of a pixel a shape covers, given the distance to its edge and the pixel's width.
pub fn coverage(distance: F32, pixel: F32) -> F32 { saturate(0.5 - distance / pixel) }

// The normal of a ball of radius 1, seen from above, at this offset from its middle.
pub fn dome(offset: Vec2) -> Vec3 {
  Vec3.of(offset, sqrt(max(1 - offset.length_squared(), 0.02))).normalize_or_zero()
}

// Lays a color over a premultiplied one.
pub fn paint(below: Rgba, color: Rgb, opacity: F32) -> Rgba { below.mix(color.opaque(), opacity) }

// The distance to a line with round ends, whose radius changes evenly along it.
pub fn limb(at: Vec2, start: Vec2, end: Vec2, start_radius: F32, end_radius: F32) -> F32 {
  along = saturate((at - start).dot(end - start) / max((end - start).length_squared(), 0.000001))
  (at - start.mix(end, along)).length() - mix(start_radius, end_radius, along)
}

// Where something lies, which way it faces, and how large it is.
pub data Pose { at: Vec2, facing: Vec2, size: F32 }

// A place as the thing sees it: x is ahead, y is to its right, and its size is 1.
pub fn Pose.local(self, place: Vec2) -> Vec2 {
  (place - @at).rotate(vec2(@facing.x, -@facing.y)) / @size
}

// The quad from `back` to `front`, and `side` to each side, in its own units.
pub fn Pose.quad(self, back: F32, front: F32, side: F32) -> Quad {
  ahead = @facing * @size
  Quad {
    center: @at + ahead * ((back + front) / 2),
    across: ahead * ((front - back) / 2),
    down: ahead.perpendicular() * side,
  }
}
