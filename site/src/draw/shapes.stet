// Small pieces of geometry that the shaders share. A distance is negative inside its shape.
import shading { Rgb, Rgba, Vec2, Vec3, saturate, sqrt }

// How much of a pixel a shape covers, given the distance to its edge and the pixel's width.
pub fn coverage(distance: F32, pixel: F32) -> F32 { saturate(0.5 - distance / pixel) }

// The normal of a ball of radius 1, seen from above, at this offset from its middle.
pub fn dome(offset: Vec2) -> Vec3 {
  Vec3.of(offset, sqrt(max(1 - offset.length_squared(), 0.02))).normalize_or_zero()
}

// Lays a color over a premultiplied one.
pub fn paint(below: Rgba, color: Rgb, opacity: F32) -> Rgba { below.mix(color.opaque(), opacity) }
