// The ring that marks the bird being watched.
import shading { Quad, Rgb, Rgba, Vec2, abs, srgb, white }
import ./shot { Shot }

const radius: F32 = 1.7
const edging: Rgb = srgb(0x4c0f45)

pub fn quad_of(center: Vec2) -> Quad { Quad.square(center, radius * 2) }

// A dark edge lets it show against pale water too.
pub fn color_at(center: Vec2, at: Vec2, shot: Shot) -> Rgba {
  from_ring = abs((at - center).length() - radius) - max(0.04, shot.pixel)
  edging.mix(white, shot.coverage(from_ring))
    .with_alpha(shot.coverage(from_ring - shot.pixel * 1.2))
}
