// The ring that marks the bird being watched.
import shading { Quad, Rgb, Rgba, Vec2, abs, srgb, white }
import ./plumage
import ./shot { Shot }

const edging: Rgb = srgb(0x4c0f45)

pub data Ring { center: Vec2, radius: F32 }

// A leaver looks larger as it climbs.
pub fn Ring.new(center: Vec2, height: F32) -> Ring {
  Ring { center, radius: 1.7 + plumage.glory_at(height) * 1.1 }
}

pub fn quad_of(ring: Ring) -> Quad { Quad.square(ring.center, ring.radius * 2) }

// A dark edge lets it show against pale water too.
pub fn color_at(ring: Ring, at: Vec2, shot: Shot) -> Rgba {
  from_ring = abs((at - ring.center).length() - ring.radius) - max(0.04, shot.pixel)
  edging.mix(white, shot.coverage(from_ring))
    .with_alpha(shot.coverage(from_ring - shot.pixel * 1.2))
}
