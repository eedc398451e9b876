// The distance from a place to the outline of a shape, which is negative inside it.
import shading { Vec2, mix, saturate }

pub fn oval(at: Vec2, radii: Vec2) -> F32 { ((at / radii).length() - 1) * min(radii.x, radii.y) }

// A line whose thickness changes evenly from one end to the other.
pub fn limb(at: Vec2, from: Vec2, to: Vec2, from_radius: F32, to_radius: F32) -> F32 {
  along = saturate((at - from).dot(to - from) / ((to - from).length_squared() + 1e-6))
  (at - from.mix(to, along)).length() - mix(from_radius, to_radius, along)
}
