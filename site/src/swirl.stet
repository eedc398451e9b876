// A patch of turning water. A bird's whirlpool and an eddy from the viewer's paddle are both one of
// these, so they carry prey, lift it, and help or spoil one another in the same way.
import shading { Vec2 }

// The water beyond `reach` is left alone. `spin` is the radians a second at the center, and is
// positive for clockwise. `upwelling` is 1.0 for a lone bird at full speed.
pub data Swirl { at: Vec2, reach: F32, spin: F32, upwelling: F32 }

// Deep water rises within this share of the reach.
pub const core: F32 = 0.4

// How quickly the water that has risen spreads outward.
const spreading: F32 = 0.62

// How far from its center a bird's whirlpool rubs against the water around it.
pub const rim: F32 = 1.8

fn Swirl.falloff(self, distance_squared: F32) -> F32 {
  inside = max(1 - distance_squared / (@reach * @reach), 0)
  inside * inside * inside
}

pub fn Swirl.velocity_at(self, at: Vec2) -> Vec2 {
  offset = at - @at
  (offset.perpendicular() * @spin + offset * (@upwelling * spreading))
    * @falloff(offset.length_squared())
}

// How fast this swirl would turn a whirlpool that's this far from its center, with clockwise
// positive. Near the center it's carried round the same way. Farther out only its near side is
// dragged, so it's turned the opposite way, like a gear.
pub fn Swirl.twist_at(self, distance: F32) -> F32 {
  (near, far) = (distance - rim, distance + rim)
  @spin * (far * @falloff(far * far) - near * @falloff(near * near)) / 2
}
