// The way south. Leavers make for the nearest of a few winding flyways, so even one that sets off
// alone soon falls in with others.
import shading { Vec2, sin, vec2 }
import ./shore { map_size }

const flyway_count = 4

// A bird aims at its flyway this far ahead.
const foresight: F32 = 22

// How far across the map a flyway is, at some distance down it.
fn flyway_x(flyway: Int, y: F32) -> F32 {
  map_size.x * (F32(flyway) + 0.8) / (F32(flyway_count) + 0.6)
    + sin(y * 0.05 + F32(flyway) * 0.7) * 10
}

// A direction, which always leads down the map.
pub fn way_south(at: Vec2) -> Vec2 {
  var across = map_size.x
  for flyway in 0..flyway_count {
    offset = flyway_x(flyway, at.y + foresight) - at.x
    if offset.abs() < across.abs() { across = offset }
  }

  vec2(across, foresight).normalize_or_zero()
}
