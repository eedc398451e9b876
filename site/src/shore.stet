// The shape of the lake, and the grid of cells that covers it. Places are measured from the top
// left corner of the map, with y running down, and a bird is a little more than one unit long.
import shading { Vec2, sign, sin, vec2 }
import ./dice { Dice }

pub const columns = 128
pub const rows = 80
pub const cell_count = columns * rows
pub const cell_width: F32 = 2
pub const map_size: Vec2 = vec2(F32(columns), F32(rows)) * cell_width
pub const middle: Vec2 = map_size / 2

pub type Column = Int where 0 <= it < columns
pub type Row = Int where 0 <= it < rows
pub type Cell = Int where 0 <= it < cell_count

pub fn column_at(x: F32) -> Column {
  claim if 0 <= x < map_size.x { lies_in(x, result) }

  (x / cell_width).to_int_clamped(0, columns - 1)
}

pub fn row_at(y: F32) -> Row {
  claim if 0 <= y < map_size.y { lies_in(y, result) }

  (y / cell_width).to_int_clamped(0, rows - 1)
}

// Whether a distance from the map's edge falls in this column or row, give or take some rounding.
spec fn lies_in(distance: F32, strip: Int) -> Bool {
  -0.001 < distance - F32(strip) * cell_width < cell_width + 0.001
}

// A place that's off the map belongs to the nearest cell on it.
pub fn cell_at(at: Vec2) -> Cell {
  claim result % columns == column_at(at.x) and result / columns == row_at(at.y)

  row_at(at.y) * columns + column_at(at.x)
}

pub fn center_of(cell: Cell) -> Vec2 {
  vec2(F32(cell % columns) + 0.5, F32(cell / columns) + 0.5) * cell_width
}

// Roughly how far it is to the nearest salt. It's negative on land.
pub fn offshore(at: Vec2) -> F32 {
  bays = sin(at.x * 0.052 + sin(at.y * 0.07) * 1.6 + 1) * 4.5
    + sin(at.y * 0.11 + sin(at.x * 0.09) * 2) * 2.2
  coves = sin(at.x * 0.31 + sin(at.y * 0.23) * 2) * sin(at.y * 0.27 + sin(at.x * 0.19) * 2)
  min(inside_basin(at) + bays, outside_islands(at) + bays * 0.2) + coves * 0.9
}

// The basin is halfway between an oval and a rectangle.
fn inside_basin(at: Vec2) -> F32 {
  from_middle = ((at - middle) / (middle - vec2(11, 9))).abs()
  (1 - (from_middle.x.powi(3) + from_middle.y.powi(3) + 1e-6).pow(1.0 / 3.0)) * 80
}

fn outside_islands(at: Vec2) -> F32 {
  large = ((at - vec2(181, 56)) * vec2(0.75, 1.1)).length() - 5.5
  small = ((at - vec2(70, 108)) * vec2(1, 0.8)).length() - 3
  min(large, small)
}

// The direction that leads away from the nearest salt, judged over a distance of `span`.
pub fn seaward(at: Vec2, span: F32 = 0.5) -> Vec2 {
  here = offshore(at)
  vec2(offshore(at + vec2(span, 0)) - here, offshore(at + vec2(0, span)) - here).normalize_or_zero()
}

// The part of a velocity that runs along the shore, for something at the water's edge that's to go
// on for `seconds`. It's none if that leads nowhere, as at the end of a cove.
pub fn slide(at: Vec2, velocity: Vec2, seconds: F32) -> Vec2? {
  claim if result is some(slid) { is_wet(at + slid * seconds) }

  out = seaward(at, span: 0.02)
  along = out.perpendicular() * sign(out.cross(velocity))

  // In a bay, a straight line along the shore runs into the salt, so this bends out until it's
  // clear.
  for bend in [F32(0), 0.02, 0.05, 0.1, 0.2, 0.4] {
    way = (along + out * bend).normalize_or_zero()
    slid = way * max(velocity.dot(way), 0)
    if is_wet(at + slid * seconds) { return slid }
  }

  none
}

// Birds and prey keep this far from the salt.
const margin: F32 = 0.9

const is_open_water: List<Bool> = List.filled_by(cell_count, cell => offshore(center_of(cell)) > 5)

// Most places are far from any salt, which is much quicker to look up than to work out.
pub fn is_wet(at: Vec2) -> Bool { is_open_water[cell_at(at)] or offshore(at) > margin }

pub fn somewhere_wet(edit dice: Dice) -> Vec2 {
  claim is_wet(result)

  loop {
    at = center_of(dice.below(cell_count)) + dice.in_disc(1)
    if is_wet(at) { return at }
  }
}

// A place on the water that's within `spread` of `aim`, if a few tries find one.
pub fn water_near(aim: Vec2, spread: F32, edit dice: Dice) -> Vec2? {
  claim if result is some(goal) { is_wet(goal) }

  for _ in 0..8 {
    goal = aim + dice.in_disc(spread)
    if is_wet(goal) { return goal }
  }

  none
}

// Whether a place is on the salt beyond the south shore. Both islands are in the map's upper three
// quarters.
pub fn is_south_of_lake(at: Vec2) -> Bool { at.y > map_size.y * 0.75 and offshore(at) < 0 }

// Deep prey is only kept in cells whose middle is under water. A swirl could hardly draw on a cell
// that's mostly salt, so whatever sank there would be lost to the lake.
pub type Bed = Cell where is_wet(center_of(it))

// This looks two cells each way.
fn nearest_bed(cell: Cell) -> Bed? {
  center = center_of(cell)
  List
    .filled_by(25, k => cell_at(center + vec2(F32(k % 5 - 2), F32(k / 5 - 2)) * cell_width))
    .filter_map(other => Bed.of(other))
    .min_by(bed => (center_of(bed) - center).length())
}

// The deep that's below a place on the water. At the very edge, that's the nearest bed.
pub fn bed_under(at: Vec2) -> Bed {
  claim if is_wet(center_of(cell_at(at))) { result == cell_at(at) }

  cell = cell_at(at)
  Bed.of(cell) else nearest_bed(cell) else panic("this place is far from any water")
}
