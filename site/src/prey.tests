import shading { vec2 }
import ./shore { cell_at }

const spot: Vec2 = vec2(101, 81)

fn with_one_lifted() -> Prey {
  var prey = Prey()
  prey.hatch(cell_at(spot), 5)
  prey.lift(spot)
  prey
}

test "prey goes from the deep to the surface, and is then eaten" {
  var prey = with_one_lifted()
  expect prey.tally() == Tally { deep: 4, surface: 1, eaten: 599_995 }
  prey.eat(0)
  expect prey.tally() == Tally { deep: 4, surface: 0, eaten: 599_996 }
}

test "nothing is lifted from empty water, even beside a full cell" {
  var prey = with_one_lifted()
  prey.lift(spot + vec2(2, 0))
  expect prey.surface.size == 1
}

test "a speck sinks where it has drifted to" {
  var prey = with_one_lifted()
  prey.drift([vec2(3, 0)], 2)
  prey.sink(0)
  expect prey.deep[cell_at(vec2(107, 81))] == 1 and prey.deep[cell_at(spot)] == 4
}

test "a speck doesn't drift onto the salt" {
  var prey = with_one_lifted()
  prey.drift([vec2(0, -80)], 1)
  expect prey.surface[0].at == spot
}

test "no more hatches than was eaten" {
  var prey = with_one_lifted()
  prey.hatch(bed_under(spot), 2 * total)
  expect prey.tally() == Tally { deep: 599_999, surface: 1, eaten: 0 }
}

fn row_of_beds() -> List<Bed> {
  List.filled_by(3, k => bed_under(spot + vec2(F32(k) * 2, 0)))
}

// The cells in the row hold these counts. The rest of what isn't eaten lies far away.
fn stocked(counts: [Size], eaten: Size) -> Prey {
  var prey = Prey()
  for k, bed in row_of_beds() { prey.hatch(bed, counts[k]) }
  prey.hatch(bed_under(vec2(200, 110)), prey.eaten - eaten)
  prey
}

fn counts_in(prey: Prey) -> List<Size> { row_of_beds().map(bed => prey.deep[bed]) }

test "sowing fills a cell to 500, and what's turned away stays eaten" {
  var prey = stocked([499, 500, 620], 300_000)
  prey.sow(row_of_beds().flat_map(bed => List.filled(5, bed)))
  expect counts_in(prey) == [500, 500, 620]
  expect prey.tally() == Tally { deep: 300_001, surface: 0, eaten: 299_999 }
}

test "what a full cell turns away is still there for the rest of the handful" {
  var prey = stocked([500, 0, 0], 150_007)
  prey.sow(row_of_beds().flat_map(bed => List.filled(5, bed)))
  expect counts_in(prey) == [500, 5, 2] and prey.eaten == 150_000
}

test "hatching and sinking still take a cell past 500" {
  var prey = stocked([500, 0, 0], 300_000)
  prey.lift(spot)
  prey.hatch(cell_at(spot), 2)
  prey.sink(0)
  expect counts_in(prey) == [502, 0, 0]
}

// Ten fall on the first cell of the row, and then ten on the second.
fn refusal_for(first: Size, second: Size, eaten: Size) -> Refusal? {
  var prey = stocked([first, second, 0], eaten)
  prey.sow(row_of_beds()[..2].flat_map(bed => List.filled(10, bed)))
}

test refusal_for {
  0, 0, 300_000     => none
  500, 0, 300_000   => none
  500, 491, 300_000 => some(:patch_full)
  0, 0, 150_010     => none
  0, 0, 150_009     => some(:none_to_spare)
  500, 0, 150_009   => some(:none_to_spare)
  500, 500, 150_001 => some(:patch_full)
  500, 500, 150_000 => some(:none_to_spare)
}
