import shading { vec2 }
import ./shore { cell_at }

const spot: Vec2 = vec2(101, 81)

fn with_one_lifted() -> Prey {
  var prey = Prey()
  prey.hatch(cell_at(spot), 5)
  prey.lift(spot)
  prey
}

test "prey goes from the deep to the surface, and is then eaten" {
  var prey = with_one_lifted()
  expect prey.tally() == Tally { deep: 4, surface: 1, eaten: 599_995 }
  prey.eat(0)
  expect prey.tally() == Tally { deep: 4, surface: 0, eaten: 599_996 }
}

test "nothing is lifted from empty water, even beside a full cell" {
  var prey = with_one_lifted()
  prey.lift(spot + vec2(2, 0))
  expect prey.surface.size == 1
}

test "a speck sinks where it has drifted to" {
  var prey = with_one_lifted()
  prey.drift([vec2(3, 0)], 2)
  prey.sink(0)
  expect prey.deep[cell_at(vec2(107, 81))] == 1 and prey.deep[cell_at(spot)] == 4
}

test "a speck doesn't drift onto the salt" {
  var prey = with_one_lifted()
  prey.drift([vec2(0, -80)], 1)
  expect prey.surface[0].at == spot
}

test "no more hatches than was eaten" {
  var prey = with_one_lifted()
  prey.hatch(bed_under(spot), 2 * total)
  expect prey.tally() == Tally { deep: 599_999, surface: 1, eaten: 0 }
}
