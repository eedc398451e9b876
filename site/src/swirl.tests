import shading { vec2 }

const clockwise: Swirl = Swirl { at: vec2(50, 50), reach: 4, spin: 3, upwelling: 1 }

test "a clockwise swirl carries the water on its right downward and outward" {
  velocity = clockwise.velocity_at(vec2(51, 50))
  expect velocity.y > velocity.x > 0
}

test "the water beyond its reach is still" {
  expect clockwise.velocity_at(vec2(54.1, 50)).length() == 0
  expect clockwise.twist_at(4.1 + rim) == 0
}

test "it turns a neighbor the opposite way, and what's in its middle the same way" {
  expect clockwise.twist_at(3.5) < -1
  expect clockwise.twist_at(0) > 1
}
