import shading { vec2 }

fn velocity_at(paddle: Paddle, at: Vec2) -> Vec2 {
  var sum = Vec2.zero()
  for swirl in paddle.swirls() { sum += swirl.velocity_at(at) }
  sum
}

fn hold(edit paddle: Paddle, blade: Vec2?, steps: Int) {
  for _ in 0..steps { paddle.step(blade, 0.1) }
}

test "the water follows a stroke, and is still again after a while" {
  var paddle = Paddle()
  for k in 0..20 { paddle.step(vec2(100 + F32(k) * 2, 80), 0.1) }
  expect velocity_at(paddle, vec2(128, 80)).x > 3
  hold(edit paddle, none, 91)
  expect paddle.swirls().is_empty()
}

test "each dip winds up a whirlpool that turns the other way from the last" {
  var paddle = Paddle()
  hold(edit paddle, vec2(100, 80), 20)
  hold(edit paddle, none, 1)
  hold(edit paddle, vec2(150, 80), 20)
  expect velocity_at(paddle, vec2(104, 80)).y > 2 and velocity_at(paddle, vec2(154, 80)).y < -2
  expect velocity_at(paddle, vec2(125, 80)).length() == 0
}

test "however it's waved about, the eddies are few and finite" (path: List<(u8, u8)?>) {
  var paddle = Paddle()
  for spot in path {
    paddle.step(spot.map(((x, y)) => vec2(F32(x), F32(y))), 0.03)
    expect paddle.eddies.size <= most_eddies and paddle.eddies.all(eddy => eddy.at.is_finite())
  }
}
