import shading { vec2 }

test "a scattered handful fills its patch, and stays inside it" (seed: u32) {
  var dice = Dice(seed)
  center = vec2(100, 60)
  offsets = dice.scatter(center, 10, 500).map(at => at - center)
  expect offsets.all(offset => offset.length() < 10.001)
  for side in [vec2(1, 0), vec2(-1, 0), vec2(0, 1), vec2(0, -1)] {
    expect offsets.any(offset => offset.dot(side) > 5)
  }
}
