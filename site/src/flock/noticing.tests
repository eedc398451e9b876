import shading { vec2 }
import ../helpers { start_spinning }

// The strength of a clockwise whirlpool, beside one that turns the given way.
fn whirl_beside(turn: mind.Turn, distance: F32) -> F32 {
  var flock = Flock([spot, spot + vec2(distance, 0)], 1)
  start_spinning(edit flock.birds[0], :clockwise)
  start_spinning(edit flock.birds[1], turn)
  run(edit flock, 60)
  flock.birds[0].whirl
}

test "neighbors that turn opposite ways help each other, and those that turn alike spoil" {
  alone = whirl_beside(:clockwise, 20)
  expect 0.9 < alone < 1
  expect whirl_beside(:counterclockwise, 3.5) > alone + 0.03
  expect whirl_beside(:clockwise, 3.5) < alone - 0.03
}

test "a bird turns the way that meshes with its neighbor" {
  for (turn, expected) in [
    (mind.Turn.clockwise, mind.Turn.counterclockwise),
    (:counterclockwise, :clockwise),
  ] {
    var flock = Flock([spot, spot + vec2(4, 0)], 1)
    start_spinning(edit flock.birds[0], turn)
    run(edit flock, 30)
    edit newcomer = flock.birds[1]
    expect newcomer.around.has_room
    newcomer.around.best_neighbor = 99
    for _ in 0..mind.rest_seconds { newcomer.think() }
    expect newcomer.mind.activity == :spinning(expected)
  }
}

test "there's no room to spin right beside a spinner" {
  var flock = Flock([spot, spot + vec2(2, 0)], 1)
  start_spinning(edit flock.birds[0], :clockwise)
  run(edit flock, 6)
  expect not flock.birds[1].around.has_room
}

test "an eddy helps a bird that turns with it, and spoils one that turns against it" {
  (spin, low, high) = each((F32(1), F32(1.2), F32(1.6)), (F32(-1), F32(0.4), F32(0.7)))
  var flock = Flock([spot], 1)
  start_spinning(edit flock.birds[0], :clockwise)
  run(edit flock, 60, eddies: [Swirl { at: spot, reach: 12, spin, upwelling: 0 }])
  expect low < flock.birds[0].whirl < high
}
