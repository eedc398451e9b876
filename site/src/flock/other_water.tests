import shading { vec2 }
import ../helpers { start_spinning }

test "hungry birds fly, and are only ever afloat on water" {
  var flock = Flock(List.filled_by(40, k => vec2(100 + F32(k) * 1.5, 26)), 1), flights = 0
  for _ in 0..60 {
    run(edit flock, 30)
    flights += flock.birds.count(bird => bird.height > 0.9)
    expect flock.birds.all(bird => bird.mind.activity is :flying or shore.is_wet(bird.at))
  }

  expect flights > 20
}

test "a bird that flies to other water heads for the spinner with the most prey to spare" {
  var flock = Flock([spot, spot + vec2(30, 0), spot + vec2(0, 30), spot + vec2(-90, 0)], 1)
  for slot, (prey_in_sight, crowd) in [(40, 2), (60, 20), (500, 0)] {
    start_spinning(edit flock.birds[slot + 1], :clockwise)
    flock.birds[slot + 1].around = Surroundings { prey_in_sight, crowd }
  }

  // The richest of them is too far away to see.
  expect flock.best_spinner_in_sight(spot) == spot + vec2(30, 0)
}

test "a hungry bird follows one that's bound for other water, but not a leaver" {
  var flock = lone_bird(600, 100)
  while next_thought(edit flock) != :leaving {}
  at = flock.birds[0].at
  flock.birds[0].goal = at + vec2(0, 40)
  flock.birds.push(Bird { ..lone_bird(0, 0).birds[0], at })
  expect flock.goal_of_passerby(1, Nearby.of(flock.birds, bird => bird.at)) is none
  flock.birds[0].mind = one_taking_off().birds[0].mind
  expect flock.goal_of_passerby(1, Nearby.of(flock.birds, bird => bird.at)) == at + vec2(0, 40)
}
