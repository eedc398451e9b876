import shading { vec2 }
import ../helpers { start_spinning }

test "birds that peck at the same moment don't share a speck" {
  var flock = Flock(List.filled(60, spot), 1)
  expect run(edit flock, 1, [Speck { at: spot }]) == 1
  expect flock.birds.sum(bird => Int(bird.caught)) == 1
}

test "a picker swims over to prey that it can see, and takes it" {
  var flock = Flock([spot], 1)
  specks = List.filled(9, Speck { at: spot + vec2(0, -2) })
  expect run(edit flock, 12, specks) == 0
  expect run(edit flock, 75, specks) > 0
}

test "a spinner's mind is told of just what it caught" {
  var flock = Flock([spot], 1), caught = 0
  start_spinning(edit flock.birds[0], :clockwise)
  for _ in 0..4 {
    caught += run(edit flock, steps_per_second, [Speck { at: flock.birds[0].at }])
  }

  expect caught > mind.effort and flock.birds[0].mind.is_spinning()
  expect flock.birds[0].mind.recent_catch() + flock.birds[0].caught == caught
}

test "a bird neither sees nor eats the prey below it, from taking off until it's down again" {
  // The bird glances round every sixth step, so this tries each moment of the flight.
  var flock = one_taking_off(), steps_flying = 0, steps_coming_down = 0
  flock.steps = each(0..steps_per_glance)
  loop {
    bird = copy flock.birds[0]
    is_flying = bird.mind.activity is :flying
    if not is_flying and bird.height < 0.3 { break }
    if is_flying { steps_flying += 1 } else { steps_coming_down += 1 }
    expect run(edit flock, 1, List.filled(9, Speck { at: bird.at })) == 0
    expect flock.birds[0].caught == 0 and flock.birds[0].around.prey_in_sight == 0
  }

  expect steps_flying > steps_per_second and steps_coming_down > 0
  run(edit flock, steps_per_glance, List.filled(9, Speck { at: flock.birds[0].at }))
  expect flock.birds[0].around.prey_in_sight == 9
}

test "in a crowd, the specks that are taken are those under the bills of the birds that ate" {
  var dice = Dice(1)
  var flock = Flock(List.filled_by(40, _ => spot + dice.in_disc(12)), 1), meals = 0
  wind = Wind(0)
  for _ in 0..10 * steps_per_second {
    specks = List.filled_by(200, _ => Speck { at: spot + dice.in_disc(14) })
    specks_nearby = Nearby.of(specks, speck => speck.at)
    before = copy flock.birds
    is_caught = flock.step(Surface { specks, specks_nearby, eddies: [], wind })

    var eaters = List<Vec2>(), taken = List<Vec2>()
    for slot, bird in before {
      if flock.birds[slot].meals > bird.meals { eaters.push(bird.at) }
    }

    for index, speck in specks {
      if is_caught[index] { taken.push(speck.at) }
    }

    expect taken.size == eaters.size
    expect taken.all(speck => eaters.any(bird => (bird - speck).length() < 1))
    expect eaters.all(bird => taken.any(speck => (bird - speck).length() < 1))
    meals += taken.size
  }

  expect meals > 200
}
