import shading { vec2 }
import ./helpers { start_spinning }

const spot: Vec2 = vec2(120, 80)

// A lone bird that has just set off on a long flight.
fn one_taking_off() -> Flock {
  var flock = Flock([spot], 1)
  edit bird = flock.birds[0]
  bird.around.has_room = false
  while bird.mind.activity is not :flying { bird.think() }
  bird.goal = spot + vec2(20, 0)
  flock
}

// A lone bird with this much fat, whose thoughts come on the half second.
fn lone_bird(fat: Size, starts_at: day.Second) -> Flock {
  var flock = Flock([spot], 1, starts_at: starts_at)
  flock.steps = steps_per_second / 2
  flock.birds[0].mind = mind.Mind(mind.Temper { patience: 99 }, fat)
  flock
}

// Runs up to the bird's next thought, and has it catch this many on the way.
fn next_thought(edit flock: Flock, caught: u8 = 0) -> ignorable mind.Activity {
  flock.birds[0].caught = caught
  run(edit flock, steps_per_second - flock.steps % steps_per_second)
  flock.birds[0].mind.activity
}

test "a spinner stops when nothing comes up, and its whirlpool dies away" {
  var flock = Flock([spot], 1)
  start_spinning(edit flock.birds[0], :clockwise)
  run(edit flock, 3 * steps_per_second)
  expect flock.birds[0].swirl() is not none
  run(edit flock, steps_per_second)
  expect not flock.birds[0].mind.is_spinning()
  run(edit flock, 2 * steps_per_second)
  expect flock.birds[0].swirl() is none
}

test "a spinner in a current that meets the shore at 45 degrees slides along it, and spins on" {
  var edge = vec2(128, 30)
  while shore.is_wet(edge - vec2(0, 0.001)) { edge.y -= 0.001 }
  out = shore.seaward(edge)
  along = out.perpendicular() * each(F32(1), -1)

  // An eddy that's this wide and far away is a nearly even current.
  current = (along - out).normalize_or_zero()
  eddy = Swirl { at: edge + current.perpendicular() * 100, reach: 9000, spin: 0.01, upwelling: 0 }
  expect (eddy.velocity_at(edge) - current).length() < 0.01

  var flock = Flock([edge], 1)
  start_spinning(edit flock.birds[0], :clockwise)
  for _ in 0..6 {
    before = flock.birds[0].at
    for _ in 0..steps_per_second {
      run(edit flock, 1, [Speck { at: flock.birds[0].at }], eddies: [eddy])
    }

    bird = flock.birds[0]
    expect 0.3 < (bird.at - before).dot(along) < 1
    expect shore.is_wet(bird.at) and bird.mind.is_spinning()
  }
}

test "the first birds' fat is drawn evenly from 0 to 599" {
  fats = Flock(List.filled(12_000, spot), 1).birds.map(bird => bird.account().fat())
  expect fats.min() == 0 and fats.max() == 599
  for sixth in 0..6 { expect 1850 < fats.count(fat => fat / 100 == sixth) < 2150 }
}

// ## Dusk

test "a rested picker leaves if it has 600, and it's dusk" {
  (fat, second, leaves) =
    each((599, 100, false), (600, 100, true), (600, 99, false), (600, 129, true), (600, 130, false))
  var flock = lone_bird(fat, second - 2)
  for _ in 0..2 { expect next_thought(edit flock) == :picking }
  expect next_thought(edit flock) == (if leaves { mind.Activity.leaving } else { :picking })
  expect flock.clock.seconds() == F32(second) + 0.5
}

test "dusk ends no spin" {
  var flock = lone_bird(700, 99)
  start_spinning(edit flock.birds[0], :clockwise)
  while flock.clock.seconds() < 131 {
    expect next_thought(edit flock, caught: 3) == :spinning(:clockwise)
  }
}

test "a ready bird whose spin ends at dusk rests, and then leaves even beside a feast" {
  var flock = lone_bird(700, 107)
  start_spinning(edit flock.birds[0], :clockwise)
  for _ in 0..3 { expect next_thought(edit flock) is :spinning(_) }
  expect next_thought(edit flock) == :picking and flock.clock.seconds() == 110.5
  for _ in 0..2 { expect next_thought(edit flock) == :picking }

  // A neighbor that's doing well would have it spin again, if it weren't dusk.
  var feaster = lone_bird(100, 0).birds[0]
  start_spinning(edit feaster, :clockwise)
  for _ in 0..2 {
    feaster.mind.think(mind.Senses {
      caught: 20,
      best_neighbor: 0,
      has_room: true,
      easier_turn: :clockwise,
    })
  }

  flock.birds.push(Bird { ..feaster, at: flock.birds[0].at + vec2(5, 0) })
  var by_day = copy flock
  by_day.clock = DayClock(50)
  expect next_thought(edit by_day) is :spinning(_)
  expect next_thought(edit flock) == :leaving and flock.clock.seconds() == 113.5
}

test "in a crowd or alone, a leaver is off the bottom edge within 30 seconds, and never eats" {
  set_time_limit(2m)
  var flock = eve_of_dusk(each(3, 40, 400, 2400))
  run(edit flock, 4 * steps_per_second)
  for _ in 0..29 * 5 {
    here = flock.birds.filter(bird => bird.is_here())
    expect here.all(bird => bird.mind.activity == :leaving and bird.at.y <= shore.map_size.y)
    expect here.all(bird => 0 < bird.at.x < shore.map_size.x and bird.at.y > 0)
    expect here.size + flock.gone_south == flock.birds.size
    expect run(edit flock, steps_per_glance, flock.birds.map(bird => Speck { at: bird.at })) == 0
  }

  expect flock.birds.all(bird => not bird.is_here() and bird.at.y > shore.map_size.y)
}

// How many of the leavers that are still here have four others close by, out of a hundred.
fn percent_in_flocks(flock: Flock) -> Int {
  leavers = flock.birds.filter(bird => bird.mind.activity == :leaving)
  leavers.count(bird => leavers.count(other => (other.at - bird.at).length() < 6) > 4) * 100
    / leavers.size
}

test "leavers climb, and gather into flocks" {
  var flock = eve_of_dusk(250)
  run(edit flock, 4 * steps_per_second)
  expect percent_in_flocks(flock) < 10
  run(edit flock, 7 * steps_per_second)
  expect percent_in_flocks(flock) > 80 and flock.birds.all(bird => bird.height > 2)
}
