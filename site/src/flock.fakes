// Flocks that are set up for tests. These reach inside a Flock, which helpers.tests can't.

// Steps the flock, and returns how many specks were caught.
fn run(edit flock: Flock, steps: Int, specks: [Speck] = [], eddies: [Swirl] = []) -> ignorable Int {
  (specks_nearby, wind) = (Nearby.of(specks, speck => speck.at), Wind(0))
  var caught = 0
  for _ in 0..steps {
    caught += flock.step(Surface { specks, specks_nearby, eddies, wind }).count(it => it)
  }

  caught
}

// Ready birds all over the lake, which will have rested just as dusk begins.
fn eve_of_dusk(birds: Int) -> Flock {
  var dice = Dice(1)
  var flock = Flock(List.filled_by(birds, _ => shore.somewhere_wet(edit dice)), 1, starts_at: 97)
  for edit bird in flock.birds { bird.mind = mind.Mind(mind.Temper {}, 600) }
  flock
}

// A full flock that's close to dawn, and from which this many have flown south.
pub fn eve_of_dawn(leavers: Int, stayers_fat: Size = 0, second: day.Second = 219) -> Flock {
  var flock = eve_of_dusk(2400), dice = Dice(2)
  staying =
    List.filled_by(2400, slot => slot).sorted_by(_ => dice.below(1_000_000))[leavers..].list()
  for slot in staying {
    flock.birds[slot].mind = mind.Mind(mind.Temper {}, stayers_fat)
  }

  run(edit flock, 30 * steps_per_second)
  expect flock.gone_south == leavers
  flock.clock = DayClock(second)
  flock
}
