import shading { vec2 }
import ./bird { Bird }
import ./helpers { note_landings }
import ./mind { Activity }
import ./shore { Bed }

fn all_beds() -> List<Bed> {
  List.filled_by(shore.cell_count, cell => cell).filter_map(Bed.of)
}

fn run(edit lake: Lake, seconds: Int) {
  for _ in 0..seconds * day.steps_per_second { lake.step() }
}

test "the birds find the prey, some by spinning and some by picking" {
  var lake = Lake(1)
  run(edit lake, 20)
  fed = lake.flock.birds.filter(bird => bird.mind.recent_catch() >= 4)
  expect fed.count(bird => bird.mind.is_spinning() and bird.mind.seconds > 10) > 200
  expect fed.count(bird => bird.mind.activity is :picking and bird.mind.seconds > 10) > 100

  census = lake.census()
  expect census.spinning + census.picking + census.flying == bird_count and census.flying > 0
}

test "with no birds, nothing comes up" {
  var lake = Lake(1, birds: 0)
  before = lake.prey.tally()
  run(edit lake, 5)
  expect lake.prey.surface.is_empty() and lake.prey.tally().deep > before.deep
}

test "birds can't tell rich water from poor until something has been lifted" {
  seed = each(u32(1), 2, 3)
  var poor = Lake(seed, birds: 12)
  var rich = copy poor
  for bed in all_beds() { rich.prey.hatch(bed, 40) }
  for _ in 0..600 {
    poor.step()
    rich.step()
    if not poor.prey.surface.is_empty() or not rich.prey.surface.is_empty() { break }
    expect rich.flock == poor.flock
  }

  expect rich.time > 2.0 and rich.prey.tally().deep > poor.prey.tally().deep + 200_000
}

// The same lake with more in its deep, by a different amount in each cell that isn't to be `kept`.
fn restocked(lake: Lake, edit dice: Dice, kept: Set<Int> = Set()) -> Lake {
  var richer = copy lake
  for bed in all_beds() {
    if not kept.has(bed) { richer.prey.hatch(bed, dice.below(70)) }
  }

  richer
}

// The cells that these swirls may lift from.
fn cells_under(swirls: [Swirl]) -> Set<Int> {
  var cells = Set<Int>()
  for Swirl { at, reach, .. } in swirls {
    radius = reach * swirl.core
    for row in shore.row_at(at.y - radius)..=shore.row_at(at.y + radius) {
      for column in shore.column_at(at.x - radius)..=shore.column_at(at.x + radius) {
        cells.add(shore.bed_under(shore.center_of(row * shore.columns + column)))
      }
    }
  }

  cells
}

table name_of(activity: Activity) -> Str {
  :picking     => "picking"
  :spinning(_) => "spinning"
  :flying      => "flying"
  :leaving     => "leaving"
  :gone        => "gone"
  :arriving    => "arriving"
}

test "all through a run, no choice that a bird makes depends on the deep" {
  set_time_limit(3m)
  var lake = Lake(1, birds: 400), dice = Dice(9), choices = Map<Text, Int>(), steps_left_out = 0
  for step in 0..40 * day.steps_per_second {
    blade = if step % 300 < 60 { some(shore.middle) } else { none }
    (before, halfway) = (copy lake, risen(lake, blade))
    lake.step(blade: blade)

    // Once the lifting is over, the deep can be changed anywhere, even under a spinner.
    expect fed(restocked(halfway, edit dice)).flock == lake.flock

    // Before that, it can be changed wherever nothing is lifting. The blooms then hatch a little
    // less, which now and again does change what comes up.
    var twin = restocked(before, edit dice, kept: cells_under(halfway.swirls()))
    if risen(twin, blade).prey.surface != halfway.prey.surface {
      steps_left_out += 1
      continue
    }

    twin.step(blade: blade)
    expect twin.flock == lake.flock and twin.prey.surface == lake.prey.surface
    expect twin.prey.tally().deep > lake.prey.tally().deep + 150_000
    for slot, bird in before.flock.birds {
      (from, to) = (name_of(bird.mind.activity), name_of(lake.flock.birds[slot].mind.activity))
      choices.get_or_insert("{from} to {to}", 0) += 1
    }
  }

  expect steps_left_out < 60
  for choice in [
    "picking to spinning",
    "spinning to picking",
    "picking to flying",
    "flying to picking",
  ] {
    expect (choices.get(choice) else 0) > 50
  }
}

test "a speck only leaves the surface at the bill of a bird, until it's old" {
  var lake = Lake(1, birds: 100), meals = 0
  for _ in 0..20 * day.steps_per_second {
    (birds, halfway) = (copy lake.flock.birds, risen(lake, none))
    lake.step()
    meals += lake.prey.eaten - halfway.prey.eaten

    // No speck drifts as far as this in one step.
    for speck in halfway.prey.surface {
      age = speck.age + day.step_seconds
      is_left = lake.prey.surface.any(now => now.age == age and (now.at - speck.at).length() < 0.3)
      expect is_left or age > speck_seconds or birds.any(bird => (bird.at - speck.at).length() < 1)
    }
  }

  expect meals > 200
}

test "a whirlpool exhausts the water beneath it" {
  var lake = Lake(1, birds: 0)
  (at, beside) = (vec2(121, 81), vec2(125, 81))
  lake.prey.hatch(shore.cell_at(at), 200)
  untouched = lake.prey.deep[shore.cell_at(beside)]
  for _ in 0..3000 { lake.lift(Swirl { at, reach: 3.9, spin: 3, upwelling: 1 }) }
  expect lake.prey.deep[shore.cell_at(at)] < 5 and lake.prey.surface.size > 195
  expect lake.prey.deep[shore.cell_at(beside)] == untouched
}

test "the specks that were caught are eaten, and old ones sink" {
  var lake = Lake(1, birds: 0)
  for x in [F32(101), 111, 121, 131] {
    lake.prey.hatch(shore.cell_at(vec2(x, 81)), 1)
    lake.prey.lift(vec2(x, 81))
    lake.prey.drift(lake.prey.surface.map(_ => Vec2.zero()), 2.5)
  }

  before = lake.prey.tally()
  clear_surface(edit lake.prey, [true, false, true, false])
  expect lake.prey.surface.map(speck => speck.at.x) == [131]
  expect lake.prey.eaten == before.eaten + 2 and lake.prey.tally().deep == before.deep + 1
}

test "no prey ends up on the salt" {
  var lake = Lake(2, birds: 200)
  run(edit lake, 20)
  for cell, count in lake.prey.deep { expect count == 0 or shore.is_wet(shore.center_of(cell)) }

  expect lake.prey.surface.all(speck => shore.offshore(speck.at) > 0)
}

test "a whirlpool brings back the prey that sank beneath it, however near the salt" {
  var lake = Lake(1, birds: 0), tried = 0
  for cell in 0..shore.cell_count {
    corners = [vec2(-0.95, -0.95), vec2(0.95, -0.95), vec2(-0.95, 0.95), vec2(0.95, 0.95)]
    wet = corners.map(corner => shore.center_of(cell) + corner).filter(shore.is_wet)
    [at] = wet else continue
    tried += 1

    // These are lifted in the middle of the lake, and drift to the corner to sink.
    lake.prey = Prey()
    lake.prey.hatch(shore.cell_at(shore.middle), 100)
    for _ in 0..100 { lake.prey.lift(shore.middle) }
    lake.prey.drift(List.filled(100, at - shore.middle), 1)
    for _ in 0..100 { lake.prey.sink(0) }

    for _ in 0..3000 { lake.lift(Swirl { at, reach: 3.9, spin: 3, upwelling: 1 }) }
    expect lake.prey.surface.size > 50
  }

  expect tried > 50
}

fn count_near(lake: Lake, at: Vec2) -> Int {
  lake.flock.birds.count(bird => (bird.at - at).length() < 14 and bird.is_afloat())
}

test "seeding moves prey from the eaten to the deep, under the viewer's hand" {
  var lake = Lake(1, birds: 0)
  before = copy lake.prey
  lake.seed(vec2(100, 60), 5000)
  expect lake.prey.eaten == before.eaten - 5000
  for cell, count in lake.prey.deep {
    if (shore.center_of(cell) - vec2(100, 60)).length() > 12 { expect count == before.deep[cell] }
  }
}

test "seeding the salt does nothing" {
  var lake = Lake(1, birds: 0)
  before = lake.prey.tally()
  lake.seed(vec2(-20, 500), 5000)
  expect lake.prey.tally() == before
}

// A lake with no birds, and all but `eaten` of its prey in one cell that's far from the seeding.
fn empty_lake(eaten: Int) -> Lake {
  var lake = Lake(1, birds: 0)
  lake.prey = Prey()
  lake.prey.hatch(shore.bed_under(vec2(200, 110)), prey.total - eaten)
  lake
}

test "seeding stops exactly at the blooms' share" {
  var lake = empty_lake(150_010)
  for _ in 0..2 {
    lake.seed(vec2(100, 60), 6000)
    expect lake.prey.tally() == prey.Tally { deep: 450_000, surface: 0, eaten: 150_000 }
  }
}

test "below the blooms' share nothing is sown, and the blooms go on hatching" {
  var lake = empty_lake(149_000)
  before = copy lake.prey
  lake.seed(vec2(100, 60), 6000)
  expect lake.prey == before and lake.prey.eaten == 149_000
  run(edit lake, 1)
  expect lake.prey.eaten < 147_500
}

// One empty cell may be right beside a bloom, so this goes by the water all around.
fn poorest_water(lake: Lake) -> Vec2 {
  places = List.filled_by(shore.cell_count, shore.center_of)
  candidates = List.filled_by(270, k => places[k * 37]).filter(at => shore.offshore(at) > 25)
  candidates.min_by(center => {
    places
      .filter(at => (at - center).length() < 24)
      .sum(at => Int(lake.prey.deep[shore.cell_at(at)]))
  }) else panic("the lake has no middle")
}

test "birds find a seeded patch, and gather there" {
  set_time_limit(2m)
  var plain = Lake(1)
  spot = poorest_water(plain)
  var seeded = copy plain
  seeded.seed(spot, 20_000)
  run(edit plain, 25)
  run(edit seeded, 25)
  expect count_near(seeded, spot) > count_near(plain, spot) * 2
}

test "stirring lifts prey, and carries it round" {
  var lake = Lake(1, birds: 0)
  for _ in 0..90 { lake.step(blade: shore.middle) }
  expect lake.prey.surface.size > 30

  before = lake.prey.surface[0].at - shore.middle
  lake.step()
  after = lake.prey.surface[0].at - shore.middle
  expect before.cross(after) > 0.1 and after.length() > before.length()
}

test "stirring carries the birds round too" {
  var lake = Lake(1, birds: 1)
  blade = lake.flock.birds[0].at + vec2(3, 0)
  for _ in 0..45 { lake.step(blade: blade) }
  bird = lake.flock.birds[0]
  expect (bird.at - blade).cross(bird.around.current) > 5
}

test "left alone for three minutes, the lake is still lively" {
  set_time_limit(5m)
  var lake = Lake(3)
  run(edit lake, 180)
  (census, tally) = (lake.census(), lake.prey.tally())
  expect census.spinning > 500 and census.picking > 500 and 20 < census.flying < 500
  expect 10_000 < tally.surface < 60_000 and tally.eaten > 100_000 and tally.deep > 100_000
}

// The birds on the water that hardly move in any of the next five seconds.
fn count_stuck(edit lake: Lake) -> Int {
  var stuck = List.filled_by(lake.flock.birds.size, slot => slot)
  for _ in 0..5 {
    before = lake.flock.birds.map(bird => bird.at)
    run(edit lake, 1)
    stuck.retain(slot => {
      bird = lake.flock.birds[slot]
      bird.is_afloat() and (bird.at - before[slot]).length() < 0.01
    })
  }

  stuck.size
}

test "left alone for five minutes, hardly any bird is stuck" {
  set_time_limit(10m)
  var lake = Lake(7)

  // The page opens nine seconds in.
  run(edit lake, 9)
  for _ in 0..10 {
    run(edit lake, 25)
    expect count_stuck(edit lake) < 10
  }
}

test "left alone, hundreds fly south at the first dusk, and more at the second" {
  set_time_limit(10m)
  var lake = Lake(7)
  for (seconds, least, most) in [(160, 250, 550), (165, 700, 1100)] {
    before = lake.flock.gone_south
    for _ in 0..seconds {
      run(edit lake, 1)
      tally = lake.prey.tally()
      expect tally.deep + tally.surface + tally.eaten == 600_000
    }

    (census, flown) = (lake.census(), lake.flock.gone_south - before)
    expect lake.flock.clock.seconds() == 160 and least <= flown <= most
    expect census.spinning + census.picking + census.flying == 2400 - flown
    expect lake.passage() == :after_dusk(60, flown)
    expect not lake.flock.birds.any(bird => bird.mind.activity == :leaving)

    // Those that have gone aren't counted as ready, and the first newcomers aren't yet in sight.
    run(edit lake, 60)
    stayers = lake.flock.birds.filter(bird => bird.at.y < 160)
    expect lake.passage() == :before_dusk(120, stayers.count(bird => bird.account().fat() >= 600))
    at_dawn = lake.census()
    expect at_dawn.spinning + at_dawn.picking + at_dawn.flying == 2400 - flown < stayers.size

    run(edit lake, 15)
    refilled = lake.census()
    expect refilled.spinning + refilled.picking + refilled.flying == 2400
    expect lake.flock.birds.map(bird => bird.band).max() == 2400 + lake.flock.gone_south
  }
}

// ## Where newcomers land

// A step in which nothing hatches, so that empty water stays empty.
fn step_without_blooms(edit lake: Lake) {
  swirls = lake.swirls()
  for swirl in swirls { lake.lift(swirl) }
  lake.feed(swirls)
}

test "newcomers land in the half of the lake where birds are feeding well" {
  set_time_limit(5m)
  side = each(F32(-1), 1)
  var lake = Lake(1), landed = Map<Int, Bird>()
  lake.flock = flock.eve_of_dawn(400, stayers_fat: 300, second: 205)

  // The prey stops a little short of the middle, so that none drifts across.
  lake.prey = Prey()
  for bed in all_beds() {
    if (shore.center_of(bed).x - 128) * side > 12 { lake.prey.hatch(bed, 150) }
  }

  while lake.flock.newcomers == 0 { step_without_blooms(edit lake) }
  expect lake.flock.birds.count(bird => bird.mind.is_spinning() and bird.meals > 20) > 200
  expect lake.prey.surface.all(speck => (speck.at.x - 128) * side > 0)
  while lake.flock.clock.seconds() != 20 {
    step_without_blooms(edit lake)
    note_landings(lake.flock, edit landed)
  }

  expect landed.size == 400 and landed.count((_, bird) => (bird.at.x - 128) * side > 0) >= 320
}

test "left alone, hardly any of the second dawn's newcomers go hungry when they land" {
  set_time_limit(10m)
  var lake = Lake(7), steps_down = Map<Int, Int>(), hungry = 0
  run(edit lake, 240 + 219)
  before = lake.flock.newcomers
  for _ in 0..51 * day.steps_per_second {
    lake.step()
    for bird in lake.flock.birds {
      if bird.band <= 2400 + before or bird.mind.activity == :arriving { continue }
      edit steps = steps_down.get_or_insert(bird.band, -1)
      steps += 1
      if steps == 10 * day.steps_per_second and bird.meals < 3 { hungry += 1 }
    }
  }

  expect 700 <= steps_down.size <= 1100 and steps_down.size == lake.flock.gone_south - before
  expect steps_down.all((_, steps) => steps >= 10 * day.steps_per_second)
  expect hungry * 100 <= steps_down.size * 3
}

test "the same lake brings the same newcomers to the same places, whatever lies unlifted" {
  set_time_limit(5m)
  var lake = Lake(7, birds: 400, starts_at: 40), again = Lake(7, birds: 400, starts_at: 40)
  var dice = Dice(9)
  run(edit lake, 179)
  run(edit again, 179)
  for _ in 0..14 * day.steps_per_second {
    halfway = risen(lake, none)
    lake.step()
    again.step()
    expect again.flock == lake.flock
    expect fed(restocked(halfway, edit dice)).flock == lake.flock
  }

  expect lake.flock.newcomers > 10
}
