import shading { vec2 }
import ../helpers { note_landings }

test "each leaver is replaced by 235, and by 20 the newcomers have landed all over the lake" {
  set_time_limit(3m)
  leavers = each(0, 1, 400, 2400)
  var flock = eve_of_dawn(leavers), landed = Map<Int, Bird>()
  run(edit flock, steps_per_second - 1)
  expect flock.newcomers == 0
  for _ in 0..=40 * steps_per_second {
    run(edit flock, 1)
    note_landings(flock, edit landed)
    if flock.clock == DayClock(235) { expect not flock.birds.any(bird => bird.is_off_the_map()) }
  }

  expect flock.clock == DayClock(20) and flock.newcomers == leavers
  expect landed.keys().sorted() == List.filled_by(leavers, k => 2401 + k)
  for _, bird in landed {
    expect bird.mind.activity == :picking and shore.is_wet(bird.at)
    expect bird.account() == Account { came_with: 50 }
  }

  in_top_half = landed.count((_, bird) => bird.at.y < shore.middle.y)
  expect leavers / 4 <= in_top_half <= leavers - leavers / 4
}

test "newcomers come from beyond the top edge, in parties of up to 20, each with its own temper" {
  set_time_limit(2m)
  var flock = eve_of_dawn(2400)
  run(edit flock, steps_per_second)
  wave = flock.birds.filter(bird => bird.is_here())
  expect wave.size > 60 and wave.all(bird => bird.at.y < -4 and bird.is_off_the_map())
  for party in wave.chunks(20) {
    expect party.all(bird => (bird.goal - party[0].goal).length() < 10)
  }

  expect (wave[20].goal - wave[0].goal).length() > 10
  expect wave.count(bird => bird.mind == wave[0].mind) < 5
}

test "a party lands on the patch that it set off for, though the food there has run out" {
  set_time_limit(2m)
  (patch, elsewhere) = (vec2(100, 120), vec2(150, 50))
  var flock = eve_of_dawn(400), dice = Dice(3)
  feast = dice.scatter(patch, 12, 3000).map(at => Speck { at })
  run(edit flock, 3 * steps_per_second, feast)
  party = flock.birds.filter(bird => bird.band > 2400 and (bird.goal - patch).length() < 20)
  expect party.size >= 10 and party.all(bird => bird.at.y < 40)

  moved = dice.scatter(elsewhere, 12, 3000).map(at => Speck { at })
  var landed = Map<Int, Bird>()
  for _ in 0..15 * steps_per_second {
    run(edit flock, 1, moved)
    note_landings(flock, edit landed)
  }

  expect party.all(bird => landed.get(bird.band) is some(it) and (it.at - bird.goal).length() < 2.5)
}

test "dawn after dawn, the only patch on the lake draws many newcomers, but no more than half" {
  set_time_limit(3m)
  (leavers, patches) = each(
    (10, [spot, spot]),
    (400, [spot, spot]),
    (2400, [spot, spot]),
    (400, [vec2(70, 70), vec2(190, 100)]),
  )

  var flock = eve_of_dawn(leavers), dice = Dice(3)
  offsets = dice.scatter(Vec2.zero(), 15, 3000)
  for patch in patches {
    feast = offsets.map(offset => Speck { at: patch + offset })
    before = flock.newcomers
    flock.clock = DayClock(219)
    run(edit flock, 13 * steps_per_second, feast)
    goals = flock.birds.filter(bird => bird.band > 2400 + before).map(bird => bird.goal)
    expect goals.size == leavers
    expect leavers / 4 <= goals.count(goal => (goal - patch).length() < 25) <= leavers / 2

    // Those same birds leave at the next dusk, and the rest are too thin.
    for edit bird in flock.birds {
      bird.mind = mind.Mind(mind.Temper {}, if bird.band > 2400 { 600 } else { 0 })
      bird.at = shore.somewhere_wet(edit dice)
    }

    flock.clock = DayClock(97)
    run(edit flock, 30 * steps_per_second)
  }
}

// ## One party's choice of water

// Specks that are spread evenly over a disc.
fn specks_over(center: Vec2, radius: F32, count: Size) -> List<Vec2> {
  var dice = Dice(5)
  List.filled_by(count, _ => center + dice.in_disc(radius))
}

// Where a thousand parties would land, if each were the first of its dawn.
fn first_choices(specks: [Vec2]) -> List<Vec2> {
  var dice = Dice(1)
  nearby = Nearby.of(specks, at => at)
  List.filled_by(1000, _ => choose_water(nearby, Dawn { goals: [], to_come: 400 }, edit dice))
}

fn count_near(places: [Vec2], center: Vec2) -> Int {
  places.count(at => (at - center).length() < 20)
}

test "the better the feeding in a place, the more parties it draws" {
  (west, middle, east) = (vec2(55, 70), vec2(125, 80), vec2(195, 100))
  (best, good, fair) = each((west, middle, east), (east, west, middle), (middle, east, west))
  everywhere = specks_over(shore.middle, 160, 10_000)
  choices = first_choices(
    everywhere
      + specks_over(best, 10, 2000)
      + specks_over(good, 10, 700)
      + specks_over(fair, 10, 250)
  )
  expect count_near(choices, best) > count_near(choices, good) + 50
  expect count_near(choices, good) > count_near(choices, fair) + 50
  expect count_near(choices, fair) > count_near(choices, vec2(125, 125)) + 50
}

test "where no water is better than any other, parties land all over the lake" {
  evenly = List.filled_by(shore.cell_count, shore.center_of)
  choices = first_choices(if each(true, false) { evenly } else { [] })
  expect choices.all(shore.is_wet)
  for (is_left, is_top) in [(true, true), (true, false), (false, true), (false, false)] {
    in_quarter = choices.count(at => (at.x < 128) == is_left and (at.y < 80) == is_top)
    expect 200 < in_quarter < 300
  }
}

test "a patch has room until two fifths of the dawn are bound for water within 50 of it" {
  (bound, distance, has_room) =
    each((159, F32(0), true), (160, F32(49), false), (399, F32(51), true))
  dawn = Dawn { goals: List.filled(bound, shore.middle + vec2(distance, 0)), to_come: 400 - bound }
  expect survey(shore.middle, Nearby.of(List<Vec2>(), at => at), dawn).has_room == has_room
}

test "a newcomer that comes alone still makes for the food" {
  var dice = Dice(1)
  nearby = Nearby.of(specks_over(shore.middle, 40, 5000), at => at)
  expect (choose_water(nearby, Dawn { goals: [], to_come: 1 }, edit dice) - shore.middle).length()
    < 40
}
