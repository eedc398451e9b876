import shading { vec2 }

// Specks that are spread evenly over a disc.
fn patch(center: Vec2, radius: F32, count: Size) -> List<Vec2> {
  var dice = Dice(5)
  List.filled_by(count, _ => center + dice.in_disc(radius))
}

// Where a thousand parties would land, if each were the first of its dawn.
fn first_choices(specks: [Vec2]) -> List<Vec2> {
  var dice = Dice(1)
  nearby = Nearby.of(specks, at => at)
  List.filled_by(1000, _ => choose(nearby, Dawn { goals: [], to_come: 400 }, edit dice))
}

fn count_near(places: [Vec2], center: Vec2) -> Int {
  places.count(at => (at - center).length() < 20)
}

test "the better the feeding in a place, the more parties it draws" {
  (west, middle, east) = (vec2(55, 70), vec2(125, 80), vec2(195, 100))
  (best, good, fair) = each((west, middle, east), (east, west, middle), (middle, east, west))
  everywhere = patch(shore.middle, 160, 10_000)
  choices =
    first_choices(everywhere + patch(best, 10, 2000) + patch(good, 10, 700) + patch(fair, 10, 250))
  expect count_near(choices, best) > count_near(choices, good) + 50
  expect count_near(choices, good) > count_near(choices, fair) + 50
  expect count_near(choices, fair) > count_near(choices, vec2(125, 125)) + 50
}

test "where no water is better than any other, parties land all over the lake" {
  evenly = List.filled_by(shore.cell_count, shore.center_of)
  choices = first_choices(if each(true, false) { evenly } else { [] })
  expect choices.all(shore.is_wet)
  for (is_left, is_top) in [(true, true), (true, false), (false, true), (false, false)] {
    in_quarter = choices.count(at => (at.x < 128) == is_left and (at.y < 80) == is_top)
    expect 200 < in_quarter < 300
  }
}

test "a patch has room until two fifths of the dawn are bound for water within 50 of it" {
  (bound, distance, has_room) =
    each((159, F32(0), true), (160, F32(49), false), (399, F32(51), true))
  dawn = Dawn { goals: List.filled(bound, shore.middle + vec2(distance, 0)), to_come: 400 - bound }
  expect survey(shore.middle, Nearby.of(List<Vec2>(), at => at), dawn).has_room == has_room
}

test "a newcomer that comes alone still makes for the food" {
  var dice = Dice(1)
  nearby = Nearby.of(patch(shore.middle, 40, 5000), at => at)
  expect (choose(nearby, Dawn { goals: [], to_come: 1 }, edit dice) - shore.middle).length() < 40
}
