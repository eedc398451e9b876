import shading { vec2 }
import ./day { step_seconds, steps_per_second }
import ./helpers { start_spinning }

// The last of the water, on the way from a wet place to a dry one.
fn edge_between(water: Vec2, salt: Vec2) -> Vec2 {
  var wet = water, dry = salt
  for _ in 0..20 {
    halfway = wet.mix(dry, 0.5)
    if shore.is_wet(halfway) { wet = halfway } else { dry = halfway }
  }

  wet
}

// `along` and `inland` are directions.
data Edge { at: Vec2, along: Vec2, inland: Vec2 }

// This finds the lie of the shore from where a small ring crosses it, and not as a bird does.
fn edge_at(at: Vec2) -> Edge {
  ring = List.filled_by(17, k => at + direction(F32(k) * tau / 16) * 0.05)
  var from = at, to = at
  for k in 0..16 {
    match (shore.is_wet(ring[k]), shore.is_wet(ring[k + 1])) {
      (true, false) => from = edge_between(ring[k], ring[k + 1])
      (false, true) => to = edge_between(ring[k + 1], ring[k])
      else => {}
    }
  }

  along = (from - to).normalize_or_zero()
  Edge { at, along, inland: along.perpendicular() }
}

// Places all round the lake and both islands, at most a couple of cells apart.
fn all_edges() -> List<Edge> {
  List.filled_by(shore.cell_count, shore.center_of).filter(shore.is_wet).flat_map(center => {
    [vec2(2, 0), vec2(-2, 0), vec2(0, 2), vec2(0, -2)]
      .filter(offset => not shore.is_wet(center + offset))
      .map(offset => edge_at(edge_between(center, center + offset)))
  })
}

// A bird that's already going with the current.
fn adrift(at: Vec2, current: Vec2, spins: Bool) -> Bird {
  var dice = Dice(1)
  var bird = Bird { ..Bird.new(1, at, 100, edit dice), velocity: current }
  bird.around = Surroundings { current }
  if spins { start_spinning(edit bird, :counterclockwise) }
  bird
}

test "on any shore, a bird that's pushed toward the salt keeps just the motion that runs along it" {
  (spins, speed) = (each(false, true), each(F32(0.1), 0.5, 1.5, 4))
  edges = all_edges()
  expect edges.size > 400
  for Edge { at, along, inland } in edges {
    expect not shore.is_wet(at + inland * 0.01)
    for degrees in -75..=75 by 15 {
      angle = F32(degrees) * pi / 180
      before = adrift(at, (inland * angle.cos() + along * angle.sin()) * speed, spins)
      var bird = copy before
      bird.move(step_seconds)
      expect shore.is_wet(bird.at) and bird.mind == before.mind

      // The shore curves, so this allows a tenth of the push.
      motion = (bird.at - at) / step_seconds
      expect (motion - along * (angle.sin() * speed)).length() < speed * 0.1
      expect motion.length() < speed

      // The picture goes by its velocity between one step and the next.
      expect (bird.velocity - motion).length() < 0.001
    }
  }
}

test "however long it's pushed at the shore, a bird never jumps, gains speed or leaves the water" {
  spins = each(false, true)
  for Edge { at, along, inland } in all_edges() {
    current = inland * 3 + along
    var bird = adrift(at, current, spins)
    for _ in 0..3 * steps_per_second {
      before = bird.at
      bird.move(step_seconds)
      expect shore.is_wet(bird.at)
      expect (bird.at - before).length() < current.length() * step_seconds + 0.0001
    }
  }
}
