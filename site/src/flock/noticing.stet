// What each bird notices of the water and of the birds around it.
part of flock

const neighbor_sight: F32 = 6
const leaver_sight: F32 = 16

// A bird needs this much space from the nearest spinner to start a whirlpool.
const elbow_room: F32 = 3.2

fn Flock.surroundings_of(self, slot: Int, neighbors: Nearby, surface: Surface) -> Surroundings {
  bird = @birds[slot]
  if bird.mind.has_left() { return @company_of(slot, neighbors) }

  // In still water, each bird turns the way that it always has.
  habit: F32 = if slot % 2 == 0 { 0.01 } else { -0.01 }
  var around = Surroundings { current: surface.wind.current_at(bird.at), twist: habit }
  for eddy in surface.eddies {
    around.current += eddy.velocity_at(bird.at)
    around.twist += eddy.twist_at((eddy.at - bird.at).length())
  }

  neighbors.each(bird.at, neighbor_sight, (other, _) => {
    if other != slot and @birds[other].is_afloat() { notice(edit around, bird, @birds[other]) }
  })

  around
}

// A leaver has eyes only for the others. It's drawn to their middle, but keeps a wing's room.
fn Flock.company_of(self, slot: Int, neighbors: Nearby) -> Surroundings {
  bird = @birds[slot]
  var around = Surroundings {}, offsets = Vec2.zero()
  if not bird.is_here() { return around }

  neighbors.each(bird.at, leaver_sight, (other, at) => {
    if other != slot and @birds[other].mind.has_left() {
      offset = at - bird.at
      distance = offset.length()
      around.crowd += 1
      around.shove -= offset * (smoothstep(5.5, 1.6, distance) / (distance + 0.01))
      offsets += offset
    }
  })

  to_middle = offsets / F32(max(around.crowd, 1))
  Surroundings { ..around, lure: to_middle / (to_middle.length() + 3) }
}

fn notice(edit around: Surroundings, bird: Bird, neighbor: Bird) {
  offset = bird.at - neighbor.at
  distance = offset.length()
  around.crowd += 1
  space = space_between(bird, neighbor)
  around.shove += offset * (smoothstep(space, space * 0.6, distance) * 1.6 / (distance + 0.01))
  if neighbor.mind.is_spinning() {
    around.has_room = around.has_room and distance > elbow_room
    around.best_neighbor = max(around.best_neighbor, neighbor.mind.recent_catch())
  }

  whirlpool = neighbor.swirl() else return
  around.twist += whirlpool.twist_at(distance)
  around.current += whirlpool.velocity_at(bird.at) * 0.6
}

// A spinner holds its place against pickers, which keep to the edge of its whirlpool.
fn space_between(bird: Bird, neighbor: Bird) -> F32 {
  match (bird.mind.is_spinning(), neighbor.mind.is_spinning()) {
    (true, true) => 5
    (true, false) => 0.1
    (false, true) => 3.1
    (false, false) => 2.2
  }
}
