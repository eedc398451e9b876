// How a bird finds and catches the prey that's at the surface.
part of flock

const bill_reach: F32 = 0.95
const prey_sight: F32 = 2.6

// A bird pecks at the nearest speck, and is drawn toward the rest.
fn Flock.forage(edit self, slot: Int, surface: Surface, edit is_caught: List<Bool>) {
  require 0 <= slot < @birds.size

  // A bird in the air neither looks for prey nor eats it.
  claim if not old @birds[slot].is_afloat() {
    identical(self, old self) and is_caught == old is_caught
  }

  // It takes at most one speck, which nobody else has taken, and that's counted as its own.
  spec was = old @birds[slot]
  claim @changes_only(slot, old self) and is_caught.size == old is_caught.size
  claim eats_fairly(was, @birds[slot]) and identical(@birds[slot].mind, was.mind)
  claim identical(@birds[slot].at, was.at) and @birds[slot].band == was.band
  claim @birds[slot].is_afloat() == was.is_afloat()
  claim @birds[slot].caught - was.caught == @birds[slot].meals - was.meals
  claim is_caught.count(it => it) - (old is_caught).count(it => it)
    == @birds[slot].meals - was.meals

  edit bird = @birds[slot]
  if not bird.is_afloat() { return }

  var nearest: Int? = none, nearest_distance = bill_reach, pull = Vec2.zero()
  surface.specks_nearby.each(bird.at, prey_sight, (speck, at) => {
    invariant if nearest is some(found) { 0 <= found < is_caught.size and not is_caught[found] }

    offset = at - bird.at
    distance = offset.length()
    if not is_caught[speck] {
      bird.around.prey_in_sight += 1
      pull += offset / (distance + 0.3)
      if distance < nearest_distance { (nearest, nearest_distance) = (speck, distance) }
    }
  })

  wander = direction(bird.heading + @dice.between(-0.5, 0.5)) * 0.4
  bird.around.lure = pull / (pull.length() + 1) + wander
  if not shore.is_wet(bird.at + direction(bird.heading) * 2) {
    bird.around.lure = shore.seaward(bird.at)
  }

  // Prey that has just been whirled up is dazed. By the edge it has recovered, and often dodges.
  speck = nearest else return
  if not @dice.chance(if bird.mind.is_spinning() { 0.95 } else { 0.25 }) { return }
  is_caught[speck] = true
  bird.caught += 1
  bird.meals += 1
  bird.gulp = 1
}
