// The dawn's newcomers: when they come, and which water they make for. Like any bird, they can only
// go by the prey that has been lifted to the surface.
part of flock

// They set off in waves from dawn, and the last is over the map's edge within 15 seconds.
const waves = 36
const steps_per_wave = 10
const most_in_party = 20

// A party spreads this far as it lands, so it judges a place by the prey within this distance too.
const party_radius: F32 = 5

// A party looks over this many places. That's enough to find good water, and few enough that the
// second best draws parties too.
const places_per_party = 32

// Newcomers that are this close count as being on one patch. It reaches from edge to edge, or
// parties would go on landing round the fringe of a patch that's full.
const patch_width: F32 = 50

// `goals` are where this dawn's newcomers have made for so far, and `to_come` is how many are left.
data Dawn { goals: [Vec2], to_come: Int }

data Prospect { at: Vec2, feeding: Int, has_room: Bool }

// Each wave fills the empty slots in a further share of the flock, so the last fills them all.
fn Flock.welcome_newcomers(edit self, specks: Nearby) {
  claim @steps == old @steps and @clock == old @clock and @gone_south == old @gone_south
  claim @birds.size == old @birds.size and @meals() == old @meals()
  claim @here() - @newcomers == old @here() - old @newcomers
  claim if old @is_banded() { @is_banded() }
  claim if is_last_wave(@clock) { @here() == @birds.size }
  claim every slot, was in old @birds {
    identical(@birds[slot], was) or (not was.is_here() and @is_new(@birds[slot], old self))
  }

  since_dawn = @clock.step - day.dawn * steps_per_second
  wave = since_dawn / steps_per_wave
  if since_dawn < 0 or since_dawn % steps_per_wave != 0 or wave >= waves { return }
  if wave == 0 { @dawn_goals.clear() }

  var aim = Vec2.zero(), in_wave = 0
  for slot in 0..@birds.size * (wave + 1) / waves {
    invariant in_wave == 0 or shore.is_wet(aim)
    invariant every done in 0..slot { @birds[done].is_here() }
    invariant every other, was in old @birds {
      identical(@birds[other], was) or (not was.is_here() and @is_new(@birds[other], old self))
    }

    if @birds[slot].is_here() { continue }
    if in_wave % most_in_party == 0 {
      dawn = Dawn { goals: @dawn_goals, to_come: Int(@gone_south) - @newcomers }
      aim = choose_water(specks, dawn, edit @dice)
    }

    in_wave += 1

    // A party flies in the shape that it will land in.
    goal = shore.water_near(aim, party_radius, edit @dice) else aim
    @dawn_goals.push(goal)
    @meals_gone_south += @birds[slot].meals
    @newcomers += 1
    @birds[slot] = Bird.newcomer(@birds.size + @newcomers, goal.y - aim.y - 10, goal, edit @dice)
  }
}

fn choose_water(specks: Nearby, dawn: Dawn, edit dice: Dice) -> Vec2 {
  claim shore.is_wet(result)

  var prospects = List<Prospect>()
  for _ in 0..places_per_party {
    prospects.push(survey(shore.somewhere_wet(edit dice), specks, dawn))
  }

  best_of(prospects).at
}

// A patch has room until two fifths of the dawn have made for it.
fn survey(at: Vec2, specks: Nearby, dawn: Dawn) -> Prospect {
  var feeding = 0
  specks.each(at, party_radius, (_, _) => { feeding += 1 })
  bound_here = dawn.goals.count(goal => (goal - at).length() < patch_width)
  Prospect { at, feeding, has_room: bound_here * 5 < (dawn.goals.size + dawn.to_come) * 2 }
}

// Of several that are as good, this takes the first, so then it's chance that picks.
fn best_of(prospects: [Prospect]) -> Prospect {
  claim any prospect in prospects { identical(prospect, result) }

  // A party never passes over a place that has room for one that's full, or has less to eat.
  claim every other in prospects {
    if other.has_room { result.has_room and result.feeding >= other.feeding }
  }

  prospects.max_by(it => (it.has_room, it.feeding)) else panic("the party looked nowhere")
}
