// What the flock's claims mean. The page runs none of this. It's written apart from the code that
// it checks, and spells out its numbers, so that a slip in one can't change the other.
part of flock

// All that the birds have ever caught.
pub spec fn Flock.meals(self) -> Int { @meals_gone_south + @birds.sum(bird => Int(bird.meals)) }

// Every bird has kept the rules, or has left and given its slot to a newcomer. Each thinks once a
// second.
pub spec fn Flock.is_one_step_after(self, was: Flock) -> Bool {
  @steps == was.steps + 1
    and @clock.step == (was.clock.step + 1) % (240 * 30)
    and @birds.size == was.birds.size
    and every slot, bird in was.birds {
      keeps_the_rules(bird, @birds[slot], (@steps + slot) % steps_per_second == 0, @clock)
        or (bird.mind.has_left() and @is_new(@birds[slot], was))
    }
}

// The first of 36 waves sets off at 220, and the rest follow 10 steps apart. That puts the last a
// little before 232.
spec fn is_last_wave(clock: DayClock) -> Bool { clock.step == 220 * 30 + (36 - 1) * 10 }

// A newcomer comes between 220 and 235, with 50 fat and an unused band, and is bound for water.
spec fn Flock.is_new(self, bird: Bird, was: Flock) -> Bool {
  220 * 30 <= @clock.step < 235 * 30
    and was.birds.size + was.newcomers < bird.band <= @birds.size + @newcomers
    and bird.mind.activity == :arriving
    and bird.account() == Account { came_with: 50 }
    and bird.meals == 0
    and shore.is_wet(bird.goal)
}

spec fn Flock.here(self) -> Int { @birds.count(bird => bird.is_here()) }

// Birds here plus birds gone south are as many as there were at first, plus newcomers.
pub spec fn Flock.is_counted(self) -> Bool {
  @here() + @gone_south == @birds.size + @newcomers and @here() <= @birds.size
}

// No two birds share a band, and none has one that's still to be given out.
pub spec fn Flock.is_banded(self) -> Bool {
  every slot, bird in @birds {
    1 <= bird.band <= @birds.size + @newcomers
      and every other in 0..slot { @birds[other].band != bird.band }
  }
}

// A bird catches one at a time, and none while it's in the air.
spec fn eats_fairly(was: Bird, now: Bird) -> Bool {
  now.meals == was.meals or (now.meals == was.meals + 1 and was.is_afloat())
}

// Its catches add up until it thinks, and then its mind is told of just those.
spec fn knows_its_catch(was: Bird, now: Bird, thinks: Bool) -> Bool {
  caught = was.caught + now.meals - was.meals
  if thinks {
    now.caught == 0
      and now.mind.catches[0] == caught
      and now.mind.catches[1..] == was.mind.catches[..3]
  } else {
    now.caught == caught and now.mind.catches == was.mind.catches
  }
}

// Each catch is put down to what the bird was doing, and a second of spinning costs two at the
// thought that ends it. Nothing else changes its account.
spec fn pays_its_way(was: Bird, now: Bird, thinks: Bool) -> Bool {
  (before, after, caught) = (was.account(), now.account(), now.meals - was.meals)
  spun = was.mind.is_spinning()
  after.came_with == before.came_with
    and after.spinning_caught == before.spinning_caught + (if spun { caught } else { 0 })
    and after.picking_caught == before.picking_caught + (if spun { 0 } else { caught })
    and after.spinning_cost == before.spinning_cost + (if spun and thinks { 2 } else { 0 })
}

// Its fat is what it came with, plus its catches, less what spinning has cost.
pub spec fn is_accounted_for(bird: Bird) -> Bool {
  books = bird.account()
  books.fat() == books.came_with + bird.meals - books.spinning_cost and books.fat() >= 0
}

// Nothing ends a spin but a thought that finds it running at a loss.
spec fn spins_while_it_pays(was: Bird, now: Bird, thinks: Bool) -> Bool {
  if not was.mind.is_spinning() { return true }
  seconds = was.mind.seconds + Int(thinks)
  if thinks and seconds >= mind.memory_seconds and now.mind.recent_catch() < mind.effort {
    now.mind.activity == :picking
  } else {
    now.mind.activity == was.mind.activity and now.mind.seconds == seconds
  }
}

// A bird leaves just when it's a ready, rested picker on the water that thinks at dusk. It never
// comes back, and is only gone once it's past the bottom edge.
spec fn leaves_when_it_should(was: Bird, now: Bird, thinks: Bool, clock: DayClock) -> Bool {
  is_due = thinks
    and 100 * 30 <= clock.step < 130 * 30
    and was.mind.activity == :picking
    and was.is_afloat()
    and was.mind.seconds + 1 >= 3
    and now.account().fat() >= 600
  now.mind.has_left() == (was.mind.has_left() or is_due)
    and (if was.is_here() { now.is_here() or now.at.y > 160 } else { not now.is_here() })
}

// A newcomer keeps the goal that it set off for, until it lands there on water.
spec fn keeps_its_choice(was: Bird, now: Bird) -> Bool {
  if was.mind.activity != :arriving { return true }
  identical(now.goal, was.goal)
    and (now.mind.activity == :arriving
      or ((was.goal - was.at).length() < 2 and shore.is_wet(was.at)))
}

// What one step may do to a bird.
spec fn keeps_the_rules(was: Bird, now: Bird, thinks: Bool, clock: DayClock) -> Bool {
  now.band == was.band
    and eats_fairly(was, now)
    and leaves_when_it_should(was, now, thinks, clock)
    and knows_its_catch(was, now, thinks)
    and pays_its_way(was, now, thinks)
    and spins_while_it_pays(was, now, thinks)
    and keeps_its_choice(was, now)
    and (now.keeps_off_the_salt() or not was.keeps_off_the_salt())
}

spec fn Flock.changes_only(self, slot: Int, was: Flock) -> Bool {
  0 <= slot < @birds.size
    and @birds.size == was.birds.size
    and identical(@birds, was.birds.with_item_at(slot, @birds[slot]))
    and identical(self, Flock { ..was, birds: @birds, dice: @dice })
}
