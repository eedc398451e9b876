// All of the birds, and the turns that they take in a step. The flock is shown the specks at the
// surface, and is never given the Prey, so no bird can see what's in the deep.
import shading { Vec2, abs, direction, smoothstep }
import ./account { Account, ready_fat }
import ./bird { Bird, Surroundings }
import ./day { DayClock, step_seconds, steps_per_second }
import ./dice { Dice }
import ./mind
import ./nearby { Nearby }
import ./prey { Speck }
import ./shore
import ./swirl { Swirl }
import ./wind { Wind }

part flock/noticing, flock/eating, flock/other_water, flock/dawn, flock/rules

// The birds take turns to look around and peck, so that each does so five times a second.
const steps_per_glance = 6

// A bird's slot is its index in `birds`. One that has gone keeps its slot until a newcomer takes
// it. `gone_south` and `newcomers` count all that there have ever been, and `meals_gone_south` is
// what was caught by the birds whose slots have been taken. `dawn_goals` are where the latest
// dawn's newcomers made for.
pub type Flock {
  pub readonly birds: List<Bird>,
  pub readonly clock: DayClock,
  pub readonly gone_south: Size = 0,
  pub readonly newcomers: Size = 0,
  meals_gone_south: Size = 0,
  dawn_goals: List<Vec2> = [],
  dice: Dice,
  steps: Size = 0,
}

// What the birds can see and feel of the lake. `eddies` are the swirls that no bird made.
pub data Surface { specks: [Speck], specks_nearby: read Nearby, eddies: [Swirl], wind: read Wind }

pub fn Flock.new(places: [Vec2], seed: u32, starts_at: day.Second = 0) -> Flock {
  claim result.birds.size == places.size and result.meals() == 0
  claim every slot, at in places { identical(result.birds[slot].at, at) }
  claim every bird in result.birds { bird.account().fat() < 600 and is_accounted_for(bird) }
  claim result.is_counted() and result.is_banded() and result.clock.step == starts_at * 30

  // Fat has dice of its own, so that a seed gives the tempers and headings that it always has.
  var dice = Dice(seed), fat_dice = Dice(seed +% 1)
  var birds = List<Bird>()
  for slot, at in places {
    birds.push(Bird.new(slot + 1, at, fat_dice.below(ready_fat), edit dice))
  }

  Flock { birds, clock: DayClock(starts_at), dice }
}

// Returns whether each speck was caught.
pub fn Flock.step(edit self, surface: Surface) -> List<Bool> {
  claim result.size == surface.specks.size
  claim @is_one_step_after(old self)

  // Each speck that's caught is one meal for one bird.
  claim @meals() == old @meals() + result.count(it => it)
  claim if old @is_counted() { @is_counted() }
  claim if old @is_banded() { @is_banded() }

  // With the last wave, there has been one newcomer for each that has gone.
  claim if old @is_counted() and is_last_wave(@clock) { @newcomers == @gone_south }

  @steps += 1
  @clock.tick()
  is_caught = @take_turns(surface)
  @welcome_newcomers(surface.specks_nearby)
  is_caught
}

fn Flock.take_turns(edit self, surface: Surface) -> List<Bool> {
  claim result.size == surface.specks.size and @meals() == old @meals() + result.count(it => it)
  claim identical(self, Flock { ..old self, birds: @birds, dice: @dice, gone_south: @gone_south })
  claim @birds.size == old @birds.size and @here() + @gone_south == old @here() + old @gone_south
  claim every slot, was in old @birds {
    keeps_the_rules(was, @birds[slot], (@steps + slot) % steps_per_second == 0, @clock)
  }

  neighbors = Nearby.of(@birds, bird => bird.at)
  var is_caught = List.filled(surface.specks.size, false)
  for slot in 0..@birds.size {
    invariant @meals() == old @meals() + is_caught.count(it => it)
    invariant @here() + @gone_south == old @here() + old @gone_south
    invariant every done in 0..slot {
      keeps_the_rules(
        old @birds[done],
        @birds[done],
        (@steps + done) % steps_per_second == 0,
        @clock,
      )
    }

    invariant every later in slot..@birds.size { identical(@birds[later], old @birds[later]) }

    turn = @steps + slot
    if turn % steps_per_glance == 0 {
      @birds[slot].around = @surroundings_of(slot, neighbors, surface)
      @forage(slot, surface, edit is_caught)
    }

    if turn % steps_per_second == 0 { @think(slot, neighbors) }
    was_here = @birds[slot].is_here()
    @birds[slot].move(step_seconds)
    if was_here and not @birds[slot].is_here() { @gone_south += 1 }
  }

  is_caught
}

fn Flock.think(edit self, slot: Int, neighbors: Nearby) {
  require 0 <= slot < @birds.size
  claim @changes_only(slot, old self) and @birds[slot].meals == old @birds[slot].meals
  claim keeps_the_rules(old @birds[slot], @birds[slot], true, @clock)
  claim @birds[slot].is_here() == old @birds[slot].is_here()

  was_flying = @birds[slot].mind.activity is :flying
  @birds[slot].think(is_dusk: @clock.phase() == :dusk)
  if not was_flying and @birds[slot].mind.activity is :flying {
    @birds[slot].goal = @choose_goal(slot, neighbors)
  }
}
