// All of the birds, and the turns that they take in a step. The flock is shown the specks at the
// surface, and is never given the Prey, so no bird can see what's in the deep.
import shading { Vec2, abs, direction, smoothstep }
import ./account { Account, ready_fat }
import ./bird { Bird, Surroundings }
import ./day { DayClock, step_seconds, steps_per_second }
import ./dice { Dice }
import ./landing
import ./mind
import ./nearby { Nearby }
import ./prey { Speck }
import ./shore
import ./swirl { Swirl }
import ./wind { Wind }

part flock/noticing, flock/eating, flock/other_water, flock/rules

// The birds take turns to look around and peck, so that each does so five times a second.
const steps_per_glance = 6

// Newcomers set off in waves from dawn, and the last is over the map's edge within 15 seconds.
const waves = 36
const steps_per_wave = 10
const most_in_party = 20

// A bird that has gone keeps its place in `birds` until a newcomer takes it. `gone_south` and
// `newcomers` count all that there have ever been, and `meals_gone_south` is what was caught by the
// birds whose places have been taken. `dawn_goals` are where the latest dawn's newcomers made for.
pub type Flock {
  pub readonly birds: List<Bird>,
  pub readonly clock: DayClock,
  pub readonly gone_south: Size = 0,
  pub readonly newcomers: Size = 0,
  meals_gone_south: Size = 0,
  dawn_goals: List<Vec2> = [],
  dice: Dice,
  steps: Size = 0,
}

// What the birds can see and feel of the lake. `eddies` are the swirls that no bird made.
pub data Surface { specks: [Speck], specks_nearby: read Nearby, eddies: [Swirl], wind: read Wind }

pub fn Flock.new(places: [Vec2], seed: u32, starts_at: day.Second = 0) -> Flock {
  claim result.birds.size == places.size and result.meals() == 0
  claim every number, at in places { identical(result.birds[number].at, at) }
  claim every bird in result.birds { bird.account().fat() < 600 and is_accounted_for(bird) }
  claim result.is_counted() and result.is_banded() and result.clock.step == starts_at * 30

  // Fat has dice of its own, so that a seed gives the tempers and headings that it always has.
  var dice = Dice(seed), fat_dice = Dice(seed +% 1)
  var birds = List<Bird>()
  for number, at in places {
    birds.push(Bird.new(number + 1, at, fat_dice.below(ready_fat), edit dice))
  }

  Flock { birds, clock: DayClock(starts_at), dice }
}

// Returns whether each speck was caught.
pub fn Flock.step(edit self, surface: Surface) -> List<Bool> {
  claim result.size == surface.specks.size
  claim @is_one_step_after(old self)

  // Each speck that's caught is one meal for one bird.
  claim @meals() == old @meals() + result.count(it => it)
  claim if old @is_counted() { @is_counted() }
  claim if old @is_banded() { @is_banded() }

  // With the last wave, a little before 232, there has been one newcomer for each that has gone.
  claim if old @is_counted() and @clock.step == 6950 { @newcomers == @gone_south }

  @steps += 1
  @clock.tick()
  is_caught = @take_turns(surface)
  @welcome_newcomers(surface.specks_nearby)
  is_caught
}

fn Flock.take_turns(edit self, surface: Surface) -> List<Bool> {
  claim result.size == surface.specks.size and @meals() == old @meals() + result.count(it => it)
  claim identical(self, Flock { ..old self, birds: @birds, dice: @dice, gone_south: @gone_south })
  claim @birds.size == old @birds.size and @here() + @gone_south == old @here() + old @gone_south
  claim every number, was in old @birds {
    keeps_the_rules(was, @birds[number], (@steps + number) % steps_per_second == 0, @clock)
  }

  neighbors = Nearby.of(@birds, bird => bird.at)
  var is_caught = List.filled(surface.specks.size, false)
  for number in 0..@birds.size {
    invariant @meals() == old @meals() + is_caught.count(it => it)
    invariant @here() + @gone_south == old @here() + old @gone_south
    invariant every done in 0..number {
      keeps_the_rules(
        old @birds[done],
        @birds[done],
        (@steps + done) % steps_per_second == 0,
        @clock,
      )
    }

    invariant every later in number..@birds.size { identical(@birds[later], old @birds[later]) }

    turn = @steps + number
    if turn % steps_per_glance == 0 {
      @birds[number].around = @surroundings_of(number, neighbors, surface)
      @forage(number, surface, edit is_caught)
    }

    if turn % steps_per_second == 0 { @think(number, neighbors) }
    was_here = @birds[number].is_here()
    @birds[number].move(step_seconds)
    if was_here and not @birds[number].is_here() { @gone_south += 1 }
  }

  is_caught
}

fn Flock.think(edit self, number: Int, neighbors: Nearby) {
  require 0 <= number < @birds.size
  claim @changes_only(number, old self) and @birds[number].meals == old @birds[number].meals
  claim keeps_the_rules(old @birds[number], @birds[number], true, @clock)
  claim @birds[number].is_here() == old @birds[number].is_here()

  was_flying = @birds[number].mind.activity is :flying
  @birds[number].think(is_dusk: @clock.phase() == :dusk)
  if not was_flying and @birds[number].mind.activity is :flying {
    @birds[number].goal = @choose_goal(number, neighbors)
  }
}

// ## Arriving

// Each wave fills the empty places in a further share of the flock, so the last fills them all.
fn Flock.welcome_newcomers(edit self, specks: Nearby) {
  claim @steps == old @steps and @clock == old @clock and @gone_south == old @gone_south
  claim @birds.size == old @birds.size and @meals() == old @meals()
  claim @here() - @newcomers == old @here() - old @newcomers
  claim if old @is_banded() { @is_banded() }
  claim if @clock.step == 6950 { @here() == @birds.size }
  claim every number, was in old @birds {
    identical(@birds[number], was) or (not was.is_here() and @is_new(@birds[number], old self))
  }

  since_dawn = @clock.step - day.dawn * steps_per_second
  wave = since_dawn / steps_per_wave
  if since_dawn < 0 or since_dawn % steps_per_wave != 0 or wave >= waves { return }
  if wave == 0 { @dawn_goals.clear() }

  var aim = Vec2.zero(), in_wave = 0
  for number in 0..@birds.size * (wave + 1) / waves {
    invariant in_wave == 0 or shore.is_wet(aim)
    invariant every done in 0..number { @birds[done].is_here() }
    invariant every place, was in old @birds {
      identical(@birds[place], was) or (not was.is_here() and @is_new(@birds[place], old self))
    }

    if @birds[number].is_here() { continue }
    if in_wave % most_in_party == 0 {
      dawn = landing.Dawn { goals: @dawn_goals, to_come: Int(@gone_south) - @newcomers }
      aim = landing.choose(specks, dawn, edit @dice)
    }

    in_wave += 1

    // A party flies in the shape that it will land in.
    goal = shore.water_near(aim, 5, edit @dice) else aim
    @dawn_goals.push(goal)
    @meals_gone_south += @birds[number].meals
    @newcomers += 1
    @birds[number] = Bird.newcomer(@birds.size + @newcomers, goal.y - aim.y - 10, goal, edit @dice)
  }
}
