// All of the birds, and what each notices of the others. The flock is shown the specks at the
// surface, and is never given the Prey, so no bird can see what's in the deep.
import shading { Vec2, abs, direction, smoothstep }
import ./account { Account, ready_fat }
import ./bird { Bird, Surroundings }
import ./day { DayClock, step_seconds, steps_per_second }
import ./dice { Dice }
import ./landing
import ./mind
import ./nearby { Nearby }
import ./prey { Speck }
import ./shore
import ./swirl { Swirl }
import ./wind { Wind }

// The birds take turns to look around and peck, so that each does so five times a second.
const steps_per_glance = 6

const bill_reach: F32 = 0.95
const prey_sight: F32 = 2.6
const neighbor_sight: F32 = 6
const flock_sight: F32 = 70
const leaver_sight: F32 = 16

// A bird needs this much space from the nearest spinner to start a whirlpool.
const elbow_room: F32 = 3.2

// Newcomers set off in waves from dawn, and the last is over the map's edge within 15 seconds.
const waves = 36
const steps_per_wave = 10
const most_in_party = 20

// A bird that has gone keeps its place in `birds` until a newcomer takes it. `gone_south` and
// `newcomers` count all that there have ever been, and `meals_gone_south` is what was caught by the
// birds whose places have been taken. `dawn_goals` are where the latest dawn's newcomers made for.
pub type Flock {
  pub readonly birds: List<Bird>,
  pub readonly clock: DayClock,
  pub readonly gone_south: Size = 0,
  pub readonly newcomers: Size = 0,
  meals_gone_south: Size = 0,
  dawn_goals: List<Vec2> = [],
  dice: Dice,
  steps: Size = 0,
}

// What the birds can see and feel of the lake. `eddies` are the swirls that no bird made.
pub data Surface { specks: [Speck], specks_nearby: read Nearby, eddies: [Swirl], wind: read Wind }

pub fn Flock.new(places: [Vec2], seed: u32, starts_at: day.Second = 0) -> Flock {
  claim result.birds.size == places.size and result.meals() == 0
  claim every number, at in places { identical(result.birds[number].at, at) }
  claim every bird in result.birds { bird.account().fat() < 600 and is_accounted_for(bird) }
  claim result.is_counted() and result.is_banded() and result.clock.step == starts_at * 30

  // Fat has dice of its own, so that a seed gives the tempers and headings that it always has.
  var dice = Dice(seed), fat_dice = Dice(seed +% 1)
  var birds = List<Bird>()
  for number, at in places {
    birds.push(Bird.new(number + 1, at, fat_dice.below(ready_fat), edit dice))
  }

  Flock { birds, clock: DayClock(starts_at), dice }
}

// Returns whether each speck was caught.
pub fn Flock.step(edit self, surface: Surface) -> List<Bool> {
  claim result.size == surface.specks.size
  claim @is_one_step_after(old self)

  // Each speck that's caught is one meal for one bird.
  claim @meals() == old @meals() + result.count(it => it)
  claim if old @is_counted() { @is_counted() }
  claim if old @is_banded() { @is_banded() }

  // With the last wave, a little before 232, there has been one newcomer for each that has gone.
  claim if old @is_counted() and @clock.step == 6950 { @newcomers == @gone_south }

  @steps += 1
  @clock.tick()
  is_caught = @take_turns(surface)
  @welcome_newcomers(surface.specks_nearby)
  is_caught
}

fn Flock.take_turns(edit self, surface: Surface) -> List<Bool> {
  claim result.size == surface.specks.size and @meals() == old @meals() + result.count(it => it)
  claim identical(self, Flock { ..old self, birds: @birds, dice: @dice, gone_south: @gone_south })
  claim @birds.size == old @birds.size and @here() + @gone_south == old @here() + old @gone_south
  claim every number, was in old @birds {
    keeps_the_rules(was, @birds[number], (@steps + number) % steps_per_second == 0, @clock)
  }

  neighbors = Nearby.of(@birds, bird => bird.at)
  var is_caught = List.filled(surface.specks.size, false)
  for number in 0..@birds.size {
    invariant @meals() == old @meals() + is_caught.count(it => it)
    invariant @here() + @gone_south == old @here() + old @gone_south
    invariant every done in 0..number {
      keeps_the_rules(
        old @birds[done],
        @birds[done],
        (@steps + done) % steps_per_second == 0,
        @clock,
      )
    }

    invariant every later in number..@birds.size { identical(@birds[later], old @birds[later]) }

    turn = @steps + number
    if turn % steps_per_glance == 0 {
      @birds[number].around = @surroundings_of(number, neighbors, surface)
      @forage(number, surface, edit is_caught)
    }

    if turn % steps_per_second == 0 { @think(number, neighbors) }
    was_here = @birds[number].is_here()
    @birds[number].move(step_seconds)
    if was_here and not @birds[number].is_here() { @gone_south += 1 }
  }

  is_caught
}

// ## Noticing

fn Flock.surroundings_of(self, number: Int, neighbors: Nearby, surface: Surface) -> Surroundings {
  bird = @birds[number]
  if bird.mind.has_left() { return @company_of(number, neighbors) }

  // In still water, each bird turns the way that it always has.
  habit: F32 = if number % 2 == 0 { 0.01 } else { -0.01 }
  var around = Surroundings { current: surface.wind.current_at(bird.at), twist: habit }
  for eddy in surface.eddies {
    around.current += eddy.velocity_at(bird.at)
    around.twist += eddy.twist_at((eddy.at - bird.at).length())
  }

  neighbors.each(bird.at, neighbor_sight, (other, _) => {
    if other != number and @birds[other].is_afloat() { notice(edit around, bird, @birds[other]) }
  })

  around
}

// A leaver has eyes only for the others. It's drawn to their middle, but keeps a wing's room.
fn Flock.company_of(self, number: Int, neighbors: Nearby) -> Surroundings {
  bird = @birds[number]
  var around = Surroundings {}, offsets = Vec2.zero()
  if not bird.is_here() { return around }

  neighbors.each(bird.at, leaver_sight, (other, at) => {
    if other != number and @birds[other].mind.has_left() {
      offset = at - bird.at
      distance = offset.length()
      around.crowd += 1
      around.shove -= offset * (smoothstep(5.5, 1.6, distance) / (distance + 0.01))
      offsets += offset
    }
  })

  to_middle = offsets / F32(max(around.crowd, 1))
  Surroundings { ..around, lure: to_middle / (to_middle.length() + 3) }
}

fn notice(edit around: Surroundings, bird: Bird, neighbor: Bird) {
  offset = bird.at - neighbor.at
  distance = offset.length()
  around.crowd += 1
  space = space_between(bird, neighbor)
  around.shove += offset * (smoothstep(space, space * 0.6, distance) * 1.6 / (distance + 0.01))
  if neighbor.mind.is_spinning() {
    around.has_room = around.has_room and distance > elbow_room
    around.best_neighbor = max(around.best_neighbor, neighbor.mind.recent_catch())
  }

  whirlpool = neighbor.swirl() else return
  around.twist += whirlpool.twist_at(distance)
  around.current += whirlpool.velocity_at(bird.at) * 0.6
}

// A spinner holds its place against pickers, which keep to the edge of its whirlpool.
fn space_between(bird: Bird, neighbor: Bird) -> F32 {
  match (bird.mind.is_spinning(), neighbor.mind.is_spinning()) {
    (true, true) => 5
    (true, false) => 0.1
    (false, true) => 3.1
    (false, false) => 2.2
  }
}

// ## Eating

// A bird pecks at the nearest speck, and is drawn toward the rest.
fn Flock.forage(edit self, number: Int, surface: Surface, edit is_caught: List<Bool>) {
  require 0 <= number < @birds.size

  // A bird in the air neither looks for prey nor eats it.
  claim if not old @birds[number].is_afloat() {
    identical(self, old self) and is_caught == old is_caught
  }

  // It takes at most one speck, which nobody else has taken, and that's counted as its own.
  spec was = old @birds[number]
  claim @changes_only(number, old self) and is_caught.size == old is_caught.size
  claim eats_fairly(was, @birds[number]) and identical(@birds[number].mind, was.mind)
  claim identical(@birds[number].at, was.at) and @birds[number].band == was.band
  claim @birds[number].is_afloat() == was.is_afloat()
  claim @birds[number].caught - was.caught == @birds[number].meals - was.meals
  claim is_caught.count(it => it) - (old is_caught).count(it => it)
    == @birds[number].meals - was.meals

  edit bird = @birds[number]
  if not bird.is_afloat() { return }

  var nearest: Int? = none, nearest_distance = bill_reach, pull = Vec2.zero()
  surface.specks_nearby.each(bird.at, prey_sight, (speck, at) => {
    invariant if nearest is some(found) { 0 <= found < is_caught.size and not is_caught[found] }

    offset = at - bird.at
    distance = offset.length()
    if not is_caught[speck] {
      bird.around.prey_in_sight += 1
      pull += offset / (distance + 0.3)
      if distance < nearest_distance { (nearest, nearest_distance) = (speck, distance) }
    }
  })

  wander = direction(bird.heading + @dice.between(-0.5, 0.5)) * 0.4
  bird.around.lure = pull / (pull.length() + 1) + wander
  if not shore.is_wet(bird.at + direction(bird.heading) * 2) {
    bird.around.lure = shore.seaward(bird.at)
  }

  // Prey that has just been whirled up is dazed. By the edge it has recovered, and often dodges.
  speck = nearest else return
  if not @dice.chance(if bird.mind.is_spinning() { 0.95 } else { 0.25 }) { return }
  is_caught[speck] = true
  bird.caught += 1
  bird.meals += 1
  bird.gulp = 1
}

// ## Flying to other water

fn Flock.think(edit self, number: Int, neighbors: Nearby) {
  require 0 <= number < @birds.size
  claim @changes_only(number, old self) and @birds[number].meals == old @birds[number].meals
  claim keeps_the_rules(old @birds[number], @birds[number], true, @clock)
  claim @birds[number].is_here() == old @birds[number].is_here()

  was_flying = @birds[number].mind.activity is :flying
  @birds[number].think(is_dusk: @clock.phase() == :dusk)
  if not was_flying and @birds[number].mind.activity is :flying {
    @birds[number].goal = @choose_goal(number, neighbors)
  }
}

// It lands a little way from whatever drew it, or else makes a short hop.
fn Flock.choose_goal(edit self, number: Int, neighbors: Nearby) -> Vec2 {
  from = @birds[number].at
  aim = @goal_of_passerby(number, neighbors)
    else @best_spinner_in_sight(from)
    else from + @dice.heading() * 30
  shore.water_near(aim, 9, edit @dice) else from
}

// A bird tags along with one that's flying past, which gathers the hungry into parties. It never
// follows a leaver.
fn Flock.goal_of_passerby(self, number: Int, neighbors: Nearby) -> Vec2? {
  claim if result is some(found) {
    any other in @birds {
      other.mind.activity == :flying and identical(other.goal, found)
    }
  }

  from = @birds[number].at
  var goal: Vec2? = none
  neighbors.each(from, neighbor_sight, (other, _) => {
    passerby = @birds[other]
    is_going_far = passerby.mind.activity is :flying and (passerby.goal - from).length() > 20
    if other != number and is_going_far { goal = passerby.goal }
  })

  goal
}

// It goes by the prey that glitters round each spinner, and by how many birds are there to share
// it. It only looks at a few of them, so the best patch doesn't draw the whole lake.
fn Flock.best_spinner_in_sight(edit self, from: Vec2) -> Vec2? {
  var best: Vec2? = none, best_share: F32 = 0.8
  for _ in 0..50 {
    other = @birds[@dice.below(@birds.size)]
    is_in_sight = 12 < (other.at - from).length() < flock_sight
    share = F32(other.around.prey_in_sight) / F32(other.around.crowd + 4)
    if is_in_sight and other.mind.is_spinning() and share > best_share {
      (best, best_share) = (other.at, share)
    }
  }

  best
}

// ## Arriving

// Each wave fills the empty places in a further share of the flock, so the last fills them all.
fn Flock.welcome_newcomers(edit self, specks: Nearby) {
  claim @steps == old @steps and @clock == old @clock and @gone_south == old @gone_south
  claim @birds.size == old @birds.size and @meals() == old @meals()
  claim @here() - @newcomers == old @here() - old @newcomers
  claim if old @is_banded() { @is_banded() }
  claim if @clock.step == 6950 { @here() == @birds.size }
  claim every number, was in old @birds {
    identical(@birds[number], was) or (not was.is_here() and @is_new(@birds[number], old self))
  }

  since_dawn = @clock.step - day.dawn * steps_per_second
  wave = since_dawn / steps_per_wave
  if since_dawn < 0 or since_dawn % steps_per_wave != 0 or wave >= waves { return }
  if wave == 0 { @dawn_goals.clear() }

  var aim = Vec2.zero(), in_wave = 0
  for number in 0..@birds.size * (wave + 1) / waves {
    invariant in_wave == 0 or shore.is_wet(aim)
    invariant every done in 0..number { @birds[done].is_here() }
    invariant every place, was in old @birds {
      identical(@birds[place], was) or (not was.is_here() and @is_new(@birds[place], old self))
    }

    if @birds[number].is_here() { continue }
    if in_wave % most_in_party == 0 {
      dawn = landing.Dawn { goals: @dawn_goals, to_come: Int(@gone_south) - @newcomers }
      aim = landing.choose(specks, dawn, edit @dice)
    }

    in_wave += 1

    // A party flies in the shape that it will land in.
    goal = shore.water_near(aim, 5, edit @dice) else aim
    @dawn_goals.push(goal)
    @meals_gone_south += @birds[number].meals
    @newcomers += 1
    @birds[number] = Bird.newcomer(@birds.size + @newcomers, goal.y - aim.y - 10, goal, edit @dice)
  }
}

// ## What the claims mean

// All that the birds have ever caught.
pub spec fn Flock.meals(self) -> Int { @meals_gone_south + @birds.sum(bird => Int(bird.meals)) }

// Every bird has kept the rules, or has left and given its place to a newcomer. Each thinks once a
// second.
pub spec fn Flock.is_one_step_after(self, was: Flock) -> Bool {
  @steps == was.steps + 1
    and @clock.step == (was.clock.step + 1) % (240 * 30)
    and @birds.size == was.birds.size
    and every number, bird in was.birds {
      keeps_the_rules(bird, @birds[number], (@steps + number) % steps_per_second == 0, @clock)
        or (bird.mind.has_left() and @is_new(@birds[number], was))
    }
}

// A newcomer comes between 220 and 235, with 50 fat and an unused number, and is bound for water.
spec fn Flock.is_new(self, bird: Bird, was: Flock) -> Bool {
  220 * 30 <= @clock.step < 235 * 30
    and was.birds.size + was.newcomers < bird.band <= @birds.size + @newcomers
    and bird.mind.activity == :arriving
    and bird.account() == Account { came_with: 50 }
    and bird.meals == 0
    and shore.is_wet(bird.goal)
}

spec fn Flock.here(self) -> Int { @birds.count(bird => bird.is_here()) }

// Birds here plus birds gone south are as many as there were at first, plus newcomers.
pub spec fn Flock.is_counted(self) -> Bool {
  @here() + @gone_south == @birds.size + @newcomers and @here() <= @birds.size
}

// No two birds share a number, and none has one that's still to be given out.
pub spec fn Flock.is_banded(self) -> Bool {
  every number, bird in @birds {
    1 <= bird.band <= @birds.size + @newcomers
      and every other in 0..number { @birds[other].band != bird.band }
  }
}

// A bird catches one at a time, and none while it's in the air.
spec fn eats_fairly(was: Bird, now: Bird) -> Bool {
  now.meals == was.meals or (now.meals == was.meals + 1 and was.is_afloat())
}

// Its catches add up until it thinks, and then its mind is told of just those.
spec fn knows_its_catch(was: Bird, now: Bird, thinks: Bool) -> Bool {
  caught = was.caught + now.meals - was.meals
  if thinks {
    now.caught == 0
      and now.mind.catches[0] == caught
      and now.mind.catches[1..] == was.mind.catches[..3]
  } else {
    now.caught == caught and now.mind.catches == was.mind.catches
  }
}

// Each catch is put down to what the bird was doing, and a second of spinning costs two at the
// thought that ends it. Nothing else changes its account.
spec fn pays_its_way(was: Bird, now: Bird, thinks: Bool) -> Bool {
  (before, after, caught) = (was.account(), now.account(), now.meals - was.meals)
  spun = was.mind.is_spinning()
  after.came_with == before.came_with
    and after.spinning_caught == before.spinning_caught + (if spun { caught } else { 0 })
    and after.picking_caught == before.picking_caught + (if spun { 0 } else { caught })
    and after.spinning_cost == before.spinning_cost + (if spun and thinks { 2 } else { 0 })
}

// Its fat is what it came with, plus its catches, less what spinning has cost.
pub spec fn is_accounted_for(bird: Bird) -> Bool {
  books = bird.account()
  books.fat() == books.came_with + bird.meals - books.spinning_cost and books.fat() >= 0
}

// Nothing ends a spin but a thought that finds it running at a loss.
spec fn spins_while_it_pays(was: Bird, now: Bird, thinks: Bool) -> Bool {
  if not was.mind.is_spinning() { return true }
  seconds = was.mind.seconds + Int(thinks)
  if thinks and seconds >= mind.memory_seconds and now.mind.recent_catch() < mind.effort {
    now.mind.activity == :picking
  } else {
    now.mind.activity == was.mind.activity and now.mind.seconds == seconds
  }
}

// A bird leaves just when it's a ready, rested picker on the water that thinks at dusk. It never
// comes back, and is only gone once it's past the bottom edge.
spec fn leaves_when_it_should(was: Bird, now: Bird, thinks: Bool, clock: DayClock) -> Bool {
  is_due = thinks
    and 100 * 30 <= clock.step < 130 * 30
    and was.mind.activity == :picking
    and was.is_afloat()
    and was.mind.seconds + 1 >= 3
    and now.account().fat() >= 600
  now.mind.has_left() == (was.mind.has_left() or is_due)
    and (if was.is_here() { now.is_here() or now.at.y > 160 } else { not now.is_here() })
}

// A newcomer keeps the goal that it set off for, until it lands there on water.
spec fn keeps_its_choice(was: Bird, now: Bird) -> Bool {
  if was.mind.activity != :arriving { return true }
  identical(now.goal, was.goal)
    and (now.mind.activity == :arriving
      or ((was.goal - was.at).length() < 2 and shore.is_wet(was.at)))
}

// What one step may do to a bird.
spec fn keeps_the_rules(was: Bird, now: Bird, thinks: Bool, clock: DayClock) -> Bool {
  now.band == was.band
    and eats_fairly(was, now)
    and leaves_when_it_should(was, now, thinks, clock)
    and knows_its_catch(was, now, thinks)
    and pays_its_way(was, now, thinks)
    and spins_while_it_pays(was, now, thinks)
    and keeps_its_choice(was, now)
    and (now.keeps_off_the_salt() or not was.keeps_off_the_salt())
}

spec fn Flock.changes_only(self, number: Int, was: Flock) -> Bool {
  0 <= number < @birds.size
    and @birds.size == was.birds.size
    and identical(@birds, was.birds.with_item_at(number, @birds[number]))
    and identical(self, Flock { ..was, birds: @birds, dice: @dice })
}
