// The whole simulation: prey hatches in the deep, swirls lift it, and birds eat it or it sinks.
import shading { Vec2 }
import ./blooms { Blooms }
import ./day { Second, step_seconds }
import ./dice { Dice }
import ./flock { Flock, Surface }
import ./nearby { Nearby }
import ./paddle { Paddle }
import ./prey { Prey, Refusal, Speck }
import ./shore
import ./swirl { Swirl }
import ./wind { Wind }

part blindness

pub const bird_count = 2400

// A speck that nobody eats stays at the surface for this many seconds.
pub const speck_seconds: F32 = 5.5

pub const patch_radius: F32 = 10

// Rising water draws on this many places a second, for each square of its swirl's reach.
const draws_per_second: F32 = 1.7

// A draw always brings something up from a cell that has this much, and less often from one that
// has less. That's how the water under a bird is exhausted.
const plenty: F32 = 140

// `blade` is where the viewer stirred in the last step.
pub type Lake {
  pub readonly prey: Prey,
  pub readonly flock: Flock,
  pub readonly wind: Wind,
  pub readonly time: F64 = 0.0,
  pub readonly blade: Vec2? = none,
  blooms: Blooms,
  paddle: Paddle = Paddle(),
  dice: Dice,
}
  // What counts as eaten is just what the birds have caught, less what has hatched. The lake began
  // picked clean.
  claim @prey.eaten == prey.total + @flock.meals() - @prey.hatched
  // A bird is only ever over the salt while it's flying.
  claim every bird in @flock.birds { bird.keeps_off_the_salt() }
  claim every bird in @flock.birds { flock.is_accounted_for(bird) }
  claim @flock.is_counted() and @flock.is_banded()

// `starts_at` sets the day's clock, and `time` counts from 0.0 whatever that is.
pub fn Lake.new(seed: u32, birds: Size = bird_count, starts_at: Second = 0) -> Lake {
  claim result.flock.birds.size == birds and result.flock.clock.step == starts_at * 30

  Lake.stocked_by(Blooms(seed +% 1), seed, birds, starts_at)
}

fn Lake.stocked_by(take nursery: Blooms, seed: u32, birds: Size, starts_at: Second) -> Lake {
  var dice = Dice(seed), prey = Prey()
  nursery.hatch(edit prey, 48_000, 6)
  places = List.filled_by(birds, _ => shore.somewhere_wet(edit dice))
  Lake {
    prey,
    flock: Flock(places, seed +% 2, starts_at: starts_at),
    wind: Wind(0),
    blooms: nursery,
    dice,
  }
}

// Moves the lake on by `step_seconds`. `blade` is where the viewer is stirring.
pub fn Lake.step(edit self, blade: Vec2? = none) {
  claim @flock.is_one_step_after(old @flock) and identical(@time, old @time + step_seconds)

  // The proof in blindness.stet is about these two halves, so a step may do nothing else.
  claim identical(self, fed(risen(old self, blade)))

  swirls = @rise(blade)
  @feed(swirls)
}

// The first half of a step, in which the water moves and lifts prey. It returns the swirls.
fn Lake.rise(edit self, blade: Vec2?) -> List<Swirl> {
  claim identical(@flock, old @flock) and @prey.losses() == old @prey.losses()

  // It only adds to what's at the surface, and nothing comes up in still water.
  claim is_added_to(@prey.surface, old @prey.surface)
  claim identical(result, @swirls())
  claim if result.is_empty() { identical(@prey.surface, old @prey.surface) }

  @time += step_seconds
  @blade = blade
  @wind.step(F32(@time))
  @blooms.step(edit @prey, step_seconds)
  @paddle.step(blade, step_seconds)

  swirls = @swirls()
  for swirl in swirls { @lift(swirl) }
  swirls
}

// The second half, in which the birds see what's at the surface, and do all of their choosing.
fn Lake.feed(edit self, swirls: [Swirl]) {
  claim @flock.is_one_step_after(old @flock)

  specks_nearby = Nearby.of(@prey.surface, speck => speck.at)
  is_caught = @flock.step(Surface {
    specks: @prey.surface,
    specks_nearby,
    eddies: @paddle.swirls(),
    wind: @wind,
  })

  @prey.drift(velocities_of(@prey.surface, specks_nearby, swirls, @wind), step_seconds)
  clear_surface(edit @prey, is_caught)
}

// Sows a patch in the deep. Like any new prey, it comes out of what has been eaten. If most of
// what falls on water is turned away, this returns why.
pub fn Lake.seed(edit self, center: Vec2, count: Size) -> ignorable Refusal? {
  claim identical(@flock, old @flock) and identical(@prey.surface, old @prey.surface)
  claim identical(self, Lake { ..old self, prey: @prey, dice: @dice })

  // It can't heap prey up in one place, or take what the blooms need. These spell out their
  // numbers, so that they'd fail if a constant were changed.
  claim every cell in 0..shore.cell_count { @prey.deep[cell] <= max(old @prey.deep[cell], 500) }
  claim @prey.eaten >= min(old @prey.eaten, 150_000)

  // Within those limits, each one that falls on water goes into the cell below.
  spec cells = where_handful_falls(old @dice, center, count).filter_map(bed_if_wet)
  claim prey.is_sown(old @prey, @prey, cells)
  claim prey.is_explained(old @prey, @prey, cells, result)
  claim old @prey.eaten - @prey.eaten == @prey.deep.sum() - old @prey.deep.sum()

  @prey.sow(@dice.scatter(center, patch_radius, count).filter_map(bed_if_wet))
}

fn bed_if_wet(at: Vec2) -> shore.Bed? {
  claim if shore.is_wet(at) { result == shore.bed_under(at) } else { result is none }

  if shore.is_wet(at) { shore.bed_under(at) } else { none }
}

// A claim can't roll the lake's own dice, so this rolls a copy.
fn where_handful_falls(dice: Dice, center: Vec2, count: Size) -> List<Vec2> {
  var same = copy dice
  same.scatter(center, patch_radius, count)
}

pub fn Lake.swirls(self) -> List<Swirl> {
  @flock.birds.filter_map(bird => bird.swirl()) + @paddle.swirls()
}

fn Lake.lift(edit self, from: Swirl) {
  claim identical(self, Lake { ..old self, prey: @prey, dice: @dice })
  claim @prey.losses() == old @prey.losses() and is_added_to(@prey.surface, old @prey.surface)

  draws = from.upwelling * from.reach * from.reach * draws_per_second * step_seconds
  for _ in 0..@dice.round(draws) {
    at = from.at + @dice.in_patch(from.reach * swirl.core)
    bed = bed_if_wet(at) else continue
    if @dice.chance(F32(@prey.deep[bed]) / plenty) { @prey.lift(at) }
  }
}

// The velocity of the water at each speck.
fn velocities_of(
  specks: [Speck],
  specks_nearby: Nearby,
  swirls: [Swirl],
  wind: Wind,
) -> List<Vec2> {
  var velocities = specks.map(speck => wind.current_at(speck.at))
  for swirl in swirls {
    specks_nearby.each(swirl.at, swirl.reach, (speck, at) => {
      velocities[speck] += swirl.velocity_at(at)
    })
  }

  velocities
}

// This goes from last to first, since taking a speck away renumbers the last one.
fn clear_surface(edit prey: Prey, is_caught: [Bool]) {
  require is_caught.size == prey.surface.size
  claim prey.eaten == old prey.eaten + is_caught.count(it => it)
    and prey.hatched == old prey.hatched

  // Just the specks that were neither caught nor old are left, in an order that doesn't depend on
  // the deep.
  claim is_permutation(prey.surface, staying(old prey.surface, is_caught, 0))
  claim identical(prey.surface, cleared(old prey.surface, is_caught, 0))

  for speck in reverse 0..is_caught.size {
    invariant prey.eaten == old prey.eaten + is_caught[speck..].count(it => it)
    invariant prey.hatched == old prey.hatched
    invariant identical(prey.surface, cleared(old prey.surface, is_caught, speck))
    invariant prey.surface.size >= speck
      and identical(prey.surface[..speck], (old prey.surface)[..speck])
    invariant is_permutation(prey.surface[speck..], staying(old prey.surface, is_caught, speck))

    if is_caught[speck] {
      prey.eat(speck)
    } else if prey.surface[speck].age > speck_seconds {
      prey.sink(speck)
    }
  }
}

spec fn is_added_to(now: [Speck], was: [Speck]) -> Bool {
  now.size >= was.size and identical(now[..was.size], was)
}

// The specks from this number on that stay at the surface.
spec fn staying(specks: [Speck], is_caught: [Bool], from: Int) -> [Speck] {
  require 0 <= from <= specks.size and is_caught.size == specks.size
  decreases specks.size - from

  if from == specks.size { return [] }
  leaves = is_caught[from] or specks[from].age > speck_seconds
  (if leaves { [] } else { [specks[from]] }) + staying(specks, is_caught, from + 1)
}

// The surface, once the specks from this number on have been dealt with.
spec fn cleared(specks: [Speck], is_caught: [Bool], from: Int) -> [Speck] {
  require 0 <= from <= specks.size and is_caught.size == specks.size
  decreases specks.size - from
  claim result.size >= from

  if from == specks.size { return specks }
  rest = cleared(specks, is_caught, from + 1)
  if is_caught[from] or specks[from].age > speck_seconds { rest.swap_removed(from) } else { rest }
}

// How many birds are doing each thing.
pub data Census { spinning: Int, picking: Int, flying: Int }

pub fn Lake.census(self) -> Census {
  Census {
    spinning: @flock.birds.count(bird => bird.mind.is_spinning()),
    picking: @flock.birds.count(bird => bird.mind.activity is :picking),
    flying: @flock.birds.count(bird => bird.mind.is_on_the_wing() and not bird.is_off_the_map()),
  }
}

// How the day's migration stands. The seconds are those left until dusk or dawn.
pub type Passage =
  | before_dusk(seconds: Int, ready: Int)
  | during_dusk(takeoffs: Int)
  | after_dusk(seconds: Int, takeoffs: Int)

// Leavers keep their slots in the flock until dawn, so those that are there are this evening's.
pub fn Lake.passage(self) -> Passage {
  (clock, birds) = (@flock.clock, @flock.birds)
  takeoffs = birds.count(bird => bird.mind.has_left())
  match clock.phase() {
    :day => :before_dusk(
      clock.seconds_until(day.dusk),
      birds.count(bird => bird.is_here() and bird.account().is_ready()),
    )
    :dusk => :during_dusk(takeoffs)
    :night => :after_dusk(clock.seconds_until(day.dawn), takeoffs)
  }
}
