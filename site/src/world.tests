import shading { direction, vec2 }
import ./helpers { note_landings }

const middle_pixel: Vec2 = vec2(640, 400)
const open_water: Vec2 = vec2(120, 90)
const island: Vec2 = vec2(181, 56)

fn small_world() -> World { World { lake: Lake(1, birds: 0), camera: Camera() } }

test "the lake keeps time whatever the frame rate, but doesn't make up for a long gap" {
  rate = each(20, 60, 144)
  var world = small_world()
  for _ in 0..rate { _ = world.advance(1 / F32(rate)) }
  expect 0.99 < world.lake.time + world.lag < 1.01
  expect world.advance(600) and world.lake.time < 1.2
}

test "a tap that's over between two steps still sows a handful, and only once" {
  var tapped = small_world(), plain = small_world()
  tapped.apply(:touch(:seed, middle_pixel))
  tapped.apply(:release)
  for _ in 0..5 { _ = (tapped.advance(0.04), plain.advance(0.04)) }
  expect handful - 50 < tapped.lake.prey.tally().deep - plain.lake.prey.tally().deep <= handful
}

test "sowing makes a splash on water, and none on the salt" {
  (at, splash_count) = each((vec2(150, 70), 1), (vec2(181, 56), 0))
  var world = small_world()
  world.apply(:touch(:seed, world.camera.pixel_of(at)))
  world.apply(:release)
  _ = world.advance(0.04)
  expect world.splashes.size == splash_count
  expect world.splashes.all(splash => (splash.at - at).length() < 0.01)
}

test "holding goes on sowing" {
  var held = small_world(), plain = small_world()
  held.apply(:touch(:seed, middle_pixel))
  for _ in 0..25 { _ = (held.advance(0.04), plain.advance(0.04)) }
  expect held.lake.prey.tally().deep - plain.lake.prey.tally().deep > handful * 2
}

test "the paddle goes in under the pointer" {
  var world = small_world()
  world.apply(:touch(:stir, vec2(200, 300)))
  _ = world.advance(0.04)
  expect (world.camera.pixel_of(world.lake.swirls()[0].at) - vec2(200, 300)).length() < 0.1
}

test "a tap follows the nearest bird, until the view is dragged" {
  var world = World { lake: Lake(1, birds: 50), camera: Camera() }
  bird = world.lake.flock.birds[7]
  world.apply(:watch(world.camera.pixel_of(bird.at + vec2(0.3, 0))))
  expect world.report().watched?.band == 8
  world.apply(:pinch(middle_pixel, middle_pixel, 1.2))
  expect world.watched_place() == bird.at
  world.apply(:drag(middle_pixel, vec2(600, 400)))
  expect world.watched_place() is none
  world.apply(:watch(world.camera.pixel_of(vec2(-50, -50))))
  expect world.watched_place() is none
}

test "a tap within 6 of the watched bird keeps its card, and one that's farther off closes it" {
  (distance, keeps_card) = each((F32(5.9), true), (F32(6.1), false))
  var world = World { lake: Lake(1, birds: 1), camera: Camera() }
  bird = world.lake.flock.birds[0]
  world.apply(:watch(world.camera.pixel_of(bird.at)))
  expect world.report().watched == bird
  world.apply(:watch(world.camera.pixel_of(bird.at + vec2(distance, 0))))
  expect (world.report().watched == bird) == keeps_card
  expect (world.report().watched is none) != keeps_card
}

test "two taps between one step and the next both sow" {
  var world = small_world()
  for pixel in [vec2(300, 400), vec2(900, 400)] {
    world.apply(:touch(:seed, pixel))
    world.apply(:release)
  }

  for _ in 0..5 { _ = world.advance(0.04) }
  expect world.splashes.size == 2
}

test "a flick that's over between two steps still stirs along its path" {
  var world = small_world()
  world.apply(:touch(:stir, vec2(200, 400)))
  world.apply(:slide(vec2(900, 400)))
  world.apply(:release)
  _ = world.advance(0.1)
  halfway = world.camera.place_under(vec2(550, 400))
  expect world.lake.swirls().any(swirl => (swirl.at - halfway).length() < 6)
}

test "two dips in quick succession leave the water between them alone" {
  var world = small_world()
  world.apply(:touch(:stir, vec2(200, 400)))
  _ = world.advance(0.04)
  world.apply(:release)
  _ = world.advance(0.04)
  world.apply(:touch(:stir, vec2(1100, 400)))
  _ = world.advance(0.04)
  expect world.lake.swirls().size == 2
}

test "the paddle keeps up with a mouse that moves many times in a step" {
  var world = small_world()
  world.apply(:touch(:stir, vec2(200, 400)))
  for x in 201..=300 { world.apply(:slide(vec2(F32(x), 400))) }
  _ = world.advance(0.07)
  expect world.lake.blade == world.camera.place_under(vec2(300, 400))
}

// A press goes down at one of a row of places, moves to another, and lifts. The lake takes some
// steps after each of those.
type Stop = Int where 0 <= it < 8
type Steps = Int where 0 <= it < 3
data Press { sows: Bool, from: Stop, to: Stop, steps: [Steps; 3] }

fn pixel_at(stop: Stop) -> Vec2 { vec2(200 + F32(stop) * 90, 500) }

// What has reached the lake: where each handful fell, and where each stroke began and ended.
data Marks { handfuls: List<Vec2> = [], strokes: List<(Vec2, Vec2)> = [] }

// Each step is taken on a `fresh` lake, since a few handfuls in one place would fill it.
fn Marks.follow(edit self, edit world: World, fresh: Lake, steps: Int) {
  for _ in 0..steps {
    was_stirring = world.lake.blade is not none
    world.lake = fresh
    world.step()
    if world.lake.prey.hatched - fresh.prey.hatched >= handful {
      @handfuls.extend(world.splashes.filter(splash => splash.age == 0).map(splash => splash.at))
    }

    blade = world.lake.blade else continue
    if was_stirring { @strokes[@strokes.size - 1].1 = blade } else { @strokes.push((blade, blade)) }
  }
}

test "however presses fall among the steps, each reaches the lake whole and by itself" (
  presses: [Press; 4],
) {
  var world = small_world(), marks = Marks {}, expected = Marks {}
  fresh = copy world.lake
  for Press { sows, from, to, steps } in presses {
    tool = if sows { Tool.seed } else { Tool.stir }
    world.apply(:touch(tool, pixel_at(from)))
    marks.follow(edit world, fresh, steps[0])
    if to != from { world.apply(:slide(pixel_at(to))) }
    marks.follow(edit world, fresh, steps[1])
    world.apply(:release)
    marks.follow(edit world, fresh, steps[2])

    (start, end) =
      (world.camera.place_under(pixel_at(from)), world.camera.place_under(pixel_at(to)))
    if sows { expected.handfuls.push(start) } else { expected.strokes.push((start, end)) }
  }

  marks.follow(edit world, fresh, 3 * presses.size)
  expect marks == expected and world.lake.blade is none
}

fn run(edit world: World, seconds: Int) {
  for _ in 0..seconds * steps_per_second { world.step() }
}

test "left alone, lake 7 has the same figures as ever, that night and the next morning" {
  set_time_limit(10m)
  var world = World(7)
  run(edit world, 160 - usual_opening)
  night = world.report()
  expect world.lake.flock.clock.seconds() == 160
  expect night.tally == Tally { deep: 314_987, surface: 28_732, eaten: 256_281 }
  expect night.census == Census { spinning: 887, picking: 981, flying: 133 }
  expect night.passage == :after_dusk(60, 399)

  run(edit world, 100)
  morning = world.report()
  expect world.lake.flock.clock.seconds() == 20
  expect morning.tally == Tally { deep: 303_833, surface: 32_359, eaten: 263_808 }
  expect morning.census == Census { spinning: 1001, picking: 1210, flying: 189 }
  expect morning.passage == :before_dusk(80, 624)
}

test "seeded and then stirred, lake 7 has the same figures as ever" {
  set_time_limit(2m)
  var world = World(7)
  expect world.camera.place_under(middle_pixel) == vec2(152, 70)
  world.apply(:touch(:seed, middle_pixel))
  run(edit world, 2)
  world.apply(:release)
  world.step()
  expect world.report().tally == Tally { deep: 305_953, surface: 25_711, eaten: 268_336 }

  world.apply(:touch(:stir, middle_pixel))
  run(edit world, 5)
  expect world.report().tally == Tally { deep: 297_570, surface: 37_529, eaten: 264_901 }
  expect world.report().census == Census { spinning: 807, picking: 1332, flying: 261 }
}

test "the lake keeps its gold through five minutes of seeding in one place" {
  set_time_limit(10m)
  var world = World(7)
  world.apply(:touch(:seed, world.camera.pixel_of(open_water)))
  for _ in 0..10 {
    run(edit world, 30)
    expect world.lake.prey.surface.size >= 22_000
  }
}

// Sows far from the open water and the island, until Eaten is down to this figure.
fn spend_down_to(edit world: World, eaten: Int) {
  for k in 0..100 {
    at = vec2(50 + F32(k % 10) * 10, 40 + F32(k / 10) * 2)
    world.lake.seed(at, min(world.lake.prey.eaten - eaten, handful))
  }

  expect world.lake.prey.eaten == eaten
}

fn fill(edit world: World, at: Vec2) {
  for _ in 0..15 { world.lake.seed(at, handful) }
}

// Sows as the first step of a press does, but leaves the blooms out of it. Returns how many it
// sowed.
fn sow_handful(edit world: World, at: Vec2) -> Int {
  eaten = world.lake.prey.eaten
  world.refusal = none
  world.seed(at, 0)
  eaten - world.lake.prey.eaten
}

test "a tap on open water sows 6,000, with a splash and no complaint" {
  var world = small_world()
  expect sow_handful(edit world, open_water) == 6000
  expect world.splashes.size == 1 and world.refusal is none
}

test "a handful that reaches the blooms' share makes no splash, and nor does the next" {
  var world = small_world()
  spend_down_to(edit world, 150_010)
  for sown in [10, 0] {
    expect sow_handful(edit world, open_water) == sown and world.lake.prey.eaten == 150_000
    expect world.splashes.is_empty() and world.refusal == :none_to_spare
  }
}

test "a full patch makes no splash, but other water still does" {
  var world = small_world()
  fill(edit world, open_water)
  expect 0 < sow_handful(edit world, open_water) < 3000
  expect world.splashes.is_empty() and world.refusal == :patch_full
  expect sow_handful(edit world, open_water + vec2(30, 0)) == 6000
  expect world.splashes.size == 1 and world.refusal is none
}

test "only what falls on water counts as turned away" {
  var world = small_world()

  // This is the end of a cove, so most of a handful falls on the salt.
  cove = List.filled_by(shore.cell_count, shore.center_of).filter(shore.is_wet).min_by(at => {
    List.filled_by(24, k => at + direction(F32(k) * 0.26) * 4).count(shore.is_wet)
  }) else panic("there's no water")

  expect 0 < sow_handful(edit world, cove) < 3000
  expect world.splashes.size == 1 and world.refusal is none
}

test "a press on the salt gets no reason, even where some of its handful reaches water" {
  var world = small_world()
  spend_down_to(edit world, 150_000)
  expect sow_handful(edit world, each(island, vec2(4, 4))) == 0
  expect world.splashes.is_empty() and world.refusal is none
}

test "in one press a lack of prey outlasts a full patch by three seconds, but a new press is told afresh" {
  var world = small_world()
  fill(edit world, open_water)
  spend_down_to(edit world, 160_000)
  spare = copy world.lake
  spend_down_to(edit world, 150_000)
  world.seed(open_water, 10)

  world.lake = spare
  (steps, reason) =
    each((11, Refusal.none_to_spare), (99, :none_to_spare), (100, :patch_full), (0, :patch_full))
  world.refusal = none
  world.seed(open_water, steps)
  expect world.refusal == reason
}

test "the world opens at the time that's asked for, after its usual head start" {
  second = each(0, 8, 9, 95, 239)
  lake = World(7, opens_at: second).lake
  expect lake.flock.clock.seconds() == F32(second) and 8.99 < lake.time < 9.01
}

// Lets time pass as the page does, with the camera following the watched bird.
fn play_while(edit world: World, goes_on: fn(World) -> Bool) {
  while goes_on(world) {
    _ = world.advance(step_seconds)
    world.glide(step_seconds, [])
  }
}

// A world in which the bird being watched has just taken off for the south.
fn watching_a_leaver() -> World {
  var world = World { lake: Lake(7, birds: 600, starts_at: 80), camera: Camera() }
  play_while(edit world, it => not it.lake.flock.birds.any(bird => bird.mind.has_left()))
  leaver = world.lake.flock.birds.first_where(bird => bird.mind.has_left()) else panic("none left")
  world.apply(:watch(world.camera.pixel_of(leaver.at)))
  expect world.report().watched == leaver
  world
}

test "a watched leaver is followed to the edge, and its card never passes to a newcomer" {
  set_time_limit(2m)
  var world = watching_a_leaver()
  Watched { slot, bird } = copy world.watched else panic("nobody is watched")
  play_while(edit world, it => it.watched_place() is not none)
  last_seen = world.lake.flock.birds[slot].at
  view = world.camera.shown()
  expect view.top_left.y + view.size.y > 159.99 and 160 < last_seen.y < 161
  expect (world.camera.pixel_of(last_seen).x - middle_pixel.x).abs() < 100

  play_while(edit world, it => it.lake.flock.clock.seconds() != 20)
  expect world.lake.flock.birds[slot].band > 600 and world.camera.shown().top_left == view.top_left
  card = world.report().watched else panic("the card went")
  expect card.band == bird.band and card.account() == bird.account()
  expect card.mind.activity == :gone
}

test "a gone bird's card outlasts a drag, but not a tap, and the bird can't be picked again" {
  var world = watching_a_leaver()
  play_while(edit world, it => it.watched_place() is not none)
  gone = world.report().watched else panic("the card went")
  world.apply(:drag(middle_pixel, vec2(600, 500)))
  expect world.report().watched == gone
  world.apply(each(Input.watch(world.camera.pixel_of(gone.at)), :stop_watching))
  expect world.report().watched?.band != gone.band
}

test "a patch that's seeded for the last minute of the night draws from 15% to half of the dawn" {
  set_time_limit(10m)
  patch = each(vec2(100, 120), vec2(190, 100))
  var world = World(7), landed = Map<Int, Bird>()
  run(edit world, 160 - usual_opening)
  world.apply(:touch(:seed, world.camera.pixel_of(patch)))
  run(edit world, 60)
  world.apply(:release)
  while world.lake.flock.clock.seconds() != 20 {
    world.step()
    note_landings(world.lake.flock, edit landed)
  }

  expect landed.size == 399 and landed.all((_, bird) => shore.is_wet(bird.at))
  expect 60 <= landed.count((_, bird) => (bird.at - patch).length() <= 20) <= 199
}

// A phone's ledger, and its card, hint and tools.
const phone_panels: List<Panel> = [
  Panel { left: 8, top: 8, right: 312, bottom: 110 },
  Panel { left: 8, top: 330, right: 312, bottom: 560 },
]

fn on_a_phone(lake: Lake, slot: Int) -> World {
  var world = World { lake, camera: Camera() }
  world.camera.resize(vec2(320, 568))
  world.apply(:watch(world.camera.pixel_of(lake.flock.birds[slot].at)))
  world.glide(10, phone_panels)
  world
}

fn is_between_the_panels(world: World, at: Vec2) -> Bool {
  (top_left, bottom_right) = (world.camera.pixel_of(at - 1), world.camera.pixel_of(at + 1))
  top_left.x > 0 and top_left.y > 110 and bottom_right.x < 320 and bottom_right.y < 330
}

test "a leaver stays in sight as far as the south shore, and the view then comes back to the map" {
  set_time_limit(2m)
  start = watching_a_leaver()
  var world = on_a_phone(start.lake, start.watched?.slot else panic("nobody is watched"))
  world.apply(:zoom(each(F32(1), 2)))
  var last_on_water: F32 = 0
  while world.watched_place() is some(at) {
    if shore.offshore(at) > 0 {
      expect is_between_the_panels(world, at)
      last_on_water = at.y
    }

    _ = world.advance(step_seconds)
    world.glide(step_seconds, phone_panels)
  }

  world.glide(10, phone_panels)
  view = world.camera.shown()
  expect last_on_water > 135 and (view.top_left.y + view.size.y - 160).abs() < 0.01
}

test "a bird by the south shore stays in sight as it swims, spins and flies" {
  set_time_limit(2m)
  lake = Lake(7, birds: 300)
  slot = lake.flock.birds.find_min_by(bird => -bird.at.y) else panic("there are no birds")
  var world = on_a_phone(lake, slot), has_flown = false
  for _ in 0..60 * steps_per_second {
    _ = world.advance(step_seconds)
    world.glide(step_seconds, phone_panels)
    expect is_between_the_panels(world, world.watched_place() else panic("it has gone"))
    if world.lake.flock.birds[slot].height > 0.9 { has_flown = true }
  }

  expect has_flown
}
