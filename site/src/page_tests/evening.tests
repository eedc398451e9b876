// What the picture shows at dusk and in the night.
import shading { Vec2, direction, vec2 }
import test_tabs { BrowserTab, TestColor, wait }
import ../bird { Bird }
import ../lake { Lake }
import ../picture/plumage
import ../shore
import ../world { World }
import ./colors { calm_water, color_of, is_gold, is_in_view, is_uncovered, mean_color, ring_around }
import ./steps { draw_a_frame, figures_in, press_at }
import ./tabs { open_page, twin }

with test_tabs

fn brightness(color: TestColor) -> Int { (color.r * 3 + color.g * 6 + color.b) / 10 }

// The twin's lake, once it has reached the step at which the page's ledger has these figures.
fn caught_up(start: Lake, figures: [Int]) -> Lake {
  var lake = copy start
  while (lake.prey.surface.size, lake.prey.eaten) != (figures[1], figures[2]) {
    expect lake.time < 150.0
    lake.step()
  }

  lake
}

// ## The light

// Some places that are spread evenly over the water in the middle of the window.
fn open_water(world: World) -> List<Vec2> {
  List.filled_by(
    24,
    k => world.camera.place_under(vec2(300 + F32(k % 6) * 70, 220 + F32(k / 6) * 70)),
  )
}

// Specks are drawn a little ahead of their last step, so these are ones that hardly move.
fn slow_specks(world: World, lake: Lake) -> List<Vec2> {
  swirls = lake.swirls()
  lake.prey.surface
    .filter(speck => 1 < speck.age < 4 and is_uncovered(world, speck.at))
    .map(speck => speck.at)
    .filter(at => swirls.all(swirl => swirl.velocity_at(at).length() < 0.4))[..24]
    .list()
}

// The lake has to run until nightfall, which makes this the slowest test.
test "the day turns to a golden evening, and then to a blue night in which the prey still glitters" {
  set_time_limit(80m)
  (tab, world) = (open_page("/?lake=1", :paused, :undrawn), twin(1))
  (water, salt) = (open_water(world), ring_around(vec2(181, 56), 3.5))
  draw_a_frame(tab)
  (day_water, day_salt) = (mean_color(tab, world, water), mean_color(tab, world, salt))
  expect day_water.r > 230 and day_salt.r - day_salt.b < 30

  tab.click("Play")
  wait(95s)
  draw_a_frame(tab)
  (evening_water, evening_salt) = (mean_color(tab, world, water), mean_color(tab, world, salt))
  expect evening_water.r > evening_water.b + 70 and evening_salt.r > evening_salt.b + 40

  wait(35s)
  tab.click("Pause")
  draw_a_frame(tab)
  (night_water, night_salt) = (mean_color(tab, world, water), mean_color(tab, world, salt))
  expect night_water.r < 130 and night_water.b > night_water.r - 20
  expect night_salt.b > night_salt.r + 30 and night_salt.g > 150
  wait(300ms)
  specks = slow_specks(world, caught_up(world.lake, figures_in(tab)))
  expect specks.count(at => is_gold(color_of(tab, world, at))) >= 18
}

// How much brighter a bird's edge is than its back.
fn bird_contrast(tab: BrowserTab, world: World, bird: Bird) -> Int {
  side = direction(bird.heading).perpendicular()
  middle = bird.at - side * (bird.whirl.clamp(-1, 1) * 0.28)
  across = List.filled_by(9, k => brightness(color_of(tab, world, middle + side * (F32(k) * 0.06))))
  (across.max() else 0) - across[0]
}

test "all night, cream storms are cream, rich water is dark, and birds stand out" {
  set_time_limit(80m)
  second = each(130, 160, 196, 215)
  tab = open_page("/?lake=7&at={second}", :paused, :drawn)
  world = twin(7, opens_at: second)
  storms = world.lake.swirls().filter(it => it.upwelling > 0.9 and is_in_view(world, it.at))
  cream = mean_color(tab, world, storms.filter(it => it.spin > 0).map(it => it.at + vec2(1.1, 0)))
  lilac = mean_color(tab, world, storms.filter(it => it.spin < 0).map(it => it.at + vec2(1.1, 0)))
  expect cream.r > cream.b + 25 and cream.r > 170
  expect cream.r - cream.b > lilac.r - lilac.b + 35

  rich =
    calm_water(world, 110, 9999).first_items(24).map(at => brightness(color_of(tab, world, at)))
  empty = calm_water(world, 0, 20).first_items(24).map(at => brightness(color_of(tab, world, at)))
  expect rich.sorted()[rich.size / 2] + 40 < empty.sorted()[empty.size / 2]

  birds = world.lake.flock.birds.filter(it => it.height < 0.01 and is_in_view(world, it.at))[..20]
  expect birds.count(bird => bird_contrast(tab, world, bird) > 100) >= 17
}

// ## Leavers

test "a leaver shines over undimmed water, and is out of the picture once it has gone" {
  set_time_limit(10m)
  tab = open_page("/?lake=7&at=110", :paused, :undrawn)
  var world = twin(7, opens_at: 110)
  leaver = world.lake.flock.birds.first_where(bird => bird.height > 1.8) else panic("none has left")
  tab.click("Show all")
  wait(2s)
  world.camera.zoom_by(0)
  world.camera.glide(10)
  tab.click("Watch")
  press_at(tab, world, leaver.at)
  tab.pointer_up()
  wait(4s)
  draw_a_frame(tab)
  world.camera.close_in()
  world.camera.glide(10, target: leaver.at)
  expect tab.is_visible("Flying south")

  ahead = direction(leaver.heading)
  for side in [F32(-1), 1] {
    wing = color_of(tab, world, leaver.at + ahead * 0.1 + ahead.perpendicular() * side)
    expect wing.g > 230
  }

  // Some of these places are on dark feathers, so this goes by the median.
  reds = [F32(2.4), 7].map(
    radius => ring_around(leaver.at, radius).map(at => color_of(tab, world, at).r).sorted()[12]
  )
  expect (reds[0] - reds[1]).abs() < 5
  expect mean_color(tab, world, ring_around(leaver.at, 2.8)).g > 215

  var lake = copy world.lake
  while lake.flock.clock.seconds() < 160 { lake.step() }
  expect lake.passage() is :after_dusk(60, flown)
    and plumage.figures_of(lake.flock.birds).size == 2400 - flown
}

fn difference(one: TestColor, other: TestColor) -> Int {
  (one.r - other.r).abs() + (one.g - other.g).abs() + (one.b - other.b).abs()
}

// How much brighter a leaver's wing is than the darkest place just ahead of it.
fn wing_contrast(tab: BrowserTab, world: World, leaver: Bird) -> Int {
  ahead = direction(leaver.heading)
  wing = leaver.at + ahead.perpendicular()
  across = List.filled_by(10, k => brightness(color_of(tab, world, wing + ahead * (F32(k) * 0.1))))
  (across.max() else 0) - (across.min() else 0)
}

// It takes a whole day's fattening to make a thick flock, so this is a slow test.
test "a flock of leavers stands out, and the empty water between them doesn't look rich" {
  set_time_limit(80m)
  tab = open_page("/?lake=7", :paused, :undrawn)
  var world = twin(7)
  tab.click("Show all")
  world.camera.zoom_by(0)
  world.camera.glide(10)
  tab.click("Play")
  wait(100s)
  draw_a_frame(tab)
  tab.click("Pause")
  wait(300ms)
  draw_a_frame(tab)

  lake = caught_up(world.lake, figures_in(tab))
  leavers = lake.flock.birds.filter(bird => bird.height > 1.8 and is_uncovered(world, bird.at))
  expect leavers.size > 100
  expect leavers[..20].count(leaver => wing_contrast(tab, world, leaver) > 100) >= 17

  var between = List<Vec2>(), beside = List<Vec2>(), rich = List<Vec2>()
  for cell, deep in lake.prey.deep {
    at = shore.center_of(cell)
    if shore.offshore(at) < 8 or not is_uncovered(world, at) { continue }
    gaps = lake.flock.birds.filter(bird => bird.mind.has_left()).map(it => (it.at - at).length())
    nearest = gaps.min() else panic("none has left")
    if deep <= 20 and nearest > 2 and gaps.count(gap => gap < 6) >= 5 { between.push(at) }
    if deep <= 20 and 10 < nearest < 14 { beside.push(at) }
    if deep >= 110 and nearest > 10 { rich.push(at) }
  }

  water = mean_color(tab, world, between)
  expect difference(water, mean_color(tab, world, beside)) * 2
    < difference(water, mean_color(tab, world, rich))
}
