// What the picture shows by day.
import shading { Vec2, direction, vec2 }
import test_tabs { BrowserTab, css, wait }
import ../picture/daylight { Daylight }
import ../picture/plumage { Figure }
import ../picture/ripples
import ../picture/shot { Shot }
import ../shore
import ../world { World }
import ./colors {
  calm_water, color_of, is_dark, is_gold, is_green, is_in_view, is_salt, is_uncovered, mean_color,
  ring_around,
}
import ./steps { draw_a_frame, press_at }
import ./tabs { open_page, twin, window }

with test_tabs

test "the lake is pink, its island is white, and its birds are where they should be" {
  set_time_limit(10m)
  (tab, world) = (open_page("/?lake=1", :paused, :drawn), twin(1))
  expect is_salt(color_of(tab, world, vec2(185, 56)))

  pickers = world.lake.flock.birds
    .filter(
      bird => bird.height < 0.01 and bird.swirl() is none and is_in_view(world, bird.at)
    )[..20]
    .list()
  expect pickers.count(bird => is_dark(color_of(tab, world, bird.at))) >= 18
  beside =
    pickers.map(bird => color_of(tab, world, bird.at + direction(bird.heading).perpendicular()))
  expect beside.count(color => color.r > color.g + 25 and not is_dark(color)) >= 14

  // The rusty neck is in front, and only a flying bird has gray wings out at its sides.
  necks = pickers.map(bird => color_of(tab, world, bird.at + direction(bird.heading) * 0.3))
  expect necks.count(color => color.r > color.b + 60 and color.g > color.b) >= 14
  fliers = world.lake.flock.birds.filter(bird => bird.height > 0.6 and is_in_view(world, bird.at))
  wings = mean_color(
    tab,
    world,
    fliers.map(bird => bird.at + direction(bird.heading).perpendicular() * 0.5),
  )
  expect wings.r < 190 and wings.r < wings.g + 35
}

test "storms are colored by their turn, deep prey is dark, and lifted prey is gold" {
  set_time_limit(10m)
  (tab, world) = (open_page("/?lake=1", :paused, :drawn), twin(1))
  storms =
    world.lake.swirls().filter(swirl => swirl.upwelling > 0.9 and is_in_view(world, swirl.at))
  clockwise = mean_color(
    tab,
    world,
    storms.filter(swirl => swirl.spin > 0).map(swirl => swirl.at + vec2(1.1, 0)),
  )
  counter = mean_color(
    tab,
    world,
    storms.filter(swirl => swirl.spin < 0).map(swirl => swirl.at + vec2(1.1, 0)),
  )
  expect clockwise.r - clockwise.b > counter.r - counter.b + 35

  (rich, poor) = (
    mean_color(tab, world, calm_water(world, 110, 9999)),
    mean_color(tab, world, calm_water(world, 0, 20)),
  )
  expect rich.r < poor.r - 30 and poor.r > 215

  specks =
    world.lake.prey.surface.filter(speck => 2 < speck.age < 4 and is_in_view(world, speck.at))
  gold = mean_color(tab, world, specks.map(speck => speck.at))
  expect gold.g > gold.b + 25 and poor.g < poor.b
}

// How much paler the picture is on the crests of these birds' ripples than between them.
fn ripple_contrast(tab: BrowserTab, world: World, figures: [Figure]) -> Int {
  time = F32(world.lake.time)
  shot = Shot {
    pixel: world.camera.shown().size.y / window.y,
    time,
    lag: 0,
    light: Daylight.at(time),
  }

  var crests = List<Vec2>(), troughs = List<Vec2>()
  for figure in figures {
    side = direction(figure.heading).perpendicular() * (if figure.whirl < 0 { -1 } else { 1 })
    places = List
      .filled_by(12, k => figure.at + side * (0.55 + F32(k) * 0.06))
      .sorted_by(at => (ripples.color_at(figure, at, shot).a * 1000).to_int_clamped())
    troughs.push(places[0])
    crests.push(places[11])
  }

  mean_color(tab, world, crests).g - mean_color(tab, world, troughs).g
}

test "there are ripples round pickers, and round spinners of both kinds" {
  set_time_limit(10m)
  (tab, world) = (open_page("/?lake=1", :paused, :undrawn), twin(1))
  draw_a_frame(tab)
  figures = plumage.figures_of(world.lake.flock.birds).filter(it => is_in_view(world, it.at))
  afloat = figures.filter(it => it.height < 0.01)
  expect ripple_contrast(tab, world, afloat.filter(it => it.whirl.abs() < 0.01)) > 15
  expect ripple_contrast(tab, world, afloat.filter(it => it.whirl > 0.8)) > 28
  expect ripple_contrast(tab, world, afloat.filter(it => it.whirl < -0.8)) > 28
}

test "flying birds and clouds cast shadows on the water" {
  set_time_limit(10m)
  tab = open_page("/?lake=1", :paused, :undrawn)
  var world = twin(1)
  draw_a_frame(tab)
  time = F32(world.lake.time)

  // A bird in full flight is about three units up. The water on its sunny side has no shadow.
  fall = Daylight.at(time).shadow * 3.25
  fliers = world.lake.flock.birds.filter(bird => {
    bird.height > 0.9
      and is_uncovered(world, bird.at + fall)
      and is_uncovered(world, bird.at - fall)
  })

  shaded = mean_color(tab, world, fliers.map(bird => bird.at + fall))
  expect shaded.r < mean_color(tab, world, fliers.map(bird => bird.at - fall)).r - 15

  // The first view is all in the sun.
  tab.click("Show all")
  wait(2s)
  draw_a_frame(tab)
  world.camera.zoom_by(0)
  world.camera.glide(10)
  places = List.filled_by(shore.cell_count, shore.center_of)
    .filter(at => shore.offshore(at) > 12)
    .sorted_by(at => (daylight.through_clouds(at, time).g * 1000).to_int_clamped())

  // From this far out there's a bird in every few pixels, so this goes by the median.
  cloudy = places[..25].map(at => color_of(tab, world, at).g).sorted()[12]
  clear = places[places.size - 25..].map(at => color_of(tab, world, at).g).sorted()[12]
  expect cloudy < clear - 10
}

// ## What the viewer does

// Lets time pass without drawing, which is slow in a test, and then draws a little.
fn skip(tab: BrowserTab, time: Duration) {
  tab.set_gpu_drawing(false)
  wait(time)
  tab.set_gpu_drawing(true)
  wait(100ms)
}

test "seeding darkens the water under the pointer, and stirring turns that to gold" {
  set_time_limit(10m)
  (tab, world) = (open_page("/?lake=1", :paused, :drawn), twin(1))
  spot = calm_water(world, 0, 20).first() else panic("there's no poor water in view")
  before = mean_color(tab, world, ring_around(spot, 2))
  tab.set_frame_rate(20)
  tab.click("Seed")
  press_at(tab, world, spot)
  skip(tab, 1s)
  tab.pointer_up()
  seeded = mean_color(tab, world, ring_around(spot, 2))
  expect seeded.r < before.r - 50

  tab.click("Stir")
  press_at(tab, world, spot)
  skip(tab, 3s)
  around = ring_around(spot, 3) + ring_around(spot, 4) + ring_around(spot, 5)
  expect around.count(at => is_gold(color_of(tab, world, at))) >= 8
}

// The radius of the outermost ring round a place that's paler than the water on both sides of it.
fn outer_ring(tab: BrowserTab, world: World, center: Vec2) -> F32? {
  radii = List.filled_by(54, k => 2.5 + F32(k) * 0.15)

  // A ring has to be pale for three quarters of the way round, so that a storm or two isn't one.
  greens = radii.map(
    radius => ring_around(center, radius).map(at => color_of(tab, world, at).g).sorted()[6]
  )
  for k in reverse 2..radii.size - 2 {
    if greens[k] - max(greens[k - 2], greens[k + 2]) >= 15 { return radii[k] }
  }

  none
}

test "seeding makes a splash, which spreads from under the pointer and is soon gone" {
  set_time_limit(10m)
  (tab, world) = (open_page("/?lake=1", :paused, :undrawn), twin(1))
  spot = vec2(164, 73)
  tab.click("Seed")
  press_at(tab, world, spot)
  tab.pointer_up()
  wait(200ms)
  draw_a_frame(tab)
  first = outer_ring(tab, world, spot) else panic("there's no splash")
  expect 3 < first < 4.5

  wait(400ms)
  draw_a_frame(tab)
  second = outer_ring(tab, world, spot) else panic("the splash went too soon")
  expect 6 < second < 7.5

  wait(900ms)
  draw_a_frame(tab)
  expect outer_ring(tab, world, spot) is none
}

test "a stroke leaves a green wake along its path" {
  set_time_limit(10m)
  (tab, world) = (open_page("/?lake=1", :paused, :drawn), twin(1))
  path = List.filled_by(12, k => vec2(125 + F32(k) * 3, 75))
  expect not path.any(at => is_green(color_of(tab, world, at)))
  press_at(tab, world, path[0])
  wait(200ms)
  tab.point_at(css("canvas"), world.camera.pixel_of(path[11]).x, world.camera.pixel_of(path[11]).y)
  wait(100ms)
  expect path.count(at => is_green(color_of(tab, world, at))) >= 8
  expect not path.any(at => is_green(color_of(tab, world, at + vec2(0, 8))))
}

fn flick(tab: BrowserTab, world: World, path: [Vec2]) {
  press_at(tab, world, path[0])
  end = world.camera.pixel_of(path[path.size - 1])
  tab.point_at(css("canvas"), end.x, end.y)
  tab.pointer_up()
}

fn path_from(start: Vec2) -> List<Vec2> { List.filled_by(8, k => start + vec2(F32(k) * 3, 0)) }

test "a flick leaves a wake on a slow screen" {
  set_time_limit(10m)
  (tab, world) = (open_page("/?lake=1", :paused, :undrawn), twin(1))
  path = path_from(vec2(140, 75))
  flick(tab, world, path)
  tab.set_gpu_drawing(true)
  wait(200ms)
  expect path.count(at => is_green(color_of(tab, world, at))) >= 6
}

test "however many steps a frame has, the wake is just where the paddle went" {
  set_time_limit(10m)
  (tab, world) = (open_page("/?lake=1", :paused, :undrawn), twin(1))
  tab.set_frame_rate(30 / each(1, 2, 3))
  (first, second) = (path_from(vec2(151, 67)), path_from(vec2(151, 80)))
  flick(tab, world, first)
  flick(tab, world, second)
  tab.set_gpu_drawing(true)
  wait(300ms)
  for path in [first, second] {
    expect path.count(at => is_green(color_of(tab, world, at))) >= 6
  }

  between = List.filled_by(7, k => first[7].mix(second[0], 0.35 + F32(k) * 0.05))
  expect not between.any(at => is_green(color_of(tab, world, at)))
}
