// Watching a bird: its ring, its card, and keeping it in sight.
import shading { Vec2, direction, vec2 }
import test_tabs { BoundingBox, BrowserTab, becomes_true, css, wait }
import ../camera { Camera }
import ../clearing { Panel }
import ../shore
import ../world { World }
import ./colors { is_in_view, is_salt, is_uncovered, mean_color, ring_around }
import ./steps {
  announced, card_titles, click_on_a_bird, draw_a_frame, gives_hint, is_on_screen, panels_in,
  passage_in, press_at, watch_at,
}
import ./tabs { Pointer, open_page, twin }

with test_tabs

test "a tapped bird is ringed in the middle of the window, and has a card" {
  set_time_limit(10m)
  tab = open_page("/?lake=1", :paused, :drawn)
  var world = twin(1)
  birds = copy world.lake.flock.birds
  slot = birds.find_where(
    bird => bird.whirl > 0.9 and bird.mind.seconds >= 4 and is_in_view(world, bird.at)
  ) else panic("nobody is spinning")
  bird = birds[slot]
  tab.set_frame_rate(1)
  tab.click("Watch")
  press_at(tab, world, bird.at)
  tab.pointer_up()
  wait(4s)
  expect tab.texts(css("aside h2")) == ["Phalarope {(slot + 1).with_commas()}"]
  expect tab.is_visible("Spinning clockwise")
  expect tab.is_visible("Caught {bird.mind.recent_catch()} in 4 seconds. A spin costs 8.")
  expect tab.is_visible("Fat {bird.account().fat()} of 600")

  world.camera.close_in()
  world.camera.glide(10, target: bird.at)
  expect mean_color(tab, world, ring_around(bird.at, 1.7)).g > 215

  tab.click("Stop watching")
  wait(2s)
  expect not tab.is_visible("Spinning clockwise")
  expect mean_color(tab, world, ring_around(bird.at, 1.7)).g < 200
}

test "a flying bird's card says that it can only guess what's below" {
  set_time_limit(10m)
  tab = open_page("/?lake=7", :paused, :undrawn)
  tab.click("Watch")
  tab.point_at(css("canvas"), 454.0, 360.0)
  tab.pointer_down()
  tab.pointer_up()
  wait(400ms)
  expect card_titles(tab) == ["Phalarope 190"]
  for line in ["Flying to other water", "It can only guess what's below.", "Fat 344 of 600"] {
    expect tab.is_visible(line)
  }
}

// The lake has to run from dusk until the newcomers have landed, so this is a slow test.
test "a watched bird's card says that it's flying south, and then keeps saying that it flew" {
  set_time_limit(80m)
  (tab, world) = (open_page("/?lake=7&at=99", :paused, :undrawn), twin(7, opens_at: 99))
  var ahead = copy world.lake
  for _ in 0..30 * 30 { ahead.step() }
  leaver = ahead.flock.birds.first_where(
    it => it.mind.has_left() and is_uncovered(world, world.lake.flock.birds[it.band - 1].at)
  ) else panic("nobody in view leaves")
  tab.click("Watch")
  press_at(tab, world, world.lake.flock.birds[leaver.band - 1].at)
  tab.pointer_up()
  tab.click("Play")
  expect becomes_true(31s, () => tab.is_visible("Flying south"))
  books = leaver.account()
  card = [
    "Phalarope {leaver.band.with_commas()}",
    "It put on enough fat for the journey.",
    "Fat {books.fat()}, ready to leave",
    "Spinning caught {books.spinning_caught} and cost {books.spinning_cost}. "
      + "Picking caught {books.picking_caught}.",
  ]
  expect card.all(line => tab.is_visible(line))

  expect becomes_true(30s, () => tab.is_visible("Flew south"))
  expect becomes_true(3m, () => passage_in(tab).starts_with("Dusk in 1:20"))
  expect tab.is_visible("Flew south") and card.all(line => tab.is_visible(line))
  expect announced(tab) == ""

  // The view is still at the bottom edge, where there's only salt.
  draw_a_frame(tab)
  expect [100.0, 250.0, 700.0].all(x => is_salt(tab.color_at(css("canvas"), x, 595.0)))
  tab.click("Stop watching")
  expect becomes_true(1s, () => not tab.is_visible("Flew south"))
}

test "the Watch hint is hidden while a bird is being watched, and the other hints aren't" {
  set_time_limit(10m)
  hint = "Tap a bird to follow it. Drag to look around, and scroll or pinch to zoom."
  tab = open_page("/?lake=1", :paused, :undrawn)
  click_on_a_bird(tab)
  expect tab.is_visible("Stop watching") and not tab.is_visible(hint)
  tab.click("Seed")
  expect gives_hint(tab)
  tab.click("Watch")
  tab.click("Stop watching")
  expect becomes_true(1s, () => tab.is_visible(hint))
}

test "no way of zooming lets go of the bird, even at the end of its range" {
  set_time_limit(10m)
  tab = open_page("/?lake=1", :paused, :undrawn)
  click_on_a_bird(tab)
  titles = card_titles(tab)
  for (x, y) in [(0.0, -9000.0), (0.0, -100.0), (80.0, 0.0), (80.0, 1.0), (0.0, 9000.0)] {
    tab.scroll_by(css("canvas"), x, y)
  }

  for key in ["0", "-", "+", "+", "0"] { tab.press(key) }
  for button in ["Zoom in", "Zoom in", "Zoom out", "Show all"] {
    wait(400ms)
    tab.click(button)
  }

  wait(400ms)
  expect titles.size == 1 and card_titles(tab) == titles
}

// ## Keeping it in sight

// Whether something of this size is all on the screen, and touches no panel.
fn is_in_sight(center: Vec2, radius: F32, panels: [BoundingBox], width: Int, height: Int) -> Bool {
  (corner, side) = ((center - radius).to_f64(), F64(radius) * 2.0)
  box = BoundingBox { x: corner.x, y: corner.y, width: side, height: side }
  is_on_screen(box, width, height) and not panels.any(panel => panel.overlaps(box))
}

// Whether the picture has the watched bird's ring here: a white line with a dark edge.
fn has_ring(tab: BrowserTab, center: Vec2, radius: F32) -> Bool {
  ring_around(center, radius).all(at => {
    greens = [F32(-1), 0, 1, 2, 3].map(out => {
      pixel = at + (at - center) / radius * out
      tab.color_at(css("canvas"), pixel.x, pixel.y).g
    })

    greens[..3].any(green => green > 215) and greens[2..].any(green => green < 190)
  })
}

// Shows the whole lake, and taps this bird.
fn watch_from_afar(tab: BrowserTab, world: World, band: Int) {
  var camera = copy world.camera
  camera.zoom_by(0)
  camera.glide(10)
  pixel = camera.pixel_of(world.lake.flock.birds[band - 1].at)
  tab.press("0")
  wait(4s)
  watch_at(tab, pixel.x, pixel.y)
  expect card_titles(tab) == ["Phalarope {band.with_commas()}"]
}

test "on a phone, a bird by the south or north shore settles clear of every panel" {
  set_time_limit(10m)
  tab = open_page("/?lake=7", :paused, :undrawn, size: (360, 700), pointer: :touch_screen)
  var world = World(7)
  world.camera.resize(vec2(360, 700))
  for band in [1293, 1834, 2203, 1509] {
    watch_from_afar(tab, world, band)
    for tool in ["Watch", "Stir"] {
      tab.tap(tool)
      wait(3.5s)
      draw_a_frame(tab)

      // Here a bird fits in a radius of 15 pixels, and its ring has one of 31.
      panels = panels_in(tab)
      expect List
        .filled_by(630, k => vec2(180, F32(k) + 35))
        .any(center => is_in_sight(center, 15, panels, 360, 700) and has_ring(tab, center, 31))
    }
  }
}

// The water's edge all round the lake, and the open water on the way there.
fn places_to_watch() -> List<Vec2> {
  List.filled_by(60, k => direction(F32(k) * 0.105)).flat_map(way => {
    ray = List.filled_by(300, k => shore.middle + way * (F32(k) / 2)).filter(shore.is_wet)
    [ray[ray.size / 2], ray[ray.size - 10], ray[ray.size - 1]]
  })
}

test "anywhere on the lake, in any window and with any tool, the view settles with the bird in sight" {
  set_time_limit(10m)
  pointer = each(Pointer.mouse, :touch_screen)
  tab = open_page("/?lake=7", :paused, :undrawn, size: (360, 700), pointer: pointer)
  watch_at(tab, 180.0, 350.0)
  places = places_to_watch()
  var hidden = List<Text>()
  for (width, height) in [
    (320, 568), (360, 700), (390, 800), (568, 320), (667, 375), (700, 541), (844, 320), (1280, 800),
    (2400, 600),
  ] {
    tab.resize(width, height)
    for tool in ["Stir", "Seed", "Watch"] {
      tab.click(tool)
      panels = panels_in(tab)
      expect tab.is_visible("Stop watching")
      edges = panels.map(box => Panel {
        left: F32(box.x),
        top: F32(box.y),
        right: F32(box.x + box.width),
        bottom: F32(box.y + box.height),
      })

      var camera = Camera()
      camera.resize(vec2(F32(width), F32(height)))
      camera.close_in()
      for closer in [F32(1), 1.3, 2] {
        camera.zoom_by(closer)
        for at in places {
          camera.glide(10, target: at)
          camera.keep_in_sight(10, at, edges)
          ring = camera.pixel_of(at + vec2(1.7, 0)).x - camera.pixel_of(at).x
          if not is_in_sight(camera.pixel_of(at), ring, panels, width, height) {
            hidden.push(
              "{width} by {height} with {tool}, at {at.x.to_fixed(0)}, {at.y.to_fixed(0)}"
            )
          }
        }
      }
    }
  }

  expect (hidden.size, hidden.first_items(3).list()) == (0, [])
}
