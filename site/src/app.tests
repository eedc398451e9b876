// These open the page in a browser, and look at its picture. Each also runs a twin of the page's
// world from the same seed, to know where things should be.
import shading { Vec2, direction }
import test_tabs { BoundingBox, BrowserTab, becomes_true, css, open_tab, wait }
import ./camera { Camera }
import ./shore
import ./page_tests/colors {
  calm_water, color_of, is_in_view, is_salt, is_uncovered, mean_color, ring_around,
}
import ./page_tests/steps {
  announced, card_titles, click_on_a_bird, draw_a_frame, figures_in, gives_hint, gives_reason,
  is_on_screen, none_to_spare, panels_in, passage_in, patch_full, press_at, watch_at,
}
import ./page_tests/tabs { Pointer, open_page, twin }

with test_tabs

test "without WebGPU, the page says so" {
  tab = open_tab("/")
  expect tab.is_visible("This page needs a browser that has WebGPU.")
}

expect seed_in("/?lake=7") == 7
expect seed_in("/") is none and seed_in("/?lake=-1") is none
expect seed_in("/?lake=7&at=95") == 7 and seed_in("/?at=95&lake=7") == 7
expect opening_in("/?lake=7&at=95") == 95 and opening_in("/?at=95") == 95
expect opening_in("/?at=0") == 0 and opening_in("/?at=239#lake") == 239
expect opening_in("/?lake=7") is none and opening_in("/?cat=95") is none
expect opening_in("/?lake=7&at={each("240", "-1", "x", "", "9.5", "-0", "95s")}") is none

test "a tapped bird is ringed in the middle of the window, and has a card" {
  set_time_limit(10m)
  tab = open_page("/?lake=1", :paused, :drawn)
  var world = twin(1)
  birds = copy world.lake.flock.birds
  slot = birds.find_where(
    bird => bird.whirl > 0.9 and bird.mind.seconds >= 4 and is_in_view(world, bird.at)
  ) else panic("nobody is spinning")
  bird = birds[slot]
  tab.set_frame_rate(1)
  tab.click("Watch")
  press_at(tab, world, bird.at)
  tab.pointer_up()
  wait(4s)
  expect tab.texts(css("aside h2")) == ["Phalarope {(slot + 1).with_commas()}"]
  expect tab.is_visible("Spinning clockwise")
  expect tab.is_visible("Caught {bird.mind.recent_catch()} in 4 seconds. A spin costs 8.")
  expect tab.is_visible("Fat {bird.account().fat()} of 600")

  world.camera.close_in()
  world.camera.glide(10, target: bird.at)
  expect mean_color(tab, world, ring_around(bird.at, 1.7)).g > 215

  tab.click("Stop watching")
  wait(2s)
  expect not tab.is_visible("Spinning clockwise")
  expect mean_color(tab, world, ring_around(bird.at, 1.7)).g < 200
}

// From a small phone up to a laptop, with each side of the styles' breakpoints.
const widths: List<Int> = [320, 375, 568, 640, 641, 667, 700, 701, 844, 1280]

test "in any window, the guide opens at its top and still gives the keys" {
  set_time_limit(10m)
  tab = open_page("/?lake=1", :paused, :undrawn)
  for width in widths {
    for height in [320, 560, 800] {
      tab.resize(width, height)
      tab.press("?")
      expect tab.bounding_box(css("dialog h2")).y > tab.bounding_box(css("dialog")).y
      expect tab.is_visible("Pause or play") and tab.has_text(css("dialog"), "arrow keys")
      tab.press("escape")
    }
  }
}

// This is where a watched bird is, unless it's by the shore or a panel is in its way.
fn middle_of_window(width: Int, height: Int) -> BoundingBox {
  BoundingBox { x: F64(width) / 2.0 - 20.0, y: F64(height) / 2.0 - 20.0, width: 40.0, height: 40.0 }
}

test "on a phone that's held sideways, the card doesn't hide its bird" {
  set_time_limit(10m)
  tab = open_page("/?lake=1", :paused, :undrawn)
  click_on_a_bird(tab)
  tab.resize(640, 360)
  expect not tab.bounding_box(css("aside")).overlaps(middle_of_window(640, 360))
}

test "in any window, no panel covers another or the bird that's being watched" {
  set_time_limit(10m)
  tab = open_page("/?lake=1", :paused, :undrawn)
  click_on_a_bird(tab)
  tab.click(each("Watch", "Seed"))
  var crowded = List<Text>()
  for width in widths {
    for height in [320, 375, 480, 481, 540, 541, 800] {
      tab.resize(width, height)
      expect tab.is_visible("Stop watching")
      boxes = tab.bounding_boxes(css(".ledger, aside, .hint, .buttons, .zoomable-buttons"))
        + [middle_of_window(width, height)]
      if boxes.any(box => boxes.count(other => other.overlaps(box)) > 1) {
        crowded.push("{width} by {height}")
      }
    }
  }

  expect crowded == []
}

test "the same lake is drawn again after the GPU is lost" {
  set_time_limit(10m)
  (tab, world) = (open_page("/?lake=1", :paused, :undrawn), twin(1))
  tab.set_frame_rate(1)

  // A hidden tab gets no frames, so the GPU goes and comes back between one frame and the next.
  is_hidden = each(false, true)
  if is_hidden { tab.hide() }
  tab.lose_gpu(missing_for: 1s)
  tab.set_gpu_drawing(true)
  wait(5s)
  if is_hidden { tab.show() }
  wait(3s)
  expect is_salt(color_of(tab, world, vec2(185, 56)))
  expect mean_color(tab, world, calm_water(world, 110, 9999)).r < 190
  expect figures_in(tab)[0] == world.lake.prey.tally().deep
}

test "the address can set the clock, and the light goes with it" {
  set_time_limit(10m)
  (tab, world) = (open_page("/?lake=7&at=95", :paused, :undrawn), twin(7, opens_at: 95))
  ready = world.lake.flock.birds.count(bird => bird.account().fat() >= 600)
  expect ready > 0 and passage_in(tab) == "Dusk in 0:05 · {ready} ready"
  draw_a_frame(tab)
  salt = mean_color(tab, world, ring_around(vec2(181, 56), 3.5))
  expect salt.r > salt.b + 40

  expect passage_in(open_page("/?lake=7&at=160", :paused, :undrawn))
    == "0 flew south · dawn in 1:00"
  expect passage_in(open_page("/?at=95", :paused, :undrawn)).starts_with("Dusk in 0:05 · ")
}

test "a time that isn't on the clock is ignored" {
  set_time_limit(10m)
  usual = open_page("/?lake=7", :paused, :undrawn)
  expect passage_in(usual).starts_with("Dusk in 1:31 · ")
  for at in ["240", "-1", "x"] {
    tab = open_page("/?lake=7&at={at}", :paused, :undrawn)
    expect tab.texts(css("header")) == usual.texts(css("header"))
  }
}

test "the first and last lake numbers each open their own lake, and any other is ignored" {
  set_time_limit(10m)
  (first, last) = ([291_675, 18_370, 289_955], [298_908, 15_219, 285_873])
  expect figures_in(open_page("/?lake=0", :paused, :undrawn))[..3] == first
  expect figures_in(open_page("/?lake=4294967295", :paused, :undrawn))[..3] == last
  for number in ["4294967296", "7/"] {
    expect seed_in("/?lake={number}") is none
    figures = figures_in(open_page("/?lake={number}", :paused, :undrawn))
    expect figures[..3].sum() == 600_000 and figures[3] == 600_000
    expect [first, last, [292_456, 15_527, 292_017]].all(known => figures[..3] != known)
  }
}

test "a flying bird's card says that it can only guess what's below" {
  set_time_limit(10m)
  tab = open_page("/?lake=7", :paused, :undrawn)
  tab.click("Watch")
  tab.point_at(css("canvas"), 454.0, 360.0)
  tab.pointer_down()
  tab.pointer_up()
  wait(400ms)
  expect card_titles(tab) == ["Phalarope 190"]
  for line in ["Flying to other water", "It can only guess what's below.", "Fat 344 of 600"] {
    expect tab.is_visible(line)
  }
}

// The lake has to run from dusk until the newcomers have landed, so this is a slow test.
test "a watched bird's card says that it's flying south, and then keeps saying that it flew" {
  set_time_limit(20m)
  (tab, world) = (open_page("/?lake=7&at=99", :paused, :undrawn), twin(7, opens_at: 99))
  var ahead = copy world.lake
  for _ in 0..30 * 30 { ahead.step() }
  leaver = ahead.flock.birds.first_where(
    it => it.mind.has_left() and is_uncovered(world, world.lake.flock.birds[it.band - 1].at)
  ) else panic("nobody in view leaves")
  tab.click("Watch")
  press_at(tab, world, world.lake.flock.birds[leaver.band - 1].at)
  tab.pointer_up()
  tab.click("Play")
  expect becomes_true(31s, () => tab.is_visible("Flying south"))
  books = leaver.account()
  card = [
    "Phalarope {leaver.band.with_commas()}",
    "It put on enough fat for the journey.",
    "Fat {books.fat()}, ready to leave",
    "Spinning caught {books.spinning_caught} and cost {books.spinning_cost}. "
      + "Picking caught {books.picking_caught}.",
  ]
  expect card.all(line => tab.is_visible(line))

  expect becomes_true(30s, () => tab.is_visible("Flew south"))
  expect becomes_true(3m, () => passage_in(tab).starts_with("Dusk in 1:20"))
  expect tab.is_visible("Flew south") and card.all(line => tab.is_visible(line))
  expect announced(tab) == ""

  // The view is still at the bottom edge, where there's only salt.
  draw_a_frame(tab)
  expect [100.0, 250.0, 700.0].all(x => is_salt(tab.color_at(css("canvas"), x, 595.0)))
  tab.click("Stop watching")
  expect becomes_true(1s, () => not tab.is_visible("Flew south"))
}

test "the Watch hint is hidden while a bird is being watched, and the other hints aren't" {
  set_time_limit(10m)
  hint = "Tap a bird to follow it. Drag to look around, and scroll or pinch to zoom."
  tab = open_page("/?lake=1", :paused, :undrawn)
  click_on_a_bird(tab)
  expect tab.is_visible("Stop watching") and not tab.is_visible(hint)
  tab.click("Seed")
  expect gives_hint(tab)
  tab.click("Watch")
  tab.click("Stop watching")
  expect becomes_true(1s, () => tab.is_visible(hint))
}

test "on a phone, the panels cover less than 40% of the screen while a bird is being watched" {
  set_time_limit(10m)
  pointer = each(Pointer.mouse, :touch_screen)
  tab = open_page("/?lake=7", :paused, :undrawn, size: (360, 700), pointer: pointer)
  watch_at(tab, 180.0, 350.0)
  for tool in ["Stir", "Seed", "Watch"] {
    tab.click(tool)
    panels = panels_in(tab)
    expect tab.is_visible("Stop watching") and panels.size >= 3

    // An old bird's account may take a second line, so this leaves room for one.
    covered = panels.sum(box => box.width * box.height) + 344.0 * 15.0
    expect covered < 360.0 * 700.0 * 0.4
  }
}

test "no way of zooming lets go of the bird, even at the end of its range" {
  set_time_limit(10m)
  tab = open_page("/?lake=1", :paused, :undrawn)
  click_on_a_bird(tab)
  titles = card_titles(tab)
  for (x, y) in [(0.0, -9000.0), (0.0, -100.0), (80.0, 0.0), (80.0, 1.0), (0.0, 9000.0)] {
    tab.scroll_by(css("canvas"), x, y)
  }

  for key in ["0", "-", "+", "+", "0"] { tab.press(key) }
  for button in ["Zoom in", "Zoom in", "Zoom out", "Show all"] {
    wait(400ms)
    tab.click(button)
  }

  wait(400ms)
  expect titles.size == 1 and card_titles(tab) == titles
}

// Whether something of this size is all on the screen, and touches no panel.
fn is_in_sight(center: Vec2, radius: F32, panels: [BoundingBox], width: Int, height: Int) -> Bool {
  (corner, side) = ((center - radius).to_f64(), F64(radius) * 2.0)
  box = BoundingBox { x: corner.x, y: corner.y, width: side, height: side }
  is_on_screen(box, width, height) and not panels.any(panel => panel.overlaps(box))
}

// Whether the picture has the watched bird's ring here: a white line with a dark edge.
fn has_ring(tab: BrowserTab, center: Vec2, radius: F32) -> Bool {
  ring_around(center, radius).all(at => {
    greens = [F32(-1), 0, 1, 2, 3].map(out => {
      pixel = at + (at - center) / radius * out
      tab.color_at(css("canvas"), pixel.x, pixel.y).g
    })

    greens[..3].any(green => green > 215) and greens[2..].any(green => green < 190)
  })
}

// Shows the whole lake, and taps this bird.
fn watch_from_afar(tab: BrowserTab, world: World, band: Int) {
  var camera = copy world.camera
  camera.zoom_by(0)
  camera.glide(10)
  pixel = camera.pixel_of(world.lake.flock.birds[band - 1].at)
  tab.press("0")
  wait(4s)
  watch_at(tab, pixel.x, pixel.y)
  expect card_titles(tab) == ["Phalarope {band.with_commas()}"]
}

test "on a phone, a bird by the south or north shore settles clear of every panel" {
  set_time_limit(10m)
  tab = open_page("/?lake=7", :paused, :undrawn, size: (360, 700), pointer: :touch_screen)
  var world = World(7)
  world.camera.resize(vec2(360, 700))
  for band in [1293, 1834, 2203, 1509] {
    watch_from_afar(tab, world, band)
    for tool in ["Watch", "Stir"] {
      tab.tap(tool)
      wait(3.5s)
      draw_a_frame(tab)

      // Here a bird fits in a radius of 15 pixels, and its ring has one of 31.
      panels = panels_in(tab)
      expect List
        .filled_by(630, k => vec2(180, F32(k) + 35))
        .any(center => is_in_sight(center, 15, panels, 360, 700) and has_ring(tab, center, 31))
    }
  }
}

// The water's edge all round the lake, and the open water on the way there.
fn places_to_watch() -> List<Vec2> {
  List.filled_by(60, k => direction(F32(k) * 0.105)).flat_map(way => {
    ray = List.filled_by(300, k => shore.middle + way * (F32(k) / 2)).filter(shore.is_wet)
    [ray[ray.size / 2], ray[ray.size - 10], ray[ray.size - 1]]
  })
}

test "anywhere on the lake, in any window and with any tool, the view settles with the bird in sight" {
  set_time_limit(10m)
  pointer = each(Pointer.mouse, :touch_screen)
  tab = open_page("/?lake=7", :paused, :undrawn, size: (360, 700), pointer: pointer)
  watch_at(tab, 180.0, 350.0)
  places = places_to_watch()
  var hidden = List<Text>()
  for (width, height) in [
    (320, 568), (360, 700), (390, 800), (568, 320), (667, 375), (700, 541), (844, 320), (1280, 800),
    (2400, 600),
  ] {
    tab.resize(width, height)
    for tool in ["Stir", "Seed", "Watch"] {
      tab.click(tool)
      panels = panels_in(tab)
      expect tab.is_visible("Stop watching")
      edges = panels.map(box => Panel {
        left: F32(box.x),
        top: F32(box.y),
        right: F32(box.x + box.width),
        bottom: F32(box.y + box.height),
      })

      var camera = Camera()
      camera.resize(vec2(F32(width), F32(height)))
      camera.close_in()
      for closer in [F32(1), 1.3, 2] {
        camera.zoom_by(closer)
        for at in places {
          camera.glide(10, target: at)
          camera.keep_in_sight(10, at, edges)
          ring = camera.pixel_of(at + vec2(1.7, 0)).x - camera.pixel_of(at).x
          if not is_in_sight(camera.pixel_of(at), ring, panels, width, height) {
            hidden.push(
              "{width} by {height} with {tool}, at {at.x.to_fixed(0)}, {at.y.to_fixed(0)}"
            )
          }
        }
      }
    }
  }

  expect (hidden.size, hidden.first_items(3).list()) == (0, [])
}

// Whether the hint and all five buttons are whole and on the screen, and big enough for a finger.
fn toolbar_fits(tab: BrowserTab, width: Int, height: Int) -> Bool {
  boxes = tab.bounding_boxes(css(".buttons button"))
  boxes.size == 5
    and boxes.all(box => is_on_screen(box, width, height) and min(box.width, box.height) >= 44.0)
    and is_on_screen(tab.bounding_box(css(".hint")), width, height)
    and not tab.overflows_horizontally(css(".hint, .buttons, .buttons button"))
}

test "on a small phone, the tools and each hint and reason are all on the screen" {
  set_time_limit(10m)
  tab = open_page("/?lake=7", :paused, :undrawn, size: (320, 568), pointer: :touch_screen)
  for tool in ["Stir", "Watch", "Seed"] {
    tab.tap(tool)
    expect toolbar_fits(tab, 320, 568) and tab.texts(css("[aria-pressed=true]")) == [tool]
  }

  tab.key_down("t")
  expect becomes_true(15s, () => gives_reason(tab, patch_full)) and toolbar_fits(tab, 320, 568)
  tab.key_up("t")

  for k in 0..30 {
    tab.point_at(css("canvas"), 30.0 + F64(k % 5) * 60.0, 130.0 + F64(k / 5) * 60.0)
    tab.pointer_down()
    tab.pointer_up()
  }

  expect becomes_true(5s, () => gives_reason(tab, none_to_spare)) and toolbar_fits(tab, 320, 568)
  tab.tap("Guide")
  expect tab.is_visible("What you're looking at")
}

fn are_apart(panels: [BoundingBox]) -> Bool {
  panels.all(panel => panels.count(other => other.overlaps(panel)) == 1)
}

fn panels_fit(tab: BrowserTab, width: Int, height: Int) -> Bool {
  panels = panels_in(tab)
  are_apart(panels)
    and panels.all(box => is_on_screen(box, width, height))
    and not tab.overflows_horizontally(css(".ledger, aside, .hint, .buttons, .buttons button"))
}

test "from 320 by 568 up, with a mouse or a touch screen, the panels are apart and on the screen" {
  set_time_limit(10m)
  pointer = each(Pointer.mouse, :touch_screen)
  tab = open_page("/?lake=7", :paused, :undrawn, size: (360, 700), pointer: pointer)
  var misfits = List<Text>()
  for card in ["no card", "a card"] {
    if card == "a card" { watch_at(tab, 180.0, 350.0) }
    for key, tool in ["Stir", "Seed", "Watch"] {
      tab.press("{key + 1}")
      for width in widths {
        for height in [320, 480, 481, 540, 541, 568, 800] {
          if max(width, height) < 568 { continue }
          tab.resize(width, height)
          if not panels_fit(tab, width, height) {
            misfits.push("{width} by {height}, with {tool} and {card}")
          }
        }
      }
    }
  }

  expect tab.is_visible("Stop watching")
  expect misfits == []
}

test "on a touch screen, a phone's panels are apart and cover less than 40% of it" {
  set_time_limit(10m)
  tab = open_page("/?lake=7", :paused, :undrawn, size: (360, 700), pointer: :touch_screen)
  watch_at(tab, 180.0, 350.0)
  for tool in ["Stir", "Seed", "Watch"] {
    tab.resize(360, 700)
    tab.tap(tool)
    expect tab.is_visible("Stop watching")
    expect panels_in(tab).sum(box => box.width * box.height) < 360.0 * 700.0 * 0.4
    for (width, height) in [(360, 700), (320, 568), (390, 800)] {
      tab.resize(width, height)
      expect are_apart(panels_in(tab))
    }
  }
}
