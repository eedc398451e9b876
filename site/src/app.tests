// These open the page in a browser, and look at its picture. Each also runs a twin of the page's
// world from the same seed, to know where things should be.
import random
import shading { Vec2, direction }
import test_tabs { BoundingBox, BrowserTab, becomes_true, css, open_tab, wait }
import ./camera { Camera }
import ./shore
import ./page_tests/colors {
  calm_water, color_of, is_in_view, is_salt, is_uncovered, mean_color, ring_around,
}
import ./page_tests/steps {
  announced, card_titles, click_on_a_bird, draw_a_frame, figures_in, gives_hint, gives_reason,
  is_on_screen, none_to_spare, panels_in, passage_in, patch_full, press_at, watch_at,
}
import ./page_tests/tabs { Pointer, open_page, twin }

with test_tabs

test "without WebGPU, the page says so" {
  tab = open_tab("/")
  expect tab.is_visible("This page needs a browser that has WebGPU.")
}

expect seed_in("/?lake=7") == 7
expect seed_in("/") is none and seed_in("/?lake=-1") is none
expect seed_in("/?lake=7&at=95") == 7 and seed_in("/?at=95&lake=7") == 7
expect opening_in("/?lake=7&at=95") == 95 and opening_in("/?at=95") == 95
expect opening_in("/?at=0") == 0 and opening_in("/?at=239#lake") == 239
expect opening_in("/?lake=7") is none and opening_in("/?cat=95") is none
expect opening_in("/?lake=7&at={each("240", "-1", "x", "", "9.5", "-0", "95s")}") is none

test "the view zooms out to the whole lake, and can be dragged" {
  set_time_limit(10m)
  tab = open_page("/?lake=1", :paused, :drawn)
  var world = twin(1)
  tab.set_frame_rate(2)
  tab.click("Watch")
  tab.point_at(css("canvas"), 700.0, 300.0)
  tab.pointer_down()
  tab.point_at(css("canvas"), 400.0, 400.0)
  tab.pointer_up()
  wait(1s)
  world.camera.drag(vec2(700, 300), vec2(400, 400), 1)
  expect is_salt(color_of(tab, world, vec2(185, 56)))
  expect tab.is_visible("Play")

  tab.click("Show all")
  wait(2s)
  world.camera.zoom_by(0)
  world.camera.glide(10)
  expect tab.is_disabled("Zoom out") and not tab.is_disabled("Zoom in")
  expect [vec2(4, 4), vec2(250, 8), vec2(70, 108)].all(at => is_salt(color_of(tab, world, at)))
  expect not is_salt(mean_color(tab, world, ring_around(shore.middle, 40)))
}

test "a tapped bird is ringed in the middle of the window, and has a card" {
  set_time_limit(10m)
  tab = open_page("/?lake=1", :paused, :drawn)
  var world = twin(1)
  birds = copy world.lake.flock.birds
  slot = birds.find_where(
    bird => bird.whirl > 0.9 and bird.mind.seconds >= 4 and is_in_view(world, bird.at)
  ) else panic("nobody is spinning")
  bird = birds[slot]
  tab.set_frame_rate(1)
  tab.click("Watch")
  press_at(tab, world, bird.at)
  tab.pointer_up()
  wait(4s)
  expect tab.texts(css("aside h2")) == ["Phalarope {(slot + 1).with_commas()}"]
  expect tab.is_visible("Spinning clockwise")
  expect tab.is_visible("Caught {bird.mind.recent_catch()} in 4 seconds. A spin costs 8.")
  expect tab.is_visible("Fat {bird.account().fat()} of 600")

  world.camera.close_in()
  world.camera.glide(10, target: bird.at)
  expect mean_color(tab, world, ring_around(bird.at, 1.7)).g > 215

  tab.click("Stop watching")
  wait(2s)
  expect not tab.is_visible("Spinning clockwise")
  expect mean_color(tab, world, ring_around(bird.at, 1.7)).g < 200
}

// From a small phone up to a laptop, with each side of the styles' breakpoints.
const widths: List<Int> = [320, 375, 568, 640, 641, 667, 700, 701, 844, 1280]

test "in any window, the guide opens at its top and still gives the keys" {
  set_time_limit(10m)
  tab = open_page("/?lake=1", :paused, :undrawn)
  for width in widths {
    for height in [320, 560, 800] {
      tab.resize(width, height)
      tab.press("?")
      expect tab.bounding_box(css("dialog h2")).y > tab.bounding_box(css("dialog")).y
      expect tab.is_visible("Pause or play") and tab.has_text(css("dialog"), "arrow keys")
      tab.press("escape")
    }
  }
}

test "on a phone the tools fit, and a second finger zooms instead of stirring" {
  set_time_limit(10m)
  tab = open_page("/?lake=1", :playing, :undrawn, size: (360, 700), pointer: :touch_screen)
  tab.set_frame_rate(60)
  tools = tab.bounding_box(css(".buttons"))
  expect tools.x >= 0.0 and tools.x + tools.width <= 360.0
  expect not tools.overlaps(tab.bounding_box(css("header")))

  tab.finger_down(css("canvas"), 170.0, 350.0)
  tab.finger_down(css("canvas"), 190.0, 350.0, finger: 2)
  tab.finger_move(css("canvas"), 350.0, 350.0, finger: 2)
  wait(300ms)
  tab.resize(960, 600)
  expect tab.is_disabled("Zoom in")
}

// This is where a watched bird is, unless it's by the shore or a panel is in its way.
fn middle_of_window(width: Int, height: Int) -> BoundingBox {
  BoundingBox { x: F64(width) / 2.0 - 20.0, y: F64(height) / 2.0 - 20.0, width: 40.0, height: 40.0 }
}

test "on a phone that's held sideways, the card doesn't hide its bird" {
  set_time_limit(10m)
  tab = open_page("/?lake=1", :paused, :undrawn)
  click_on_a_bird(tab)
  tab.resize(640, 360)
  expect not tab.bounding_box(css("aside")).overlaps(middle_of_window(640, 360))
}

test "in any window, no panel covers another or the bird that's being watched" {
  set_time_limit(10m)
  tab = open_page("/?lake=1", :paused, :undrawn)
  click_on_a_bird(tab)
  tab.click(each("Watch", "Seed"))
  var crowded = List<Text>()
  for width in widths {
    for height in [320, 375, 480, 481, 540, 541, 800] {
      tab.resize(width, height)
      expect tab.is_visible("Stop watching")
      boxes = tab.bounding_boxes(css(".ledger, aside, .hint, .buttons, .zoomable-buttons"))
        + [middle_of_window(width, height)]
      if boxes.any(box => boxes.count(other => other.overlaps(box)) > 1) {
        crowded.push("{width} by {height}")
      }
    }
  }

  expect crowded == []
}

// Spreads two fingers, of which the second lands a little after the first.
fn pinch(tab: BrowserTab, gap: Duration) {
  tab.finger_down(css("canvas"), 470.0, 350.0)
  wait(gap)
  tab.finger_down(css("canvas"), 490.0, 350.0, finger: 2)
  tab.finger_move(css("canvas"), 650.0, 350.0, finger: 2)
  wait(200ms)
  tab.finger_up()
  tab.finger_up(finger: 2)
  wait(300ms)
}

test "a pinch sows nothing" {
  set_time_limit(10m)
  tab = open_page("/?lake=1", :paused, :undrawn)
  before = figures_in(tab)
  tab.click("Seed")
  pinch(tab, 0ms)
  expect tab.is_disabled("Zoom in") and figures_in(tab) == before
}

test "with any tool and whenever its second finger lands, a pinch leaves a paused lake just as it was" {
  set_time_limit(10m)
  tab = open_page("/?lake=1", :paused, :undrawn)
  before = figures_in(tab)
  for tool in ["Stir", "Seed", "Watch"] {
    tab.click(tool)
    for gap in [0ms, 40ms, 100ms] {
      tab.click("Show all")
      pinch(tab, gap)
      expect tab.is_enabled("Zoom out") and tab.is_visible("Play") and figures_in(tab) == before
      expect tab.count(css("aside")) == 0
    }
  }
}

test "one finger sows, whether it taps, holds or drags" {
  set_time_limit(10m)
  tab = open_page("/?lake=1", :paused, :undrawn)
  tab.click("Seed")

  // Each has its own water, or the first two would leave a full patch for the third.
  for (x, hold, drag, least) in [
    (250.0, 0ms, 0.0, 4000),
    (470.0, 1s, 0.0, 9000),
    (690.0, 0ms, 130.0, 4000),
  ] {
    eaten = figures_in(tab)[2]
    tab.finger_down(css("canvas"), x, 350.0)
    wait(hold)
    tab.finger_move(css("canvas"), x + drag, 350.0)
    tab.finger_up()
    wait(300ms)
    expect figures_in(tab)[2] < eaten - least
  }
}

test "the same lake is drawn again after the GPU is lost" {
  set_time_limit(10m)
  (tab, world) = (open_page("/?lake=1", :paused, :undrawn), twin(1))
  tab.set_frame_rate(1)

  // A hidden tab gets no frames, so the GPU goes and comes back between one frame and the next.
  is_hidden = each(false, true)
  if is_hidden { tab.hide() }
  tab.lose_gpu(missing_for: 1s)
  tab.set_gpu_drawing(true)
  wait(5s)
  if is_hidden { tab.show() }
  wait(3s)
  expect is_salt(color_of(tab, world, vec2(185, 56)))
  expect mean_color(tab, world, calm_water(world, 110, 9999)).r < 190
  expect figures_in(tab)[0] == world.lake.prey.tally().deep
}

test "the address can set the clock, and the light goes with it" {
  set_time_limit(10m)
  (tab, world) = (open_page("/?lake=7&at=95", :paused, :undrawn), twin(7, opens_at: 95))
  ready = world.lake.flock.birds.count(bird => bird.account().fat() >= 600)
  expect ready > 0 and passage_in(tab) == "Dusk in 0:05 · {ready} ready"
  draw_a_frame(tab)
  salt = mean_color(tab, world, ring_around(vec2(181, 56), 3.5))
  expect salt.r > salt.b + 40

  expect passage_in(open_page("/?lake=7&at=160", :paused, :undrawn))
    == "0 flew south · dawn in 1:00"
  expect passage_in(open_page("/?at=95", :paused, :undrawn)).starts_with("Dusk in 0:05 · ")
}

test "a time that isn't on the clock is ignored" {
  set_time_limit(10m)
  usual = open_page("/?lake=7", :paused, :undrawn)
  expect passage_in(usual).starts_with("Dusk in 1:31 · ")
  for at in ["240", "-1", "x"] {
    tab = open_page("/?lake=7&at={at}", :paused, :undrawn)
    expect tab.texts(css("header")) == usual.texts(css("header"))
  }
}

test "the first and last lake numbers each open their own lake, and any other is ignored" {
  set_time_limit(10m)
  (first, last) = ([291_675, 18_370, 289_955], [298_908, 15_219, 285_873])
  expect figures_in(open_page("/?lake=0", :paused, :undrawn))[..3] == first
  expect figures_in(open_page("/?lake=4294967295", :paused, :undrawn))[..3] == last
  for number in ["4294967296", "7/"] {
    expect seed_in("/?lake={number}") is none
    figures = figures_in(open_page("/?lake={number}", :paused, :undrawn))
    expect figures[..3].sum() == 600_000 and figures[3] == 600_000
    expect [first, last, [292_456, 15_527, 292_017]].all(known => figures[..3] != known)
  }
}

test "the right button neither sows nor stirs, and leaves a paused lake paused" {
  set_time_limit(10m)
  tab = open_page("/?lake=7", :paused, :undrawn)
  for tool in ["Seed", "Stir"] {
    tab.click(tool)
    tab.right_click(css("canvas"))
    wait(400ms)
    expect tab.is_visible("Play") and figures_in(tab) == [292_456, 15_527, 292_017, 600_000]
  }
}

test "a flying bird's card says that it can only guess what's below" {
  set_time_limit(10m)
  tab = open_page("/?lake=7", :paused, :undrawn)
  tab.click("Watch")
  tab.point_at(css("canvas"), 454.0, 360.0)
  tab.pointer_down()
  tab.pointer_up()
  wait(400ms)
  expect card_titles(tab) == ["Phalarope 190"]
  for line in ["Flying to other water", "It can only guess what's below.", "Fat 344 of 600"] {
    expect tab.is_visible(line)
  }
}

// The lake has to run from dusk until the newcomers have landed, so this is a slow test.
test "a watched bird's card says that it's flying south, and then keeps saying that it flew" {
  set_time_limit(20m)
  (tab, world) = (open_page("/?lake=7&at=99", :paused, :undrawn), twin(7, opens_at: 99))
  var ahead = copy world.lake
  for _ in 0..30 * 30 { ahead.step() }
  leaver = ahead.flock.birds.first_where(
    it => it.mind.has_left() and is_uncovered(world, world.lake.flock.birds[it.band - 1].at)
  ) else panic("nobody in view leaves")
  tab.click("Watch")
  press_at(tab, world, world.lake.flock.birds[leaver.band - 1].at)
  tab.pointer_up()
  tab.click("Play")
  expect becomes_true(31s, () => tab.is_visible("Flying south"))
  books = leaver.account()
  card = [
    "Phalarope {leaver.band.with_commas()}",
    "It put on enough fat for the journey.",
    "Fat {books.fat()}, ready to leave",
    "Spinning caught {books.spinning_caught} and cost {books.spinning_cost}. "
      + "Picking caught {books.picking_caught}.",
  ]
  expect card.all(line => tab.is_visible(line))

  expect becomes_true(30s, () => tab.is_visible("Flew south"))
  expect becomes_true(3m, () => passage_in(tab).starts_with("Dusk in 1:20"))
  expect tab.is_visible("Flew south") and card.all(line => tab.is_visible(line))
  expect announced(tab) == ""

  // The view is still at the bottom edge, where there's only salt.
  draw_a_frame(tab)
  expect [100.0, 250.0, 700.0].all(x => is_salt(tab.color_at(css("canvas"), x, 595.0)))
  tab.click("Stop watching")
  expect becomes_true(1s, () => not tab.is_visible("Flew south"))
}

test "the Watch hint is hidden while a bird is being watched, and the other hints aren't" {
  set_time_limit(10m)
  hint = "Tap a bird to follow it. Drag to look around, and scroll or pinch to zoom."
  tab = open_page("/?lake=1", :paused, :undrawn)
  click_on_a_bird(tab)
  expect tab.is_visible("Stop watching") and not tab.is_visible(hint)
  tab.click("Seed")
  expect gives_hint(tab)
  tab.click("Watch")
  tab.click("Stop watching")
  expect becomes_true(1s, () => tab.is_visible(hint))
}

test "on a phone, the panels cover less than 40% of the screen while a bird is being watched" {
  set_time_limit(10m)
  pointer = each(Pointer.mouse, :touch_screen)
  tab = open_page("/?lake=7", :paused, :undrawn, size: (360, 700), pointer: pointer)
  watch_at(tab, 180.0, 350.0)
  for tool in ["Stir", "Seed", "Watch"] {
    tab.click(tool)
    panels = panels_in(tab)
    expect tab.is_visible("Stop watching") and panels.size >= 3

    // An old bird's account may take a second line, so this leaves room for one.
    covered = panels.sum(box => box.width * box.height) + 344.0 * 15.0
    expect covered < 360.0 * 700.0 * 0.4
  }
}

// On lake 7, this is the bird in the middle of a window that's 390 by 800.
fn watch_216(tab: BrowserTab) {
  watch_at(tab, 195.0, 400.0)
  expect card_titles(tab) == ["Phalarope 216"]
}

fn pinch_out(tab: BrowserTab) {
  tab.finger_down(css("canvas"), 120.0, 400.0)
  tab.finger_down(css("canvas"), 270.0, 400.0, finger: 2)
  tab.finger_move(css("canvas"), 240.0, 400.0, finger: 2)
}

fn drag_a_finger(tab: BrowserTab) {
  tab.finger_down(css("canvas"), 120.0, 400.0)
  tab.finger_move(css("canvas"), 180.0, 400.0)
  tab.finger_up()
  wait(400ms)
}

// How wide the ring round a bird in the middle of this phone is, in pixels.
fn ring_width(tab: BrowserTab) -> Int {
  wait(3s)
  draw_a_frame(tab)
  radius = List.filled_by(30, k => 20 + k).max_by(radius => {
    ring_around(vec2(195, 400), F32(radius)).sum(at => tab.color_at(css("canvas"), at.x, at.y).g)
  })

  (radius else 0) * 2
}

test "a pinch whose last finger slips keeps the watched bird, and a new drag lets go" {
  set_time_limit(10m)
  tab = open_page("/?lake=7", :paused, :undrawn, size: (390, 800), pointer: :touch_screen)
  watch_216(tab)
  expect 66 <= ring_width(tab) <= 72
  pinch_out(tab)
  tab.finger_up(finger: 2)
  tab.finger_move(css("canvas"), 121.0, 400.0)
  tab.finger_up()
  wait(400ms)
  expect card_titles(tab) == ["Phalarope 216"]
  expect 52 <= ring_width(tab) <= 58
  drag_a_finger(tab)
  expect card_titles(tab) == []
}

test "with Stir or Seed, the finger that's left after a pinch keeps the bird and touches nothing" {
  set_time_limit(10m)
  tab = open_page("/?lake=7", :paused, :undrawn, size: (390, 800), pointer: :touch_screen)
  watch_216(tab)
  for tool in ["Stir", "Seed"] {
    tab.tap(tool)
    pinch_out(tab)
    tab.finger_up()
    tab.finger_move(css("canvas"), 300.0, 400.0, finger: 2)
    tab.finger_up(finger: 2)
    wait(400ms)
    expect card_titles(tab) == ["Phalarope 216"] and tab.is_visible("Play")
    expect figures_in(tab) == [292_456, 15_527, 292_017, 600_000]
  }
}

// Two fingers land, and then up to three move, lift and land again in any order until all are off
// the glass. Some land on a panel. Returns what they did.
fn fumble(tab: BrowserTab, seed: Int) -> List<Text> {
  var dice = random.new(seed), down = Map<Int, (F64, F64)>(), story = List<Text>()
  while story.is_empty() or down.size > 0 {
    finger = if story.size < 2 { story.size + 1 } else { 1 + dice.below(3) }
    if down.get(finger) is not some((x, y)) {
      if story.size > 8 { continue }
      at = if dice.below(4) == 0 { (250.0, 650.0) } else { (F64(90 + dice.below(3) * 90), 300.0) }
      tab.finger_down(css("main"), at.0, at.1, finger: finger)
      down[finger] = at
      story.push("{finger} lands at {at.0}, {at.1}")
    } else if dice.below(2) == 0 {
      to = [(x + 1.0, y), (x, y + 1.0), (180.0, 300.0), (40.0, 420.0), (330.0, y)][dice.below(5)]
      tab.finger_move(css("main"), to.0, to.1, finger: finger)
      down[finger] = to
      story.push("{finger} moves to {to.0}, {to.1}")
    } else if dice.below(8) == 0 {
      tab.cancel_touch()
      down.clear()
      story.push("all are canceled")
    } else {
      tab.finger_up(finger: finger)
      _ = down.swap_remove(finger)
      story.push("{finger} lifts")
    }
  }

  story
}

test "once a second finger has landed, nothing lets go of the bird until a new drag" {
  set_time_limit(10m)
  tab = open_page("/?lake=7", :paused, :undrawn, size: (390, 800), pointer: :touch_screen)
  watch_216(tab)
  for round in 0..9 {
    titles = card_titles(tab)
    for k, tool in ["Watch", "Stir", "Seed"] {
      tab.tap(tool)
      story = fumble(tab, round * 3 + k)
      if tab.is_visible("Pause") { tab.tap("Pause") }
      wait(400ms)
      if card_titles(tab) != titles { panic("with {tool}, it was lost by: {story.join("; ")}") }
    }

    tab.tap("Watch")
    drag_a_finger(tab)
    expect card_titles(tab) == []
    watch_at(tab, 195.0, 400.0)
    expect card_titles(tab).size == 1
  }
}

test "no way of zooming lets go of the bird, even at the end of its range" {
  set_time_limit(10m)
  tab = open_page("/?lake=1", :paused, :undrawn)
  click_on_a_bird(tab)
  titles = card_titles(tab)
  for (x, y) in [(0.0, -9000.0), (0.0, -100.0), (80.0, 0.0), (80.0, 1.0), (0.0, 9000.0)] {
    tab.scroll_by(css("canvas"), x, y)
  }

  for key in ["0", "-", "+", "+", "0"] { tab.press(key) }
  for button in ["Zoom in", "Zoom in", "Zoom out", "Show all"] {
    wait(400ms)
    tab.click(button)
  }

  wait(400ms)
  expect titles.size == 1 and card_titles(tab) == titles
}

test "a finger of a pinch that lands on the card's button doesn't press it" {
  set_time_limit(10m)
  tab = open_page("/?lake=7", :paused, :undrawn, size: (390, 800), pointer: :touch_screen)
  watch_216(tab)
  for (on_button, on_lake) in [(1, 2), (2, 1)] {
    for finger in [1, 2] {
      target = if finger == on_button { "Stop watching" } else { css("canvas") }
      tab.finger_down(target, 18.0, if finger == on_button { 18.0 } else { 300.0 }, finger: finger)
    }

    tab.finger_up(finger: on_lake)
    tab.finger_up(finger: on_button)
    wait(400ms)
    expect card_titles(tab) == ["Phalarope 216"]
  }

  tab.tap("Stop watching")
  expect becomes_true(1s, () => card_titles(tab) == [])
}

test "a finger that drags before the second lands has still let go of the bird" {
  set_time_limit(10m)
  tab = open_page("/?lake=7", :paused, :undrawn, size: (390, 800), pointer: :touch_screen)
  watch_216(tab)
  tab.finger_down(css("canvas"), 120.0, 400.0)
  tab.finger_move(css("canvas"), 180.0, 400.0)
  tab.finger_down(css("canvas"), 270.0, 400.0, finger: 2)
  wait(400ms)
  expect card_titles(tab) == []
}

// Whether something of this size is all on the screen, and touches no panel.
fn is_in_sight(center: Vec2, radius: F32, panels: [BoundingBox], width: Int, height: Int) -> Bool {
  (corner, side) = ((center - radius).to_f64(), F64(radius) * 2.0)
  box = BoundingBox { x: corner.x, y: corner.y, width: side, height: side }
  is_on_screen(box, width, height) and not panels.any(panel => panel.overlaps(box))
}

// Whether the picture has the watched bird's ring here: a white line with a dark edge.
fn has_ring(tab: BrowserTab, center: Vec2, radius: F32) -> Bool {
  ring_around(center, radius).all(at => {
    greens = [F32(-1), 0, 1, 2, 3].map(out => {
      pixel = at + (at - center) / radius * out
      tab.color_at(css("canvas"), pixel.x, pixel.y).g
    })

    greens[..3].any(green => green > 215) and greens[2..].any(green => green < 190)
  })
}

// Shows the whole lake, and taps this bird.
fn watch_from_afar(tab: BrowserTab, world: World, band: Int) {
  var camera = copy world.camera
  camera.zoom_by(0)
  camera.glide(10)
  pixel = camera.pixel_of(world.lake.flock.birds[band - 1].at)
  tab.press("0")
  wait(4s)
  watch_at(tab, pixel.x, pixel.y)
  expect card_titles(tab) == ["Phalarope {band.with_commas()}"]
}

test "on a phone, a bird by the south or north shore settles clear of every panel" {
  set_time_limit(10m)
  tab = open_page("/?lake=7", :paused, :undrawn, size: (360, 700), pointer: :touch_screen)
  var world = World(7)
  world.camera.resize(vec2(360, 700))
  for band in [1293, 1834, 2203, 1509] {
    watch_from_afar(tab, world, band)
    for tool in ["Watch", "Stir"] {
      tab.tap(tool)
      wait(3.5s)
      draw_a_frame(tab)

      // Here a bird fits in a radius of 15 pixels, and its ring has one of 31.
      panels = panels_in(tab)
      expect List
        .filled_by(630, k => vec2(180, F32(k) + 35))
        .any(center => is_in_sight(center, 15, panels, 360, 700) and has_ring(tab, center, 31))
    }
  }
}

// The water's edge all round the lake, and the open water on the way there.
fn places_to_watch() -> List<Vec2> {
  List.filled_by(60, k => direction(F32(k) * 0.105)).flat_map(way => {
    ray = List.filled_by(300, k => shore.middle + way * (F32(k) / 2)).filter(shore.is_wet)
    [ray[ray.size / 2], ray[ray.size - 10], ray[ray.size - 1]]
  })
}

test "anywhere on the lake, in any window and with any tool, the view settles with the bird in sight" {
  set_time_limit(10m)
  pointer = each(Pointer.mouse, :touch_screen)
  tab = open_page("/?lake=7", :paused, :undrawn, size: (360, 700), pointer: pointer)
  watch_at(tab, 180.0, 350.0)
  places = places_to_watch()
  var hidden = List<Text>()
  for (width, height) in [
    (320, 568), (360, 700), (390, 800), (568, 320), (667, 375), (700, 541), (844, 320), (1280, 800),
    (2400, 600),
  ] {
    tab.resize(width, height)
    for tool in ["Stir", "Seed", "Watch"] {
      tab.click(tool)
      panels = panels_in(tab)
      expect tab.is_visible("Stop watching")
      edges = panels.map(box => Panel {
        left: F32(box.x),
        top: F32(box.y),
        right: F32(box.x + box.width),
        bottom: F32(box.y + box.height),
      })

      var camera = Camera()
      camera.resize(vec2(F32(width), F32(height)))
      camera.close_in()
      for closer in [F32(1), 1.3, 2] {
        camera.zoom_by(closer)
        for at in places {
          camera.glide(10, target: at)
          camera.keep_in_sight(10, at, edges)
          ring = camera.pixel_of(at + vec2(1.7, 0)).x - camera.pixel_of(at).x
          if not is_in_sight(camera.pixel_of(at), ring, panels, width, height) {
            hidden.push(
              "{width} by {height} with {tool}, at {at.x.to_fixed(0)}, {at.y.to_fixed(0)}"
            )
          }
        }
      }
    }
  }

  expect (hidden.size, hidden.first_items(3).list()) == (0, [])
}

// Whether the hint and all five buttons are whole and on the screen, and big enough for a finger.
fn toolbar_fits(tab: BrowserTab, width: Int, height: Int) -> Bool {
  boxes = tab.bounding_boxes(css(".buttons button"))
  boxes.size == 5
    and boxes.all(box => is_on_screen(box, width, height) and min(box.width, box.height) >= 44.0)
    and is_on_screen(tab.bounding_box(css(".hint")), width, height)
    and not tab.overflows_horizontally(css(".hint, .buttons, .buttons button"))
}

test "on a small phone, the tools and each hint and reason are all on the screen" {
  set_time_limit(10m)
  tab = open_page("/?lake=7", :paused, :undrawn, size: (320, 568), pointer: :touch_screen)
  for tool in ["Stir", "Watch", "Seed"] {
    tab.tap(tool)
    expect toolbar_fits(tab, 320, 568) and tab.texts(css("[aria-pressed=true]")) == [tool]
  }

  tab.key_down("t")
  expect becomes_true(15s, () => gives_reason(tab, patch_full)) and toolbar_fits(tab, 320, 568)
  tab.key_up("t")

  for k in 0..30 {
    tab.point_at(css("canvas"), 30.0 + F64(k % 5) * 60.0, 130.0 + F64(k / 5) * 60.0)
    tab.pointer_down()
    tab.pointer_up()
  }

  expect becomes_true(5s, () => gives_reason(tab, none_to_spare)) and toolbar_fits(tab, 320, 568)
  tab.tap("Guide")
  expect tab.is_visible("What you're looking at")
}

fn are_apart(panels: [BoundingBox]) -> Bool {
  panels.all(panel => panels.count(other => other.overlaps(panel)) == 1)
}

fn panels_fit(tab: BrowserTab, width: Int, height: Int) -> Bool {
  panels = panels_in(tab)
  are_apart(panels)
    and panels.all(box => is_on_screen(box, width, height))
    and not tab.overflows_horizontally(css(".ledger, aside, .hint, .buttons, .buttons button"))
}

test "from 320 by 568 up, with a mouse or a touch screen, the panels are apart and on the screen" {
  set_time_limit(10m)
  pointer = each(Pointer.mouse, :touch_screen)
  tab = open_page("/?lake=7", :paused, :undrawn, size: (360, 700), pointer: pointer)
  var misfits = List<Text>()
  for card in ["no card", "a card"] {
    if card == "a card" { watch_at(tab, 180.0, 350.0) }
    for key, tool in ["Stir", "Seed", "Watch"] {
      tab.press("{key + 1}")
      for width in widths {
        for height in [320, 480, 481, 540, 541, 568, 800] {
          if max(width, height) < 568 { continue }
          tab.resize(width, height)
          if not panels_fit(tab, width, height) {
            misfits.push("{width} by {height}, with {tool} and {card}")
          }
        }
      }
    }
  }

  expect tab.is_visible("Stop watching")
  expect misfits == []
}

test "on a touch screen, a phone's panels are apart and cover less than 40% of it" {
  set_time_limit(10m)
  tab = open_page("/?lake=7", :paused, :undrawn, size: (360, 700), pointer: :touch_screen)
  watch_at(tab, 180.0, 350.0)
  for tool in ["Stir", "Seed", "Watch"] {
    tab.resize(360, 700)
    tab.tap(tool)
    expect tab.is_visible("Stop watching")
    expect panels_in(tab).sum(box => box.width * box.height) < 360.0 * 700.0 * 0.4
    for (width, height) in [(360, 700), (320, 568), (390, 800)] {
      tab.resize(width, height)
      expect are_apart(panels_in(tab))
    }
  }
}
