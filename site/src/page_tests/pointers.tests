// The mouse and fingers, and telling a pinch from a drag or a tap.
import random
import shading { vec2 }
import test_tabs { BrowserTab, becomes_true, css, wait }
import ../shore
import ./colors { color_of, is_salt, mean_color, ring_around }
import ./steps { card_titles, draw_a_frame, figures_in, watch_at }
import ./tabs { open_page, twin }

with test_tabs

test "the view zooms out to the whole lake, and can be dragged" {
  set_time_limit(10m)
  tab = open_page("/?lake=1", :paused, :drawn)
  var world = twin(1)
  tab.set_frame_rate(2)
  tab.click("Watch")
  tab.point_at(css("canvas"), 700.0, 300.0)
  tab.pointer_down()
  tab.point_at(css("canvas"), 400.0, 400.0)
  tab.pointer_up()
  wait(1s)
  world.camera.drag(vec2(700, 300), vec2(400, 400), 1)
  expect is_salt(color_of(tab, world, vec2(185, 56)))
  expect tab.is_visible("Play")

  tab.click("Show all")
  wait(2s)
  world.camera.zoom_by(0)
  world.camera.glide(10)
  expect tab.is_disabled("Zoom out") and not tab.is_disabled("Zoom in")
  expect [vec2(4, 4), vec2(250, 8), vec2(70, 108)].all(at => is_salt(color_of(tab, world, at)))
  expect not is_salt(mean_color(tab, world, ring_around(shore.middle, 40)))
}

test "the right button neither sows nor stirs, and leaves a paused lake paused" {
  set_time_limit(10m)
  tab = open_page("/?lake=7", :paused, :undrawn)
  for tool in ["Seed", "Stir"] {
    tab.click(tool)
    tab.right_click(css("canvas"))
    wait(400ms)
    expect tab.is_visible("Play") and figures_in(tab) == [292_456, 15_527, 292_017, 600_000]
  }
}

test "one finger sows, whether it taps, holds or drags" {
  set_time_limit(10m)
  tab = open_page("/?lake=1", :paused, :undrawn)
  tab.click("Seed")

  // Each has its own water, or the first two would leave a full patch for the third.
  for (x, hold, drag, least) in [
    (250.0, 0ms, 0.0, 4000),
    (470.0, 1s, 0.0, 9000),
    (690.0, 0ms, 130.0, 4000),
  ] {
    eaten = figures_in(tab)[2]
    tab.finger_down(css("canvas"), x, 350.0)
    wait(hold)
    tab.finger_move(css("canvas"), x + drag, 350.0)
    tab.finger_up()
    wait(300ms)
    expect figures_in(tab)[2] < eaten - least
  }
}

// ## Pinching

test "on a phone, a second finger zooms instead of stirring" {
  set_time_limit(10m)
  tab = open_page("/?lake=1", :playing, :undrawn, size: (360, 700), pointer: :touch_screen)
  tab.set_frame_rate(60)
  tab.finger_down(css("canvas"), 170.0, 350.0)
  tab.finger_down(css("canvas"), 190.0, 350.0, finger: 2)
  tab.finger_move(css("canvas"), 350.0, 350.0, finger: 2)
  wait(300ms)
  tab.resize(960, 600)
  expect tab.is_disabled("Zoom in")
}

// Spreads two fingers, of which the second lands a little after the first.
fn pinch(tab: BrowserTab, gap: Duration) {
  tab.finger_down(css("canvas"), 470.0, 350.0)
  wait(gap)
  tab.finger_down(css("canvas"), 490.0, 350.0, finger: 2)
  tab.finger_move(css("canvas"), 650.0, 350.0, finger: 2)
  wait(200ms)
  tab.finger_up()
  tab.finger_up(finger: 2)
  wait(300ms)
}

test "with any tool and whenever its second finger lands, a pinch leaves a paused lake just as it was" {
  set_time_limit(10m)
  tab = open_page("/?lake=1", :paused, :undrawn)
  before = figures_in(tab)

  // From the first view, one pinch goes all the way in.
  tab.click("Seed")
  pinch(tab, 0ms)
  expect tab.is_disabled("Zoom in")

  for tool in ["Stir", "Seed", "Watch"] {
    tab.click(tool)
    for gap in [0ms, 40ms, 100ms] {
      tab.click("Show all")
      pinch(tab, gap)
      expect tab.is_enabled("Zoom out") and tab.is_visible("Play") and figures_in(tab) == before
      expect tab.count(css("aside")) == 0
    }
  }
}

// ## Pinching while a bird is watched

// On lake 7, this is the bird in the middle of a window that's 390 by 800.
fn watch_216(tab: BrowserTab) {
  watch_at(tab, 195.0, 400.0)
  expect card_titles(tab) == ["Phalarope 216"]
}

fn pinch_out(tab: BrowserTab) {
  tab.finger_down(css("canvas"), 120.0, 400.0)
  tab.finger_down(css("canvas"), 270.0, 400.0, finger: 2)
  tab.finger_move(css("canvas"), 240.0, 400.0, finger: 2)
}

fn drag_a_finger(tab: BrowserTab) {
  tab.finger_down(css("canvas"), 120.0, 400.0)
  tab.finger_move(css("canvas"), 180.0, 400.0)
  tab.finger_up()
  wait(400ms)
}

// How wide the ring round a bird in the middle of this phone is, in pixels.
fn ring_width(tab: BrowserTab) -> Int {
  wait(3s)
  draw_a_frame(tab)
  radius = List.filled_by(30, k => 20 + k).max_by(radius => {
    ring_around(vec2(195, 400), F32(radius)).sum(at => tab.color_at(css("canvas"), at.x, at.y).g)
  })

  (radius else 0) * 2
}

test "a pinch whose last finger slips keeps the watched bird, and a new drag lets go" {
  set_time_limit(10m)
  tab = open_page("/?lake=7", :paused, :undrawn, size: (390, 800), pointer: :touch_screen)
  watch_216(tab)
  expect 66 <= ring_width(tab) <= 72
  pinch_out(tab)
  tab.finger_up(finger: 2)
  tab.finger_move(css("canvas"), 121.0, 400.0)
  tab.finger_up()
  wait(400ms)
  expect card_titles(tab) == ["Phalarope 216"]
  expect 52 <= ring_width(tab) <= 58
  drag_a_finger(tab)
  expect card_titles(tab) == []
}

test "with Stir or Seed, the finger that's left after a pinch keeps the bird and touches nothing" {
  set_time_limit(10m)
  tab = open_page("/?lake=7", :paused, :undrawn, size: (390, 800), pointer: :touch_screen)
  watch_216(tab)
  for tool in ["Stir", "Seed"] {
    tab.tap(tool)
    pinch_out(tab)
    tab.finger_up()
    tab.finger_move(css("canvas"), 300.0, 400.0, finger: 2)
    tab.finger_up(finger: 2)
    wait(400ms)
    expect card_titles(tab) == ["Phalarope 216"] and tab.is_visible("Play")
    expect figures_in(tab) == [292_456, 15_527, 292_017, 600_000]
  }
}

// Two fingers land, and then up to three move, lift and land again in any order until all are off
// the glass. Some land on a panel. Returns what they did.
fn fumble(tab: BrowserTab, seed: Int) -> List<Text> {
  var dice = random.new(seed), down = Map<Int, (F64, F64)>(), story = List<Text>()
  while story.is_empty() or down.size > 0 {
    finger = if story.size < 2 { story.size + 1 } else { 1 + dice.below(3) }
    if down.get(finger) is not some((x, y)) {
      if story.size > 8 { continue }
      at = if dice.below(4) == 0 { (250.0, 650.0) } else { (F64(90 + dice.below(3) * 90), 300.0) }
      tab.finger_down(css("main"), at.0, at.1, finger: finger)
      down[finger] = at
      story.push("{finger} lands at {at.0}, {at.1}")
    } else if dice.below(2) == 0 {
      to = [(x + 1.0, y), (x, y + 1.0), (180.0, 300.0), (40.0, 420.0), (330.0, y)][dice.below(5)]
      tab.finger_move(css("main"), to.0, to.1, finger: finger)
      down[finger] = to
      story.push("{finger} moves to {to.0}, {to.1}")
    } else if dice.below(8) == 0 {
      tab.cancel_touch()
      down.clear()
      story.push("all are canceled")
    } else {
      tab.finger_up(finger: finger)
      _ = down.swap_remove(finger)
      story.push("{finger} lifts")
    }
  }

  story
}

test "once a second finger has landed, nothing lets go of the bird until a new drag" {
  set_time_limit(10m)
  tab = open_page("/?lake=7", :paused, :undrawn, size: (390, 800), pointer: :touch_screen)
  watch_216(tab)
  for round in 0..9 {
    titles = card_titles(tab)
    for k, tool in ["Watch", "Stir", "Seed"] {
      tab.tap(tool)
      story = fumble(tab, round * 3 + k)
      if tab.is_visible("Pause") { tab.tap("Pause") }
      wait(400ms)
      if card_titles(tab) != titles { panic("with {tool}, it was lost by: {story.join("; ")}") }
    }

    tab.tap("Watch")
    drag_a_finger(tab)
    expect card_titles(tab) == []
    watch_at(tab, 195.0, 400.0)
    expect card_titles(tab).size == 1
  }
}

test "a finger of a pinch that lands on the card's button doesn't press it" {
  set_time_limit(10m)
  tab = open_page("/?lake=7", :paused, :undrawn, size: (390, 800), pointer: :touch_screen)
  watch_216(tab)
  for (on_button, on_lake) in [(1, 2), (2, 1)] {
    for finger in [1, 2] {
      target = if finger == on_button { "Stop watching" } else { css("canvas") }
      tab.finger_down(target, 18.0, if finger == on_button { 18.0 } else { 300.0 }, finger: finger)
    }

    tab.finger_up(finger: on_lake)
    tab.finger_up(finger: on_button)
    wait(400ms)
    expect card_titles(tab) == ["Phalarope 216"]
  }

  tab.tap("Stop watching")
  expect becomes_true(1s, () => card_titles(tab) == [])
}

test "a finger that drags before the second lands has still let go of the bird" {
  set_time_limit(10m)
  tab = open_page("/?lake=7", :paused, :undrawn, size: (390, 800), pointer: :touch_screen)
  watch_216(tab)
  tab.finger_down(css("canvas"), 120.0, 400.0)
  tab.finger_move(css("canvas"), 180.0, 400.0)
  tab.finger_down(css("canvas"), 270.0, 400.0, finger: 2)
  wait(400ms)
  expect card_titles(tab) == []
}

test "a finger on a panel doesn't stop one on the lake from stirring, but they're still a pinch" {
  set_time_limit(10m)
  (on_lake, on_panel) = each<(Int, Int?)>((1, none), (1, 2), (2, 1))
  tab = open_page("/?lake=7", :paused, :undrawn, size: (390, 800), pointer: :touch_screen)
  watch_216(tab)
  tab.tap("Stir")
  for finger in [1, 2] {
    if finger == on_lake { tab.finger_down(css("canvas"), 120.0, 300.0, finger: finger) }
    if finger == on_panel { tab.finger_down(css("aside"), 100.0, 50.0, finger: finger) }
  }

  wait(200ms)
  expect tab.is_visible("Pause")

  // Once a key has taken the tool, the finger moves the view. Only a drag lets go of the bird.
  tab.press("t")
  tab.finger_move(css("canvas"), 180.0, 300.0, finger: on_lake)
  wait(400ms)
  expect card_titles(tab) == (if on_panel is none { [] } else { ["Phalarope 216"] })
}
