// The keyboard.
import test_tabs { becomes_true, css, wait }
import ../hand { Tool }
import ./steps { figures_in }
import ./tabs { finish_loading, open_page, start_loading, window }

with test_tabs

test "keys choose tools, pause, zoom and open the guide" {
  set_time_limit(10m)
  tab = open_page("/?lake=1", :paused, :undrawn)
  tab.set_frame_rate(60)
  tab.press("2")
  expect tab.texts(css("[aria-pressed=true]")) == ["Seed"]
  expect tab.has_text(css(".hint"), "sow prey in the deep")
  tab.press("0")
  wait(300ms)
  expect tab.is_disabled("Zoom out")
  tab.press("p")
  expect tab.is_visible("Pause")
  tab.press("?")
  expect tab.is_visible("Cream storms turn clockwise.")
  expect tab.is_visible("Fattening for the south") and tab.has_text(css("dialog"), "?at=95")
  expect tab.has_text(css("dialog"), "makes for the water with the most gold at the surface")
  tab.click("Back to the lake")
  expect not tab.is_visible("Cream storms turn clockwise.")
}

test "the keys still zoom after a tool has been clicked" {
  set_time_limit(10m)
  tab = open_page("/?lake=1", :paused, :undrawn)
  tab.click("Seed")
  tab.press("0")
  wait(300ms)
  expect tab.is_disabled("Zoom out")
}

test "the keys work whichever button has the focus" {
  set_time_limit(10m)
  tab = open_page("/?lake=1", :paused, :undrawn)
  for button in ["Stir", "Seed", "Watch", "Play", "Guide", "Zoom in", "Zoom out", "Show all"] {
    tab.press_in(button, "3")
    expect tab.texts(css("[aria-pressed=true]")) == ["Watch"]

    // An arrow moves the view, which lets go of a bird that's being watched.
    tab.click(css("canvas"))
    expect becomes_true(1s, () => tab.is_visible("Stop watching"))
    tab.press_in(button, "left")
    expect becomes_true(1s, () => not tab.is_visible("Stop watching"))

    tab.press_in(button, "0")
    expect becomes_true(1s, () => tab.is_disabled("Zoom out"))
    tab.press("+")
    expect becomes_true(1s, () => tab.is_enabled("Zoom out"))
    tab.press("1")
    expect tab.texts(css("[aria-pressed=true]")) == ["Stir"]
  }
}

test "a key that's held down does its job once" {
  set_time_limit(10m)
  tab = open_page("/?lake=1", :paused, :undrawn)
  tab.key_down("p")
  for _ in 0..3 {
    tab.key_repeat("p")
    expect tab.is_visible("Pause")
  }
}

// ## Using a tool

test "the lake can be seeded from the keyboard" {
  set_time_limit(10m)
  tab = open_page("/?lake=1", :paused, :undrawn)
  eaten = figures_in(tab)[2]
  tab.press("2")
  tab.press("t")
  wait(400ms)
  expect figures_in(tab)[2] < eaten - 4000
}

// The two tabs open together, so that their frames fall at the same moments.
test "with each tool, a key does just what the mouse does in the middle of the window" {
  set_time_limit(10m)
  by_key = start_loading("/?lake=1", :paused, :undrawn, browser: "keyboard")
  by_mouse = start_loading("/?lake=1", :paused, :undrawn, browser: "mouse")
  finish_loading([by_key, by_mouse])
  by_mouse.point_at(css("canvas"), window.x / 2, window.y / 2)
  for tool in Tool.all {
    for hold in [0ms, 400ms] {
      for tab in [by_key, by_mouse] { tab.press("{Int(tool) + 1}") }
      by_key.key_down("t")
      by_mouse.pointer_down()

      // The key picks a bird as it goes down, and the mouse as it comes up, since it might drag.
      if tool == :watch { by_mouse.pointer_up() }
      wait(hold)
      by_key.key_repeat("t")
      wait(hold)
      by_key.key_up("t")
      if tool != :watch { by_mouse.pointer_up() }
      wait(500ms)
      expect by_key.screen() == by_mouse.screen() and by_key.is_visible("Pause")
    }
  }

  expect by_key.is_visible("Stop watching")
}

type Interruption = guide | other_window | click

test "the sowing stops when its key is let go in the guide or another window, or a click takes over" {
  set_time_limit(10m)
  tab = open_page("/?lake=1", :paused, :undrawn)
  tab.press("2")
  tab.key_down("t")
  match each(Interruption.guide, :other_window, :click) {
    :guide => {
      tab.click("Guide")
      tab.key_up("t")
      tab.click("Back to the lake")
    }
    :other_window => {
      tab.hide()
      tab.show()
    }
    :click => tab.right_click(css("canvas"))
  }

  // Holding sows 9,000 a second, and the blooms take half as many.
  wait(400ms)
  eaten = figures_in(tab)[2]
  wait(2s)
  expect eaten - 8000 < figures_in(tab)[2] < eaten
}
