// Opens the page for a test.
import shading { Vec2, vec2 }
import test_tabs { BrowserTab, open_blank_tab, wait }
import ../day { Second }
import ../world { World, usual_opening }

pub const window: Vec2 = vec2(960, 600)

// The page opens paused for someone who has asked for less motion, and then matches its twin.
pub type Start = paused | playing

// Drawing is slow in a test. The marbling is made as the page opens, so on a page that opens
// undrawn the water stays one flat pink, and faint marks stand out on it.
pub type Drawing = drawn | undrawn

pub type Pointer = mouse | touch_screen

// The page then has ten frames a second.
pub fn open_page(
  address: Str,
  start: Start,
  drawing: Drawing,
  size: (Int, Int) = (960, 600),
  pointer: Pointer = :mouse,
) -> BrowserTab {
  tab = start_loading(address, start, drawing, size: size, pointer: pointer, browser: address)
  finish_loading([tab])
  tab
}

// Tabs that are open at the same time need a `browser` each.
pub fn start_loading(
  address: Str,
  start: Start,
  drawing: Drawing,
  size: (Int, Int) = (960, 600),
  pointer: Pointer = :mouse,
  browser: Str = "tab",
) -> BrowserTab {
  tab = open_blank_tab(browser: browser)
  tab.add_gpu()
  if pointer == :touch_screen { tab.add_touch_screen() }
  tab.set_gpu_drawing(drawing == :drawn)
  tab.resize(size.0, size.1)
  tab.set_reduced_motion(start == :paused)
  tab.visit(address)
  tab
}

pub fn finish_loading(tabs: [BrowserTab]) {
  wait(60ms)
  for tab in tabs { tab.set_frame_rate(10) }
}

// The same world as the page's, by which a test knows where things should be.
pub fn twin(lake: u32, opens_at: Second = usual_opening) -> World {
  var world = World(lake, opens_at: opens_at)
  world.camera.resize(window)
  world
}
