// Reads colors from the page's picture. A `world` is the page's twin, which says where to look.
import shading { Vec2, direction }
import test_tabs { BrowserTab, TestColor, css }
import ../shore
import ../world { World }
import ./tabs { window }

pub fn color_of(tab: BrowserTab, world: World, at: Vec2) -> TestColor {
  pixel = world.camera.pixel_of(at)
  tab.color_at(css("canvas"), pixel.x, pixel.y)
}

// The average color at some places.
pub fn mean_color(tab: BrowserTab, world: World, places: [Vec2]) -> TestColor {
  expect places.size >= 8
  colors = places.first_items(24).map(at => color_of(tab, world, at))
  TestColor {
    r: colors.sum(color => color.r) / colors.size,
    g: colors.sum(color => color.g) / colors.size,
    b: colors.sum(color => color.b) / colors.size,
  }
}

pub fn is_gold(color: TestColor) -> Bool { color.r > 200 and color.g > color.b + 50 }

// Salt is pale and nearly gray, in the sun or under a cloud.
pub fn is_salt(color: TestColor) -> Bool { color.g > 190 and color.r - color.g < 50 }

pub fn is_green(color: TestColor) -> Bool { color.g > color.r + 30 }

pub fn is_dark(color: TestColor) -> Bool { color.r < 170 and color.g < 150 }

// ## Places to look

pub fn is_in_view(world: World, at: Vec2) -> Bool {
  ((world.camera.pixel_of(at) - window / 2) / window).max_abs_component() < 0.3
}

// For things that are scarce, this takes in all of the window that's clear of the ledger and tools.
pub fn is_uncovered(world: World, at: Vec2) -> Bool {
  Vec2 { x, y } = world.camera.pixel_of(at)
  10 < x < 950 and 10 < y < 495 and (x > 310 or y > 220)
}

// The places in view where the deep has this much prey, and nothing is whirling.
pub fn calm_water(world: World, low: Int, high: Int) -> List<Vec2> {
  swirls = world.lake.swirls()
  List.filled_by(shore.cell_count, shore.center_of).filter(at => {
    low <= world.lake.prey.deep[shore.cell_at(at)] <= high
      and is_in_view(world, at)
      and shore.offshore(at) > 8
      and swirls.all(swirl => (swirl.at - at).length() > 2.2)
  })
}

pub fn ring_around(center: Vec2, radius: F32) -> List<Vec2> {
  List.filled_by(24, k => center + direction(F32(k) * 0.26) * radius)
}
