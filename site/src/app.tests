// How the page starts: finding a GPU, and reading its address. Its other tests are in page_tests/.
import test_tabs { css, open_tab, wait }
import ./page_tests/colors { calm_water, color_of, is_salt, mean_color, ring_around }
import ./page_tests/steps { draw_a_frame, figures_in, passage_in }
import ./page_tests/tabs { open_page, twin }

with test_tabs

test "without WebGPU, the page says so" {
  tab = open_tab("/")
  expect tab.is_visible("This page needs a browser that has WebGPU.")
}

test "the same lake is drawn again after the GPU is lost" {
  set_time_limit(10m)
  (tab, world) = (open_page("/?lake=1", :paused, :undrawn), twin(1))
  tab.set_frame_rate(1)

  // A hidden tab gets no frames, so the GPU goes and comes back between one frame and the next.
  is_hidden = each(false, true)
  if is_hidden { tab.hide() }
  tab.lose_gpu(missing_for: 1s)
  tab.set_gpu_drawing(true)
  wait(5s)
  if is_hidden { tab.show() }
  wait(3s)
  expect is_salt(color_of(tab, world, vec2(185, 56)))
  expect mean_color(tab, world, calm_water(world, 110, 9999)).r < 190
  expect figures_in(tab)[0] == world.lake.prey.tally().deep
}

// ## The address

expect seed_in("/?lake=7") == 7
expect seed_in("/") is none and seed_in("/?lake=-1") is none
expect seed_in("/?lake=7&at=95") == 7 and seed_in("/?at=95&lake=7") == 7
expect opening_in("/?lake=7&at=95") == 95 and opening_in("/?at=95") == 95
expect opening_in("/?at=0") == 0 and opening_in("/?at=239#lake") == 239
expect opening_in("/?lake=7") is none and opening_in("/?cat=95") is none
expect opening_in("/?lake=7&at={each("240", "-1", "x", "", "9.5", "-0", "95s")}") is none

test "the first and last lake numbers each open their own lake, and any other is ignored" {
  set_time_limit(10m)
  (first, last) = ([291_675, 18_370, 289_955], [298_908, 15_219, 285_873])
  expect figures_in(open_page("/?lake=0", :paused, :undrawn))[..3] == first
  expect figures_in(open_page("/?lake=4294967295", :paused, :undrawn))[..3] == last
  for number in ["4294967296", "7/"] {
    expect seed_in("/?lake={number}") is none
    figures = figures_in(open_page("/?lake={number}", :paused, :undrawn))
    expect figures[..3].sum() == 600_000 and figures[3] == 600_000
    expect [first, last, [292_456, 15_527, 292_017]].all(known => figures[..3] != known)
  }
}

test "the address can set the clock, and the light goes with it" {
  set_time_limit(10m)
  (tab, world) = (open_page("/?lake=7&at=95", :paused, :undrawn), twin(7, opens_at: 95))
  ready = world.lake.flock.birds.count(bird => bird.account().fat() >= 600)
  expect ready > 0 and passage_in(tab) == "Dusk in 0:05 · {ready} ready"
  draw_a_frame(tab)
  salt = mean_color(tab, world, ring_around(vec2(181, 56), 3.5))
  expect salt.r > salt.b + 40

  expect passage_in(open_page("/?lake=7&at=160", :paused, :undrawn))
    == "0 flew south · dawn in 1:00"
  expect passage_in(open_page("/?at=95", :paused, :undrawn)).starts_with("Dusk in 0:05 · ")
}

test "a time that isn't on the clock is ignored" {
  set_time_limit(10m)
  usual = open_page("/?lake=7", :paused, :undrawn)
  expect passage_in(usual).starts_with("Dusk in 1:31 · ")
  for at in ["240", "-1", "x"] {
    tab = open_page("/?lake=7&at={at}", :paused, :undrawn)
    expect tab.texts(css("header")) == usual.texts(css("header"))
  }
}
