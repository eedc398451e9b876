// The reason that's given when seeding is refused.
import test_tabs { BrowserTab, becomes_true, css, role, wait }
import ./steps { figures_in, gives_hint, gives_reason, none_to_spare, patch_full }
import ./tabs { open_page }

with test_tabs

type Means = mouse | finger | keyboard

// This is in the middle of the window, which is open water.
fn hold_down(tab: BrowserTab, means: Means) {
  match means {
    :mouse => {
      tab.point_at(css("canvas"), 480.0, 300.0)
      tab.pointer_down()
    }
    :finger => tab.finger_down(css("canvas"), 480.0, 300.0)
    :keyboard => tab.key_down("t")
  }
}

fn let_go(tab: BrowserTab, means: Means) {
  match means {
    :mouse => tab.pointer_up()
    :finger => tab.finger_up()
    :keyboard => tab.key_up("t")
  }
}

test "the page says that a patch is full for as long as Seed is held there, and three seconds more" {
  set_time_limit(10m)
  (tab, means) = (open_page("/?lake=7", :playing, :undrawn), each(Means.mouse, :finger, :keyboard))
  tab.click("Seed")
  hold_down(tab, means)
  always(() => gives_hint(tab), () => wait(500ms))
  expect becomes_true(14s, () => gives_reason(tab, patch_full))
  always(
    () => gives_reason(tab, patch_full),
    () => {
      wait(5s)
      let_go(tab, means)
      wait(2.8s)
    },
  )

  wait(400ms)
  expect gives_hint(tab)

  // A tap's reason can be read too, and goes even if the lake is paused.
  hold_down(tab, means)
  let_go(tab, means)
  wait(200ms)
  tab.press("p")
  always(() => gives_reason(tab, patch_full), () => wait(2.6s))
  wait(600ms)
  expect gives_hint(tab)
}

test "choosing another tool clears the reason, even in the middle of a hold" {
  set_time_limit(10m)
  tab = open_page("/?lake=7", :playing, :undrawn)
  tab.click("Seed")
  hold_down(tab, :keyboard)
  expect becomes_true(15s, () => gives_reason(tab, patch_full))
  tab.press("1")
  always(
    () => tab.has_text(css(".hint"), "Drag to stir") and tab.texts(role(:status)) == [""],
    () => wait(500ms),
  )
  let_go(tab, :keyboard)
  tab.press("2")
  always(() => gives_hint(tab), () => wait(500ms))

  tab.press("t")
  wait(200ms)
  tab.click("Seed")
  expect gives_reason(tab, patch_full)
  tab.click("Watch")
  tab.click("Seed")
  expect gives_hint(tab)
}

test "the page says when there's no prey to spare, even on a full patch" {
  set_time_limit(10m)
  tab = open_page("/?lake=7", :playing, :undrawn)
  tab.click("Seed")
  hold_down(tab, :mouse)
  expect becomes_true(15s, () => gives_reason(tab, patch_full))
  let_go(tab, :mouse)

  // Twenty-four handfuls are more than there is to spare.
  for k in 0..24 {
    tab.point_at(css("canvas"), 100.0 + F64(k % 6) * 110.0, 250.0 + F64(k / 6) * 70.0)
    tab.pointer_down()
    tab.pointer_up()
  }

  tab.press("t")
  wait(2s)
  expect gives_reason(tab, none_to_spare) and 150_000 <= figures_in(tab)[2] < 153_000
  wait(3s)
  expect gives_hint(tab)
}
