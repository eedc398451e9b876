// Where the panels are. test/font_sizes.py checks them with other font sizes.
import test_tabs { BoundingBox, BrowserTab, becomes_true, css }
import ./steps {
  click_on_a_bird, gives_reason, is_on_screen, none_to_spare, panels_in, patch_full, watch_at,
}
import ./tabs { Pointer, open_page }

with test_tabs

// From a small phone up to a laptop, with each side of the breakpoints in layout.css.
const widths: List<Int> = [320, 375, 568, 640, 641, 667, 700, 701, 844, 1280]
const heights: List<Int> = [320, 375, 480, 481, 540, 541, 568, 800]

// Each width with each height, and three phones.
fn windows() -> List<(Int, Int)> {
  widths.flat_map(width => heights.map(height => (width, height)))
    + [(360, 700), (390, 800), (640, 360)]
}

// In a window that's smaller than any phone, the panels only have to be apart.
fn panels_fit(tab: BrowserTab, width: Int, height: Int) -> Bool {
  panels = panels_in(tab)
  if panels.any(panel => panels.count(other => other.overlaps(panel)) != 1) { return false }
  if max(width, height) < 568 { return true }
  panels.all(box => is_on_screen(box, width, height))
    and not tab.overflows_horizontally(css(".ledger, aside, .hint, .buttons, .buttons button"))
}

// The two lakes have different words on their cards.
test "with a mouse or a touch screen, the panels are apart, and on the screen from 320 by 568 up" {
  set_time_limit(20m)
  (lake, pointer) = each((1, Pointer.mouse), (7, :mouse), (7, :touch_screen))
  tab = open_page("/?lake={lake}", :paused, :undrawn, pointer: pointer)
  var misfits = List<Text>()
  for card in ["no card", "a card"] {
    if card == "a card" { click_on_a_bird(tab) }
    for key, tool in ["Stir", "Seed", "Watch"] {
      tab.press("{key + 1}")
      for (width, height) in windows() {
        tab.resize(width, height)
        if not panels_fit(tab, width, height) {
          misfits.push("{width} by {height}, with {tool} and {card}")
        }
      }
    }
  }

  expect tab.is_visible("Stop watching")
  expect misfits == []
}

// This is where a watched bird is, unless it's by the shore or a panel is in its way.
fn middle_of_window(width: Int, height: Int) -> BoundingBox {
  BoundingBox { x: F64(width) / 2.0 - 20.0, y: F64(height) / 2.0 - 20.0, width: 40.0, height: 40.0 }
}

test "in any window, no panel covers a bird that's being watched in the middle" {
  set_time_limit(10m)
  tab = open_page("/?lake=1", :paused, :undrawn)
  click_on_a_bird(tab)
  tab.click(each("Watch", "Seed"))
  var crowded = List<Text>()
  for (width, height) in windows() {
    tab.resize(width, height)
    expect tab.is_visible("Stop watching")
    if panels_in(tab).any(panel => panel.overlaps(middle_of_window(width, height))) {
      crowded.push("{width} by {height}")
    }
  }

  expect crowded == []
}

test "on a phone, the panels cover less than 40% of the screen while a bird is being watched" {
  set_time_limit(10m)
  pointer = each(Pointer.mouse, :touch_screen)
  tab = open_page("/?lake=7", :paused, :undrawn, size: (360, 700), pointer: pointer)
  watch_at(tab, 180.0, 350.0)
  for tool in ["Stir", "Seed", "Watch"] {
    tab.click(tool)
    panels = panels_in(tab)
    expect tab.is_visible("Stop watching") and panels.size >= 3

    // An old bird's account may take a second line, so this leaves room for one.
    covered = panels.sum(box => box.width * box.height) + 344.0 * 15.0
    expect covered < 360.0 * 700.0 * 0.4
  }
}

// Whether the hint and all five buttons are whole and on the screen, and big enough for a finger.
fn toolbar_fits(tab: BrowserTab, width: Int, height: Int) -> Bool {
  boxes = tab.bounding_boxes(css(".buttons button"))
  boxes.size == 5
    and boxes.all(box => is_on_screen(box, width, height) and min(box.width, box.height) >= 44.0)
    and is_on_screen(tab.bounding_box(css(".hint")), width, height)
    and not tab.overflows_horizontally(css(".hint, .buttons, .buttons button"))
}

test "on a small phone, the tools and each hint and reason are all on the screen" {
  set_time_limit(10m)
  tab = open_page("/?lake=7", :paused, :undrawn, size: (320, 568), pointer: :touch_screen)
  for tool in ["Stir", "Watch", "Seed"] {
    tab.tap(tool)
    expect toolbar_fits(tab, 320, 568) and tab.texts(css("[aria-pressed=true]")) == [tool]
  }

  tab.key_down("t")
  expect becomes_true(15s, () => gives_reason(tab, patch_full)) and toolbar_fits(tab, 320, 568)
  tab.key_up("t")

  for k in 0..30 {
    tab.point_at(css("canvas"), 30.0 + F64(k % 5) * 60.0, 130.0 + F64(k / 5) * 60.0)
    tab.pointer_down()
    tab.pointer_up()
  }

  expect becomes_true(5s, () => gives_reason(tab, none_to_spare)) and toolbar_fits(tab, 320, 568)
  tab.tap("Guide")
  expect tab.is_visible("What you're looking at")
}

test "in any window, the guide opens at its top and still gives the keys" {
  set_time_limit(10m)
  tab = open_page("/?lake=1", :paused, :undrawn)
  for width in widths {
    for height in [320, 560, 800] {
      tab.resize(width, height)
      tab.press("?")
      expect tab.bounding_box(css("dialog h2")).y > tab.bounding_box(css("dialog")).y
      expect tab.is_visible("Pause or play") and tab.has_text(css("dialog"), "arrow keys")
      tab.press("escape")
    }
  }
}
