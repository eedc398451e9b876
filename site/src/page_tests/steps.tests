// What several of the page's tests do to it, and read back from it.
import shading { Vec2 }
import test_tabs { BoundingBox, BrowserTab, css, role, wait }
import ../world { World }

pub fn draw_a_frame(tab: BrowserTab) {
  tab.set_gpu_drawing(true)
  wait(100ms)
  tab.set_gpu_drawing(false)
}

pub fn press_at(tab: BrowserTab, world: World, at: Vec2) {
  pixel = world.camera.pixel_of(at)
  tab.point_at(css("canvas"), pixel.x, pixel.y)
  tab.pointer_down()
}

// ## The ledger

pub fn figures_in(tab: BrowserTab) -> List<Int> {
  tab.texts(css("header dd")).map(text => text.replace(",", "").to_int() else panic("not a number"))
}

pub fn passage_in(tab: BrowserTab) -> Text { tab.texts(css(".passage")).join("|") }

pub fn announced(tab: BrowserTab) -> Text { tab.texts(css("p[aria-live]")).join("|") }

// ## The hint

const seed_hint = "Press to sow prey in the deep. The birds won't know until something lifts it."
pub const patch_full = "This patch is full. Try other water."
pub const none_to_spare = "There's no prey to spare. Wait for the birds to eat."

// Whether this is all that's in the hint's place, and all that a screen reader has been told.
pub fn gives_reason(tab: BrowserTab, reason: Str) -> Bool {
  tab.texts(css(".hint")) == [reason] and tab.texts(role(:status)) == [reason]
}

pub fn gives_hint(tab: BrowserTab) -> Bool {
  tab.texts(css(".hint")) == [seed_hint] and tab.texts(role(:status)) == [""]
}

// ## Watching

pub fn click_on_a_bird(tab: BrowserTab) {
  tab.click("Watch")
  tab.click(css("canvas"))
  wait(400ms)
}

pub fn watch_at(tab: BrowserTab, x: F64, y: F64) {
  tab.tap("Watch")
  tab.finger_down(css("canvas"), x, y)
  tab.finger_up()
  wait(400ms)
}

pub fn card_titles(tab: BrowserTab) -> List<Text> { tab.texts(css("aside h2")) }

// ## The panels

// This list is apart from the page's own, so that a panel that the page forgets is still measured.
pub fn panels_in(tab: BrowserTab) -> List<BoundingBox> {
  tab.bounding_boxes(css(".ledger, aside, .hint, .buttons, .zoomable-buttons"))
}

pub fn is_on_screen(box: BoundingBox, width: Int, height: Int) -> Bool {
  box.x >= 0.0
    and box.y >= 0.0
    and box.x + box.width <= F64(width)
    and box.y + box.height <= F64(height)
}
