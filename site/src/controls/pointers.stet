// What fingers and the mouse do on the lake. The handlers are in the order that a finger meets
// them, from coming down to lifting.
import browser
import shading { Vec2, vec2 }
import extra/gestures
import ../controls

// What the pointers are doing, which is all that's remembered of whether they're a pinch.
// - `undecided`: A finger has just come down, and holds its tool back in case a second follows.
// - `using_tool`: One pointer is stirring or seeding.
// - `dragging`: Any pointer that moves drags the view, which lets go of a watched bird.
// - `pinching`: Fingers move the view and keep the bird, even once only one of them is left.
//
// A finger on a panel doesn't stop the tool. The gesture is then `is_joined`, and is a pinch as
// soon as something else stops it.
type Gesture =
  | undecided(pixel: Vec2, is_joined: Bool)
  | using_tool(is_joined: Bool)
  | dragging
  | pinching

var gesture = Gesture.dragging
var tracker = gestures.Pointers()

// The two fingers of a pinch come down within this time of each other.
const pinch_gap = 150ms

table has_several_fingers(now: Gesture) -> Bool {
  :undecided(_, true) or :using_tool(true) or :pinching => true
  else => false
}

// The browser only calls a finger primary if it comes down when all the others have lifted.
fn joins_other_fingers(event: PointerEvent) -> Bool {
  event.touch
    and browser.event_of(event.handle)?.as<browser.PointerEvent>() is some(finger)
    and not finger.is_primary
}

// A pointer that's alone on the lake stirs or seeds. Any other, or another button, moves the view.
fn takes_tool(event: PointerEvent) -> Bool {
  controls.tool != :watch and event.button == 0 and @tracker.count() <= 1
}

fn pixel_of(event: PointerEvent) -> Vec2 { vec2(F32(event.x), F32(event.y)) }

pub fn press(event: PointerEvent) {
  @tracker.press(event)
  stop_touching()
  is_joined = joins_other_fingers(event)
  if takes_tool(event) {
    @gesture = :undecided(pixel_of(event), is_joined)
    if event.touch { wait_for_second_finger() } else { decide_on_tool() }
  } else if event.touch {
    @gesture = if is_joined { :pinching } else { :dragging }
  }
}

// This hears every press on the page, since one finger of a pinch may come down on a panel.
pub fn press_anywhere(event: PointerEvent) {
  if not joins_other_fingers(event) { return }
  @gesture = match @gesture {
    :undecided(pixel, _) => :undecided(pixel, true)
    :using_tool(_) => :using_tool(true)
    :dragging | :pinching => :pinching
  }
}

action wait_for_second_finger() {
  restart if running

  await sleep(pinch_gap)
  decide_on_tool()
}

// A finger that has waited long enough, or that moves or lifts first, meant to use its tool.
fn decide_on_tool() {
  :undecided(pixel, is_joined) = copy @gesture else return
  controls.start_touching(pixel)
  @gesture = :using_tool(is_joined)
}

pub fn move(event: PointerEvent) {
  motion = @tracker.move(event) else return
  decide_on_tool()
  match @gesture {
    :using_tool(_) => controls.send(:slide(pixel_of(event)))
    :pinching if event.touch => controls.pinch_view(motion)
    else => controls.drag_view(motion)
  }
}

pub fn lift(event: PointerEvent) {
  is_tap = @tracker.lift(event) and not (event.touch and has_several_fingers(@gesture))
  if is_tap and controls.tool == :watch { controls.send(:watch(pixel_of(event))) }
  decide_on_tool()
  stop_touching()
}

pub fn cancel(event: PointerEvent) {
  @tracker.cancel(event)
  stop_touching()
}

// Takes the tool out of the water, whether a pointer or a key has it.
pub fn stop_touching() {
  if @gesture is :using_tool(_) { controls.send(:release) }
  controls.release_key()
  @gesture = if has_several_fingers(@gesture) { :pinching } else { :dragging }
}
