// What the viewer has chosen, and the touches that the world hasn't had yet.
import browser
import shading { Vec2, vec2 }
import extra/gestures
import widgets/shortcuts { Command }
import ./controls/hint
import ./hand { Tool }
import ./prey { Refusal }
import ./world { Input }

pub var tool = Tool.stir
pub var is_paused = Window.matches_media("(prefers-reduced-motion: reduce)")
pub var shows_guide = false

var inputs: List<Input> = []
var pointers = gestures.Pointers()
var contact = Contact.clear
var has_second_finger = false
var keys = shortcuts.Listener()

// What is touching the lake. A finger is `landing` while it may still be the first of a pinch.
type Contact = clear | landing(Vec2) | pointer | key(code: Text)

// The two fingers of a pinch land within this time of each other.
const pinch_gap = 150ms

pub type Order = pick_up(Tool) | use_tool | pause | explain

pub const commands: List<Command<Order>> = [
  Command { id: :pick_up(:stir), label: "Stir", keys: "1" },
  Command { id: :pick_up(:seed), label: "Seed", keys: "2" },
  Command { id: :pick_up(:watch), label: "Watch", keys: "3" },
  Command { id: :use_tool, label: "Use the tool in the middle of the window", keys: "t" },
  Command { id: :pause, label: "Pause or play", keys: "p" },
  Command { id: :explain, label: "Show this guide", keys: "?" },
]

pub fn take_inputs() -> List<Input> { replace(edit @inputs, []) }

pub fn pick_up(choice: Tool) {
  if choice != @tool { hint.clear_refusal() }
  @tool = choice
}

pub fn pause_or_play() { @is_paused = not @is_paused }

pub fn open_guide() { @shows_guide = true }

pub fn close_guide() { @shows_guide = false }

// A press keeps the tool that it began with, so it may still be sowing after another is picked up.
pub fn show_refusal(reason: Refusal) {
  if @tool == :seed { hint.show_refusal(reason) }
}

fn pixel_of(event: PointerEvent) -> Vec2 { vec2(F32(event.x), F32(event.y)) }

// This hears every press on the page, since one finger of a pinch may land on a panel. The browser
// only calls a finger primary if it lands when all the others have lifted.
pub fn note_finger(event: PointerEvent) {
  if event.touch and browser.event_of(event.handle)?.as<browser.PointerEvent>() is some(finger) {
    @has_second_finger = not finger.is_primary
  }
}

// A pinch lasts until its last finger lifts.
fn is_in_pinch(event: PointerEvent) -> Bool { event.touch and @has_second_finger }

// One pointer stirs or seeds. A second finger or another button moves the view instead.
pub fn press(event: PointerEvent) {
  @pointers.press(event)
  stop_touching()
  if @tool == :watch or event.button != 0 or @pointers.count() > 1 { return }

  @contact = :landing(pixel_of(event))
  if event.touch { wait_for_second_finger() } else { finish_landing() }
}

action wait_for_second_finger() {
  restart if running

  await sleep(pinch_gap)
  finish_landing()
}

fn finish_landing() {
  if @contact is :landing(pixel) { start_touching(pixel, :pointer) }
}

// Nothing would come of touching a paused lake, so a touch sets it going.
fn start_touching(pixel: Vec2, by: Contact) {
  @inputs.push(:touch(@tool, pixel))
  (@contact, @is_paused) = (by, false)
}

pub fn move(event: PointerEvent) {
  motion = @pointers.move(event) else return
  finish_landing()
  if @contact == :pointer { return @inputs.push(:slide(pixel_of(event))) }
  if is_in_pinch(event) { pinch_view(motion) } else { drag_view(motion) }
}

pub fn lift(event: PointerEvent) {
  is_tap = @pointers.lift(event) and not is_in_pinch(event)
  if is_tap and @tool == :watch { @inputs.push(:watch(pixel_of(event))) }
  finish_landing()
  stop_touching()
}

pub fn cancel(event: PointerEvent) {
  @pointers.cancel(event)
  stop_touching()
}

fn stop_touching() {
  if replace(edit @contact, :clear) is :pointer | :key(_) { @inputs.push(:release) }
}

fn end_of(motion: gestures.Motion) -> Vec2 { vec2(F32(motion.x), F32(motion.y)) }

fn start_of(motion: gestures.Motion) -> Vec2 {
  end_of(motion) - vec2(F32(motion.dx), F32(motion.dy))
}

fn drag_view(motion: gestures.Motion) { @inputs.push(:drag(start_of(motion), end_of(motion))) }

pub fn pinch_view(motion: gestures.Motion) {
  @inputs.push(:pinch(start_of(motion), end_of(motion), F32(motion.scale)))
}

pub fn zoom_by(scale: F64) { @inputs.push(:zoom(F32(scale))) }

pub fn stop_watching() { @inputs.push(:stop_watching) }

// The arrows, +, - and 0 move the view. No button has a use for them, so they count as the lake's
// own wherever the focus is.
fn motion_for(event: KeyEvent) -> gestures.Motion? {
  (width, height) = Window.size()
  gestures.key(KeyEvent { ..event, target_is_self: true }, F64(width), F64(height))
}

pub fn press_key(event: KeyEvent) {
  if motion_for(event) is some(motion) {
    return if motion.scale == 1.0 { drag_view(motion) } else { pinch_view(motion) }
  }

  if event.repeat { return }
  order = @keys.press(event, commands) else return
  match order {
    :pick_up(choice) => pick_up(choice)
    :use_tool => use_tool_by_key(event.code)
    :pause => pause_or_play()
    :explain => open_guide()
  }
}

// The tool stays in the middle while its key is held, and the arrows move the lake beneath it.
fn use_tool_by_key(code: Str) {
  (width, height) = Window.size()
  middle = vec2(F32(width), F32(height)) / 2
  stop_touching()
  if @tool == :watch { @inputs.push(:watch(middle)) } else { start_touching(middle, :key(code)) }
}

pub fn lift_key(event: KeyEvent) {
  if @contact == :key(event.code) { stop_touching() }
}

// A key that's let go in another window is never reported.
task lift_key_on_blur {
  run while @contact is :key(_)

  await Window.wait_for(["blur"])
  stop_touching()
}
