// What the viewer has chosen, and the inputs that the world hasn't had yet. The pointers, the
// keyboard and the toolbar, which are in controls/, all work through this.
import shading { Vec2, vec2 }
import extra/gestures
import ./controls/hint
import ./hand { Tool }
import ./prey { Refusal }
import ./world { Input }

pub var tool = Tool.stir
pub var is_paused = Window.matches_media("(prefers-reduced-motion: reduce)")
pub var shows_guide = false

// The key that's holding the tool in the water. It's kept here since a pointer can take over.
pub var tool_key: Text? = none

var inputs: List<Input> = []

pub fn send(input: Input) { @inputs.push(input) }

pub fn take_inputs() -> List<Input> { replace(edit @inputs, []) }

pub fn pick_up(choice: Tool) {
  if choice != @tool { hint.clear_refusal() }
  @tool = choice
}

pub fn pause_or_play() { @is_paused = not @is_paused }

pub fn open_guide() { @shows_guide = true }

pub fn close_guide() { @shows_guide = false }

// A press keeps the tool that it began with, so it may still be sowing after another is picked up.
pub fn show_refusal(reason: Refusal) {
  if @tool == :seed { hint.show_refusal(reason) }
}

// Nothing would come of touching a paused lake, so a touch sets it going.
pub fn start_touching(pixel: Vec2, by_key: Text? = none) {
  send(:touch(@tool, pixel))
  (@tool_key, @is_paused) = (by_key, false)
}

pub fn release_key() {
  if @tool_key.take() is not none { send(:release) }
}

fn end_of(motion: gestures.Motion) -> Vec2 { vec2(F32(motion.x), F32(motion.y)) }

fn start_of(motion: gestures.Motion) -> Vec2 {
  end_of(motion) - vec2(F32(motion.dx), F32(motion.dy))
}

pub fn drag_view(motion: gestures.Motion) { send(:drag(start_of(motion), end_of(motion))) }

pub fn pinch_view(motion: gestures.Motion) {
  send(:pinch(start_of(motion), end_of(motion), F32(motion.scale)))
}

pub fn zoom_by(scale: F64) { send(:zoom(F32(scale))) }

pub fn stop_watching() { send(:stop_watching) }
