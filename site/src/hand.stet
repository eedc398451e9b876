// The viewer's hand. A pointer can do several things between one step of the lake and the next, so
// they wait their turn, and the lake takes one at each step. Even the quickest tap then counts, and
// the hand is out of the water for a step between one press and the next.
import shading { Vec2 }

pub type Tool = stir | seed | watch

// `steps` is how many the lake has taken since this press began.
pub data Touch { tool: Tool, pixel: Vec2, steps: Int = 0 }

type Act = press(Touch) | slide(Vec2) | release

pub type Hand { touch: Touch? = none, waiting: List<Act> = [] }

pub fn Hand.new() -> Hand { Hand {} }

pub fn Hand.press(edit self, tool: Tool, pixel: Vec2) {
  @waiting.push(:press(Touch { tool, pixel }))
}

// Only the latest of several slides is kept, so the lake doesn't fall behind a fast mouse.
pub fn Hand.slide(edit self, pixel: Vec2) {
  if @waiting.last() is some(:slide(_)) { _ = @waiting.pop() }
  @waiting.push(:slide(pixel))
}

pub fn Hand.release(edit self) { @waiting.push(:release) }

// Returns what the hand is doing in the lake's next step.
pub fn Hand.step(edit self) -> Touch? {
  if edit @touch is some(touch) { touch.steps += 1 }
  if @waiting.is_empty() { return @touch }

  match @waiting.remove(0) {
    :press(touch) => @touch = touch
    :slide(pixel) => if edit @touch is some(touch) { touch.pixel = pixel }
    :release => @touch = none
  }

  @touch
}
