// What the viewer has chosen, and the touches that the world hasn't had yet.
import icons { Icon }
import shading { Vec2, vec2 }
import ./world { Input, Tool }

pub var tool = Tool.stir
pub var is_paused = Window.matches_media("(prefers-reduced-motion: reduce)")

var inputs: List<Input> = []
var is_touching = false

pub fn take_inputs() -> List<Input> { replace(edit @inputs, []) }

fn pixel_of(event: PointerEvent) -> Vec2 { vec2(F32(event.x), F32(event.y)) }

// Nothing would come of touching a paused lake, so a touch sets it going.
pub fn press(event: PointerEvent) {
  if event.button != 0 { return }
  (@is_touching, @is_paused) = (true, false)
  @inputs.push(:touch(@tool, pixel_of(event)))
}

pub fn move(event: PointerEvent) {
  if @is_touching { @inputs.push(:touch(@tool, pixel_of(event))) }
}

pub fn release() {
  @is_touching = false
  @inputs.push(:release)
}

table label_of(choice: Tool) -> Str {
  :stir => "Stir"
  :seed => "Seed"
}

table icon_of(choice: Tool) -> icons.Drawing {
  :stir => icons.tornado
  :seed => icons.shrimp
}

table hint_for(choice: Tool) -> Str {
  :stir => "Drag to stir up what's below, or hold still to wind a whirlpool."
  :seed => "Press to sow prey in the deep. The birds won't know until something lifts it."
}

pub view Toolbar() {
  <footer class="toolbar">
    <p class="hint">{hint_for(@tool)}</p>
    <div class="glass buttons">
      for choice in Tool.all {
        <button class="ghost" aria-pressed={@tool == choice} on.click={@tool = choice}>
          <Icon name={icon_of(choice)}/>{label_of(choice)}
        </button>
      }
      <button
        class="ghost icon"
        aria-label={if @is_paused { "Play" } else { "Pause" }}
        on.click={@is_paused = not @is_paused}
      >
        <Icon name={if @is_paused { icons.play } else { icons.pause }}/>
      </button>
    </div>
  </footer>
}
