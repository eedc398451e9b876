// The line above the tools. It says how to use the chosen one, or why seeding is being refused.
import ../hand { Tool }
import ../prey { Refusal }
import ../world { reason_seconds }

var refusal: Refusal? = none

pub action show_refusal(reason: Refusal) {
  restart if running

  @refusal = reason
  await sleep(1s * reason_seconds)
  @refusal = none
}

pub fn clear_refusal() { @refusal = none }

table hint_for(choice: Tool) -> Str {
  :stir  => "Drag to stir up what's below, or hold still to wind a whirlpool."
  :seed  => "Press to sow prey in the deep. The birds won't know until something lifts it."
  :watch => "Tap a bird to follow it. Drag to look around, and scroll or pinch to zoom."
}

table words_for(reason: Refusal) -> Str {
  :patch_full    => "This patch is full. Try other water."
  :none_to_spare => "There's no prey to spare. Wait for the birds to eat."
}

pub view Hint(tool: Tool, is_watching: Bool) {
  <p class="hint" hidden={is_watching and tool == :watch}>
    if @refusal is none { {hint_for(tool)} }
    // This is there even while it's empty, or a screen reader might miss its first words.
    <span role="status">
      if @refusal is some(reason) { {words_for(reason)} }
    </span>
  </p>
}
