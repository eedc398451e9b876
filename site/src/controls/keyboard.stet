// What each key does.
import shading { vec2 }
import extra/gestures
import widgets/shortcuts { Command }
import ../controls
import ../hand { Tool }
import ./pointers

var listener = shortcuts.Listener()

pub type Order = pick_up(Tool) | use_tool | pause | explain

pub const commands: List<Command<Order>> = [
  Command { id: :pick_up(:stir), label: "Stir", keys: "1" },
  Command { id: :pick_up(:seed), label: "Seed", keys: "2" },
  Command { id: :pick_up(:watch), label: "Watch", keys: "3" },
  Command { id: :use_tool, label: "Use the tool in the middle of the window", keys: "t" },
  Command { id: :pause, label: "Pause or play", keys: "p" },
  Command { id: :explain, label: "Show this guide", keys: "?" },
]

// The arrows, +, - and 0 move the view. No button has a use for them, so they count as the lake's
// own wherever the focus is.
fn motion_for(event: KeyEvent) -> gestures.Motion? {
  (width, height) = Window.size()
  gestures.key(KeyEvent { ..event, target_is_self: true }, F64(width), F64(height))
}

pub fn press(event: KeyEvent) {
  if motion_for(event) is some(motion) {
    return if motion.scale == 1.0 {
      controls.drag_view(motion)
    } else {
      controls.pinch_view(motion)
    }
  }

  if event.repeat { return }
  order = @listener.press(event, commands) else return
  match order {
    :pick_up(choice) => controls.pick_up(choice)
    :use_tool => use_tool(event.code)
    :pause => controls.pause_or_play()
    :explain => controls.open_guide()
  }
}

// The tool stays in the middle while its key is held, and the arrows move the lake beneath it.
fn use_tool(code: Str) {
  (width, height) = Window.size()
  middle = vec2(F32(width), F32(height)) / 2
  pointers.stop_touching()
  if controls.tool == :watch {
    controls.send(:watch(middle))
  } else {
    controls.start_touching(middle, by_key: code)
  }
}

pub fn lift(event: KeyEvent) {
  if controls.tool_key == event.code { controls.release_key() }
}

// A key that's let go in another window is never reported.
task lift_on_blur {
  run while controls.tool_key is not none

  await Window.wait_for(["blur"])
  controls.release_key()
}
