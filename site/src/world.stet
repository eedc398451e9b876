// The lake as the viewer has it: running in real time, and seen through a camera.
import ./camera { Camera }
import ./flock { step_seconds, steps_per_second }
import ./lake { Lake }

// The lake has been running this long when the viewer arrives, so the birds are already at work.
const head_start_seconds = 9

// A slow computer shows a slow lake, and a hidden tab doesn't have to make up for lost time.
const most_steps_per_frame: F32 = 3

// `lag` is the time that has passed since the lake's last step.
pub type World { pub readonly lake: Lake, pub camera: Camera, pub readonly lag: F32 = 0 }

pub fn World.new(seed: u32) -> World {
  var lake = Lake(seed)
  for _ in 0..head_start_seconds * steps_per_second { lake.step() }
  World { lake, camera: Camera() }
}

// Lets some time pass, and returns whether the lake took a step.
pub fn World.advance(edit self, seconds: F32) -> Bool {
  @lag = min(@lag + seconds, step_seconds * (most_steps_per_frame + 0.5))
  is_due = @lag >= step_seconds
  while @lag >= step_seconds {
    @lake.step()
    @lag -= step_seconds
  }

  is_due
}
