// The lake's time: how long a step is, and the day's clock, which the birds and the light go by.

pub const steps_per_second = 30
pub const step_seconds: F32 = 1 / F32(steps_per_second)

// A bird's seconds are counted in steps, so they have to agree with the lake's.
claim step_seconds * F32(steps_per_second) == 1

pub const day_seconds = 240
const day_steps = day_seconds * steps_per_second

pub type Second = Int where 0 <= it < day_seconds
type Step = Int where 0 <= it < day_steps

pub const dusk: Second = 100
pub const nightfall: Second = 130
pub const dawn: Second = 220

pub type Phase = day | dusk | night

// It counts the lake's steps, so it never drifts.
pub type DayClock { pub readonly step: Step }

pub fn DayClock.new(second: Second) -> DayClock {
  claim result.step == second * 30

  DayClock { step: second * steps_per_second }
}

pub fn DayClock.tick(edit self) {
  claim @step == (old @step + 1) % (240 * 30)

  @step = (@step + 1) % day_steps
}

pub fn DayClock.seconds(self) -> F32 { F32(@step) / F32(steps_per_second) }

pub fn DayClock.phase(self) -> Phase {
  // These spell out their numbers, so that they'd fail if a constant were changed.
  claim (result == :dusk) == (100 * 30 <= @step < 130 * 30)
  claim (result == :night) == (130 * 30 <= @step < 220 * 30)

  second = @step / steps_per_second
  if dusk <= second < nightfall { return :dusk }
  if nightfall <= second < dawn { :night } else { :day }
}

// This rounds up.
pub fn DayClock.seconds_until(self, second: Second) -> Int {
  (second - @step / steps_per_second).floor_mod(day_seconds)
}
