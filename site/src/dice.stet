// Random choices that a seed repeats. The lake makes thousands at each step, and this is cheaper in
// a browser than the `random` library, which works in 64 bits.
import math { tau }
import shading { Vec2, direction, mix, random, sqrt }

pub type Dice { rolls: u32 }

pub fn Dice.new(seed: u32) -> Dice { Dice { rolls: seed *% 0x9e3779b1 } }

// A number that's at least 0.0 and less than 1.0.
pub fn Dice.fraction(edit self) -> F32 {
  @rolls = @rolls +% 1
  random(@rolls)
}

pub fn Dice.between(edit self, low: F32, high: F32) -> F32 { mix(low, high, @fraction()) }

pub fn Dice.below(edit self, limit: Int) -> Int {
  require limit > 0

  (@fraction() * F32(limit)).to_int_clamped(0, limit - 1)
}

pub fn Dice.chance(edit self, probability: F32) -> Bool { @fraction() < probability }

// Rounds up or down at random, so that the results average to `amount`.
pub fn Dice.round(edit self, amount: F32) -> Size {
  (amount + @fraction()).to_int_clamped(0, 1_000_000)
}

pub fn Dice.heading(edit self) -> Vec2 { direction(@fraction() * tau) }

pub fn Dice.in_disc(edit self, radius: F32) -> Vec2 { @heading() * (sqrt(@fraction()) * radius) }

// The same, but thinning out toward the edge.
pub fn Dice.in_patch(edit self, radius: F32) -> Vec2 {
  @in_disc(radius * 0.7) + @in_disc(radius * 0.3)
}

pub fn Dice.scatter(edit self, center: Vec2, radius: F32, count: Size) -> List<Vec2> {
  claim result.size == count

  List.filled_by(count, _ => center + @in_patch(radius))
}
