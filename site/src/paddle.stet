// The viewer's paddle. A stroke sheds eddies in pairs, one on each side, and a paddle that's held
// still winds up one large whirlpool.
import shading { Vec2, exp, smoothstep }
import ./swirl { Swirl }

const most_eddies = 48
const eddy_seconds: F32 = 9

// A pair is shed each time that the paddle has gone this far.
const stride: F32 = 4

// A still paddle adds to its whirlpool this often.
const dwell_seconds: F32 = 0.4

data Eddy { at: Vec2, reach: F32, spin: F32, upwelling: F32, age: F32 = 0 }

// `last` is where the paddle last shed an eddy, and is none while it's out of the water. `turn` is
// 1.0 or -1.0, and changes at each dip so that neighboring whirlpools mesh.
pub type Paddle { eddies: List<Eddy> = [], last: Vec2? = none, waited: F32 = 0, turn: F32 = -1 }

pub fn Paddle.new() -> Paddle { Paddle {} }

pub fn Paddle.swirls(self) -> List<Swirl> {
  @eddies.map(eddy => {
    strength = smoothstep(0, 0.25, eddy.age) * exp(eddy.age * -0.3)
      * smoothstep(eddy_seconds, eddy_seconds / 2, eddy.age)
    Swirl {
      at: eddy.at,
      reach: eddy.reach + eddy.age * 0.4,
      spin: eddy.spin * strength,
      upwelling: eddy.upwelling * strength,
    }
  })
}

// `blade` is where the paddle is, if it's in the water.
pub fn Paddle.step(edit self, blade: Vec2?, seconds: F32) {
  @waited += seconds
  if blade is some(at) { @stir(at) } else { @last = none }

  // The eddies carry one another along, so a stroke goes on after the paddle has left it.
  swirls = @swirls()
  for edit eddy in @eddies {
    var current = Vec2.zero()
    for swirl in swirls {
      current += Swirl { ..swirl, upwelling: 0 }.velocity_at(eddy.at)
    }

    eddy.at += current * (seconds * 0.7)
    eddy.age += seconds
  }

  @eddies.retain(eddy => eddy.age < eddy_seconds)
  @eddies.remove_range(0, max(@eddies.size - most_eddies, 0))
}

fn Paddle.stir(edit self, at: Vec2) {
  from = @last else {
    @turn = -@turn
    return @wind_up(at)
  }

  if (at - from).length() >= stride {
    @shed_pairs(from, at)
  } else if @waited >= dwell_seconds {
    @wind_up(at)
  }
}

fn Paddle.wind_up(edit self, at: Vec2) {
  @eddies.push(Eddy { at, reach: 12, spin: @turn * 0.6, upwelling: 0.09 })
  (@last, @waited) = (at, 0)
}

// A faster stroke makes stronger eddies. Between the two of a pair, the water follows the paddle.
fn Paddle.shed_pairs(edit self, from: Vec2, to: Vec2) {
  distance = (to - from).length()
  spin = min(0.8 + distance / @waited * 0.015, 1.7)
  side = (to - from).perpendicular() * (3.2 / distance)
  pairs = (distance / stride).to_int_clamped(1, 8)
  for pair in 1..=pairs {
    at = from.mix(to, F32(pair) / F32(pairs))
    @eddies.push(Eddy { at: at + side, reach: 8, spin, upwelling: 0.22 })
    @eddies.push(Eddy { at: at - side, reach: 8, spin: -spin, upwelling: 0.22 })
  }

  (@last, @waited) = (to, 0)
}
