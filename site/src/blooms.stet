// Where new prey hatches. Most of it comes in blooms, which wander across the lake bed and die
// away, so the birds are always a little behind.
import shading { Vec2, direction, vec2 }
import ./dice { Dice }
import ./prey { Prey }
import ./shore

const bloom_count = 11

// This share of the eaten prey hatches again each second.
const hatch_rate: F32 = 0.016

// This share of it hatches anywhere at all, so no water stays empty for good.
const scattered: F32 = 0.4

data Bloom { at: Vec2, heading: F32, radius: F32, seconds_left: F32 }

pub type Blooms { blooms: List<Bloom>, dice: Dice }

// One begins near the middle of the lake, where the viewer will first look.
pub fn Blooms.new(seed: u32) -> Blooms {
  var dice = Dice(seed)
  var blooms = List.filled_by(bloom_count, _ => new_bloom(edit dice))
  blooms[0] = Bloom { ..blooms[0], at: shore.middle + vec2(10, -6), radius: 17 }
  Blooms { blooms, dice }
}

fn new_bloom(edit dice: Dice) -> Bloom {
  Bloom {
    at: shore.somewhere_wet(edit dice),
    heading: dice.between(0, 7),
    radius: dice.between(12, 23),
    seconds_left: dice.between(15, 70),
  }
}

pub fn Blooms.step(edit self, edit prey: Prey, seconds: F32) {
  claim prey.losses() == old prey.losses() and identical(prey.surface, old prey.surface)

  for edit bloom in @blooms {
    bloom.heading += @dice.between(-1, 1) * seconds
    bloom.at += direction(bloom.heading) * (seconds * 0.7)
    bloom.seconds_left -= seconds
    if bloom.seconds_left < 0 or not shore.is_wet(bloom.at) { bloom = new_bloom(edit @dice) }
  }

  @hatch(edit prey, @dice.round(F32(prey.eaten) * hatch_rate * seconds), 1)
}

// Hatches some broods, each of which has `brood_size` prey in one cell.
pub fn Blooms.hatch(edit self, edit prey: Prey, broods: Int, brood_size: Size) {
  claim prey.losses() == old prey.losses() and identical(prey.surface, old prey.surface)

  for _ in 0..broods {
    bloom = @blooms[@dice.below(@blooms.size)]
    at = if @dice.chance(scattered) {
      shore.somewhere_wet(edit @dice)
    } else {
      bloom.at + @dice.in_patch(bloom.radius)
    }

    if shore.is_wet(at) { prey.hatch(shore.bed_under(at), brood_size) }
  }
}
