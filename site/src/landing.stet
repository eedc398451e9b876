// Where a party of newcomers comes down. Like any bird, they can only go by the prey that has been
// lifted to the surface.
import shading { Vec2 }
import ./dice { Dice }
import ./nearby { Nearby }
import ./shore

// A party looks over this many places. That's enough to find good water, and few enough that the
// second best draws parties too.
const places_per_party = 32

// The feeding at a place is the prey that's at the surface within this distance, which is as far as
// a party spreads when it lands.
const feeding_radius: F32 = 5

// Newcomers that are this close count as being on one patch. It reaches from edge to edge, or
// parties would go on landing round the fringe of a patch that's full.
const patch_width: F32 = 50

// `goals` are where this dawn's newcomers have made for so far, and `to_come` is how many are left.
pub data Dawn { goals: [Vec2], to_come: Int }

data Prospect { at: Vec2, feeding: Int, has_room: Bool }

pub fn choose(specks: Nearby, dawn: Dawn, edit dice: Dice) -> Vec2 {
  claim shore.is_wet(result)

  var prospects = List<Prospect>()
  for _ in 0..places_per_party {
    prospects.push(survey(shore.somewhere_wet(edit dice), specks, dawn))
  }

  best_of(prospects).at
}

// A patch has room until two fifths of the dawn have made for it.
fn survey(at: Vec2, specks: Nearby, dawn: Dawn) -> Prospect {
  var feeding = 0
  specks.each(at, feeding_radius, (_, _) => { feeding += 1 })
  bound_here = dawn.goals.count(goal => (goal - at).length() < patch_width)
  Prospect { at, feeding, has_room: bound_here * 5 < (dawn.goals.size + dawn.to_come) * 2 }
}

// Of several that are as good, this takes the first, so then it's chance that picks.
fn best_of(prospects: [Prospect]) -> Prospect {
  claim any prospect in prospects { identical(prospect, result) }

  // A party never passes over a place that has room for one that's full, or has less to eat.
  claim every other in prospects {
    if other.has_room { result.has_room and result.feeding >= other.feeding }
  }

  prospects.max_by(it => (it.has_room, it.feeding)) else panic("the party looked nowhere")
}
