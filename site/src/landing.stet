// Where a party of newcomers comes down. Like any bird, they can only go by the prey that has been
// lifted to the surface.
import shading { Vec2 }
import ./blooms { somewhere_wet }
import ./dice { Dice }
import ./nearby { Nearby }

// A party looks over this many places. That's enough to find good water, and few enough that the
// second best draws parties too.
const places_per_party = 32

// The feeding at a place is the prey that's at the surface within this distance.
const feeding_radius: F32 = 8

data Prospect { at: Vec2, feeding: Int }

pub fn choose(specks: Nearby, edit dice: Dice) -> Vec2 {
  best_of(List.filled_by(places_per_party, _ => survey(somewhere_wet(edit dice), specks))).at
}

fn survey(at: Vec2, specks: Nearby) -> Prospect {
  var feeding = 0
  specks.each(at, feeding_radius, (_, _) => { feeding += 1 })
  Prospect { at, feeding }
}

// Of several that are as good, this takes the first, so then it's chance that picks.
fn best_of(prospects: [Prospect]) -> Prospect {
  prospects.max_by(prospect => prospect.feeding) else panic("the party looked nowhere")
}
