// The proof that no bird can see deep food before something lifts it. It compares two lakes that
// may differ in any way below the surface. The page runs none of this.
part of lake

// This leaves out only the deep, the counts that would give it away, the blooms that stock it, and
// the dice that decide what's found there. A flock holds all that its birds know and have chosen.
spec fn look_alike(one: Lake, other: Lake) -> Bool {
  identical(one.flock, other.flock)
    and identical(one.prey.surface, other.prey.surface)
    and identical(one.wind, other.wind)
    and identical(one.paddle, other.paddle)
    and identical(one.time, other.time)
}

// The birds of a new lake begin just as they would if any other blooms had stocked it.
pub fn birds_arrive_blind(
  other: Blooms,
  seed: u32,
  birds: Size,
  starts_at: Second,
) -> (Lake, Lake) {
  claim look_alike(result.0, result.1)

  (Lake.new(seed, birds, starts_at), Lake.stocked_by(other, seed, birds, starts_at))
}

// What the viewer does in one step. The two lakes are stirred alike, but each is seeded in its own
// way.
pub data Touches { blade: Vec2?, in_one: Handful, in_other: Handful }
pub data Handful { center: Vec2, count: Size }

// For as long as the same prey comes up in both lakes, their birds do exactly the same. This runs
// them for any number of steps, and returns whether the same did come up.
pub fn birds_stay_blind(edit one: Lake, edit other: Lake, run: [Touches]) -> ProofOnly<Bool> {
  claim if look_alike(old one, old other) and result { look_alike(one, other) }

  spec var is_same_lifted = true
  for touches in run {
    // Each step hands the rule on to the next.
    invariant if look_alike(old one, old other) and is_same_lifted { look_alike(one, other) }

    one.seed(touches.in_one.center, touches.in_one.count)
    other.seed(touches.in_other.center, touches.in_other.count)
    is_same_now = step_both(edit one, edit other, touches.blade)
    spec is_same_lifted = is_same_lifted and is_same_now
  }

  proof_only(is_same_lifted)
}

// Returns whether the same prey came up in both.
fn step_both(edit one: Lake, edit other: Lake, blade: Vec2?) -> ProofOnly<Bool> {
  claim result
    == identical(risen(old one, blade).prey.surface, risen(old other, blade).prey.surface)
  claim if look_alike(old one, old other) and result { look_alike(one, other) }

  // Copies take the step in halves, to see what's at the surface in between.
  var one_copy = copy one, other_copy = copy other
  rise_both(edit one_copy, edit other_copy, blade)
  spec is_same_lifted = identical(one_copy.prey.surface, other_copy.prey.surface)
  feed_both(edit one_copy, edit other_copy)

  one.step(blade)
  other.step(blade)
  proof_only(is_same_lifted)
}

// Lifting gives nothing away but the prey that's lifted.
fn rise_both(edit one: Lake, edit other: Lake, blade: Vec2?) {
  claim identical(one, risen(old one, blade)) and identical(other, risen(old other, blade))
  claim if look_alike(old one, old other) and identical(one.prey.surface, other.prey.surface) {
    look_alike(one, other)
  }

  _ = one.rise(blade)
  _ = other.rise(blade)
}

// Nothing that the birds do depends on the deep, and nor does the drifting or sinking of a speck.
fn feed_both(edit one: Lake, edit other: Lake) {
  claim identical(one, fed(old one)) and identical(other, fed(old other))
  claim if look_alike(old one, old other) { look_alike(one, other) }

  one.feed(one.swirls())
  other.feed(other.swirls())
}

// A claim can't change a lake, so these take each half of a step in a copy.
fn risen(lake: Lake, blade: Vec2?) -> Lake {
  var ahead = copy lake
  _ = ahead.rise(blade)
  ahead
}

fn fed(lake: Lake) -> Lake {
  var ahead = copy lake
  ahead.feed(ahead.swirls())
  ahead
}
