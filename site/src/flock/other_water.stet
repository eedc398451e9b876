// Where a hungry bird flies to, once it has given up on the water that it's on.
part of flock

const flock_sight: F32 = 70

// It lands a little way from whatever drew it, or else makes a short hop.
fn Flock.choose_goal(edit self, slot: Int, neighbors: Nearby) -> Vec2 {
  from = @birds[slot].at
  aim = @goal_of_passerby(slot, neighbors)
    else @best_spinner_in_sight(from)
    else from + @dice.heading() * 30
  shore.water_near(aim, 9, edit @dice) else from
}

// A bird tags along with one that's flying past, which gathers the hungry into parties. It never
// follows a leaver.
fn Flock.goal_of_passerby(self, slot: Int, neighbors: Nearby) -> Vec2? {
  claim if result is some(found) {
    any other in @birds {
      other.mind.activity == :flying and identical(other.goal, found)
    }
  }

  from = @birds[slot].at
  var goal: Vec2? = none
  neighbors.each(from, neighbor_sight, (other, _) => {
    passerby = @birds[other]
    is_going_far = passerby.mind.activity is :flying and (passerby.goal - from).length() > 20
    if other != slot and is_going_far { goal = passerby.goal }
  })

  goal
}

// It goes by the prey that glitters round each spinner, and by how many birds are there to share
// it. It only looks at a few of them, so the best patch doesn't draw the whole lake.
fn Flock.best_spinner_in_sight(edit self, from: Vec2) -> Vec2? {
  var best: Vec2? = none, best_share: F32 = 0.8
  for _ in 0..50 {
    other = @birds[@dice.below(@birds.size)]
    is_in_sight = 12 < (other.at - from).length() < flock_sight
    share = F32(other.around.prey_in_sight) / F32(other.around.crowd + 4)
    if is_in_sight and other.mind.is_spinning() and share > best_share {
      (best, best_share) = (other.at, share)
    }
  }

  best
}
