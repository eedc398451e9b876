// What one bird decides, once a second. It has only its own memory and its Senses to go on, and
// those hold nothing from below the surface.
import ./account { Account }

// A bird's recent catch is what it caught in this many seconds.
pub const memory_seconds = 4

// Each second of spinning takes this much fat. Picking and flying cost nothing.
const cost_per_second = 2

// It takes a bird that long to learn whether a spin pays, so it needs this much fat to start one.
pub const effort = cost_per_second * memory_seconds

// A bird that has stopped spinning gets its breath back before it does anything else.
pub const rest_seconds = 3

// A bird that picks up less than this is going hungry.
const snack = 3

// After this many spins in one place, a hungry bird tries somewhere else.
const spins_per_visit = 2

pub type Turn = clockwise | counterclockwise

// A bird that's `flying` is bound for other water. One that's `leaving` is bound for the south, and
// it's `gone` once it has crossed the map's bottom edge. A newcomer is `arriving` until it lands.
pub type Activity = picking | spinning(Turn) | flying | leaving | gone | arriving

// `boldness` is added to what a bird expects from spinning, and `patience` is how many seconds it
// waits for scraps.
pub data Temper { boldness: i8 = 0, patience: u8 = 8 }

// `caught` is its own catch in the last second, and `best_neighbor` is the best recent catch of the
// birds that it can see spinning. `easier_turn` goes with the water around it. `may_leave` means
// that it's dusk, and the bird is on the water.
pub data Senses {
  caught: u8,
  best_neighbor: u16,
  has_room: Bool,
  easier_turn: Turn,
  may_leave: Bool = false,
}

// `seconds` counts from the start of the activity, and `catches` has the latest second first.
// `account` goes up to its last thought.
pub type Mind {
  pub readonly activity: Activity = :picking,
  pub readonly seconds: Size = 0,
  pub readonly catches: [u8; memory_seconds] = [0; memory_seconds],
  pub readonly account: Account,
  spins_here: Size = 0,
  temper: Temper,
}
  // No bird is ever spinning at a loss, once it has spun for long enough to know.
  claim if @activity is :spinning(_) and @seconds >= memory_seconds {
    Int(@catches[0]) + @catches[1] + @catches[2] + @catches[3] >= effort
  }
  claim @account.fat() >= 0
  // No bird ever sets out for the south without the fat for it.
  claim if @activity is :leaving | :gone { @account.fat() >= 600 }
  // This is why a spin can't overdraw. A bird starts with enough for four seconds. After that it
  // only goes on if it's as fat as it was four thoughts ago, when it could pay for another second.
  claim if @activity is :spinning(_) {
    @account.fat() >= effort - cost_per_second * @seconds
      and could_pay(@account.fat(), @catches, @seconds)
  }

// Whether it had enough for another second at each of the last four thoughts of this spin.
spec fn could_pay(fat: Int, catches: [u8; memory_seconds], seconds: Int) -> Bool {
  fat >= 2
    and (seconds < 1 or fat - catches[0] + 2 >= 2)
    and (seconds < 2 or fat - catches[0] - catches[1] + 4 >= 2)
    and (seconds < 3 or fat - catches[0] - catches[1] - catches[2] + 6 >= 2)
}

pub fn Mind.new(temper: Temper, fat: Size) -> Mind {
  claim result.activity == :picking and result.seconds == 0
  claim result.account == Account { came_with: fat }

  Mind { temper, account: Account { came_with: fat } }
}

pub fn Mind.arriving(temper: Temper, fat: Size) -> Mind {
  Mind { activity: :arriving, temper, account: Account { came_with: fat } }
}

pub fn Mind.is_spinning(self) -> Bool { @activity is :spinning(_) }

pub fn Mind.is_on_the_wing(self) -> Bool { @activity is not (:picking | :spinning(_)) }

pub fn Mind.has_left(self) -> Bool { @activity is :leaving | :gone }

pub fn Mind.recent_catch(self) -> Int {
  claim result == Int(@catches[0]) + @catches[1] + @catches[2] + @catches[3]

  sum_of(@catches)
}

fn sum_of(catches: [u8; memory_seconds]) -> Int { catches.sum(count => Int(count)) }

// Its account, with what it has caught since its last thought.
pub fn Mind.account_with(self, caught: u8) -> Account {
  if @is_spinning() {
    Account { ..@account, spinning_caught: @account.spinning_caught + caught }
  } else {
    Account { ..@account, picking_caught: @account.picking_caught + caught }
  }
}

pub fn Mind.think(edit self, senses: Senses) {
  spec can_tell = old @seconds + 1 >= memory_seconds

  claim @catches == [senses.caught, old @catches[0], old @catches[1], old @catches[2]]
  claim @seconds == (if @activity == old @activity { old @seconds + 1 } else { 0 })

  // A spinner stops exactly when its catch no longer covers the effort.
  claim if old @is_spinning() {
    @activity
      == (if can_tell and @recent_catch() < effort { Activity.picking } else { old @activity })
  }

  // A bird only starts when it's rested and has room and fat, and then turns the easier way.
  claim if @is_spinning() and not old @is_spinning() {
    old @activity == :picking
      and old @seconds + 1 >= rest_seconds
      and senses.has_room
      and @account.fat() >= 8
      and @activity == :spinning(senses.easier_turn)
  }

  // A ready picker that's rested leaves when it may, whatever else it senses. No other bird does.
  claim (@has_left() and not old @has_left())
    == (old @activity == :picking
      and old @seconds + 1 >= 3
      and senses.may_leave
      and @account.fat() >= 600)
  claim if old @is_on_the_wing() { @activity == old @activity }

  catches = [senses.caught, @catches[0], @catches[1], @catches[2]]
  var settled = @account_with(senses.caught)
  if @is_spinning() { settled.spinning_cost += cost_per_second }
  next = @choose(sum_of(catches), settled, senses)
  if next == @activity {
    @seconds += 1
  } else {
    (@activity, @seconds) = (next, 0)
    if next == :flying { @spins_here = 0 }
    if next is :spinning(_) { @spins_here += 1 }
  }

  (@catches, @account) = (catches, settled)
}

fn Mind.choose(self, recent_catch: Int, settled: Account, senses: Senses) -> Activity {
  seconds = @seconds + 1
  match @activity {
    :spinning(_) if seconds >= memory_seconds and recent_catch < effort => :picking
    :picking if seconds >= rest_seconds => @choose_while_picking(recent_catch, settled, senses)
    else => @activity
  }
}

// A picker spins if the neighbors do better than it does, even after their effort. If nobody has
// anything, the only way to learn what's below is to spin and see.
fn Mind.choose_while_picking(
  self,
  recent_catch: Int,
  settled: Account,
  senses: Senses,
) -> Activity {
  if senses.may_leave and settled.is_ready() { return :leaving }

  is_envious = Int(senses.best_neighbor) - effort + @temper.boldness > recent_catch + snack
  is_fed_up = recent_catch < snack and @seconds + 1 >= @temper.patience
  would_gamble = is_fed_up and @spins_here < spins_per_visit
  can_spin = senses.has_room and settled.fat() >= effort
  if can_spin and (is_envious or would_gamble) { return :spinning(senses.easier_turn) }
  if is_fed_up { :flying } else { :picking }
}

pub fn Mind.land(edit self) {
  spec lands = old @activity is :flying | :arriving
  claim @activity == (if lands { Activity.picking } else { old @activity })
  claim @catches == old @catches and @account == old @account
  claim @seconds == (if lands { 0 } else { old @seconds })

  if @activity is :flying | :arriving { (@activity, @seconds) = (:picking, 0) }
}

pub fn Mind.pass_out_of_sight(edit self) {
  if @activity == :leaving { @activity = :gone }
}

// This is 31 years. The rules below stop there, so that no count can overflow.
const lifetime = 1_000_000_000

spec fn is_within_a_lifetime(mind: Mind) -> Bool {
  books = mind.account
  mind.seconds < lifetime
    and books.spinning_caught + books.picking_caught + books.spinning_cost < lifetime * 1000
}

// However well it has done until now, a bird that catches fewer than eight in four seconds stops.
// These rules spell out their numbers, so that they'd fail if a constant above were changed.
pub proof fn gives_up_on_poor_water(mind: Mind, senses: [Senses; 4]) {
  require mind.is_spinning()
  require Int(senses[0].caught) + senses[1].caught + senses[2].caught + senses[3].caught < 8
  require is_within_a_lifetime(mind)
  claim not keeps_spinning(mind, senses)
}

// A bird that keeps catching two a second never walks away from its supper.
pub proof fn stays_while_it_is_fed(mind: Mind, senses: [Senses; 4]) {
  require mind.is_spinning() and senses.all(second => second.caught >= 2)
  require mind.seconds == 0 or mind.catches.all(count => count >= 2)
  require is_within_a_lifetime(mind)
  claim keeps_spinning(mind, senses)
}

// Whatever it sees, a bird is still picking after its first and second thoughts as a picker.
pub proof fn rests_first(mind: Mind, senses: Senses) {
  require mind.activity == :picking and mind.seconds < 2 and is_within_a_lifetime(mind)
  claim after_thinking(mind, senses).activity == :picking
}

fn after_thinking(start: Mind, senses: Senses) -> Mind {
  var mind = copy start
  mind.think(senses)
  mind
}

fn keeps_spinning(start: Mind, senses: [Senses; 4]) -> Bool {
  var mind = copy start
  for second in senses {
    mind.think(second)
    if not mind.is_spinning() { return false }
  }

  true
}
