// A bird's body, which does whatever its mind has decided.
import math { pi, tau }
import shading { Vec2, abs, clamp, direction, mix, modulo, sign, smoothstep, vec2 }
import ./account { Account }
import ./dice { Dice }
import ./flyway
import ./mind { Mind, Temper, Turn }
import ./shore
import ./swirl { Swirl }

const swimming_speed: F32 = 1.5
const flying_speed: F32 = 13

// A bird turns this many radians a second when it spins alone.
const spinning_speed: F32 = 6

// A bird can fly this many seconds before it settles for any water at all.
const stamina = 12

const newcomer_fat = 50

const migrating_speed: F32 = 9
const migrating_height: F32 = 2.6

// A leaver spends this long finding company, before the south has all of its attention.
const gathering_seconds: F32 = 5

// What a bird last noticed. `twist` is how the water would turn it, with clockwise positive,
// `shove` leads away from those that crowd it, and `lure` leads toward prey that it can see, or
// for a leaver toward the others.
pub data Surroundings {
  current: Vec2 = Vec2.zero(),
  twist: F32 = 0,
  shove: Vec2 = Vec2.zero(),
  lure: Vec2 = Vec2.zero(),
  has_room: Bool = true,
  best_neighbor: Int = 0,
  prey_in_sight: Int = 0,
  crowd: Int = 0,
}

// `band` is the number on its card. Unlike its slot in the flock, no other bird ever has it.
// `whirl` is the strength of its whirlpool, which is 1.0 for a lone bird turning clockwise and -1.0
// for one turning the other way. `height` runs from 0.0 on the water to 1.0 in full flight, and
// higher on the way south. `gulp` fades from 1.0 after each catch. `caught` counts since its last
// thought, and `meals` counts for its whole life.
pub data Bird {
  band: Size,
  mind: Mind,
  at: Vec2,
  heading: F32,
  goal: Vec2,
  velocity: Vec2 = Vec2.zero(),
  turning: F32 = 0,
  whirl: F32 = 0,
  height: F32 = 0,
  gulp: F32 = 0,
  caught: u8 = 0,
  meals: Size = 0,
  around: Surroundings = Surroundings {},
}

pub fn Bird.new(band: Size, at: Vec2, fat: Size, edit dice: Dice) -> Bird {
  Bird {
    band,
    mind: Mind(any_temper(edit dice), fat),
    at,
    heading: dice.fraction() * tau,
    goal: at,
  }
}

// It's already in full flight, due north of its goal and `y` down the map.
pub fn Bird.newcomer(band: Size, y: F32, goal: Vec2, edit dice: Dice) -> Bird {
  Bird {
    band,
    mind: Mind.arriving(any_temper(edit dice), newcomer_fat),
    at: vec2(goal.x, y),
    heading: pi / 2,
    goal,
    velocity: vec2(0, flying_speed),
    height: 1,
  }
}

fn any_temper(edit dice: Dice) -> Temper {
  Temper { boldness: i8(dice.below(9) - 3), patience: u8(3 + dice.below(12)) }
}

// A catch counts at once, though the mind only hears of it at its next thought.
pub fn Bird.account(self) -> Account { @mind.account_with(@caught) }

// A bird is in the air from when it decides to fly until it has come right down again.
pub fn Bird.is_afloat(self) -> Bool {
  claim if @mind.is_on_the_wing() or @height >= 0.3 { not result }
  claim if not @mind.is_on_the_wing() and @height == 0 { result }

  not @mind.is_on_the_wing() and @height < 0.3
}

pub spec fn Bird.keeps_off_the_salt(self) -> Bool { @mind.is_on_the_wing() or shore.is_wet(@at) }

pub fn Bird.is_here(self) -> Bool { @mind.activity is not :gone }

// A newcomer starts a little beyond the top edge, so that it can be seen to fly in.
pub fn Bird.is_off_the_map(self) -> Bool {
  not @is_here() or (@mind.activity is :arriving and @at.y < 0)
}

// A whirlpool takes a moment to build, and lingers after the bird has stopped.
pub fn Bird.swirl(self) -> Swirl? {
  strength = abs(@whirl)
  if strength < 0.05 { return none }
  Swirl { at: @at, reach: 2.7 + strength * 1.2, spin: @whirl * 3.4, upwelling: strength }
}

table sign_of(turn: Turn) -> F32 {
  :clockwise        => 1
  :counterclockwise => -1
}

// The strength that its whirlpool is heading for. Water that's already going its way helps, and
// water that's going against it spoils.
pub fn Bird.vigor(self) -> F32 {
  :spinning(turn) = @mind.activity else return 0
  1 + clamp(@around.twist * sign_of(turn) * 0.26, -0.6, 0.6)
}

pub fn Bird.think(edit self, is_dusk: Bool = false) {
  // The mind is told of each catch once.
  claim @mind.catches[0] == old @caught
  claim identical(self, Bird { ..old self, mind: @mind, caught: 0 })

  // It only starts to spin on the water, where it has noticed room, and goes with the twist there.
  claim if @mind.is_spinning() and not old @mind.is_spinning() {
    old @is_afloat()
      and @around.has_room
      and (@mind.activity == :spinning(:clockwise)) == (@around.twist > 0)
  }

  @mind.think(mind.Senses {
    caught: replace(edit @caught, 0),
    best_neighbor: u16(@around.best_neighbor),
    has_room: @around.has_room and @is_afloat(),
    easier_turn: if @around.twist > 0 { :clockwise } else { :counterclockwise },
    may_leave: is_dusk and @is_afloat(),
  })
}

pub fn Bird.move(edit self, seconds: F32) {
  claim @caught == old @caught and @meals == old @meals and @mind.catches == old @mind.catches
  claim @account() == old @account()
  claim if not old @mind.is_on_the_wing() { identical(@mind, old @mind) }
  claim @mind.has_left() == old @mind.has_left() and @band == old @band
  claim if old @is_here() { @is_here() or @at.y > 160 } else { not @is_here() }
  claim if old @keeps_off_the_salt() { @keeps_off_the_salt() }

  var wanted_whirl: F32 = 0
  match @mind.activity {
    :picking => @swim(seconds)
    :flying | :arriving => @fly(seconds)
    :leaving | :gone => @migrate(seconds)
    :spinning(turn) => {
      wanted_whirl = @vigor() * sign_of(turn)
      @spin(turn, seconds)
    }
  }

  @whirl = mix(@whirl, wanted_whirl, seconds * (if @is_afloat() { 1.7 } else { 8 }))
  @heading = modulo(@heading + @turning * seconds, tau)
  @gulp = max(@gulp - seconds * 5, 0)

  moved = @at + @velocity * seconds
  if @mind.is_on_the_wing() or shore.is_wet(moved) {
    @at = moved
  } else if shore.slide(@at, @velocity, seconds) is some(slid) {
    (@at, @velocity) = (@at + slid * seconds, slid)
  } else {
    @velocity = Vec2.zero()
  }

  if @at.y > shore.map_size.y { @mind.pass_out_of_sight() }
}

fn Bird.swim(edit self, seconds: F32) {
  wish = @around.lure + @around.shove
  @steer(wish, 5)
  eagerness = min(wish.length(), 1) * swimming_speed
  @velocity = @velocity.mix(direction(@heading) * eagerness + @around.current, seconds * 4)
  @height = max(@height - seconds * 2, 0)
}

fn Bird.spin(edit self, turn: Turn, seconds: F32) {
  @turning = mix(@turning, sign_of(turn) * spinning_speed * @vigor(), seconds * 5)
  @velocity = @velocity.mix(@around.current + @around.shove * 0.8, seconds * 3)
  @height = max(@height - seconds * 2, 0)
}

// It slows and comes down as it nears its goal, and only ever lands on water.
fn Bird.fly(edit self, seconds: F32) {
  to_goal = @goal - @at
  openness = smoothstep(0, 12, to_goal.length())
  @steer(to_goal, mix(8, 2.5, openness))
  @velocity =
    @velocity.mix(direction(@heading) * (flying_speed * mix(0.3, 1, openness)), seconds * 4)
  @height = mix(@height, mix(0.3, 1, openness), seconds * 3)
  is_spent = @mind.activity is :flying and @mind.seconds > stamina
  if (to_goal.length() < 2 or is_spent) and shore.is_wet(@at) { @mind.land() }
}

// It climbs toward the other leavers, and then keeps up with them on the way south.
fn Bird.migrate(edit self, seconds: F32) {
  urge = smoothstep(0, gathering_seconds, F32(@mind.seconds))
  @steer(flyway.way_south(@at) * mix(0.35, 1, urge) + @around.lure * 0.6 + @around.shove * 0.6, 2.5)
  ahead = direction(@heading)
  haste = (@around.lure + @around.shove).dot(ahead)
  speed = migrating_speed * mix(0.5, 1, urge) + clamp(haste * 4, -2.5, 2.5)
  @velocity = @velocity.mix(ahead * speed, seconds * 3)
  @height = mix(@height, migrating_height, seconds * 0.5)
}

// Turns toward a direction, at no more than `agility` radians a second.
fn Bird.steer(edit self, toward: Vec2, agility: F32) {
  facing = direction(@heading)
  angle = facing.cross(toward).atan2(facing.dot(toward) + 0.02)
  @turning = clamp(angle * agility, -agility, agility)
}
