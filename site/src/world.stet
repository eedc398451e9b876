// The lake as the viewer has it: running in real time, and seen through a camera.
import shading { Vec2 }
import ./bird { Bird }
import ./camera { Camera }
import ./clearing { Panel }
import ./day { Second, day_seconds, step_seconds, steps_per_second }
import ./hand { Hand, Tool }
import ./lake { Census, Lake, Passage }
import ./prey { Refusal, Tally }
import ./shore

// The lake has been running this long when the viewer arrives, so the birds are already at work.
const head_start_seconds = 9

// What the day's clock says then, unless the address asks for another time.
pub const usual_opening: Second = 9

// A slow computer shows a slow lake, and a hidden tab doesn't have to make up for lost time.
const most_steps_per_frame: F32 = 3

// A press sows a handful of prey at once, and then a pinch more at each step while it's held.
const handful = 6000
const pinch = 300

pub const splash_seconds: F32 = 1.6
const steps_per_splash = 9

// The reason that seeding is refused stays up this long after it last applied.
pub const reason_seconds = 3

const tap_reach: F32 = 6

// Places are in the window's pixels. The wheel and the zoom keys count as a `pinch`.
pub type Input =
  | touch(Tool, Vec2)
  | slide(Vec2)
  | release
  | drag(from: Vec2, to: Vec2)
  | pinch(from: Vec2, to: Vec2, scale: F32)
  | zoom(F32)
  | watch(Vec2)
  | stop_watching

pub data Splash { at: Vec2, age: F32 = 0 }

// The paddle's path in one step.
pub data Stroke { from: Vec2, to: Vec2 }

// Once a newcomer has taken its `slot` in the flock, `bird` stays as it was last seen.
data Watched { slot: Int, bird: Bird }

// `strokes` and `refusal` are those of the last `advance`. `lag` is the time that has passed since
// the lake's last step, and `watched` is the bird that has the card. `short_until` is the step of
// this press until which a refusal is put down to a lack of prey.
pub type World {
  pub readonly lake: Lake,
  pub camera: Camera,
  pub readonly splashes: List<Splash> = [],
  pub readonly strokes: List<Stroke> = [],
  pub readonly refusal: Refusal? = none,
  pub readonly lag: F32 = 0,
  hand: Hand = Hand(),
  short_until: Int = 0,
  watched: Watched? = none,
}

pub fn World.new(seed: u32, opens_at: Second = usual_opening) -> World {
  // A step never changes how many slots the flock has.
  claim result.lake.flock.birds.size == 2400

  var lake = Lake(seed, starts_at: (opens_at - head_start_seconds).floor_mod(day_seconds))
  for _ in 0..head_start_seconds * steps_per_second { lake.step() }
  World { lake, camera: Camera() }
}

pub fn World.apply(edit self, input: Input) {
  // Zooming never lets go of the bird, and nor does stirring or seeding.
  claim if input is not (:drag(_, _) | :watch(_) | :stop_watching) {
    identical(@watched, old @watched)
  }

  match input {
    :touch(tool, pixel) => @hand.press(tool, pixel)
    :slide(pixel) => @hand.slide(pixel)
    :release => @hand.release()
    :drag(from, to) => {
      // A bird that has gone no longer holds the view, so there's no need to let go of it.
      if from != to and @watched_place() is not none { @watched = none }
      @camera.drag(from, to, 1)
    }
    :pinch(from, to, scale) => @camera.drag(from, to, scale)
    :watch(pixel) => @watch(@camera.place_under(pixel))
    :stop_watching => @watched = none
    :zoom(scale) => @camera.zoom_by(scale)
  }
}

// A tap that's near no bird lets go of the one being watched.
fn World.watch(edit self, at: Vec2) {
  birds = @lake.flock.birds
  @watched = none
  slot = birds.find_min_by(bird => (bird.is_off_the_map(), (bird.at - at).length())) else return
  bird = birds[slot]
  if bird.is_off_the_map() or (bird.at - at).length() > tap_reach { return }
  @watched = Watched { slot, bird }
  @camera.close_in()
}

pub fn World.watched_bird(self) -> Bird? { @watched?.bird }

// Where the bird being watched is at this instant, unless it has gone south.
pub fn World.watched_place(self) -> Vec2? {
  bird = try @watched_bird()
  if bird.is_here() { bird.at + bird.velocity * @lag } else { none }
}

// Moves the view on by one frame. Once a leaver is past the south shore, it may fly out of sight.
pub fn World.glide(edit self, seconds: F32, panels: [Panel]) {
  place = @watched_place()
  is_away =
    @watched_bird() is some(bird) and bird.mind.has_left() and shore.is_south_of_lake(bird.at)
  @camera.glide(seconds, target: place)
  @camera.keep_in_sight(seconds, if is_away { none } else { place }, panels)
}

// Lets some time pass, and returns whether the lake took a step.
pub fn World.advance(edit self, seconds: F32) -> Bool {
  // However long it runs, the card stays with the same bird.
  claim @watched?.bird.band == old @watched?.bird.band

  @strokes.clear()
  @refusal = none
  @lag = min(@lag + seconds, step_seconds * (most_steps_per_frame + 0.5))
  is_due = @lag >= step_seconds
  while @lag >= step_seconds {
    @step()
    @keep_watching()
    @lag -= step_seconds
  }

  is_due
}

fn World.keep_watching(edit self) {
  if edit @watched is some(watched) {
    now = @lake.flock.birds[watched.slot]
    if now.band == watched.bird.band { watched.bird = now }
  }
}

fn World.step(edit self) {
  for edit splash in @splashes { splash.age += step_seconds }
  @splashes.retain(splash => splash.age < splash_seconds)

  touch = @hand.step() else return @lake.step()
  at = @camera.place_under(touch.pixel)
  if touch.tool == :seed { @seed(at, touch.steps) }
  if touch.tool == :stir { @strokes.push(Stroke { from: @lake.blade else at, to: at }) }
  @lake.step(blade: if touch.tool == :stir { at } else { none })
}

// `steps` is how many the lake has taken since this press began.
fn World.seed(edit self, at: Vec2, steps: Int) {
  if steps == 0 { @short_until = 0 }
  refusal = @lake.seed(at, if steps == 0 { handful } else { pinch })
  if not shore.is_wet(at) { return }

  // Both limits can bite by turns, so in one press a lack of prey outlasts a full patch.
  if refusal == :none_to_spare { @short_until = steps + reason_seconds * steps_per_second }
  if refusal is some(reason) {
    @refusal = if steps < @short_until { :none_to_spare } else { reason }
  } else if steps % steps_per_splash == 0 {
    @splashes.push(Splash { at })
  }
}

// What the page shows beside the picture.
pub data Report {
  tally: Tally,
  census: Census,
  passage: Passage,
  watched: Bird?,
  can_zoom_in: Bool,
  can_zoom_out: Bool,
}

pub fn World.report(self) -> Report {
  Report {
    tally: @lake.prey.tally(),
    census: @lake.census(),
    passage: @lake.passage(),
    watched: @watched_bird(),
    can_zoom_in: @camera.can_zoom_in(),
    can_zoom_out: @camera.can_zoom_out(),
  }
}
