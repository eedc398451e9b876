import shading { direction, vec2 }
import ./daylight { Daylight }

const close_up: Shot = Shot { pixel: 0.03, time: 9, lag: 0, light: Daylight.at(9) }

const picker: Figure = Figure {
  at: vec2(100, 80),
  velocity: Vec2.zero(),
  heading: 0,
  turning: 0,
  whirl: 0,
  height: 0,
  gulp: 0,
  plumpness: 0,
  quirk: 0,
}

// How far out the first strong crest is in this direction, beyond `from`.
fn crest_toward(figure: Figure, angle: F32, from: F32 = 0.5) -> F32? {
  List
    .filled_by(200, k => from + F32(k) * 0.01)
    .first_where(
      distance => color_at(figure, figure.at + direction(angle) * distance, close_up).a > 0.1
    )
}

test "a picker's ripples are rings" {
  first = crest_toward(picker, 0) else panic("it has no ripples")
  for angle in [F32(1), 2, 3, 4, 5] { expect crest_toward(picker, angle) == first }
}

test "a spinner's ripple is a spiral, which trails behind it whichever way it turns" {
  whirl = each(F32(1), -1)
  spinner = Figure { ..picker, whirl }
  ahead = crest_toward(spinner, 0) else panic("it has no ripples")
  behind = crest_toward(spinner, -2 * whirl) else panic("it has none behind it")
  expect 0.15 < behind - ahead < 0.3
}

test "a bird in the air makes no ripples" {
  expect crest_toward(Figure { ..picker, height: 0.3 }, 0, from: 0.05) is none
}
