import ../dice { Dice }
import ./daylight { Daylight }

const close_up: Shot = Shot { pixel: 0.01, time: 9, lag: 0, light: Daylight.at(9) }

fn bird_with(fat: Size, at: Vec2 = vec2(100, 80)) -> Bird {
  var dice = Dice(1)
  Bird.new(1, at, fat, edit dice)
}

// How much of a line across its middle a bird covers, out of 200.
fn breadth(fat: Size) -> Int {
  figure = figures_of([bird_with(fat)])[0]
  List
    .filled_by(200, k => figure.color_at(vec2(0.5, F32(k) / 200), close_up))
    .count(color => color is some(it) and it.a > 0.5)
}

test "a bird looks plumper as it fattens, until it's ready" {
  expect breadth(0) + 20 < breadth(200) and breadth(200) + 20 < breadth(400)
  expect breadth(400) + 20 < breadth(600) and breadth(600) == breadth(5000) < 180
}

test "a bird is drawn until it's well past the map's edge" {
  birds = [F32(-5), -1, 80, 161, 165].map(y => bird_with(600, at: vec2(100, y)))
  expect figures_of(birds).map(figure => figure.at.y) == [-1, 80, 161]
}
