const pink: Rgb = rgb(0.87, 0.2, 0.3)

test "the day opens bright, turns golden, and has a short blue night" {
  (opening, evening, night) = (Daylight.at(9), Daylight.at(110), Daylight.at(158))
  expect opening.on(pink).g > 0.19
  expect evening.on(white).r > evening.on(white).b * 1.4
  expect night.on(pink).b > night.on(pink).r * 2 and night.on(white).g > 0.5
  expect List.filled_by(240, second => Daylight.at(F32(second))).count(it => it.on(pink).r < 0.3)
    < 80
}

test "shadows swing from west to east" {
  expect Daylight.at(9).shadow.x < 0 < Daylight.at(110).shadow.x
}
