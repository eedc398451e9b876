const pink: Rgb = rgb(0.87, 0.2, 0.3)

test "the day opens bright, turns golden, and has a short blue night" {
  (opening, evening, night) = (Daylight.at(9), Daylight.at(110), Daylight.at(158))
  expect opening.on(pink).g > 0.19
  expect evening.on(white).r > evening.on(white).b * 1.4
  expect night.on(pink).b > night.on(pink).r * 2 and night.on(white).g > 0.5
  expect List.filled_by(240, second => Daylight.at(F32(second))).count(it => it.on(pink).r < 0.3)
    < 80
}

test "the night ends in a lilac dawn, and the next day opens as the first did" {
  dawn = Daylight.at(205)
  expect dawn.on(pink).r > Daylight.at(158).on(pink).r * 5 and dawn.on(white).r > 0.9
  expect dawn.on(pink).b / dawn.on(pink).r > pink.b / pink.r * 1.3
  expect (Daylight.at(249).on(pink).g - Daylight.at(9).on(pink).g).abs() < 0.001
}

test "shadows swing from west to east" {
  expect Daylight.at(9).shadow.x < 0 < Daylight.at(110).shadow.x
}
