test "the currents are gentle, and there's none on land" {
  speeds = Wind(0).currents.map(current => current.length())
  expect 0.3 < (speeds.max() else 0) < 2
  expect speeds[0] == 0
}

test "the currents follow the time" {
  var wind = Wind(0)
  expect wind.currents != Wind(100).currents
  for _ in 0..cell_count / cells_per_step { wind.step(100) }
  expect wind.currents == Wind(100).currents
}
