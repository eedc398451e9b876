fn after(second: Second, steps: Int) -> DayClock {
  var clock = DayClock(second)
  for _ in 0..steps { clock.tick() }
  clock
}

test "dusk runs from 100 until 130, and night from then until 220" {
  expect after(99, 29).phase() == :day and after(99, 30).phase() == :dusk
  expect after(129, 29).phase() == :dusk and after(129, 30).phase() == :night
  expect after(219, 29).phase() == :night and after(219, 30).phase() == :day
}

test "the clock goes round in 240 seconds" {
  expect after(239, 45).seconds() == 0.5 and after(9, 240 * 30) == DayClock(9)
}

test "the time that's left is rounded up" {
  expect after(9, 0).seconds_until(dusk) == 91 and after(9, 29).seconds_until(dusk) == 91
  expect after(99, 29).seconds_until(dusk) == 1 and after(220, 0).seconds_until(dusk) == 120
}
