import ./units { microwatts_per_watt }

test "the phase advances by the speed, and wraps at a full turn" {
  expect Rotor {}.turned_at(50 * hertz).phase == 180 * degree
  expect Rotor { phase: 200 * degree }.turned_at(60 * hertz).phase == 56 * degree
}

test "a shortfall of 10% costs 2.5 Hz a second, if the rotor stores a second of full power" {
  var rotor = Rotor { speed: 50 * hertz }
  for _ in 0..ticks_per_second {
    rotor = rotor.pushed(-10_000 * microwatts_per_watt, 100_000_000, 50 * hertz)
  }

  expect rotor.speed == 47_500_000
}

test "a rotor that has stopped doesn't turn backward" {
  expect Rotor {}.pushed(-10_000 * microwatts_per_watt, 100_000_000, 50 * hertz) == Rotor {}
}
