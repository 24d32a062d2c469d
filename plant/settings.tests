expect Settings.typical(50 * hertz).recovery_rate == 750_000
expect Settings.typical(60 * hertz).recovery_rate == 900_000

// The generators' limit is 42.5 Hz, and `delay` is theirs.
fn recovers(recovery_rate: Int, delay: Int, frequency: Int, rise: Int) -> Bool {
  var settings = Settings { ..Settings.typical(50 * hertz), recovery_rate }
  settings.protection.underfrequency.ticks = delay
  settings.is_recovering(frequency - rise, frequency)
}

test recovers {
  // Exactly at the rate counts, even one that isn't a whole number of microhertz in a tick.
  750_000, 200, 47_000_000, 7500                   => true
  750_000, 200, 47_000_000, 7499                   => false
  750_001, 200, 47_000_000, 7500                   => false
  1, 200, 47_000_000, 1                            => true
  1, 200, 47_000_000, 0                            => false
  1, 200, 47_000_000, -10_000                      => false
  0, 200, 47_000_000, 0                            => false
  0, 200, 47_000_000, 10_000                       => false

  // So does reaching the limit exactly, in half the delay, rounded down.
  750_000, 200, 41_500_000, 10_000                 => true
  750_000, 200, 41_499_999, 10_000                 => false
  750_000, 201, 41_499_999, 10_000                 => false
  750_000, 1, 42_500_000, 10_000                   => true
  750_000, 1, 42_499_999, 10_000                   => false

  // The highest rate, the longest delay and the largest changes.
  100_000_000, 8_640_000, 1_000_000, 1_000_000     => true
  100_000_000, 8_640_000, 100_000_000, 100_000_000 => true
  100_000_000, 8_640_000, 0, -100_000_000          => false
}
