const fourfold = SurgeSpec { peak_percent: 400, outage_ticks: 1000, fade_ticks: 50 }

// Returns the draw of 1 kW of settled refrigerators, after an outage and then a time with power.
fn demand_after(ticks_off: Int, ticks_on: Int) -> Int {
  var fridges = Fridges.new(1000, fourfold)
  for _ in 0..100 { fridges.step(true) }
  for _ in 0..ticks_off { fridges.step(false) }
  for _ in 0..ticks_on { fridges.step(true) }
  fridges.demand()
}

test demand_after {
  0, 0     => 1000
  1, 0     => 1003
  500, 0   => 2500
  1000, 0  => 4000
  9000, 0  => 4000
  9000, 1  => 4000
  9000, 26 => 2500
  9000, 50 => 1060
  9000, 51 => 1000
  500, 25  => 1060
  500, 26  => 1000
}

test "every tick of power fades the surge, even one just before an outage" {
  var fridges = Fridges.new(1000, fourfold)
  for _ in 0..10 {
    fridges.step(true)
    fridges.step(false)
  }

  expect fridges.demand() == 4000 - 10 * 60 + 10 * 3
}

expect Fridges.new(1000, fourfold).demand() == 4000
