const fourfold = SurgeSpec { peak_percent: 400, outage_ticks: 1000, fade_ticks: 50 }

// Returns the draw of 1 kW of settled refrigerators, after an outage and then a time with power.
fn demand_after(ticks_off: Int, ticks_on: Int) -> Int {
  var fridges = Fridges.new(1000, fourfold)
  for _ in 0..100 { fridges.step(true) }
  for _ in 0..ticks_off { fridges.step(false) }
  for _ in 0..ticks_on { fridges.step(true) }
  fridges.demand()
}

test demand_after {
  0, 0     => 1000
  1, 0     => 1003
  500, 0   => 2500
  1000, 0  => 4000
  9000, 0  => 4000
  9000, 25 => 2500
  9000, 49 => 1060
  9000, 50 => 1000
  500, 25  => 1000
}

expect Fridges.new(1000, fourfold).demand() == 4000
