import ./units { hertz }

const nominal = 50 * hertz

fn typical_engine() -> Engine { Engine.new(EngineSpec.typical(100_000), nominal) }

// Returns the power that an engine settles at, if it's held at one speed.
fn settled_watts(speed: Microhertz) -> Int {
  var engine = typical_engine()
  for _ in 0..1000 { engine.govern(speed, nominal) }
  engine.shaft_watts
}

test settled_watts {
  50_000_000 => 0
  49_000_000 => 50_000
  48_000_000 => 100_000
  40_000_000 => 110_000
  50_100_000 => -5000
  55_000_000 => -10_000
}

test "the power covers about 63% of a change in its response time" {
  var engine = typical_engine()
  for _ in 0..engine.spec.response_ticks { engine.govern(49 * hertz, nominal) }
  expect 31_500 <= engine.shaft_watts <= 32_500
}
