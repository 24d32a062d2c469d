import ./units { hertz }

const nominal = 50 * hertz

fn typical_engine() -> Engine { Engine.new(EngineSpec.typical(100_000), nominal) }

// Returns the power that a warm engine settles at, if it's held at one speed.
fn settled_watts(speed: Microhertz) -> Int {
  var engine = typical_engine()
  for _ in 0..7000 { engine.govern(Rotor { speed }, nominal) }
  engine.shaft_watts()
}

test settled_watts {
  50_000_000 => 0
  49_000_000 => 50_000
  48_000_000 => 100_000
  40_000_000 => 110_000
  50_100_000 => -5000
  55_000_000 => -10_000
}

test "the power covers about 63% of a change in its response time" {
  var engine = typical_engine()
  for _ in 0..engine.spec.response_ticks { engine.govern(Rotor { speed: 49 * hertz }, nominal) }
  expect 31_500 <= engine.shaft_watts() <= 32_500
}

type Percent = Int where -10 <= it <= 50

test "any engine's power follows its time constant to within two watts" (
  rated_watts: RatedWatts,
  response_ticks: ResponseTicks,
  loads: List<Percent>,
) {
  var engine = Engine.new(EngineSpec { ..EngineSpec.typical(rated_watts), response_ticks }, nominal)
  var exact = 0.0
  for percent in loads {
    // With a droop of 4%, each fiftieth of a hertz asks for 1% of the rating.
    speed = nominal - percent * hertz / 50
    for _ in 0..100 {
      engine.govern(Rotor { speed }, nominal)
      exact += (F64(rated_watts * percent / 100) - exact) / F64(response_ticks)
      expect (F64(engine.shaft_watts()) - exact).abs() < 2.0
    }
  }
}

test "a cold engine gives half its rating, and gains the rest as it warms" {
  var engine = typical_engine()
  expect engine.available_watts() == 50_000 and engine.warmth_percent() == 0

  for _ in 0..3000 {
    engine.govern(Rotor { speed: 40 * hertz }, nominal)
    expect engine.shaft_watts() <= engine.available_watts()
  }

  expect engine.available_watts() == 80_000 and engine.warmth_percent() == 50

  for _ in 0..3000 { engine.govern(Rotor { speed: nominal }, nominal) }
  expect engine.available_watts() == 110_000 and engine.warmth_percent() == 100
}

test "an engine cools ten times as slowly as it warms, however long it has run" {
  var engine = typical_engine()
  for _ in 0..each(6000, 9000) { engine.govern(Rotor { speed: nominal }, nominal) }
  for _ in 0..30_000 { engine.rest() }
  expect engine.warmth_percent() == 50

  for _ in 0..31_000 { engine.rest() }
  expect engine.available_watts() == 50_000
}

test "an engine that's dragged around never makes fuel" {
  var engine =
    Engine.new(EngineSpec { ..EngineSpec.typical(100_000), idle_ml_per_hour: 0 }, nominal)
  for _ in 0..10_000 { engine.govern(Rotor { speed: 55 * hertz }, nominal) }
  expect engine.shaft_watts() == -10_000 and engine.fuel_used_ml() == 0
}

test "a run-up takes exactly its starting time, from the shortest to the longest" {
  start_ticks = each(1, 7, 18_000, 8_640_000)
  target = each(50, 60) * hertz
  var engine = Engine.new(EngineSpec { ..EngineSpec.typical(100_000), start_ticks }, target)
  var speed: Microhertz = 0
  for _ in 1..start_ticks { speed = engine.run_up(speed, target) }
  expect speed < target and engine.run_up(speed, target) == target
}
