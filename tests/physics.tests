// Compares the station with the textbook equations, solved in floating point with much finer steps.

import ./drills { bring_online, run_seconds, steady_load }
import /atoll { Station }
import /plant/engine { EngineSpec }
import /plant/settings { Settings }
import /plant/units { hertz }

test "the frequency after a load step follows the swing equation" {
  nominal = each(50, 60)
  inertia_ms = each(1000, 2000, 10_000)
  response_ticks = each(10, 25, 100)
  rated_watts = each(100_000, 1000)
  engine = EngineSpec { ..EngineSpec.typical(rated_watts), inertia_ms, response_ticks }
  var station = Station.new(Settings.typical(nominal * hertz), [engine], [steady_load(0)])
  station.set_demand(0, rated_watts / 5)
  bring_online(edit station, 0)
  run_seconds(edit station, 60)
  station.connect(0)

  // These are fractions of the nominal speed and of the rated power.
  var speed = 1.0, power = 0.0
  seconds = 0.0001
  for _ in 0..1000 {
    for _ in 0..100 {
      asked = ((1.0 - speed) / 0.04).clamp(-0.1, 1.1)
      power += (asked - power) * seconds / (F64(response_ticks) / 100.0)
      speed += (power - 0.2) * seconds / (2.0 * F64(inertia_ms) / 1000.0)
    }

    station.step()
    expect (F64(station.meters().frequency) / 1e6 - F64(nominal) * speed).abs() < 0.05
  }
}
