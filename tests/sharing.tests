import ./drills { bring_online, generator_meters, run_seconds, station_of, steady_load, typical }
import /atoll { Station }
import /plant/engine { EngineSpec }
import /plant/units { hertz }

fn is_near(value: Int, expected: Int, tolerance: Int) -> Bool {
  (value - expected).abs() <= tolerance
}

test "a neighborhood draws only while it's switched on and the grid is live" {
  var station = station_of([100], loads: [20, 10])
  station.connect(0)
  expect station.meters().load_watts == 0

  bring_online(edit station, 0)
  expect station.meters().neighborhoods.map(meter => meter.watts) == [20_000, 0]

  station.set_demand(0, 25_000)
  expect generator_meters(station, 0).watts == 25_000

  station.disconnect(0)
  expect station.meters().load_watts == 0
}

test "load pulls the frequency down by the droop, and the governor's setting restores it" {
  var station = station_of([100], loads: [25])
  bring_online(edit station, 0)
  station.connect(0)
  run_seconds(edit station, 10)
  expect is_near(station.meters().frequency, 49_500_000, 100)

  station.set_speed(0, 50_500_000)
  run_seconds(edit station, 10)
  expect is_near(station.meters().frequency, 50 * hertz, 100)
}

test "like generators share by their size, and raising a governor moves load onto it" {
  var station = station_of([200, 100], loads: [90])
  for generator in 0..2 { bring_online(edit station, generator) }
  station.connect(0)
  run_seconds(edit station, 10)
  expect is_near(generator_meters(station, 0).watts, 60_000, 5)
    and is_near(generator_meters(station, 1).watts, 30_000, 5)

  station.set_speed(1, 50_450_000)
  run_seconds(edit station, 10)
  expect is_near(generator_meters(station, 0).watts, 45_000, 5)
    and is_near(generator_meters(station, 1).watts, 45_000, 5)
}

test "a sudden load is shared first by inertia, and later by droop" {
  heavy = EngineSpec { ..EngineSpec.typical(100_000), inertia_ms: 6000, droop_permille: 80 }
  var station = Station.new(typical, [EngineSpec.typical(100_000), heavy], [steady_load(60)])
  for generator in 0..2 { bring_online(edit station, generator) }
  run_seconds(edit station, 20)
  station.connect(0)
  expect is_near(generator_meters(station, 0).watts, 15_000, 5)
    and is_near(generator_meters(station, 1).watts, 45_000, 5)

  run_seconds(edit station, 20)
  expect is_near(generator_meters(station, 0).watts, 40_000, 5)
    and is_near(generator_meters(station, 1).watts, 20_000, 5)
}

test "a warm generator makes up for a cold one" {
  slow_to_warm = EngineSpec { ..EngineSpec.typical(100_000), warmup_ticks: 360_000 }
  var station =
    Station.new(typical, [EngineSpec.typical(100_000), slow_to_warm], [steady_load(130)])
  for generator in 0..2 { bring_online(edit station, generator) }
  run_seconds(edit station, 60)
  station.connect(0)
  run_seconds(edit station, 10)
  expect generator_meters(station, 0).warmth_percent == 100
    and generator_meters(station, 1).warmth_percent == 2
  expect is_near(
    generator_meters(station, 1).watts,
    generator_meters(station, 1).available_watts,
    20,
  )
  expect is_near(generator_meters(station, 0).watts, 78_500, 200)
}
