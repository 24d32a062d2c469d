import ./drills {
  bring_online, generator_meters, run_seconds, run_ticks, station_of, steady_load, typical, warm_up,
}
import /atoll { Station }
import /plant/engine { EngineSpec }

test "an hour at idle burns the idle rate, and a stopped engine burns nothing" {
  var station = station_of([100, 100])
  station.start(0)
  run_seconds(edit station, 3600)
  expect generator_meters(station, 0).fuel_used_ml == 2500
    and generator_meters(station, 0).fuel_ml_per_hour == 2500

  station.stop(0)
  run_seconds(edit station, 60)
  expect station.meters().generators.map(meter => meter.fuel_used_ml) == [2500, 0]
  expect station.meters().generators.all(meter => meter.fuel_ml_per_hour == 0)
}

test "each kilowatt-hour adds its fuel" {
  var station = station_of([100], loads: [40])
  bring_online(edit station, 0)
  station.connect(0)
  run_seconds(edit station, 60)
  before = generator_meters(station, 0).fuel_used_ml
  run_seconds(edit station, 360)

  // A tenth of an hour burns 250 ml for idling, and 1,000 ml for the 4 kWh.
  expect (generator_meters(station, 0).fuel_used_ml - before - 1250).abs() <= 1
}

// Returns what the fuel meter of a 100 kW engine shows under 60 kW.
fn ml_per_hour_at_60_kw(ml_per_kwh: Int, idle_ml_per_hour: Int) -> Int {
  engine = EngineSpec { ..EngineSpec.typical(100_000), ml_per_kwh, idle_ml_per_hour }
  var station = Station.new(typical, [engine], [steady_load(60)])
  warm_up(edit station)
  station.connect(0)
  run_ticks(edit station, 2000)
  generator_meters(station, 0).fuel_ml_per_hour
}

test ml_per_hour_at_60_kw {
  300, 2500  => 20_500
  0, 2500    => 2500
  1000, 4000 => 64_000
}

test "an engine that has just been started shows its idle rate, whatever it did before" {
  var station = station_of([100], loads: [40])
  bring_online(edit station, 0)
  station.connect(0)
  run_seconds(edit station, 10)
  station.trip(0)
  station.reset(0)
  run_seconds(edit station, each(1, 0))
  station.start(0)
  expect generator_meters(station, 0).fuel_ml_per_hour == 2500
}

test "fuel used is rounded down" {
  var station = station_of([100])
  station.start(0)
  run_ticks(edit station, 143)
  expect generator_meters(station, 0).fuel_used_ml == 0

  station.step()
  expect generator_meters(station, 0).fuel_used_ml == 1
}
