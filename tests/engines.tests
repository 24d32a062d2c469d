import ./drills { bring_online, generator_meters, run_seconds, run_ticks, station_of }
import /atoll { Station }
import /plant/engine { EngineSpec }
import /plant/settings { Settings }
import /plant/units { degree, hertz }

test "an engine runs up in its starting time, and then holds its speed" {
  var station = station_of([100])
  station.start(0)
  run_ticks(edit station, 799)
  expect generator_meters(station, 0).state == :starting

  station.step()
  expect generator_meters(station, 0).state == :running

  run_seconds(edit station, 10)
  expect generator_meters(station, 0).speed == 50 * hertz
    and generator_meters(station, 0).rpm == 1500
}

test "an engine that takes ten minutes to run up isn't ready early" {
  slow = EngineSpec { ..EngineSpec.typical(100_000), start_ticks: 60_000 }
  var station = Station.new(Settings.typical(50 * hertz), [slow], [])
  station.start(0)
  run_ticks(edit station, 59_999)
  expect station.close_breaker(0) fails :not_running

  station.step()
  station.close_breaker(0)
}

test "a 60 Hz set turns at its own rated speed" {
  spec_60 = EngineSpec { ..EngineSpec.typical(100_000), rated_rpm: 1800 }
  var station = Station.new(Settings.typical(60 * hertz), [spec_60], [])
  station.start(0)
  run_seconds(edit station, 10)
  expect generator_meters(station, 0).speed == 60 * hertz
    and generator_meters(station, 0).rpm == 1800
}

test "a stopped engine coasts to rest" {
  var station = station_of([100])
  station.start(0)
  run_seconds(edit station, 10)
  station.stop(0)
  run_seconds(edit station, 20)
  expect generator_meters(station, 0).rpm == 750

  run_seconds(edit station, 21)
  expect generator_meters(station, 0).speed == 0
}

test "a coasting engine restarts from the speed that it has, even one above its setting" {
  var station = station_of([100])
  station.start(0)
  run_seconds(edit station, 10)
  station.trip(0)
  run_seconds(edit station, 2)
  expect generator_meters(station, 0).speed == 47_500_000

  (setting, next_speed) = each((50 * hertz, 47_562_500), (45 * hertz, 47_500_000))
  station.set_speed(0, setting)
  station.reset(0)
  station.start(0)
  station.step()
  expect generator_meters(station, 0).speed == next_speed
}

test "an engine that's running up shows on the tachometer and the synchroscope" {
  var station = station_of([100, 100])
  bring_online(edit station, 0)
  before = generator_meters(station, 1).synchroscope else panic("the grid is live")
  station.start(1)
  run_ticks(edit station, 2)
  after = generator_meters(station, 1).synchroscope else panic("the grid is live")

  // The grid has made one whole turn. The engine has turned 0.225° and 0.45°, and reached 3.75 rpm.
  expect (after.angle - before.angle).floor_mod(360 * degree) == 675_000
  expect generator_meters(station, 1).rpm == 4
}

test "every governor that can be configured settles at its setting" {
  engine = EngineSpec {
    ..EngineSpec.typical(each(1000, 10_000_000)),
    inertia_ms: each(500, 10_000),
    droop_permille: each(20, 100),
    response_ticks: each(10, 200),
  }

  nominal = each(50, 60) * hertz
  var station = Station.new(Settings.typical(nominal), [engine], [])
  station.start(0)
  run_seconds(edit station, 10)
  station.set_speed(0, nominal + hertz)
  run_seconds(edit station, 60)
  expect (generator_meters(station, 0).speed - (nominal + hertz)).abs() <= hertz / 100
}
