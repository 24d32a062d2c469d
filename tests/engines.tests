import ./drills { panel, run_seconds, run_ticks, station_of }
import /atoll { Station }
import /plant/engine { EngineSpec }
import /plant/settings { Settings }
import /plant/units { hertz }

test "an engine runs up in its starting time, and then holds its speed" {
  var station = station_of([100])
  station.start(0)
  run_ticks(edit station, 799)
  expect panel(station, 0).state == :starting

  station.step()
  expect panel(station, 0).state == :running

  run_seconds(edit station, 10)
  expect panel(station, 0).speed == 50 * hertz and panel(station, 0).rpm == 1500
}

test "a 60 Hz set turns at its own rated speed" {
  spec_60 = EngineSpec { ..EngineSpec.typical(100_000), rated_rpm: 1800 }
  var station = Station.new(Settings.typical(60 * hertz), [spec_60], [])
  station.start(0)
  run_seconds(edit station, 10)
  expect panel(station, 0).speed == 60 * hertz and panel(station, 0).rpm == 1800
}

test "a stopped engine coasts to rest" {
  var station = station_of([100])
  station.start(0)
  run_seconds(edit station, 10)
  station.stop(0)
  run_seconds(edit station, 20)
  expect panel(station, 0).rpm == 750

  run_seconds(edit station, 21)
  expect panel(station, 0).speed == 0
}

test "every governor that can be configured settles at its setting" {
  engine = EngineSpec {
    ..EngineSpec.typical(each(1000, 10_000_000)),
    inertia_ms: each(500, 10_000),
    droop_permille: each(20, 100),
    response_ticks: each(10, 200),
  }

  nominal = each(50, 60) * hertz
  var station = Station.new(Settings.typical(nominal), [engine], [])
  station.start(0)
  run_seconds(edit station, 10)
  station.set_speed(0, nominal + hertz)
  run_seconds(edit station, 60)
  expect (panel(station, 0).speed - (nominal + hertz)).abs() <= hertz / 100
}

test "a command with a bad number is refused" {
  var station = station_of([100])
  expect station.start(each(-1, 1)) fails :no_such_generator
  expect station.set_speed(0, each(45 * hertz - 1, 55 * hertz + 1)) fails :out_of_range
  station.set_speed(0, each(45 * hertz, 55 * hertz))
}
