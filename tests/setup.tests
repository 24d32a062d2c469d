// Which stations can be built.

import ./drills { run_ticks, station_of, typical }
import /atoll { Station }
import /plant/settings { Settings }
import /plant/units { hertz }

test "a station may have no generators and no neighborhoods" {
  var station = station_of([])
  run_ticks(edit station, 100)
  panel = station.meters()
  expect panel.tick == 100 and not panel.is_live
  expect panel.load_watts == 0 and panel.reserve_watts == 0 and panel.low_reserve == :quiet
  expect panel.shedding_ticks_left == 20 and panel.overload_shedding_ticks_left == 400
  expect station.start(0) fails :no_such_generator
  expect station.connect(0) fails :no_such_neighborhood
  expect station.trips().is_empty()
}

test "a station with too many parts is refused" {
  expect station_of(List.filled(1001, 100)) fails :too_many_generators
  expect station_of([], loads: List.filled(1001, 1)) fails :too_many_neighborhoods
}

test "limits for one nominal frequency are refused for the other" {
  expect Station.new(
    Settings { ..typical, nominal: 60 * hertz },
    [],
    [],
  ) fails :limits_exclude_nominal

  at_50 = Settings { ..Settings.typical(60 * hertz), nominal: 50 * hertz }
  expect Station.new(at_50, [], []) fails :limits_exclude_nominal
}

test "a shedding limit that's just above the nominal is refused" {
  var settings = typical
  settings.shedding.frequency = 50 * hertz + 1
  expect Station.new(settings, [], []) fails :limits_exclude_nominal
}
