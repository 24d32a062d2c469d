// Which stations can be built.

import ./drills { run_ticks, station_of }

test "a station may have no generators and no neighborhoods" {
  var station = station_of([])
  run_ticks(edit station, 100)
  panel = station.meters()
  expect panel.tick == 100 and not panel.is_live
  expect panel.load_watts == 0 and panel.reserve_watts == 0 and panel.low_reserve == :quiet
  expect panel.shedding_ticks_left == 20 and panel.overload_shedding_ticks_left == 400
  expect station.start(0) fails :no_such_generator
  expect station.connect(0) fails :no_such_neighborhood
  expect station.trips().is_empty()
}
