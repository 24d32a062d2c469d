// What the operator's commands refuse, and what they leave alone.

import ./drills { light, station_of }
import /plant/units { hertz }

test "a command that asks for what's already so succeeds, and does nothing" {
  var station = station_of([200], loads: [120])
  light(edit station)
  before = station.meters()
  station.start(0)
  station.reset(0)
  station.close_breaker(0)
  station.connect(0)
  expect station.meters() == before and station.trips().is_empty()
}

test "a command with a bad number is refused" {
  var station = station_of([100])
  expect station.start(each(-1, 1)) fails :no_such_generator
  expect station.set_speed(0, each(45 * hertz - 1, 55 * hertz + 1)) fails :out_of_range
  station.set_speed(0, each(45 * hertz, 55 * hertz))
}

test "each command says which of its numbers was bad" {
  var station = station_of([100], loads: [10])
  missing = each(-1, 1, Int.min_value(), Int.max_value())
  expect station.stop(missing) fails :no_such_generator
  expect station.set_speed(missing, 50 * hertz) fails :no_such_generator
  expect station.close_breaker(missing) fails :no_such_generator
  expect station.open_breaker(missing) fails :no_such_generator
  expect station.trip(missing) fails :no_such_generator
  expect station.reset(missing) fails :no_such_generator
  expect station.connect(missing) fails :no_such_neighborhood
  expect station.disconnect(missing) fails :no_such_neighborhood
  expect station.set_demand(missing, 0) fails :no_such_neighborhood
  expect station.set_demand(0, each(-1, 10_000_001)) fails :out_of_range
}
