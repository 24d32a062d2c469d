// What the operator's commands refuse, and what they leave alone.

import ./drills { light, station_of }

test "a command that asks for what's already so succeeds, and does nothing" {
  var station = station_of([200], loads: [120])
  light(edit station)
  before = station.meters()
  station.start(0)
  station.reset(0)
  station.close_breaker(0)
  station.connect(0)
  expect station.meters() == before and station.trips().is_empty()
}
