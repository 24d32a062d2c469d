// The surge when a neighborhood's power returns.

import ./drills { bring_online, run_seconds, run_ticks, shed, station_with, steady_load, warm_up }
import /plant/neighborhood { NeighborhoodSpec }

test "refrigerators surge when the power returns, however it was lost" {
  village = NeighborhoodSpec { ..steady_load(10), fridge_watts: 5000 }
  var station = station_with([100], [village])
  bring_online(edit station, 0)
  station.connect(0)
  expect station.meters().load_watts == 30_000

  // The last tick of the fade has the last 800th of the surge.
  run_seconds(edit station, 8)
  expect station.meters().load_watts == 15_018

  station.step()
  expect station.meters().load_watts == 15_000

  if each(true, false) { station.disconnect(0) } else { station.open_breaker(0) }
  run_seconds(edit station, 100)
  expect station.meters().load_watts == 0
  expect station.meters().neighborhoods[0].demand_watts == 20_000

  station.connect(0)
  station.close_breaker(0)
  expect station.meters().load_watts == 20_000
}

test "the surge grows while a neighborhood is shed, from the tick after it went" {
  village = NeighborhoodSpec { ..steady_load(0), fridge_watts: 10_000 }
  var station = station_with([100], [village])
  warm_up(edit station)
  station.connect(0)
  run_ticks(edit station, 1000)
  station.set_demand(0, 200_000)
  run_ticks(edit station, 29)
  expect station.trips().map(trip => (trip.event, trip.tick)) == [(shed(0, :underfrequency), 7029)]

  station.set_demand(0, 0)
  run_ticks(edit station, 15_000)
  expect station.meters().is_live and station.meters().neighborhoods[0].demand_watts == 25_000
}
