// Overloads a generator, and checks who is shed to save it.

import ./drills {
  account, evening_overload, events, generator_meters, hertz_of, light, lit_island, run_ticks, shed,
  station_of, tripped, typical,
}
import /plant/settings { Settings }
import /plant/trips { ShedCause }
import /plant/units { hertz }

fn delayed_by(overload_shedding_ticks: Int) -> Settings {
  Settings { ..typical, overload_shedding_ticks }
}

test "an evening overload sheds one neighborhood, though the frequency is healthy" {
  var station = evening_overload()
  run_ticks(edit station, 2000)
  expect account(station) == [(7400, shed(0, :overload))]
  expect hertz_of(station.trips()[0]) == "48.88" and station.trips()[0].watts == 30_000
  expect station.meters().load_watts == 182_000
}

test "with a delay of 0, an overload sheds nobody and blacks out the island" {
  var station = evening_overload(delayed_by(0))
  run_ticks(edit station, 2000)
  expect account(station) == [(8000, tripped(0, :overload)), (8000, :blackout)]
}

test "one good tick puts off the shedding, which then goes on until the overload has gone" {
  var station = lit_island([200], [1, 30, 120, 18])
  for (watts, ticks) in [(163_000, 399), (161_000, 1), (163_000, 2000)] {
    station.set_demand(2, watts)
    run_ticks(edit station, ticks)
  }

  expect account(station) == [(7800, shed(0, :overload)), (8200, shed(1, :overload))]
  expect generator_meters(station, 0).state == :online
}

test "if both timers trip in one tick, one neighborhood goes, for low frequency" {
  (delay, cause) = each((33, ShedCause.underfrequency), (32, ShedCause.overload))
  var station = lit_island([200, 120], [220, 18], delayed_by(delay))
  station.trip(0)
  run_ticks(edit station, 3000)
  expect account(station) == [(7000, tripped(0, :emergency_stop)), (7000 + delay, shed(0, cause))]
}

test "neither shedding timer restarts the other, and both count afresh after a tie" {
  // The governor holds the grid low, and it's overloaded until the last neighborhood goes.
  var station = lit_island([200], [0, 0, 0, 0, 0, 0], delayed_by(30))
  for place in 0..6 { station.disconnect(place) }
  station.set_speed(0, 47 * hertz)
  run_ticks(edit station, 1000)
  for place in 0..6 { station.connect(place) }
  station.set_demand(5, 212_000)
  run_ticks(edit station, 90)
  expect account(station) == [
    (8020, shed(0, :underfrequency)),
    (8030, shed(1, :overload)),
    (8040, shed(2, :underfrequency)),
    (8060, shed(3, :underfrequency)),
    (8080, shed(4, :underfrequency)),
    (8090, shed(5, :overload)),
  ]
}

test "bad sharing sheds for overload, however much reserve there is" {
  var station = lit_island([200, 120], [30, 180, 18])
  station.set_speed(0, 53 * hertz)
  run_ticks(edit station, 2000)
  expect account(station)[0] == (7499, shed(0, :overload))
  expect station.trips()[0].frequency == 50_825_000
}

test "a generator's own relay goes on counting while shedding fails to relieve it" {
  var station = lit_island([200], [1, 1, 1, 120, 18])
  station.set_demand(3, 195_000)
  run_ticks(edit station, 3000)
  expect station.meters().overload_shedding_ticks == 400
  expect account(station) == [
    (7400, shed(0, :overload)),
    (7800, shed(1, :overload)),
    (8000, tripped(0, :overload)),
    (8000, :blackout),
  ]
}

test "a shed in the tick that the generator trips is too late to save it" {
  var station = station_of([200], loads: [30, 120, 18], delayed_by(1000))
  light(edit station)
  station.set_demand(1, 164_000)
  run_ticks(edit station, 2000)
  expect events(station) == [shed(0, :overload), tripped(0, :overload), :blackout]
  expect station.trips().map(trip => trip.watts) == [30_000, 212_000, 212_000]
  expect station.trips().all(trip => trip.tick == 8000 and trip.frequency == 48_880_000)

  station.disconnect(0)
  expect station.meters().neighborhoods[0].feeder == :open and station.trips().size == 3
}
