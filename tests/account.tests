import ./drills { bring_online, events, generator_meters, run_seconds, station_of, tripped }
import /plant/trips { Trip }
import /plant/units { hertz }

test "a tripped generator stays off until it's reset" {
  var station = station_of([100])
  station.start(0)
  run_seconds(edit station, 10)
  station.trip(0)
  station.stop(0)
  run_seconds(edit station, 5)
  expect station.start(0) fails :needs_reset
  expect station.close_breaker(0) fails :not_running
  expect generator_meters(station, 0).state == :tripped
    and generator_meters(station, 0).fuel_ml_per_hour == 0

  station.reset(0)
  bring_online(edit station, 0)
  expect events(station) == [tripped(0, :emergency_stop)]
}

test "trips between the same ticks keep their order, and each is recorded once" {
  var station = station_of([100, 100], loads: [40])
  for generator in 0..2 { bring_online(edit station, generator) }
  station.connect(0)
  run_seconds(edit station, 10)
  before = station.meters()
  for generator in [1, 1, 0] { station.trip(generator) }

  expect events(station) == [tripped(1, :emergency_stop), tripped(0, :emergency_stop), :blackout]
  expect station.trips().map(trip => trip.watts) == [before.generators[1].watts, 40_000, 40_000]
  expect station.trips()
    .all(trip => trip.tick == before.tick and trip.frequency == before.frequency)
}

test "opening the last breaker is a blackout too" {
  var station = station_of([100], loads: [40])
  bring_online(edit station, 0)
  station.connect(0)
  for _ in 0..2 { station.open_breaker(0) }
  expect station.trips()
    == [Trip { tick: 1000, event: :blackout, frequency: 50 * hertz, watts: 40_000 }]
}
