import ./drills {
  bring_online, events, run_seconds, run_ticks, shed, station_of, station_with, steady_load,
  tripped, typical, warm_up,
}
import /atoll { Station }
import /plant/neighborhood { NeighborhoodSpec }
import /plant/settings { Settings }
import /plant/trips { Event }
import /plant/units { hertz }

fn ranked(shed_rank: Int, is_essential: Bool = false) -> NeighborhoodSpec {
  NeighborhoodSpec { ..steady_load(1), shed_rank, is_essential }
}

// Returns a grid that's held at 47 Hz by its governor, so that no shedding can cure it.
fn slow_grid(places: [NeighborhoodSpec], settings: Settings = typical) -> Station {
  var station = station_with([100], places, settings)
  bring_online(edit station, 0)
  station.set_speed(0, 47 * hertz)
  run_seconds(edit station, 10)
  for place in 0..places.size { station.connect(place) }
  station
}

fn in_turn(places: [Int]) -> List<Event> { places.map(place => shed(place, :underfrequency)) }

test "neighborhoods go by rank, then by position, and essential ones last" {
  var station =
    slow_grid([ranked(-5, true), ranked(7), ranked(2), ranked(-9, true), ranked(7), ranked(3)])
  start = station.meters().tick
  run_seconds(edit station, 10)
  expect events(station) == in_turn([2, 5, 1, 4, 3, 0])
  expect station.trips().map(trip => trip.tick - start) == [20, 40, 60, 80, 100, 120]
  expect station.trips().all(trip => trip.watts == 1000 and trip.frequency < 47_500_000)
  expect station.meters().neighborhoods.all(meter => meter.feeder == :shed)
}

test "one that's off is skipped, and one that's switched back on goes again before the clinic" {
  var station = slow_grid([ranked(0, true), ranked(1), ranked(2)])
  station.disconnect(1)
  run_ticks(edit station, 30)
  station.connect(2)
  run_seconds(edit station, 10)
  expect events(station) == in_turn([2, 2, 0])
}

test "a dead grid sheds nothing" {
  var station = station_of([100], loads: [10])
  station.connect(0)
  run_seconds(edit station, 10)
  expect events(station) == []
}

test "a frequency that's exactly at the limit isn't low" {
  var settings = typical
  settings.shedding.frequency = 50 * hertz
  var station = station_of([100], loads: [0], settings)
  station.connect(0)
  bring_online(edit station, 0)
  run_seconds(edit station, 10)
  expect events(station) == []
}

test "when a generator trips, shedding saves the rest of the island" {
  clinic = NeighborhoodSpec { ..steady_load(20), is_essential: true }
  var station = station_with([100, 100], [clinic, steady_load(60), steady_load(50)])
  warm_up(edit station)
  for place in 0..3 { station.connect(place) }
  for generator in 0..2 { station.set_speed(generator, 51_300_000) }
  run_seconds(edit station, 10)

  station.trip(1)
  run_seconds(edit station, 60)
  expect events(station) == [tripped(1, :emergency_stop), shed(1, :underfrequency)]
  expect station.meters().load_watts == 70_000 and station.meters().frequency > 49 * hertz
}

test "within a tick, a neighborhood is listed before a generator, and a blackout last" {
  var settings = typical
  settings.protection.overload.ticks = 20
  var station = slow_grid([steady_load(106)], settings)
  run_seconds(edit station, 1)
  expect events(station) == [shed(0, :underfrequency), tripped(0, :overload), :blackout]
}
