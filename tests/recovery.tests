// Trips the larger of two generators, and checks who is shed while the other one takes the load.

import ./drills {
  events, generator_meters, hertz_of, lit_island, run_ticks, shed, tripped, typical,
}
import /atoll { Station }
import /plant/settings { Settings }
import /plant/units { hertz }

// Trips the first generator at tick 7,000, and returns the station 3,000 ticks later.
fn after_loss(kilowatts: [Int], loads: [Int], settings: Settings = typical) -> Station {
  var station = lit_island(kilowatts, loads, settings)
  station.trip(0)
  run_ticks(edit station, 3000)
  station
}

// Expects that the loss cost just the first few neighborhoods, one at each of these ticks.
fn expect_shed_at(station: Station, ticks: [Int]) {
  expect events(station)[0] == tripped(0, :emergency_stop)
  expect station.trips()[1..].map(trip => trip.tick) == ticks
  for place in 0..ticks.size {
    expect events(station)[1 + place] == shed(place, :underfrequency)
  }

  expect generator_meters(station, 1).state == :online
}

test "the clinic stays on once shedding the village has turned the grid around" {
  (nominal, tick, frequency) = each((50, 7033, "44.99"), (60, 7032, "53.93"))
  station = after_loss([200, 120], [220, 18], Settings.typical(nominal * hertz))
  expect_shed_at(station, [tick])
  expect hertz_of(station.trips()[1]) == frequency and station.meters().load_watts == 18_000
}

test "with a recovery rate of 0, the grid never counts as recovering" {
  station = after_loss([200, 120], [220, 18], Settings { ..typical, recovery_rate: 0 })
  expect_shed_at(station, [7033, 7053])
}

test "a slow rise goes on shedding" {
  station = after_loss([200, 120], [10, 20, 90, 18])
  expect_shed_at(station, [7069, 7089])
  expect station.meters().load_watts == 108_000
}

test "a deep dip goes on shedding, if its rise would come too late for the generators" {
  station = after_loss([250, 80], [60, 60, 60, 20, 30, 18])
  expect_shed_at(station, [7026, 7046, 7066, 7086])
  expect hertz_of(station.trips()[4]) == "38.16" and station.meters().load_watts == 48_000
}

test "a deep dip stops shedding, if its rise is fast enough for the generators" {
  station = after_loss([250, 80], [80, 80, 25, 30, 18])
  expect_shed_at(station, [7027, 7047])
  expect station.meters().load_watts == 73_000
}

test "a generator's own relay takes no notice of recovery" {
  station = after_loss([180, 60], [60, 20, 40, 30, 60, 18])
  expect events(station)[6..] == [tripped(1, :underfrequency), :blackout]
  expect station.trips()[6].tick == 7218 and hertz_of(station.trips()[6]) == "42.01"
  expect station.meters().neighborhoods[5].feeder == :closed
}
