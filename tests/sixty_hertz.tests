// Runs a 60 Hz station through everything that depends on the nominal. Each figure is worked out by
// hand, and differs from the one at 50 Hz.

import ./drills {
  bring_online, events, generator_meters, run_seconds, run_ticks, shed, station_of, tripped,
  warm_station, without_shedding,
}
import /atoll { Station }
import /plant/meters { Meters }
import /plant/settings { Settings }
import /plant/trips { Trip }
import /plant/units { degree, hertz }

const at_60 = Settings.typical(60 * hertz)

// Steps until the meters show a bad tick, and returns the last good one.
fn run_until(edit station: Station, is_bad: fn(Meters) -> Bool) -> Int {
  for _ in 0..1000 {
    station.step()
    if is_bad(station.meters()) { return station.meters().tick - 1 }
  }

  panic("no tick was bad")
}

fn ticks_since(station: Station, start: Int) -> List<Int> {
  station.trips().map(trip => trip.tick - start)
}

test "at 60 Hz, an engine takes just as long to run up and to coast down" {
  var station = station_of([100], settings: at_60)
  station.start(0)
  run_ticks(edit station, 799)
  expect generator_meters(station, 0).state == :starting

  station.step()
  expect generator_meters(station, 0).state == :running

  station.stop(0)
  run_seconds(edit station, 20)
  expect generator_meters(station, 0).speed == 30 * hertz
}

test "at 60 Hz, a governor can be set from 54 to 66 Hz" {
  var station = station_of([100], settings: at_60)
  expect station.set_speed(0, each(54 * hertz - 1, 66 * hertz + 1)) fails :out_of_range

  speed = each(54, 66) * hertz
  station.set_speed(0, speed)
  expect generator_meters(station, 0).set_speed == speed
}

test "at 60 Hz, a generator joins a live grid only within the window" {
  var station = station_of([100, 100], settings: at_60)
  bring_online(edit station, 0)
  slip = each(-200_001, -200_000, 200_000, 200_001)
  station.set_speed(1, 60 * hertz + slip)
  station.start(1)
  run_seconds(edit station, 10)

  // The needle goes around once in these 500 ticks, of which 20° is 27.8.
  var chances = 0
  for _ in 0..500 {
    station.step()
    scope = generator_meters(station, 1).synchroscope else panic("the grid is live")
    expect scope.slip == slip

    var trial = copy station
    if slip > 200_000 {
      expect trial.close_breaker(1) fails :too_fast
    } else if slip < -200_000 {
      expect trial.close_breaker(1) fails :too_slow
    } else if scope.angle.abs() > 10 * degree {
      expect trial.close_breaker(1) fails :out_of_phase
    } else {
      trial.close_breaker(1)
      expect generator_meters(trial, 1).speed == 60 * hertz
        and generator_meters(trial, 1).synchroscope?.angle == 0
      chances += 1
    }
  }

  if slip.abs() == 200_000 { expect chances is 27 | 28 }
}

test "at 60 Hz, generators share by their size, and 30% of their rating costs 0.72 Hz" {
  var station = warm_station([200, 100], [90], at_60)
  station.connect(0)
  run_seconds(edit station, 10)
  expect (station.meters().frequency - 59_280_000).abs() <= 100
  expect (generator_meters(station, 0).watts - 60_000).abs() <= 5
  expect events(station) == []
}

test "at 60 Hz, a grid that's held below 57 Hz sheds a neighborhood every 20 ticks" {
  var station = station_of([100], [0, 0, 0], at_60)
  frequency = each(57 * hertz - 1, 57 * hertz)
  station.set_speed(0, frequency)
  bring_online(edit station, 0)
  for place in 0..3 { station.connect(place) }
  run_seconds(edit station, 10)

  all_shed = [0, 1, 2].map(place => Trip {
    tick: 1020 + 20 * place,
    event: shed(place, :underfrequency),
    frequency,
    watts: 0,
  })

  expect station.trips() == all_shed.first_items(if frequency < 57 * hertz { 3 } else { 0 })
}

test "at 60 Hz, when a generator trips, shedding saves the rest of the island" {
  var station = warm_station([100, 100], [60, 50, 20], at_60)
  for place in 0..3 { station.connect(place) }
  for generator in 0..2 { station.set_speed(generator, 61_560_000) }
  run_seconds(edit station, 10)

  station.trip(1)
  last_good = run_until(edit station, meters => meters.frequency < 57 * hertz)
  run_seconds(edit station, 60)
  expect events(station) == [tripped(1, :emergency_stop), shed(0, :underfrequency)]
  expect station.trips()[1].tick == last_good + 20 and station.trips()[1].watts == 60_000
  expect (station.meters().frequency - 59_880_000).abs() <= 100
}

test "at 60 Hz, a generator trips on its 200th tick below 51 Hz" {
  var station = warm_station([100], [130], without_shedding(at_60))
  station.connect(0)
  last_good = run_until(edit station, meters => meters.frequency < 51 * hertz)
  run_seconds(edit station, 10)
  expect events(station) == [tripped(0, :underfrequency), :blackout]
  expect ticks_since(station, last_good) == [200, 200]
}

test "at 60 Hz, a generator trips on its 50th tick above 67.2 Hz" {
  var station = warm_station([100], [100], at_60)
  station.set_speed(0, 66 * hertz)
  station.connect(0)
  run_seconds(edit station, 5)
  station.disconnect(0)
  last_good = run_until(edit station, meters => meters.frequency > 67_200_000)
  run_seconds(edit station, 5)
  expect events(station) == [tripped(0, :overspeed), :blackout]
  expect ticks_since(station, last_good) == [50, 50]
}

test "at 60 Hz, a generator stalls on its first tick below 30 Hz" {
  var station = warm_station([100], [1000], without_shedding(at_60))
  station.connect(0)
  last_good = run_until(edit station, meters => meters.generators[0].speed < 30 * hertz)
  expect events(station) == [tripped(0, :stall), :blackout]
  expect ticks_since(station, last_good) == [1, 1]
}

test "at 60 Hz, an overload trips on its 1,000th tick" {
  var station = warm_station([100], [106], without_shedding(at_60))
  station.connect(0)
  last_good = station.meters().tick
  run_seconds(edit station, 15)
  expect events(station) == [tripped(0, :overload), :blackout]
  expect ticks_since(station, last_good) == [1000, 1000]
}

test "at 60 Hz, a motored generator trips on its 300th tick" {
  var station = warm_station([100, 100], [], at_60)
  station.set_speed(1, 59 * hertz)
  last_good = run_until(edit station, meters => meters.generators[1].watts < -5000)
  run_seconds(edit station, 5)
  expect events(station) == [tripped(1, :reverse_power)]
  expect ticks_since(station, last_good) == [300]
}
