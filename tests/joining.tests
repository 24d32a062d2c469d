import ./drills { bring_online, generator_meters, run_seconds, station_of }
import /plant/units { degree, hertz }

test "a running generator brings a dead grid to life at its own speed" {
  var station = station_of([100])
  expect station.close_breaker(0) fails :not_running

  station.start(0)
  station.set_speed(0, 47 * hertz)
  expect station.close_breaker(0) fails :not_running

  run_seconds(edit station, 10)
  expect not station.meters().is_live and generator_meters(station, 0).synchroscope is none

  station.close_breaker(0)
  expect station.meters().is_live and station.meters().frequency == 47 * hertz
}

test "a generator at the wrong speed never gets on, whatever its phase" {
  var station = station_of([100, 100])
  bring_online(edit station, 0)
  is_fast = each(true, false)
  station.set_speed(1, if is_fast { 50_300_000 } else { 49_700_000 })
  station.start(1)
  run_seconds(edit station, 10)
  for _ in 0..400 {
    station.step()
    if is_fast {
      expect station.close_breaker(1) fails :too_fast
    } else {
      expect station.close_breaker(1) fails :too_slow
    }
  }
}

test "the breaker closes only while the synchroscope is near the top" {
  var station = station_of([100, 100])
  bring_online(edit station, 0)
  station.set_speed(1, 50_100_000)
  station.start(1)
  run_seconds(edit station, 10)

  // The needle goes around once in these 1,000 ticks, of which 20° is 55.6.
  var chances = 0
  for _ in 0..1000 {
    station.step()
    scope = generator_meters(station, 1).synchroscope else panic("the grid is live")
    var trial = copy station
    if scope.angle.abs() <= 10 * degree {
      trial.close_breaker(1)
      expect generator_meters(trial, 1).speed == 50 * hertz
        and generator_meters(trial, 1).synchroscope?.angle == 0
      chances += 1
    } else {
      expect trial.close_breaker(1) fails :out_of_phase
    }
  }

  expect chances is 55 | 56
}

test "of two breakers that close between the same ticks, the second meets a live grid" {
  var station = station_of([100, 100])
  station.set_speed(1, 51 * hertz)
  for generator in 0..2 { station.start(generator) }
  run_seconds(edit station, 10)
  station.close_breaker(0)
  expect station.close_breaker(1) fails :too_fast
}

test "generators on the grid turn together, between their settings, until one leaves" {
  var station = station_of([100, 100])
  for generator in 0..2 { bring_online(edit station, generator) }
  station.set_speed(1, 50_100_000)
  run_seconds(edit station, 10)
  expect (station.meters().frequency - 50_050_000).abs() < 100
  expect generator_meters(station, 0).speed == generator_meters(station, 1).speed
  expect station.stop(1) fails :breaker_closed

  station.open_breaker(1)
  run_seconds(edit station, 10)
  expect (station.meters().frequency - 50_000_000).abs() < 100
  expect (generator_meters(station, 1).speed - 50_100_000).abs() < 100
}
