import ./drills {
  events, generator_meters, run_seconds, run_ticks, station_with, steady_load, tripped, typical,
  warm_station, warm_up, without_shedding,
}
import /plant/neighborhood { NeighborhoodSpec }
import /plant/units { hertz }

const no_shedding = without_shedding(typical)

test "an overload trips on its thousandth tick, and one good tick starts the count again" {
  var station = warm_station([100], loads: [106], no_shedding)
  station.set_speed(0, 52 * hertz)
  station.connect(0)
  run_ticks(edit station, 999)
  station.set_demand(0, 105_000)
  station.step()
  station.set_demand(0, 106_000)
  run_ticks(edit station, 999)
  expect events(station) == []

  station.step()
  expect events(station) == [tripped(0, :overload), :blackout]
  expect station.trips()[0].watts == 106_000 and station.trips()[0].tick == station.meters().tick
}

test "every tick of a surge counts toward an overload, including the first" {
  // The surge starts at 112 kW and fades by 105 W a tick, so it's above 105 kW for 67 ticks.
  ice_plant = NeighborhoodSpec { ..steady_load(0), fridge_watts: 28_000 }
  delay = each(67, 68, 1)
  var settings = no_shedding
  settings.protection.overload.ticks = delay
  var station = station_with([100], [ice_plant], settings)
  warm_up(edit station)
  station.connect(0)
  run_seconds(edit station, 1)

  if delay == 68 {
    expect events(station) == []
  } else {
    expect events(station) == [tripped(0, :overload), :blackout]
    expect station.trips()[0].watts == 112_000 - 105 * (delay - 1)
  }
}

test "a generator whose governor is set too low is motored, and trips" {
  var station = warm_station([100, 100], loads: [10], no_shedding)
  station.connect(0)
  station.set_speed(1, 49 * hertz)
  run_seconds(edit station, 5)
  expect events(station) == [tripped(1, :reverse_power)]
  expect station.meters().is_live and generator_meters(station, 0).watts == 10_000
}

test "losing a large load overspeeds an engine, even with its breaker open" {
  var station = warm_station([100], loads: [100], no_shedding)
  station.set_speed(0, 55 * hertz)
  station.connect(0)
  run_seconds(edit station, 5)
  station.open_breaker(0)
  run_seconds(edit station, 5)
  expect events(station) == [:blackout, tripped(0, :overspeed)]
}

test "generators that fail together are listed by position, and then the blackout" {
  var station = warm_station([100, 100], loads: [260], no_shedding)
  station.connect(0)
  run_seconds(edit station, 10)
  expect events(station) == [tripped(0, :underfrequency), tripped(1, :underfrequency), :blackout]
  expect station.trips().all(trip => trip.tick == station.trips()[0].tick)
}

test "a hopeless load stalls the engine before any timer runs out" {
  var station = warm_station([100], loads: [10_000], no_shedding)
  station.connect(0)
  run_seconds(edit station, 1)
  expect events(station) == [tripped(0, :stall), :blackout]
}

test "two relays that come due together are both recorded" {
  var settings = no_shedding
  settings.protection.overload.ticks = 1
  settings.protection.underfrequency.frequency = 49 * hertz
  settings.protection.underfrequency.ticks = 1
  var station = warm_station([100], loads: [1000], settings)
  station.connect(0)
  station.step()
  expect events(station) == [tripped(0, :overload), tripped(0, :underfrequency), :blackout]
}
