// Holds a generator exactly at a relay's limit, and just beyond it.

import ./drills {
  account, generator_meters, light, lit_island, run_seconds, run_to, shed, station_of, steady_load,
  tripped, typical,
}
import /atoll { Station }
import /plant/engine { EngineSpec }
import /plant/settings { Settings }
import /plant/units { hertz }

fn limited_to(reverse_power: Int = 5, overload: Int = 105) -> Settings {
  var settings = typical
  settings.protection.reverse_power.percent = reverse_power
  settings.protection.overload.percent = overload
  settings
}

// Returns a station an hour after the smaller generator's governor was set. `small` is its
// position.
fn hour_with_governor(speed: Int, settings: Settings, small: Int, scale: Int = 1) -> Station {
  var kilowatts = List.filled(2, 200 * scale)
  kilowatts[small] = 120 * scale
  var station = lit_island(kilowatts, [132 * scale, 18 * scale], settings)
  station.set_speed(small, speed)
  run_seconds(edit station, 3600)
  station
}

test "a generator that's motored at exactly its limit stays on" {
  small = each(0, 1)
  scale = each(1, 10)
  station = hour_with_governor(48 * hertz, limited_to(reverse_power: 10), small, scale)
  expect account(station) == []
  expect generator_meters(station, small).watts == -12_000 * scale
}

test "a generator that's motored at its limit shows the very same share in every tick" {
  var station = station_of([2100, 1200], loads: [1500], limited_to(reverse_power: 10))
  light(edit station)
  station.set_speed(1, 48 * hertz)
  run_to(edit station, 20_000)
  for _ in 0..1000 {
    station.step()
    expect station.meters().frequency == 49_457_143
    expect station.meters().generators.map(set => set.milliwatts) == [1_620_000_000, -120_000_000]
  }

  expect account(station) == []
}

test "a generator that gives exactly its overload limit sheds nobody" {
  small = each(0, 1)
  scale = each(1, 10)
  station = hour_with_governor(54 * hertz, limited_to(overload: 110), small, scale)
  expect account(station) == []
  expect generator_meters(station, small).watts == 132_000 * scale
}

test "a generator that's motored beyond its limit trips on time" {
  small = each(0, 1)
  station = hour_with_governor(48 * hertz, limited_to(reverse_power: 9), small)
  expect account(station) == [(7393, tripped(small, :reverse_power))]
}

test "a generator that gives more than its overload limit sheds on time" {
  small = each(0, 1)
  station = hour_with_governor(54 * hertz, limited_to(overload: 109), small)
  expect account(station)
    == [(7494, shed(0, :overload)), (7794, tripped(1 - small, :reverse_power))]
}

test "a load of exactly the overload limit stays on, and a watt more is shed" {
  var station = lit_island(each([200, 100], [100, 200]), [210])
  extra_watts = each(0, 1)
  station.set_demand(0, 315_000 + extra_watts)
  run_seconds(edit station, 3600)
  expect account(station) == if extra_watts == 0 { [] } else { [(7400, shed(0, :overload))] }
}

test "limits that aren't whole watts are just as exact" {
  // At 105%, these give 210,007.35 W and 104,992.65 W, so one of the meters has to round up.
  ratings = each([200_007, 99_993], [99_993, 200_007])
  extra_watts = each(0, 1)
  var station = Station.new(typical, ratings.map(EngineSpec.typical), [steady_load(210)])
  light(edit station)
  station.set_demand(0, 315_000 + extra_watts)
  run_seconds(edit station, 3600)
  expect account(station) == if extra_watts == 0 { [] } else { [(7400, shed(0, :overload))] }
}

test "a generator that swings past its limit for the whole delay trips, wherever it would settle" {
  large = each(0, 1)
  var kilowatts = List.filled(2, 500)
  kilowatts[large] = 2000
  var station = lit_island(kilowatts, [100], limited_to(reverse_power: 10))
  station.set_speed(large, 48 * hertz)
  run_to(edit station, 7324)
  for _ in 1..300 {
    station.step()
    expect generator_meters(station, large).watts < -200_000
  }

  station.step()
  expect account(station) == [(7624, tripped(large, :reverse_power))]
}
