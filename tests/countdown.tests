import ./drills {
  evening_overload, events, generator_meters, lit_island, run_ticks, tripped, typical,
}
import /plant/settings { Settings }
import /plant/units { hertz }

test "the meters count down to shedding and to the trip, and afresh once a timer has tripped" {
  var station = evening_overload()
  run_ticks(edit station, 250)
  expect station.meters().reserve_watts == -12_000
  expect generator_meters(station, 0).overload.ticks_left == 750
  expect station.meters().overload_shedding_ticks_left == 150
  expect station.meters().shedding_ticks_left == 20

  run_ticks(edit station, 150)
  expect generator_meters(station, 0).overload.ticks_left == 600
  expect station.meters().overload_shedding_ticks_left == 400

  station.step()
  expect generator_meters(station, 0).overload.ticks_left == 1000
}

test "a relay trips when its meter said that it would" {
  var station = lit_island([200, 120], [30, 18])
  station.set_speed(1, 50 * hertz)
  run_ticks(edit station, 100)
  expect generator_meters(station, 1).reverse_power.ticks_left == 260
  expect generator_meters(station, 0).reverse_power.ticks_left == 300

  run_ticks(edit station, 259)
  expect generator_meters(station, 1).reverse_power.ticks_left == 1 and events(station) == []

  station.step()
  expect events(station) == [tripped(1, :reverse_power)]
}

test "a timer that's switched off shows none" {
  station = lit_island([200], [18], Settings { ..typical, overload_shedding_ticks: 0 })
  expect station.meters().overload_shedding_ticks_left is none
  expect station.meters().overload_shedding_ticks == 0
}
