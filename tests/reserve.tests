import ./drills { evening, evening_overload, lit_island, run_ticks, station_of, typical }
import /plant/settings { Settings }

test "a warm generator counts for its rating, and the reserve may be negative" {
  expect evening().meters().reserve_watts == 32_000
  expect evening_overload().meters().reserve_watts == -12_000
}

test "a cold generator counts for what it can give now" {
  var station = station_of([100], loads: [40])
  station.start(0)
  run_ticks(edit station, 1000)
  expect station.meters().reserve_watts == 0

  station.close_breaker(0)
  station.connect(0)
  expect station.meters().reserve_watts == 20_000

  run_ticks(edit station, 5000)
  expect station.meters().reserve_watts == 60_000
}

test "only the generators on the grid count, and a dead grid has no reserve" {
  var station = lit_island([200, 120], [30, 18])
  expect station.meters().reserve_watts == 272_000

  station.open_breaker(0)
  expect station.meters().reserve_watts == 72_000

  station.trip(1)
  expect station.meters().reserve_watts == 0
}

test "a reserve that's exactly at the limit is fine, and a watt less rings the alarm" {
  var station = evening()
  station.set_demand(1, 132_000)
  run_ticks(edit station, 1000)
  expect station.meters().low_reserve == :quiet

  station.set_demand(1, 132_001)
  expect station.meters().low_reserve == :quiet

  station.step()
  expect station.meters().low_reserve == :ringing(8001)
}

test "with a percentage of 0, only a negative reserve rings the alarm" {
  var station = lit_island([200], [100], Settings { ..typical, low_reserve_percent: 0 })
  station.set_demand(0, 200_000)
  station.step()
  expect station.meters().low_reserve == :quiet

  station.set_demand(0, 200_001)
  station.step()
  expect station.meters().low_reserve == :ringing(7002)
}

test "with a percentage of 100, any load rings the alarm, and a dead grid doesn't" {
  var station = lit_island([200], [0], Settings { ..typical, low_reserve_percent: 100 })
  expect station.meters().low_reserve == :quiet

  station.set_demand(0, 1)
  station.step()
  expect station.meters().low_reserve == :ringing(7001)

  station.open_breaker(0)
  station.acknowledge()
  station.step()
  expect station.meters().low_reserve == :quiet
}

test "the alarm judges the reserve from before that tick's shedding" {
  var station = lit_island([200], [30, 18], Settings { ..typical, overload_shedding_ticks: 1 })
  station.set_demand(0, 200_000)
  station.step()
  expect station.meters().reserve_watts == 182_000
  expect station.meters().low_reserve == :ringing(7001)
}
