import ./drills { lit_island, run_ticks, station_of }

test "a warm generator counts for its rating, and the reserve may be negative" {
  var station = lit_island([200], [30, 120, 18])
  expect station.meters().reserve_watts == 32_000

  station.set_demand(1, 164_000)
  expect station.meters().reserve_watts == -12_000
}

test "a cold generator counts for what it can give now" {
  var station = station_of([100], loads: [40])
  station.start(0)
  run_ticks(edit station, 1000)
  expect station.meters().reserve_watts == 0

  station.close_breaker(0)
  station.connect(0)
  expect station.meters().reserve_watts == 20_000

  run_ticks(edit station, 5000)
  expect station.meters().reserve_watts == 60_000
}

test "only the generators on the grid count, and a dead grid has no reserve" {
  var station = lit_island([200, 120], [30, 18])
  expect station.meters().reserve_watts == 272_000

  station.open_breaker(0)
  expect station.meters().reserve_watts == 72_000

  station.trip(1)
  expect station.meters().reserve_watts == 0
}
