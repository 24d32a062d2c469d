// Changes the overload-shedding delay in the middle of an overload.

import ./drills { account, generator_meters, lit_island, run_to, shed, tripped, typical }
import /atoll { Station }
import /plant/settings { Settings }
import /plant/trips { Event }

// Returns a station whose generator has been overloaded from tick 7,000 to this one.
fn overloaded_until(tick: Int, settings: Settings = typical) -> Station {
  var station = lit_island([200], [1, 1, 1, 120, 18], settings)
  station.set_demand(3, 195_000)
  run_to(edit station, tick)
  station
}

// Runs to tick 10,000, and returns the whole account.
fn outcome(edit station: Station) -> List<(Int, Event)> {
  run_to(edit station, 10_000)
  account(station)
}

fn sheds_at(ticks: [Int]) -> List<(Int, Event)> {
  List.filled_by(ticks.size, i => (ticks[i], shed(i, :overload)))
}

fn blackout_at(tick: Int) -> List<(Int, Event)> {
  [(tick, tripped(0, :overload)), (tick, :blackout)]
}

fn delay_and_ticks_left(station: Station) -> (Int, Int?) {
  meters = station.meters()
  (meters.overload_shedding_ticks, meters.overload_shedding_ticks_left)
}

test "a shorter delay saves the generator and the clinic" {
  var station = overloaded_until(7000)
  station.set_overload_shedding_delay(200)
  expect outcome(edit station) == sheds_at([7200, 7400, 7600, 7800])
  expect generator_meters(station, 0).state == :online
    and station.meters().neighborhoods[4].watts == 18_000
}

test "the bad ticks so far count toward a shorter delay" {
  var station = overloaded_until(7100)
  station.set_overload_shedding_delay(150)
  expect delay_and_ticks_left(station) == (150, 50)
  expect generator_meters(station, 0).overload.ticks_left == 900
  expect generator_meters(station, 0).overload.alarm == :ringing(7100)
  expect outcome(edit station) == sheds_at([7150, 7300, 7450, 7600])
  expect generator_meters(station, 0).state == :online
}

test "the bad ticks so far count toward a longer delay" {
  var station = overloaded_until(7300)
  station.set_overload_shedding_delay(600)
  expect delay_and_ticks_left(station) == (600, 300)
  expect outcome(edit station) == sheds_at([7600]) + blackout_at(8000)
}

test "switching the timer off drops its count" {
  var station = overloaded_until(7300)
  station.set_overload_shedding_delay(0)
  expect delay_and_ticks_left(station) == (0, none)

  run_to(edit station, 7500)
  station.set_overload_shedding_delay(100)
  expect delay_and_ticks_left(station) == (100, 100)
  expect outcome(edit station) == sheds_at([7600, 7700, 7800, 7900])
  expect generator_meters(station, 0).state == :online
}

test "a timer that was off in the setup can be switched on" {
  var station = overloaded_until(7500, Settings { ..typical, overload_shedding_ticks: 0 })
  station.set_overload_shedding_delay(1)
  expect outcome(edit station) == sheds_at([7501, 7502, 7503, 7504])
}

test "the delay can be up to a day, and setting it back leaves no trace" {
  var station = overloaded_until(7300), untouched = overloaded_until(7300)
  expect station.set_overload_shedding_delay(-1) fails :out_of_range
  expect station.set_overload_shedding_delay(8_640_001) fails :out_of_range
  expect delay_and_ticks_left(station) == (400, 100)

  station.set_overload_shedding_delay(8_640_000)
  expect delay_and_ticks_left(station) == (8_640_000, 8_639_700)

  station.set_overload_shedding_delay(400)
  expect delay_and_ticks_left(station) == (400, 100)
  expect outcome(edit station) == sheds_at([7400, 7800]) + blackout_at(8000)
  expect outcome(edit untouched) == account(station) and untouched.trips() == station.trips()
}

test "a delay that has already run out is refused, since the timer could only trip late" {
  var station = overloaded_until(7300)
  before = station.meters()
  expect station.set_overload_shedding_delay(each(1, 200, 300)) fails :already_counted
  expect station.meters() == before
  expect outcome(edit station) == sheds_at([7400, 7800]) + blackout_at(8000)
}

test "a delay of one more than the count sheds on the next bad tick, and not before" {
  var station = overloaded_until(7300)
  station.set_overload_shedding_delay(301)
  expect delay_and_ticks_left(station) == (301, 1) and account(station) == []
  expect outcome(edit station) == sheds_at([7301, 7602, 7903]) + blackout_at(8000)
}

test "switching off and on again counts afresh, even with no step between" {
  var station = overloaded_until(7300)
  station.set_overload_shedding_delay(0)
  station.set_overload_shedding_delay(150)
  expect outcome(edit station) == sheds_at([7450, 7600, 7750, 7900])
}

// Gets to a delay that's refused as already counted, in the way that README.md advises.
fn shorten_delay(edit station: Station, ticks: Int) {
  (delay, ticks_left) = delay_and_ticks_left(station)
  counted = delay - (ticks_left else panic("the timer is off"))
  station.set_overload_shedding_delay(counted + 1)
  station.step()
  station.set_overload_shedding_delay(ticks)
}

test "the advice for a refused delay saves the generator" {
  var station = overloaded_until(7300)
  expect station.set_overload_shedding_delay(200) fails :already_counted
  shorten_delay(edit station, 200)
  expect outcome(edit station) == sheds_at([7301, 7501, 7701, 7901])
  expect generator_meters(station, 0).state == :online
}

type Count = Int where 1 <= it <= 399

test "the advice for any refused delay sheds at once, and then at the pace that was wanted" (
  one: Count,
  other: Count,
) {
  (wanted, counted) = (min(one, other), max(one, other))
  var station = overloaded_until(7000 + counted)
  expect station.set_overload_shedding_delay(wanted) fails :already_counted
  shorten_delay(edit station, wanted)
  expect outcome(edit station).first_items(2) == sheds_at([7001 + counted, 7001 + counted + wanted])
}
