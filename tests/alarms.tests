import ./drills {
  evening, evening_overload, events, generator_meters, lit_island, run_ticks, run_to, tripped,
  typical,
}
import /atoll { Station }
import /plant/alarm { Alarm }
import /plant/settings { Settings }
import /plant/units { hertz }

// Lists the alarms that aren't quiet.
fn alarms(station: Station) -> List<(Text, Alarm)> {
  meters = station.meters()
  var all: List<(Text, Alarm)> = [("low reserve", meters.low_reserve)]
  for index, meter in meters.generators {
    all.push(("overload {index}", meter.overload.alarm))
    all.push(("reverse power {index}", meter.reverse_power.alarm))
    all.push(("low frequency {index}", meter.underfrequency.alarm))
    all.push(("overspeed {index}", meter.overspeed.alarm))
  }

  all.filter(((_, alarm)) => alarm != :quiet)
}

test "a healthy station's alarms are quiet, up to the reserve's limit" {
  expect alarms(lit_island([200, 120], each([220, 18], [30, 180, 18], [30, 18]))) == []

  var station = evening()
  expect alarms(station) == []

  station.set_demand(1, 132_000)
  run_ticks(edit station, 1000)
  expect alarms(station) == []
}

test "an overload's alarms ring until they're acknowledged, and go quiet with their causes" {
  var station = evening_overload()
  run_to(edit station, 7099)
  expect alarms(station) == [("low reserve", :ringing(7001))]

  run_to(edit station, each(7100, 9000))
  expect alarms(station) == [("low reserve", :ringing(7001)), ("overload 0", :ringing(7100))]

  run_to(edit station, 9000)
  station.acknowledge()
  station.step()
  expect alarms(station) == [("low reserve", :acknowledged(7001))]
  expect station.meters().reserve_watts == 18_000

  station.disconnect(1)
  run_ticks(edit station, 1000)
  station.connect(1)
  station.step()
  expect alarms(station) == [("low reserve", :ringing(10_002))]
}

test "alarms go on ringing through a blackout and a reset" {
  var station = evening_overload(Settings { ..typical, overload_shedding_ticks: 0 })
  run_to(edit station, 9000)
  station.reset(0)
  station.step()
  expect events(station) == [tripped(0, :overload), :blackout]
  expect station.meters().reserve_watts == 0
  expect alarms(station) == [("low reserve", :ringing(7001)), ("overload 0", :ringing(7100))]
}

test "a good tick doesn't change when an alarm began to ring" {
  var station = lit_island([200], [1, 30, 120, 18])
  expect alarms(station) == []

  for (watts, ticks) in [(163_000, 399), (161_000, 1), (163_000, 2000)] {
    station.set_demand(2, watts)
    run_ticks(edit station, ticks)
  }

  expect generator_meters(station, 0).overload.alarm == :ringing(7100)
}

test "bad sharing rings the overloaded generator's alarm, and not low reserve" {
  var station = lit_island([200, 120], [30, 180, 18])
  station.set_speed(0, 53 * hertz)
  run_ticks(edit station, 2000)
  expect alarms(station) == [("overload 0", :ringing(7199))]
}

test "acknowledging doesn't put off a trip, and the alarm is quiet in the step after it" {
  var station = lit_island([200, 120], [30, 18])
  station.set_speed(1, 50 * hertz)
  run_to(edit station, 7100)
  expect alarms(station) == [("reverse power 1", :ringing(7090))]

  station.acknowledge()
  run_to(edit station, 7360)
  expect events(station) == [tripped(1, :reverse_power)] and station.trips()[0].tick == 7360
  expect alarms(station) == [("reverse power 1", :acknowledged(7090))]

  station.step()
  expect alarms(station) == []
}
