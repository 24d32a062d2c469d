// Draws stations whose steady state is known exactly, and sets every limit to just that.

import random
import ./drills { account, generator_meters, run_ticks, steady_load }
import /atoll { Station }
import /plant/engine { EngineSpec }
import /plant/protection { FrequencyLimit, PowerLimit, ProtectionSpec }
import /plant/settings { Settings }
import /plant/synchronizing { SyncWindow }
import /plant/units { degree, hertz, max_watts }

// A generator, with the percentage of its rating that its governor is set to settle at.
type Duty { engine: EngineSpec, percent: Int }
type Plan { nominal: Int, frequency: Int, duties: List<Duty> }

// Every swing has died away by then, so it's also the delay of every timer.
const settling_ticks = 20_000

fn random_engine(edit rng: random.Rng, rated_watts: Int) -> EngineSpec {
  EngineSpec {
    ..EngineSpec.typical(rated_watts),
    inertia_ms: 1000 + rng.below(3000),
    droop_permille: 20 + rng.below(41),
    response_ticks: 10 + rng.below(40),
    start_ticks: 1,
    warmup_ticks: 1,
  }
}

// The first generator has room to govern. The others may be at either end of their engines' power.
// No two have the same rating.
fn random_plan(edit rng: random.Rng) -> Plan {
  smallest = [1000, 100_000, 3_000_000][rng.below(3)]
  duties = List.filled_by(2 + rng.below(3), i => Duty {
    engine: random_engine(edit rng, smallest + 400 * rng.below(smallest / 200) + 100 * i),
    percent: if i == 0 { rng.below(101) } else { [-10, -5, 60, 105, 110][rng.below(5)] },
  })

  var plan = Plan { nominal: [50, 60][rng.below(2)] * hertz, frequency: 0, duties }
  plan.frequency = plan.nominal - rng.below(hertz)
  if plan.load_watts() < 0 { plan.duties[0].percent = 100 }
  plan
}

fn Plan.load_watts(self) -> Int {
  @duties.sum(duty => duty.engine.rated_watts * duty.percent) / 100
}

fn Plan.settings(self) -> Settings {
  percents = @duties.map(duty => duty.percent).sorted()
  ticks = settling_ticks
  low = FrequencyLimit { frequency: @frequency, ticks }
  Settings {
    ..Settings.typical(@nominal),
    sync: SyncWindow { max_slip: hertz, max_angle: 180 * degree },
    protection: ProtectionSpec {
      overload: PowerLimit { percent: percents[percents.size - 1], ticks },
      reverse_power: PowerLimit { percent: max(0, -percents[0]), ticks },
      underfrequency: low,
      overspeed: FrequencyLimit { frequency: @nominal, ticks },
    },
    shedding: low,
    overload_shedding_ticks: ticks,
  }
}

// Returns the station as it takes the plan's load, and this many watts more.
fn Plan.station(self, extra_watts: Int = 0) -> Station {
  places = List.filled(4, steady_load(0))
  var station = Station.new(@settings(), @duties.map(duty => duty.engine), places)
  for index in 0..@duties.size { station.start(index) }
  station.step()
  for index, duty in @duties {
    station.close_breaker(index)

    // At either end of its power, the governor asks for more than the engine can do.
    asked = match duty.percent {
      -10 => -20
      110 => 120
      else => duty.percent
    }

    station.set_speed(index, @frequency + @nominal * duty.engine.droop_permille * asked / 100_000)
  }

  var left = @load_watts() + extra_watts
  for place in 0..places.size {
    station.set_demand(place, min(left, max_watts))
    station.connect(place)
    left -= min(left, max_watts)
  }

  station
}

fn is_any_timer_counting(station: Station) -> Bool {
  meters = station.meters()
  meters.shedding_ticks_left < settling_ticks
    or meters.overload_shedding_ticks_left != settling_ticks
    or meters.generators.any(set => {
      relays = [set.overload, set.reverse_power, set.underfrequency, set.overspeed]
      relays.any(relay => relay.ticks_left < settling_ticks)
    })
}

test "any station settles on its exact shares and frequency, and no timer counts" (seed: u64) {
  set_time_limit(120s)
  var rng = random.new(seed)
  plan = random_plan(edit rng)
  var station = plan.station()
  run_ticks(edit station, settling_ticks)
  for _ in 0..200 {
    station.step()
    expect station.meters().generators.map(set => 100 * set.watts)
      == plan.duties.map(duty => duty.engine.rated_watts * duty.percent)
    expect station.meters().frequency == plan.frequency
    expect account(station) == [] and not is_any_timer_counting(station)
  }
}

test "no timer counts at a limit that isn't a whole watt" (seed: u64) {
  set_time_limit(120s)
  var rng = random.new(seed)
  var plan = random_plan(edit rng)

  // Two generators have the same duty, so moving a few watts of rating keeps the load whole.
  percent = [-9, -5, 101, 105][rng.below(4)]
  moved_watts = 1 + rng.below(99)
  rated_watts = plan.duties[0].engine.rated_watts
  plan.duties[0].percent = 100
  plan.duties.truncate(1)
  for change in [-moved_watts, moved_watts] {
    plan.duties.push(Duty { engine: random_engine(edit rng, rated_watts + 100 + change), percent })
  }

  var station = plan.station()
  run_ticks(edit station, settling_ticks)
  for _ in 0..200 {
    station.step()
    expect account(station) == [] and not is_any_timer_counting(station)
  }
}

test "a watt more than the limits allow is an overload in every tick" (seed: u64) {
  var rng = random.new(seed)
  var plan = random_plan(edit rng)
  percent = 1 + rng.below(109)
  for edit duty in plan.duties { duty.percent = percent }
  var station = plan.station(extra_watts: 1)
  for tick in 1..2000 {
    station.step()
    expect station.meters().overload_shedding_ticks_left == settling_ticks - tick
  }
}

test "the order of the generators changes no reading" (seed: u64) {
  var rng = random.new(seed)
  plan = random_plan(edit rng)
  var order = List.filled_by(plan.duties.size, i => i)
  rng.shuffle(edit order)
  extra_watts = rng.below(4)
  var station = plan.station(extra_watts)
  var twin = Plan { ..plan, duties: order.map(i => plan.duties[i]) }.station(extra_watts)
  for _ in 0..1000 {
    station.step()
    twin.step()
    var expected = station.meters()
    expected.generators = order.map(i => generator_meters(station, i))
    expect twin.meters() == expected
  }
}
