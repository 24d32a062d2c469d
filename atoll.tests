// Runs generated drills, and checks every tick against a plain model of the relays. The model works
// from the meters alone, and keeps each tick's verdict in place of a count.

import ./plant/meters { GeneratorMeters }
import ./plant/protection { FrequencyLimit, PowerLimit, ProtectionSpec }
import ./plant/synchronizing { SyncWindow }
import ./plant/trips { Cause, Event, GeneratorTrip }
import ./plant/units { degree, hertz }

// The limits are tight and the timers short, so that a brief drill sets off every relay.
const touchy = Settings {
  ..Settings.typical(50 * hertz),
  sync: SyncWindow { max_slip: 2 * hertz, max_angle: 120 * degree },
  protection: ProtectionSpec {
    overload: PowerLimit { percent: 100, ticks: 23 },
    reverse_power: PowerLimit { percent: 5, ticks: 11 },
    underfrequency: FrequencyLimit { frequency: 47 * hertz, ticks: 17 },
    overspeed: FrequencyLimit { frequency: 53 * hertz, ticks: 5 },
  },
  shedding: FrequencyLimit { frequency: 48 * hertz, ticks: 7 },
}

const ratings = [100_000, 60_000, 33_333]

// The first is essential, and the others are ranked against the order of the list.
const shedding_order = [2, 1, 0]

// Returns a station with everything switched on, so that a drill starts with plenty to lose.
fn busy_station() -> Station {
  engines = ratings.map(watts => EngineSpec {
    ..EngineSpec.typical(watts),
    start_ticks: 2,
    warmup_ticks: 40,
  })

  places = [0, 5, 4].map(shed_rank => NeighborhoodSpec {
    base_watts: 25_000,
    fridge_watts: 4000,
    shed_rank,
    is_essential: shed_rank == 0,
  })

  var station = Station.new(touchy, engines, places)
  for index in 0..3 { station.start(index) }
  for _ in 0..2 { station.step() }
  for index in 0..3 {
    station.close_breaker(index)
    station.connect(index)
  }

  station
}

type Model { verdicts: Map<Text, List<Bool>> = Map() }

fn Model.is_due(edit self, relay: Str, is_bad: Bool, ticks: Int) -> Bool {
  edit seen = @verdicts.get_or_insert(relay, [])
  seen.push(is_bad)
  is_due = seen.last_items(ticks).count(was_bad => was_bad) == ticks
  if is_due { seen.clear() }
  is_due
}

fn Model.causes(edit self, index: Int, meter: GeneratorMeters) -> List<Cause> {
  is_on = meter.state == :online
  has_fuel = meter.state is not :stopped | :tripped
  rules = [
    (Cause.overload, is_on and meter.watts > ratings[index], 23),
    (Cause.reverse_power, is_on and -20 * meter.watts > ratings[index], 11),
    (Cause.underfrequency, is_on and meter.speed < 47 * hertz, 17),
    (Cause.overspeed, has_fuel and meter.speed > 53 * hertz, 5),
    (Cause.stall, is_on and meter.speed < 25 * hertz, 1),
  ]

  var causes = List<Cause>()
  for (cause, is_bad, ticks) in rules {
    if @is_due("{cause} {index}", is_bad, ticks) { causes.push(cause) }
  }

  causes
}

// Returns what has to be recorded for a tick in which the relays saw `panel`.
fn Model.expected_trips(edit self, panel: Meters) -> List<Trip> {
  var expected = List<Trip>()
  still_on = shedding_order.filter(index => panel.neighborhoods[index].feeder == :closed)
  is_low = panel.is_live and panel.frequency < 48 * hertz and not still_on.is_empty()
  if @is_due("shedding", is_low, 7) {
    watts = panel.neighborhoods[still_on[0]].watts
    expected.push(entry(panel, :neighborhood_shed(still_on[0]), panel.frequency, watts))
  }

  var survivors = 0
  for generator, meter in panel.generators {
    causes = @causes(generator, meter)
    if causes.is_empty() and meter.state == :online { survivors += 1 }
    for cause in causes {
      event = Event.generator_tripped(GeneratorTrip { generator, cause })
      expected.push(entry(panel, event, meter.speed, meter.watts))
    }
  }

  if panel.is_live and survivors == 0 {
    expected.push(entry(panel, :blackout, panel.frequency, panel.load_watts))
  }

  expected
}

fn entry(panel: Meters, event: Event, frequency: Int, watts: Int) -> Trip {
  Trip { tick: panel.tick, event, frequency, watts }
}

fn step_and_check(edit station: Station, edit model: Model) {
  var before_trips = copy station
  before_trips.move()
  expected = station.trips() + model.expected_trips(before_trips.meters())
  station.step()
  expect station.trips() == expected
}

type Index = Int where 0 <= it <= 2
type WholeHertz = Int where 45 <= it <= 55
type Kilowatts = Int where 0 <= it <= 1500
type Pause = Int where 0 <= it <= 30

type Action =
  | restart(Index)
  | stop(Index)
  | trip(Index)
  | close_breaker(Index)
  | open_breaker(Index)
  | set_speed((Index, WholeHertz))
  | connect(Index)
  | disconnect(Index)
  | set_demand((Index, Kilowatts))

fn perform(edit station: Station, action: Action) {
  match action {
    :restart(index) => {
      station.reset(index)
      station.start(index)
    }
    :stop(index) => station.stop(index)
    :trip(index) => station.trip(index)
    :close_breaker(index) => station.close_breaker(index)
    :open_breaker(index) => station.open_breaker(index)
    :set_speed((index, speed)) => station.set_speed(index, speed * hertz)
    :connect(index) => station.connect(index)
    :disconnect(index) => station.disconnect(index)
    :set_demand((index, kilowatts)) => station.set_demand(index, kilowatts * 1000)
  }
}

// Returns the station after a drill, in which each action is followed by a pause.
fn checked_drill(drill: [(Action, Pause)]) -> Station {
  var station = busy_station(), model = Model {}
  for (action, pause) in drill {
    perform(edit station, action) catch _ {}  // A trainee's commands are often refused.
    for _ in 0..pause { step_and_check(edit station, edit model) }
  }

  for _ in 0..100 { step_and_check(edit station, edit model) }
  station
}

test "every trip of any drill comes on the tick that the model says" (drill: [(Action, Pause)]) {
  _ = checked_drill(drill)
}

fn drill_causes(cause: Cause, actions: [Action]) -> Bool {
  station = checked_drill(actions.map(action => (action, Pause(0))))
  station.trips().any(trip => trip.event is :generator_tripped(details) and details.cause == cause)
}

test "short drills reach every relay" {
  expect drill_causes(:overload, [:set_demand((0, 250))])
  expect drill_causes(:underfrequency, [:set_demand((0, 900))])
  expect drill_causes(:stall, [
    :set_demand((0, 1500)),
    :set_demand((1, 1500)),
    :set_demand((2, 1500)),
  ])
  expect drill_causes(:reverse_power, [:set_speed((1, 45))])
  expect drill_causes(:overspeed, [:open_breaker(1), :set_speed((1, 55))])
}
