// Runs generated drills on generated stations, and checks every tick and command against a plain
// model of the relays and alarms. The model works from the setup and the meters alone, and keeps
// each tick's verdict in place of a count.

import random
import ./plant/meters { GeneratorMeters }
import ./plant/protection { FrequencyLimit, PowerLimit, ProtectionSpec }
import ./plant/synchronizing { SyncWindow }
import ./plant/trips { Cause, Event, GeneratorTrip, Shed, ShedCause }
import ./plant/units { degree, hertz, ticks_per_second }

type Setup { settings: Settings, engines: List<EngineSpec>, places: List<NeighborhoodSpec> }

// The limits are tight and the timers short, so that a brief drill sets off every relay.
const touchy = Settings {
  ..Settings.typical(50 * hertz),
  sync: SyncWindow { max_slip: 2 * hertz, max_angle: 120 * degree },
  protection: ProtectionSpec {
    overload: PowerLimit { percent: 100, ticks: 23 },
    reverse_power: PowerLimit { percent: 5, ticks: 11 },
    underfrequency: FrequencyLimit { frequency: 47 * hertz, ticks: 17 },
    overspeed: FrequencyLimit { frequency: 53 * hertz, ticks: 5 },
  },
  shedding: FrequencyLimit { frequency: 48 * hertz, ticks: 7 },
  overload_shedding_ticks: 13,
}

fn quick_engine(watts: Int) -> EngineSpec {
  EngineSpec { ..EngineSpec.typical(watts), start_ticks: 2, warmup_ticks: 40 }
}

// The first neighborhood is essential, and the others are ranked against the order of the list.
fn touchy_setup() -> Setup {
  places = [0, 5, 4].map(shed_rank => NeighborhoodSpec {
    base_watts: 25_000,
    fridge_watts: 4000,
    shed_rank,
    is_essential: shed_rank == 0,
  })

  Setup { settings: touchy, engines: [100_000, 60_000, 33_333].map(quick_engine), places }
}

// Returns a station of either frequency, in which each relay has a limit and a delay of its own.
fn random_setup(edit rng: random.Rng) -> Setup {
  nominal = [50, 60][rng.below(2)] * hertz
  settings = Settings {
    ..touchy,
    nominal,
    protection: ProtectionSpec {
      overload: PowerLimit { percent: rng.below(200), ticks: 1 + rng.below(25) },
      reverse_power: PowerLimit { percent: rng.below(12), ticks: 1 + rng.below(25) },
      underfrequency: random_limit(edit rng, nominal, -1),
      overspeed: random_limit(edit rng, nominal, 1),
    },
    shedding: random_limit(edit rng, nominal, -1),
    recovery_rate: [0, 1, hertz, 5 * hertz, 100 * hertz][rng.below(5)],
    overload_shedding_ticks: if rng.below(4) == 0 { 0 } else { 1 + rng.below(25) },
    low_reserve_percent: [0, 10, 50, 100][rng.below(4)],
  }

  engines = List.filled_by(1 + rng.below(3), _ => EngineSpec {
    ..quick_engine(1000 + rng.below(150_000)),
    inertia_ms: 500 + rng.below(3000),
  })

  // There are few ranks, so that some are tied.
  places = List.filled_by(rng.below(6), _ => NeighborhoodSpec {
    base_watts: rng.below(30_000),
    fridge_watts: rng.below(4000),
    shed_rank: rng.below(3) - 1,
    is_essential: rng.below(3) == 0,
  })

  Setup { settings, engines, places }
}

// Returns a limit that's at the nominal, or up to 3.5 Hz from it in the given direction.
fn random_limit(edit rng: random.Rng, nominal: Int, direction: Int) -> FrequencyLimit {
  frequency = nominal + direction * rng.below(8) * hertz / 2
  FrequencyLimit { frequency, ticks: 1 + rng.below(25) }
}

// Returns a station with everything switched on, so that a drill starts with plenty to lose.
fn busy_station(setup: Setup) -> Station {
  var station = Station.new(setup.settings, setup.engines, setup.places)
  for index in 0..setup.engines.size { station.start(index) }
  for _ in 0..2 { station.step() }
  for index in 0..setup.engines.size { station.close_breaker(index) }
  for index in 0..setup.places.size { station.connect(index) }
  station
}

// The setup has the overload-shedding delay that's in force. Each alarm that isn't quiet is in
// `rang_at`.
type Model {
  setup: Setup,
  verdicts: Map<Text, List<Bool>> = Map(),
  rang_at: Map<Text, Int> = Map(),
  acknowledged: Set<Text> = Set(),
}

fn Model.warn(edit self, name: Str, has_cause: Bool, tick: Int) {
  if has_cause {
    _ = @rang_at.get_or_insert(name, tick)
  } else if @acknowledged.has(name) {
    _ = @acknowledged.swap_remove(name)
    _ = @rang_at.swap_remove(name)
  }
}

fn Model.alarm(self, name: Str) -> Alarm {
  tick = @rang_at.get(name) else return :quiet
  if @acknowledged.has(name) { :acknowledged(tick) } else { :ringing(tick) }
}

fn Model.capacity(self, panel: Meters) -> Int {
  var watts = 0
  for index, meter in panel.generators {
    rating = @setup.engines[index].rated_watts
    if meter.state == :online { watts += min(rating, meter.available_watts) }
  }

  watts
}

fn Model.watch_reserve(edit self, panel: Meters) {
  needed = @setup.settings.low_reserve_percent * @capacity(panel)
  @warn("reserve", 100 * (@capacity(panel) - panel.load_watts) < needed, panel.tick)
}

fn Model.check_warnings(self, panel: Meters) {
  expect panel.reserve_watts == @capacity(panel) - panel.load_watts
  expect panel.low_reserve == @alarm("reserve")

  Settings { protection, shedding, overload_shedding_ticks: delay, .. } = @setup.settings
  expect panel.shedding_ticks_left == shedding.ticks - @count("low-frequency shedding")
  expect panel.overload_shedding_ticks == delay
  if delay == 0 {
    expect panel.overload_shedding_ticks_left is none
  } else {
    expect panel.overload_shedding_ticks_left == delay - @count("overload shedding")
  }

  for index, meter in panel.generators {
    @check_relay("overload {index}", protection.overload.ticks, meter.overload)
    @check_relay("reverse_power {index}", protection.reverse_power.ticks, meter.reverse_power)
    @check_relay("underfrequency {index}", protection.underfrequency.ticks, meter.underfrequency)
    @check_relay("overspeed {index}", protection.overspeed.ticks, meter.overspeed)
  }
}

fn Model.check_relay(self, relay: Str, delay: Int, meter: RelayMeters) {
  expect meter.alarm == @alarm(relay) and meter.ticks_left == delay - @count(relay)
}

fn Model.is_due(edit self, relay: Str, is_bad: Bool, ticks: Int) -> Bool {
  edit seen = @verdicts.get_or_insert(relay, [])
  seen.push(is_bad)
  is_due = seen.last_items(ticks).count(was_bad => was_bad) == ticks
  if is_due { seen.clear() }
  is_due
}

// Returns how many of a relay's latest ticks were bad, with no good one among them.
fn Model.count(self, relay: Str) -> Int {
  seen = @verdicts.get(relay) else return 0
  seen.size - 1 - (seen.find_last_where(was_bad => not was_bad) else -1)
}

// Takes a new overload-shedding delay, unless the timer could no longer trip after exactly that.
fn Model.set_delay(edit self, ticks: Int) {
  if ticks < 0 or 0 < ticks <= @count("overload shedding") { return }

  if ticks == 0 { _ = @verdicts.swap_remove("overload shedding") }
  @setup.settings.overload_shedding_ticks = ticks
}

fn Model.causes(edit self, index: Int, meter: GeneratorMeters, tick: Int) -> List<Cause> {
  ProtectionSpec { overload, reverse_power, underfrequency: low, overspeed: high } =
    @setup.settings.protection
  rating = @setup.engines[index].rated_watts
  is_on = meter.state == :online
  has_fuel = meter.state is not :stopped | :tripped
  is_motored = -max(1000 * meter.watts, meter.milliwatts) > 10 * rating * reverse_power.percent
  rules: List<(Cause, Bool, Int)> = [
    (:overload, @is_overloaded(index, meter), overload.ticks),
    (:reverse_power, is_on and is_motored, reverse_power.ticks),
    (:underfrequency, is_on and meter.speed < low.frequency, low.ticks),
    (:overspeed, has_fuel and meter.speed > high.frequency, high.ticks),
    (:stall, is_on and 2 * meter.speed < @setup.settings.nominal, 1),
  ]

  var causes = List<Cause>()
  for (cause, is_bad, ticks) in rules {
    relay = "{cause} {index}"
    @warn(relay, is_bad and @count(relay) + 1 >= ticks.ceil_div(10), tick)
    if @is_due(relay, is_bad, ticks) { causes.push(cause) }
  }

  causes
}

// Returns the neighborhood that would go next, or none if they're all off.
fn Model.next_to_go(self, panel: Meters) -> Int? {
  var still_on = List<(Bool, Int, Int)>()
  for index, place in @setup.places {
    if panel.neighborhoods[index].feeder == :closed {
      still_on.push((place.is_essential, place.shed_rank, index))
    }
  }

  still_on.sorted().first().map(((_, _, index)) => index)
}

// Whether the grid is recovering, in a tick that took the meters from `earlier` to `panel`.
fn Model.is_recovering(self, earlier: Meters, panel: Meters) -> Bool {
  rate = @setup.settings.recovery_rate
  low = @setup.settings.protection.underfrequency
  rise = panel.frequency - earlier.frequency
  if rate == 0 or rise * ticks_per_second < rate { return false }

  var ahead: Int = panel.frequency
  for _ in 0..low.ticks / 2 { ahead += rise }
  ahead >= low.frequency
}

fn Model.is_overloaded(self, index: Int, meter: GeneratorMeters) -> Bool {
  percent = @setup.settings.protection.overload.percent
  milliwatts = min(1000 * meter.watts, meter.milliwatts)
  meter.state == :online and milliwatts > 10 * @setup.engines[index].rated_watts * percent
}

// Returns why a neighborhood has to go in this tick, or none if nobody does.
fn Model.why_shed(edit self, earlier: Meters, panel: Meters) -> ShedCause? {
  Settings { shedding: limit, overload_shedding_ticks: delay, .. } = @setup.settings
  is_anyone_on = @next_to_go(panel) is not none
  is_low = panel.is_live and panel.frequency < limit.frequency
  is_bad = is_anyone_on and is_low and not @is_recovering(earlier, panel)
  for_frequency = @is_due("low-frequency shedding", is_bad, limit.ticks)

  var is_overloaded = false
  for index, meter in panel.generators {
    if is_anyone_on and @is_overloaded(index, meter) { is_overloaded = true }
  }

  for_overload = delay > 0 and @is_due("overload shedding", is_overloaded, delay)
  if for_frequency { :underfrequency } else if for_overload { :overload } else { none }
}

// Returns what has to be recorded for a tick in which the relays saw `panel`. The meters showed
// `earlier` just before it.
fn Model.expected_trips(edit self, earlier: Meters, panel: Meters) -> List<Trip> {
  var expected = List<Trip>()
  if @why_shed(earlier, panel) is some(cause) and @next_to_go(panel) is some(index) {
    watts = panel.neighborhoods[index].watts
    event = Event.neighborhood_shed(Shed { neighborhood: index, cause })
    expected.push(entry(panel, event, panel.frequency, watts))
  }

  var survivors = 0
  for generator, meter in panel.generators {
    causes = @causes(generator, meter, panel.tick)
    if causes.is_empty() and meter.state == :online { survivors += 1 }
    for cause in causes {
      event = Event.generator_tripped(GeneratorTrip { generator, cause })
      expected.push(entry(panel, event, meter.speed, meter.watts))
    }
  }

  if panel.is_live and survivors == 0 {
    expected.push(entry(panel, :blackout, panel.frequency, panel.load_watts))
  }

  expected
}

fn entry(panel: Meters, event: Event, frequency: Int, watts: Int) -> Trip {
  Trip { tick: panel.tick, event, frequency, watts }
}

// Returns what has to be recorded for a command that's given while the meters show `panel`.
fn expected_for_command(action: Action, panel: Meters) -> List<Trip> {
  :trip(generator) | :open_breaker(generator) = action else return []
  meter = panel.generators.get(generator) else return []

  var expected = List<Trip>()
  if action is :trip(_) and meter.state != :tripped {
    event = Event.generator_tripped(GeneratorTrip { generator, cause: :emergency_stop })
    expected.push(entry(panel, event, meter.speed, meter.watts))
  }

  if meter.state == :online and panel.generators.count(other => other.state == :online) == 1 {
    expected.push(entry(panel, :blackout, panel.frequency, panel.load_watts))
  }

  expected
}

fn step_and_check(edit station: Station, edit model: Model) {
  panel = station.moved().meters()
  expected = station.trips() + model.expected_trips(station.meters(), panel)
  model.watch_reserve(panel)
  station.step()
  expect station.trips() == expected
  model.check_warnings(station.meters())
}

type Index = Int where 0 <= it <= 2
type HertzFromNominal = Int where -6 <= it <= 6
type Kilowatts = Int where 0 <= it <= 1500
type Delay = Int where -1 <= it <= 30
type Pause = Int where 0 <= it <= 30

type Action =
  | restart(Index)
  | stop(Index)
  | trip(Index)
  | close_breaker(Index)
  | open_breaker(Index)
  | set_speed((Index, HertzFromNominal))
  | connect(Index)
  | disconnect(Index)
  | set_demand((Index, Kilowatts))
  | set_delay(Delay)
  | acknowledge

fn perform(edit station: Station, action: Action) {
  match action {
    :restart(index) => {
      station.reset(index)
      station.start(index)
    }
    :stop(index) => station.stop(index)
    :trip(index) => station.trip(index)
    :close_breaker(index) => station.close_breaker(index)
    :open_breaker(index) => station.open_breaker(index)
    :set_speed((index, offset)) =>
      station.set_speed(index, station.settings.nominal + offset * hertz)
    :connect(index) => station.connect(index)
    :disconnect(index) => station.disconnect(index)
    :set_demand((index, kilowatts)) => station.set_demand(index, kilowatts * 1000)
    :set_delay(ticks) => station.set_overload_shedding_delay(ticks)
    :acknowledge => station.acknowledge()
  }
}

fn random_action(edit rng: random.Rng) -> Action {
  index = Index(rng.below(3))
  actions: List<Action> = [
    :restart(index),
    :stop(index),
    :trip(index),
    :close_breaker(index),
    :open_breaker(index),
    :set_speed((index, HertzFromNominal(rng.below(13) - 6))),
    :connect(index),
    :disconnect(index),
    :set_demand((index, Kilowatts(rng.below(1501)))),
    :set_delay(Delay(rng.below(32) - 1)),
    :acknowledge,
  ]

  actions[rng.below(actions.size)]
}

// Returns the station after a drill, in which each action is followed by a pause.
fn checked_drill(setup: Setup, drill: [(Action, Pause)]) -> Station {
  var station = busy_station(setup), model = Model { setup }
  for (action, pause) in drill {
    expected = station.trips() + expected_for_command(action, station.meters())
    perform(edit station, action) catch _ {}  // A trainee's commands are often refused.
    if action == :acknowledge { model.acknowledged = Set.of(model.rang_at.keys()) }
    if action is :set_delay(ticks) { model.set_delay(ticks) }
    expect station.trips() == expected
    model.check_warnings(station.meters())
    for _ in 0..pause { step_and_check(edit station, edit model) }
  }

  for _ in 0..100 { step_and_check(edit station, edit model) }
  station
}

test "every trip of any drill comes on the tick that the model says" (drill: [(Action, Pause)]) {
  _ = checked_drill(touchy_setup(), drill)
}

test "any station agrees with the model" (seed: u64, drill: [(Action, Pause)]) {
  var rng = random.new(seed)
  _ = checked_drill(random_setup(edit rng), drill)
}

// Few drawn drills set the delay while its timer is counting, so these always start with that.
test "a delay that changes during an overload agrees with the model" (changes: [(Delay, Pause)]) {
  var setup = touchy_setup()
  setup.settings.protection.overload = PowerLimit { percent: 0, ticks: 1000 }
  setup.places =
    List.filled(30, NeighborhoodSpec { ..setup.places[1], base_watts: 1000, fridge_watts: 0 })

  start: List<(Action, Pause)> = [(:acknowledge, 10)]
  _ = checked_drill(
    setup,
    start + changes.map(((ticks, pause)) => (Action.set_delay(ticks), pause)),
  )
}

// Returns the meters, with every alarm shown as quiet.
fn readings(station: Station) -> Meters {
  var panel = station.meters()
  panel.low_reserve = :quiet
  for edit meter in panel.generators {
    meter.overload.alarm = :quiet
    meter.reverse_power.alarm = :quiet
    meter.underfrequency.alarm = :quiet
    meter.overspeed.alarm = :quiet
  }

  panel
}

test "alarms and acknowledging change nothing else" (seed: u64, drill: [(Action, Pause)]) {
  var rng = random.new(seed)
  var setup = random_setup(edit rng)
  var station = busy_station(setup)

  // The twin's low-reserve alarm rings at other times, and its operator acknowledges at every tick.
  setup.settings.low_reserve_percent = 100 - setup.settings.low_reserve_percent
  var twin = busy_station(setup)
  for (action, pause) in drill {
    perform(edit station, action) catch _ {}
    perform(edit twin, action) catch _ {}
    for _ in 0..pause {
      station.step()
      twin.step()
      twin.acknowledge()
      expect readings(twin) == readings(station) and twin.trips() == station.trips()
    }
  }
}

test "random stations reach every kind of entry, at both frequencies" {
  var rng = random.new(1), reached = Set<(Int, Text)>()
  for _ in 0..500 {
    setup = random_setup(edit rng)
    drill = List.filled_by(12, _ => (random_action(edit rng), Pause(rng.below(12))))
    for trip in checked_drill(setup, drill).trips() {
      kind = match trip.event {
        :generator_tripped(details) => details.cause.name
        :neighborhood_shed(details) => "shed for {details.cause.name}"
        :blackout => "blackout"
      }

      reached.add((setup.settings.nominal, kind))
    }
  }

  expect reached.size == 2 * (Cause.all.size + ShedCause.all.size + 1)
}

fn drill_causes(cause: Cause, actions: [Action]) -> Bool {
  station = checked_drill(touchy_setup(), actions.map(action => (action, Pause(0))))
  station.trips().any(trip => trip.event is :generator_tripped(details) and details.cause == cause)
}

test "short drills reach every relay" {
  expect drill_causes(:overload, [:set_demand((0, 250))])
  expect drill_causes(:underfrequency, [:set_demand((0, 900))])
  expect drill_causes(:stall, [
    :set_demand((0, 1500)),
    :set_demand((1, 1500)),
    :set_demand((2, 1500)),
  ])
  expect drill_causes(:reverse_power, [:set_speed((1, -5))])
  expect drill_causes(:overspeed, [:open_breaker(1), :set_speed((1, 5))])
}
