// An island's power station, for a training console to drive. The console builds a Station, calls
// `step` once for each tick, passes on the operator's commands between ticks, and shows `meters`.

// A panic would end the console, so every index and sum has to be proved safe.
must only panic explicitly

part lemmas, rules, stepping

import ./plant/alarm { Alarm }
import ./plant/engine { EngineSpec }
import ./plant/generator { Generator, State, has_burned_as_shown, is_acknowledged, is_judged }
import ./plant/grid
import ./plant/load { Load }
import ./plant/meters { GeneratorMeters, Meters, RelayMeters }
import ./plant/neighborhood { Neighborhood, NeighborhoodSpec }
import ./plant/output { Output }
import ./plant/protection { Reading, is_beyond }
import ./plant/refusal { Refusal }
import ./plant/relay { Relay }
import ./plant/settings { Settings }
import ./plant/sharing
import ./plant/shedding { GridReading, ShedRelay, Verdict, is_next }
import ./plant/synchronizing { is_close_enough }
import ./plant/timer { ends_with_bad_run }
import ./plant/trips { Cause, ShedCause, Trip, is_in_order, names_generator, names_neighborhood }
import ./plant/units { Microhertz, TicksOrOff, Watts, max_count }

pub type BadSetup =
  | too_many_generators
  | too_many_neighborhoods
  // A frequency limit is on the wrong side of the nominal, so a healthy grid would trip.
  | limits_exclude_nominal

// Generators and neighborhoods are named by their positions in the lists that built the station,
// starting from 0.
pub type Station {
  settings: Settings,
  generators: List<Generator>,
  neighborhoods: List<Neighborhood>,
  shed_relay: ShedRelay,
  low_reserve: Alarm = :quiet,
  tick: Int = 0,
  account: List<Trip> = [],
}
  // ---- What's true of any station ----
  // Its setup is one that `new` accepts.
  claim @generators.size <= max_count and @neighborhoods.size <= max_count
  claim is_nominal_healthy(@settings)
  // Every relay has the limit and the delay that the settings give it.
  claim @shed_relay.is_set_to(@settings.shedding, @settings.overload_shedding_ticks)
  claim every set in @generators {
    set.relays.are_set_to(@settings.protection, @settings.nominal)
  }
  // The generators on the grid are always in step.
  claim every a in @generators {
    every b in @generators {
      if a.state == :online and b.state == :online { a.rotor == b.rotor }
    }
  }
  // The account is in order of time.
  claim every trip in @account { trip.tick <= @tick }
  claim every i in 1..@account.size { @account[i - 1].tick <= @account[i].tick }

  // ---- What may change the setup ----

  // The order of shedding stays as it was given, and so does every setting but one delay.
  claim every method {
    @settings
        == Settings { ..old @settings, overload_shedding_ticks: @settings.overload_shedding_ticks }
      and every_neighborhood(old self, self, (was, now) => {
        now.shed_rank == was.shed_rank and now.is_essential == was.is_essential
      })
  }
  // The overload-shedding delay stays until it's set again.
  claim every method except [set_overload_shedding_delay] { @settings == old @settings }
  // An engine keeps its spec, including the rating that its relays' percentages are of.
  claim every method {
    every_generator(old self, self, (was, now) => now.engine.spec == was.engine.spec)
  }

  // ---- What may change the operator's controls ----

  // A command that's refused changes nothing.
  claim every method {
    if fails { identical(self, old self) }
  }
  // Only `close_breaker` puts a generator on the grid.
  claim every method except [close_breaker] {
    every_generator(old self, self, (was, now) => was.state == :online or now.state != :online)
  }
  // Only `reset` releases a generator that has tripped.
  claim every method except [reset] {
    every_generator(old self, self, (was, now) => was.state != :tripped or now.state == :tripped)
  }
  // Only `set_speed` changes a governor's setting.
  claim every method except [set_speed] {
    every_generator(old self, self, (was, now) => now.engine.set_speed == was.engine.set_speed)
  }
  // Only `set_demand` changes what a neighborhood asks for apart from its refrigerators.
  claim every method except [set_demand] {
    every_neighborhood(old self, self, (was, now) => now.base_watts == was.base_watts)
  }

  // ---- What may change the machines ----

  // Fuel used never goes down, and an engine that's shut off burns none.
  claim every method { every_generator(old self, self, fuel_is_sound) }
  // No command warms an engine, changes its power or burns fuel.
  claim every pub method except [step] {
    every_generator(old self, self, (was, now) => now.engine.runs_like(was.engine))
  }
  // No command changes an engine's speed or phase at once, apart from joining the grid.
  claim every pub method except [step, close_breaker] {
    every_generator(old self, self, (was, now) => now.rotor == was.rotor)
  }
  // No command changes a surge.
  claim every pub method except [step] {
    every_neighborhood(old self, self, (was, now) => now.fridges == was.fridges)
  }

  // ---- What may change the timers and alarms ----

  // No command moves the clock, the low-frequency shedding timer or a generator's timers, so none
  // can hasten their trips or put them off.
  claim every pub method except [step] {
    @tick == old @tick
      and @shed_relay.underfrequency == (old @shed_relay).underfrequency
      and every_generator(old self, self, (was, now) => now.relays.count_like(was.relays))
  }
  // Just one command changes the overload-shedding timer.
  claim every pub method except [step, set_overload_shedding_delay] {
    @shed_relay == old @shed_relay
  }
  // No command but `acknowledge` changes an alarm, not even a reset.
  claim every pub method except [step, acknowledge] {
    @low_reserve == old @low_reserve
      and every_generator(old self, self, (was, now) => now.relays == was.relays)
  }

  // ---- What may change the account ----

  // The account only grows, and it gains just what has happened, in order and with nothing twice.
  claim every pub method { is_accounted_for(old self, self) }
  // Apart from these three, no call trips or sheds anything, or leaves the grid dead.
  claim every pub method except [step, trip, open_breaker] { @account == old @account }

// Builds a station whose engines are all stopped, and whose neighborhoods are all switched off.
export fn Station.new(
  settings: Settings,
  generators: [EngineSpec],
  neighborhoods: [NeighborhoodSpec],
) -> Station fails BadSetup {
  claim succeeds
    == (max(generators.size, neighborhoods.size) <= 1000 and is_nominal_healthy(settings))
  claim if generators.size > 1000 {
    fails :too_many_generators
  } else if neighborhoods.size > 1000 {
    fails :too_many_neighborhoods
  } else {
    succeeds or fails :limits_exclude_nominal
  }

  claim if succeeds {
    result.settings == settings
      and result.account.is_empty()
      and not result.is_live()
      and result.neighborhoods.size == neighborhoods.size
      and every i in 0..neighborhoods.size {
        result.neighborhoods[i].feeder == :open
          and result.neighborhoods[i].base_watts == neighborhoods[i].base_watts
          and result.neighborhoods[i].shed_rank == neighborhoods[i].shed_rank
          and result.neighborhoods[i].is_essential == neighborhoods[i].is_essential
      }
  }

  claim if succeeds {
    result.tick == 0
      and result.shed_relay.has_seen_nothing()
      and result.low_reserve == :quiet
      and result.generators.size == generators.size
      and every i in 0..generators.size {
        result.generators[i].state == :stopped
          and result.generators[i].engine.spec == generators[i]
          and result.generators[i].engine.set_speed == settings.nominal
          and result.generators[i].relays.have_seen_nothing()
          and every relay: Cause {
            result.generators[i].relays.alarm(relay) is none | some(:quiet)
          }
      }
  }

  if generators.size > max_count { fail :too_many_generators }
  if neighborhoods.size > max_count { fail :too_many_neighborhoods }
  if not settings.allow_nominal() { fail :limits_exclude_nominal }

  Station {
    settings,
    generators: generators.map(spec => Generator.new(spec, settings)),
    neighborhoods: neighborhoods.map(spec => Neighborhood.new(spec, settings.surge)),
    shed_relay: ShedRelay.new(settings.shedding, settings.overload_shedding_ticks),
  }
}

// Starts a stopped engine, which runs up to its governor's setting.
export fn Station.start(edit self, generator: Int) fails Refusal {
  spec was = (old self).state_of(generator)

  claim succeeds == (was is not none and was != :tripped)
  claim if was is none { fails :no_such_generator }
  claim if was == :tripped { fails :needs_reset }
  claim @state_of(generator) == if was == :stopped { :starting } else { was }
  claim changes_only_generator(old self, self, generator)

  edit set = @generators.get(generator) else fail :no_such_generator
  set.start()
}

// Shuts off an engine's fuel, and lets it coast to rest.
export fn Station.stop(edit self, generator: Int) fails Refusal {
  spec was = (old self).state_of(generator)

  claim succeeds == (was is not none and was != :online)
  claim if was is none { fails :no_such_generator }
  claim if was == :online { fails :breaker_closed }
  claim @state_of(generator) == if was is some(:starting | :running) { :stopped } else { was }
  claim changes_only_generator(old self, self, generator)

  edit set = @generators.get(generator) else fail :no_such_generator
  set.stop()
}

// Sets the speed that a governor holds at no load, in microhertz, within 10% of the nominal.
export fn Station.set_speed(edit self, generator: Int, speed: Int) fails Refusal {
  spec was = (old self).state_of(generator)

  claim succeeds
    == (was is not none and 10 * (speed - @settings.nominal).abs() <= @settings.nominal)
  claim if was is none { fails :no_such_generator } else { succeeds or fails :out_of_range }
  claim if succeeds { @generators[generator].engine.set_speed == speed }
  claim @state_of(generator) == was
  claim changes_only_generator(old self, self, generator)

  edit set = @generators.get(generator) else fail :no_such_generator
  nominal = @settings.nominal
  if not nominal * 9 / 10 <= speed <= nominal * 11 / 10 { fail :out_of_range }
  set.engine.set_speed = speed
}

// Puts a running generator on the grid. If the grid is live, its speed and phase have to be within
// the settings' window.
export fn Station.close_breaker(edit self, generator: Int) fails Refusal {
  spec before = old @generators
  spec was = (old self).state_of(generator)

  claim succeeds
    == (before.get(generator) is some(joining) and may_join(joining, before, @settings))
  claim if succeeds { @generators[generator].state == :online }
  claim if succeeds and not old @is_live() {
    @generators[generator].rotor == before[generator].rotor
  }

  claim changes_only_generator(old self, self, generator)

  // A refusal tells the operator what to put right, and the speed comes before the phase.
  claim if was is none { fails :no_such_generator }
  claim if was is some(:stopped | :starting | :tripped) { fails :not_running }
  claim every other in before {
    if was == :running and other.state == :online {
      slip = before[generator].rotor.speed - other.rotor.speed
      if slip > @settings.sync.max_slip {
        fails :too_fast
      } else if -slip > @settings.sync.max_slip {
        fails :too_slow
      } else {
        succeeds or fails :out_of_phase
      }
    }
  }

  live = grid.rotor(@generators)
  edit set = @generators.get(generator) else fail :no_such_generator
  set.close_breaker(live, @settings.sync)
}

// Takes a generator off the grid, and leaves its engine running.
export fn Station.open_breaker(edit self, generator: Int) fails Refusal {
  spec was = (old self).state_of(generator)

  claim succeeds == (was is not none)
  claim if was is none { fails :no_such_generator }
  claim @state_of(generator) == if was == :online { :running } else { was }
  claim changes_only_generator(old self, self, generator)
  claim has_recorded_command(old self, (old self).meters(), self, generator)

  blackout = @blackout_entry(@load())
  edit set = @generators.get(generator) else fail :no_such_generator
  set.open_breaker()
  @record_if_dark(blackout)
}

// Trips a generator at once, as its emergency stop does. An instructor can use this for a fault.
export fn Station.trip(edit self, generator: Int) fails Refusal {
  spec was = (old self).state_of(generator)

  claim succeeds == (was is not none)
  claim if was is none { fails :no_such_generator }
  claim if succeeds { @state_of(generator) == :tripped }
  claim changes_only_generator(old self, self, generator)
  claim has_recorded_command(old self, (old self).meters(), self, generator)

  set = @generators.get(generator) else fail :no_such_generator
  if set.state == :tripped { return }

  blackout = @blackout_entry(@load())
  watts = sharing.outputs(@generators, @load())[generator].watts
  @account.push(trips.of_generator(@tick, generator, :emergency_stop, set.rotor.speed, watts))
  @generators[generator].trip()
  @record_if_dark(blackout)
}

// Releases a generator that has tripped, so that it can be started again.
export fn Station.reset(edit self, generator: Int) fails Refusal {
  spec was = (old self).state_of(generator)

  claim succeeds == (was is not none)
  claim if was is none { fails :no_such_generator }
  claim @state_of(generator) == if was == :tripped { :stopped } else { was }
  claim changes_only_generator(old self, self, generator)

  edit set = @generators.get(generator) else fail :no_such_generator
  set.reset()
}

// Switches a neighborhood on, including one that has been shed.
export fn Station.connect(edit self, neighborhood: Int) fails Refusal {
  claim succeeds == (0 <= neighborhood < @neighborhoods.size)
  claim succeeds or fails :no_such_neighborhood
  claim if succeeds { @neighborhoods[neighborhood].feeder == :closed }
  claim changes_only_neighborhood(old self, self, neighborhood)

  edit place = @neighborhoods.get(neighborhood) else fail :no_such_neighborhood
  place.feeder = :closed
}

// Switches a neighborhood off.
export fn Station.disconnect(edit self, neighborhood: Int) fails Refusal {
  claim succeeds == (0 <= neighborhood < @neighborhoods.size)
  claim succeeds or fails :no_such_neighborhood
  claim if succeeds { @neighborhoods[neighborhood].feeder == :open }
  claim changes_only_neighborhood(old self, self, neighborhood)

  edit place = @neighborhoods.get(neighborhood) else fail :no_such_neighborhood
  place.feeder = :open
}

// Changes what a neighborhood asks for apart from its refrigerators, from 0 to 10 MW.
export fn Station.set_demand(edit self, neighborhood: Int, base_watts: Int) fails Refusal {
  claim succeeds == (0 <= neighborhood < @neighborhoods.size and 0 <= base_watts <= 10_000_000)
  claim if 0 <= neighborhood < @neighborhoods.size {
    succeeds or fails :out_of_range
  } else {
    fails :no_such_neighborhood
  }

  claim if succeeds {
    @neighborhoods[neighborhood].base_watts == base_watts
      and @neighborhoods[neighborhood].feeder == (old @neighborhoods)[neighborhood].feeder
  }

  claim changes_only_neighborhood(old self, self, neighborhood)

  edit place = @neighborhoods.get(neighborhood) else fail :no_such_neighborhood
  place.base_watts = Watts.of(base_watts) else fail :out_of_range
}

// Sets the overload-shedding delay, from 0 to a day in ticks. 0 switches that timer off, and drops
// its count. Any other delay keeps the bad ticks that are already counted, and has to be more.
export fn Station.set_overload_shedding_delay(edit self, ticks: Int) fails Refusal {
  spec seen = (old @shed_relay).overload_history()

  claim if not 0 <= ticks <= 8_640_000 {
    fails :out_of_range
  } else if ticks > 0 and ends_with_bad_run(seen, ticks) {
    fails :already_counted
  } else {
    succeeds
  }

  claim if succeeds {
    @settings.overload_shedding_ticks == ticks
      and @shed_relay.overload_history() == if ticks == 0 { [] } else { seen }
  }

  // It sheds nobody, records nothing, and changes no machine or alarm.
  claim identical(self, Station { ..old self, settings: @settings, shed_relay: @shed_relay })

  delay = TicksOrOff.of(ticks) else fail :out_of_range
  @shed_relay.set_overload_delay(delay)
  @settings.overload_shedding_ticks = delay
}

// Acknowledges every alarm that's ringing.
export fn Station.acknowledge(edit self) {
  claim @low_reserve.is_silenced(old @low_reserve)
  claim every i in 0..@generators.size { is_acknowledged((old @generators)[i], @generators[i]) }
  claim identical(self, Station { ..old self, generators: @generators, low_reserve: @low_reserve })

  for edit set in @generators { set.acknowledge() }
  @low_reserve.acknowledge()
}

// Advances the station by one tick. The machines move first, and then every relay judges the same
// readings, so a trip only affects the other relays from the next tick.
export fn Station.step(edit self) {
  spec moved = (old self).moved()
  spec panel = moved.meters()
  spec rise = panel.frequency - (old self).meters().frequency
  spec cause = shed_cause(old self, panel, rise)
  spec known = (old @account).size

  // Every timer and alarm sees the tick once, and just what's due is shed, tripped and recorded.
  claim is_read_between(old self, panel, self)
  claim has_shed(old self, panel, rise, self)
  claim has_judged_generators(old self, panel, self)
  claim has_recorded(old self, panel, rise, self)
  claim has_watched_reserve(old self, panel, self)

  // The relays judge the load that the engines have just carried, and then only work switches.
  claim has_carried_load(old self, panel, moved)
  claim every_generator(old self, moved, has_burned_as_shown)
  claim changes_only_switches(moved, self)

  // Shedding keeps to its order, and happens when the grid needs it and at no other time.
  claim is_shed_in_order(old @neighborhoods, @neighborhoods)
  claim spares_essentials(old self, self)
  claim if cause == :overload { may_shed_for_overload(old self, panel, self) }
  claim if cause != :overload { spares_healthy_grid(old self, self) }
  claim if cause != :overload { spares_recovering_grid(old self, panel, rise, self) }
  claim if cause is not none { has_lost_neighborhood(old self, self) }
  claim counts_sinking_grid(old self, panel, rise, self)

  // A stalled generator always trips, and no trip has readings that are within the limits.
  claim trips_stalled_generators(old self, self)
  claim every trip in @account[known..] { is_beyond_limit(trip, old self) }

  // A timed relay never trips with its alarm left quiet, and no step stops an alarm ringing.
  claim every trip in @account[known..] { is_warned_of(trip, self) }
  claim keeps_ringing(old self, self)

  earlier = grid.rotor(@generators)?.speed else 0
  load_watts = @move()
  @protect(earlier, load_watts)

  proof someone_is_next(old self)
  proof moving_owes_the_same(old self, moved, panel, rise, self)
  proof stalls_are_due(old self, panel, self)
  proof entries_are_justified(old self, panel, rise, self)
}

// Reads every meter on the panel.
export fn Station.meters(self) -> Meters {
  claim shows(result, self)
  claim result.generators.sum(meter => meter.watts) == result.load_watts
  claim result.neighborhoods.sum(meter => meter.watts) == result.load_watts
  claim every meter in result.generators {
    if meter.state != :online { meter.watts == 0 and meter.milliwatts == 0 }
  }

  claim result.reserve_watts == capacity(self) - result.load_watts
  claim @shed_relay.underfrequency.has_left(result.shedding_ticks_left)
  claim result.overload_shedding_ticks == @settings.overload_shedding_ticks
  claim (result.overload_shedding_ticks_left is none) == (@settings.overload_shedding_ticks == 0)
  claim if result.overload_shedding_ticks_left is some(ticks) {
    @shed_relay.overload is some(timer) and timer.has_left(ticks)
  }

  claim result.is_live or (result.frequency == 0 and result.reserve_watts == 0)
  claim if result.is_live {
    every i, set in @generators {
      sharing.is_share(output_of(result.generators[i]), set, @generators, result.load_watts)
    }
  }

  // A synchroscope shows the very slip and angle that its breaker goes by.
  claim every i, set in @generators {
    (result.generators[i].synchroscope is not none) == result.is_live
      and every other in @generators {
        if other.state == :online and result.generators[i].synchroscope is some(scope) {
          scope.is_between(set.rotor, other.rotor)
        }
      }
  }

  live = grid.rotor(@generators)
  load_watts = @load()
  outputs = sharing.outputs(@generators, load_watts)
  Meters {
    tick: @tick,
    is_live: live is not none,
    frequency: live?.speed else 0,
    load_watts,
    reserve_watts: load.capacity(@generators) - load_watts,
    low_reserve: @low_reserve,
    shedding_ticks_left: @shed_relay.underfrequency.ticks_left(),
    overload_shedding_ticks_left: @shed_relay.overload?.ticks_left(),
    overload_shedding_ticks: @settings.overload_shedding_ticks,
    generators: List.filled_by(
      @generators.size,
      i => meters.of_generator(@generators[i], outputs[i], live, @settings.nominal),
    ),
    neighborhoods: @neighborhoods.map(place => meters.of_neighborhood(place, live is not none)),
  }
}

// Returns every trip so far, oldest first. It's borrowed until the next command or step.
export fn Station.trips(self) -> [Trip] {
  claim result == @account

  @account
}

// Returns what to record if the grid were to go dark now, or none if it already is.
fn Station.blackout_entry(self, load_watts: Load) -> Trip? {
  live = try grid.rotor(@generators)
  Trip { tick: @tick, event: :blackout, frequency: live.speed, watts: load_watts }
}

fn Station.record_if_dark(edit self, blackout: Trip?) {
  proved require if blackout is some(entry) { entry.tick == @tick }

  if blackout is some(entry) and not @is_live() { @account.push(entry) }
}

fn Station.is_live(self) -> Bool { grid.rotor(@generators) is not none }

fn Station.load(self) -> Load { load.total(@neighborhoods, @is_live()) }
