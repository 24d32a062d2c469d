// The words that the station's claims use. In each rule, `before` is the station as a call found
// it, and `panel` is what the meters showed just before anything tripped.

part of atoll

// ---- Every call ----

// Whether the station has the same number of generators, and each has kept a rule. The rule is
// given the generator as it was, and then as it is now.
spec fn every_generator(
  before: Station,
  after: Station,
  rule: pure fn(Generator, Generator) -> Bool,
) -> Bool {
  after.generators.size == before.generators.size
    and every i in 0..after.generators.size { rule(before.generators[i], after.generators[i]) }
}

// Whether the station has the same number of neighborhoods, and each has kept a rule.
spec fn every_neighborhood(
  before: Station,
  after: Station,
  rule: pure fn(Neighborhood, Neighborhood) -> Bool,
) -> Bool {
  after.neighborhoods.size == before.neighborhoods.size and every i in 0..after.neighborhoods.size {
    rule(before.neighborhoods[i], after.neighborhoods[i])
  }
}

spec fn is_nominal_healthy(settings: Settings) -> Bool {
  settings.nominal >= settings.shedding.frequency
    and settings.nominal >= settings.protection.underfrequency.frequency
    and settings.nominal <= settings.protection.overspeed.frequency
}

spec fn fuel_is_sound(before: Generator, after: Generator) -> Bool {
  burned = after.engine.fuel_used_ml() - before.engine.fuel_used_ml()
  if before.state is :stopped | :tripped { burned == 0 } else { burned >= 0 }
}

spec fn is_accounted_for(before: Station, after: Station) -> Bool {
  known = before.account.size
  if after.account.size < known or after.generators.size != before.generators.size { return false }
  if after.neighborhoods.size != before.neighborhoods.size { return false }

  added = after.account[known..]
  after.account[..known] == before.account
    and added.all(trip => trip.tick == after.tick)
    and is_in_order(added)
    and added.any(trip => trip.event == :blackout) == (before.is_live() and not after.is_live())
    and every i in 0..after.generators.size {
      added.any(trip => names_generator(trip, i))
        == (before.generators[i].state != :tripped and after.generators[i].state == :tripped)
    }
    and every i in 0..after.neighborhoods.size {
      added.any(trip => names_neighborhood(trip, i))
        == (before.neighborhoods[i].feeder != :shed and after.neighborhoods[i].feeder == :shed)
    }
}

// ---- The meters ----

spec fn shows(panel: Meters, station: Station) -> Bool {
  panel.tick == station.tick
    and panel.low_reserve == station.low_reserve
    and panel.is_live == station.generators.any(set => set.state == :online)
    and panel.generators.size == station.generators.size
    and panel.neighborhoods.size == station.neighborhoods.size
    and every i, set in station.generators {
      panel.generators[i].state == set.state
        and panel.generators[i].speed == set.rotor.speed
        and panel.generators[i].set_speed == set.engine.set_speed
        and panel.generators[i].available_watts == set.engine.available_watts()
        and panel.generators[i].fuel_ml_per_hour == set.fuel_ml_per_hour()
        and panel.generators[i].fuel_used_ml == set.engine.fuel_used_ml()
        and shows_relay(panel.generators[i].overload, set.relays.overload)
        and shows_relay(panel.generators[i].reverse_power, set.relays.reverse_power)
        and shows_relay(panel.generators[i].underfrequency, set.relays.underfrequency)
        and shows_relay(panel.generators[i].overspeed, set.relays.overspeed)
        and (set.state != :online or panel.frequency == set.rotor.speed)
    }
    and every i, place in station.neighborhoods {
      panel.neighborhoods[i].feeder == place.feeder
        and panel.neighborhoods[i].demand_watts == place.demand()
        and panel.neighborhoods[i].watts
          == if panel.is_live and place.feeder == :closed { place.demand() } else { 0 }
    }
}

spec fn shows_relay(meter: RelayMeters, relay: Relay) -> Bool {
  meter.alarm == relay.alarm and relay.timer.has_left(meter.ticks_left)
}

// Each generator on the grid counts for the lesser of its rating and what it can give now.
spec fn capacity(station: Station) -> Int {
  station.generators.sum(set => {
    rating = set.engine.spec.rated_watts
    if set.state == :online { min(rating, set.engine.available_watts()) } else { 0 }
  })
}

spec fn output_of(meter: GeneratorMeters) -> Output {
  Output { watts: meter.watts, milliwatts: meter.milliwatts }
}

// ---- Commands ----

// This is none if there's no such generator.
spec fn Station.state_of(self, generator: Int) -> State? { @generators.get(generator)?.state }

spec fn changes_only_generator(before: Station, after: Station, index: Int) -> Bool {
  after.neighborhoods == before.neighborhoods
    and after.generators.size == before.generators.size
    and every i, set in after.generators { i == index or set == before.generators[i] }
}

spec fn changes_only_neighborhood(before: Station, after: Station, index: Int) -> Bool {
  after.generators == before.generators
    and after.neighborhoods.size == before.neighborhoods.size
    and every i, place in after.neighborhoods { i == index or place == before.neighborhoods[i] }
}

spec fn may_join(joining: Generator, generators: [Generator], settings: Settings) -> Bool {
  joining.state is :running | :online and every other in generators {
    if other.state == :online { is_close_enough(settings.sync, joining.rotor, other.rotor) }
  }
}

// A command can only add its generator's emergency stop and a blackout, with the readings from just
// before it. `is_accounted_for` says when it has to.
spec fn has_recorded_command(before: Station, panel: Meters, after: Station, index: Int) -> Bool {
  if after.account.size < before.account.size { return false }

  every trip in after.account[before.account.size..] {
    match trip.event {
      :generator_tripped(details) => details.generator == index
        and details.cause == :emergency_stop
        and panel.generators.get(index) is some(meter)
        and has_readings(trip, meter.speed, meter.watts)
      :neighborhood_shed(_) => false
      :blackout => has_readings(trip, panel.frequency, panel.load_watts)
    }
  }
}

// ---- A step ----

// Here `panel` is read once the machines have moved, and `rise` is its frequency less the one that
// the meters showed just before the step.

// The relays see the switches as they were before the step, and the speeds as they are after it.
spec fn is_read_between(before: Station, panel: Meters, after: Station) -> Bool {
  panel.tick == after.tick == before.tick + 1
    and panel.is_live == before.is_live()
    and panel.generators.size == before.generators.size == after.generators.size
    and every i, meter in panel.generators {
      was = before.generators[i].state
      (meter.state == was or (was == :starting and meter.state == :running))
        and meter.speed == after.generators[i].rotor.speed
        and (was != :online or meter.speed == panel.frequency)
    }
}

// The grid's speed has changed by the very load that the panel shows for `moved`.
spec fn has_carried_load(before: Station, panel: Meters, moved: Station) -> Bool {
  live = grid.rotor(before.generators)
  grid.has_carried(live, moved.generators, panel.load_watts, before.settings.nominal)
}

// The clock has moved on by a tick, and no switch, relay, alarm or entry has changed, except that
// an engine may have finished running up.
spec fn has_only_moved(before: Station, after: Station) -> Bool {
  after.tick == before.tick + 1
    and after.settings == before.settings
    and after.account == before.account
    and after.is_live() == before.is_live()
    and after.shed_relay == before.shed_relay
    and after.low_reserve == before.low_reserve
    and every_generator(before, after, (was, now) => {
      now.relays == was.relays
        and now.engine.spec == was.engine.spec
        and (now.state == was.state or (was.state == :starting and now.state == :running))
    })
    and every_neighborhood(before, after, (was, now) => {
      now.feeder == was.feeder
        and now.shed_rank == was.shed_rank
        and now.is_essential == was.is_essential
    })
}

spec fn is_reserve_low(settings: Settings, panel: Meters) -> Bool {
  capacity_watts = panel.reserve_watts + panel.load_watts
  100 * panel.reserve_watts < settings.low_reserve_percent * capacity_watts
}

spec fn has_watched_reserve(before: Station, panel: Meters, after: Station) -> Bool {
  is_short = is_reserve_low(before.settings, panel)
  after.low_reserve.has_followed(before.low_reserve, is_short, panel.tick)
}

// Whether the frequency is rising fast enough, and soon enough for the generators' relays.
spec fn is_recovering(settings: Settings, panel: Meters, rise: Int) -> Bool {
  limit = settings.protection.underfrequency
  settings.recovery_rate != 0
    and 100 * rise >= settings.recovery_rate
    and panel.frequency + rise * limit.ticks.floor_div(2) >= limit.frequency
}

spec fn is_anyone_on(station: Station) -> Bool {
  station.neighborhoods.any(place => place.feeder == :closed)
}

// Whether the grid is live and below the shedding limit, even if it's recovering.
spec fn is_low(settings: Settings, panel: Meters) -> Bool {
  panel.is_live and panel.frequency < settings.shedding.frequency
}

spec fn is_bad_for_frequency(before: Station, panel: Meters, rise: Int) -> Bool {
  is_anyone_on(before)
    and is_low(before.settings, panel)
    and not is_recovering(before.settings, panel, rise)
}

spec fn is_bad_for_overload(before: Station, panel: Meters) -> Bool {
  limit = before.settings.protection.overload
  panel.generators.size == before.generators.size
    and is_anyone_on(before)
    and any i in 0..panel.generators.size {
      panel.generators[i].state == :online
        and is_beyond(
          output_of(panel.generators[i]),
          1,
          before.generators[i].engine.spec.rated_watts,
          limit,
        )
    }
}

spec fn shed_verdict(before: Station, panel: Meters, rise: Int) -> Verdict {
  Verdict {
    is_bad_for_frequency: is_bad_for_frequency(before, panel, rise),
    is_bad_for_overload: is_bad_for_overload(before, panel),
  }
}

// Why the step has to shed a neighborhood, or none if it mustn't.
spec fn shed_cause(before: Station, panel: Meters, rise: Int) -> ShedCause? {
  before.shed_relay.due_cause(shed_verdict(before, panel, rise))
}

spec fn must_shed(before: Station, panel: Meters, rise: Int, neighborhood: Int) -> Bool {
  shed_cause(before, panel, rise) is not none and is_next(before.neighborhoods, neighborhood)
}

// Each shedding timer has counted this tick once, and a switch has moved just if it had to.
spec fn has_shed(before: Station, panel: Meters, rise: Int, after: Station) -> Bool {
  after.shed_relay.has_counted(before.shed_relay, shed_verdict(before, panel, rise))
    and after.neighborhoods.size == before.neighborhoods.size
    and every i in 0..after.neighborhoods.size {
      after.neighborhoods[i].feeder
        == if must_shed(before, panel, rise, i) { :shed } else { before.neighborhoods[i].feeder }
    }
}

// The only switch that can have moved is that of the neighborhood that was next in the order.
spec fn is_shed_in_order(before: [Neighborhood], after: [Neighborhood]) -> Bool {
  after.size == before.size and every i in 0..after.size {
    after[i].shed_rank == before[i].shed_rank
      and after[i].is_essential == before[i].is_essential
      and (after[i].feeder == before[i].feeder or (after[i].feeder == :shed and is_next(before, i)))
  }
}

// A generator's relays see its own meters, and its own rating.
spec fn reading_of(meter: GeneratorMeters, set: Generator) -> Reading {
  Reading {
    is_firing: meter.state is not :stopped | :tripped,
    is_online: meter.state == :online,
    speed: meter.speed,
    output: output_of(meter),
    rated_watts: set.engine.spec.rated_watts,
  }
}

// Every generator has been judged, and is otherwise in the state that the panel showed.
spec fn has_judged_generators(before: Station, panel: Meters, after: Station) -> Bool {
  panel.generators.size == before.generators.size == after.generators.size
    and every i, set in before.generators {
      is_judged(set, reading_of(panel.generators[i], set), panel.tick, after.generators[i])
        and (after.generators[i].state == :tripped
          or after.generators[i].state == panel.generators[i].state)
    }
}

spec fn changes_only_switches(before: Station, after: Station) -> Bool {
  after.generators.size == before.generators.size
    and after.neighborhoods.size == before.neighborhoods.size
    and every i, set in after.generators {
      set.engine == before.generators[i].engine and set.rotor == before.generators[i].rotor
    }
    and every i, place in after.neighborhoods { place.fridges == before.neighborhoods[i].fridges }
}

// Whether the step has to add this entry to the account.
spec fn is_owed(before: Station, panel: Meters, rise: Int, after: Station, trip: Trip) -> Bool {
  if trip.tick != panel.tick { return false }

  match trip.event {
    :neighborhood_shed(details) => {
      meter = panel.neighborhoods.get(details.neighborhood) else return false
      must_shed(before, panel, rise, details.neighborhood)
        and shed_cause(before, panel, rise) == details.cause
        and has_readings(trip, panel.frequency, meter.watts)
    }
    :generator_tripped(details) => {
      set = before.generators.get(details.generator) else return false
      meter = panel.generators.get(details.generator) else return false
      set.relays.is_due(details.cause, reading_of(meter, set))
        and has_readings(trip, meter.speed, meter.watts)
    }
    :blackout => panel.is_live
      and not after.is_live()
      and has_readings(trip, panel.frequency, panel.load_watts)
  }
}

spec fn has_readings(trip: Trip, frequency: Int, watts: Int) -> Bool {
  trip.frequency == frequency and trip.watts == watts
}

// The account has gained the entries that were owed, and no others.
spec fn has_recorded(before: Station, panel: Meters, rise: Int, after: Station) -> Bool {
  if after.account.size < before.account.size { return false }

  added = after.account[before.account.size..]
  every trip: Trip { added.has(trip) == is_owed(before, panel, rise, after, trip) }
}

// The account has gained the entry that's owed for shedding, if there is one, and nothing else.
spec fn has_recorded_shed(before: Station, panel: Meters, rise: Int, after: Station) -> Bool {
  known = before.account.size
  owed_count = if shed_cause(before, panel, rise) is none { 0 } else { 1 }
  if after.account.size != known + owed_count { return false }

  added = after.account[known..]
  after.account[..known] == before.account
    and every trip: Trip {
      added.has(trip)
        == (trip.event is :neighborhood_shed(_) and is_owed(before, panel, rise, before, trip))
    }
    and every i in 0..after.neighborhoods.size {
      added.any(trip => names_neighborhood(trip, i)) == must_shed(before, panel, rise, i)
    }
}

// ---- The harm that a step must never do ----

// The clinic never goes dark while an ordinary neighborhood is left on.
spec fn spares_essentials(before: Station, after: Station) -> Bool {
  are_others_off = every place in after.neighborhoods {
    place.is_essential or place.feeder != :closed
  }

  every_neighborhood(before, after, (was, now) => {
    not now.is_essential or now.feeder == was.feeder or are_others_off
  })
}

// Nobody is shed for overload if that's switched off, or while every generator is within its limit.
spec fn may_shed_for_overload(before: Station, panel: Meters, after: Station) -> Bool {
  after.settings.overload_shedding_ticks > 0 and is_bad_for_overload(before, panel)
}

spec fn sheds_nobody(before: Station, after: Station) -> Bool {
  every_neighborhood(before, after, (was, now) => now.feeder == was.feeder)
}

// Nobody is shed for low frequency from a dead grid, or while a generator that feeds them is at the
// nominal or faster.
spec fn spares_healthy_grid(before: Station, after: Station) -> Bool {
  is_below_nominal = before.is_live() and every_generator(before, after, (was, now) => {
    was.state != :online or now.rotor.speed < before.settings.nominal
  })

  is_below_nominal or sheds_nobody(before, after)
}

// Nobody is shed for low frequency in a tick in which the grid is recovering.
spec fn spares_recovering_grid(before: Station, panel: Meters, rise: Int, after: Station) -> Bool {
  not is_recovering(before.settings, panel, rise) or sheds_nobody(before, after)
}

// A grid that has been bad for a shedding timer's whole delay never keeps all its neighborhoods.
spec fn has_lost_neighborhood(before: Station, after: Station) -> Bool {
  after.neighborhoods.size == before.neighborhoods.size and any i in 0..after.neighborhoods.size {
    before.neighborhoods[i].feeder == :closed and after.neighborhoods[i].feeder == :shed
  }
}

// A low grid is never let off if it's sinking or stuck, or if the recovery rate is 0.
spec fn counts_sinking_grid(before: Station, panel: Meters, rise: Int, after: Station) -> Bool {
  must_count = is_anyone_on(before)
    and is_low(before.settings, panel)
    and (rise <= 0 or before.settings.recovery_rate == 0)
  not must_count
    or after.shed_relay.underfrequency.has_counted(before.shed_relay.underfrequency, true)
}

// No generator is left on the grid below half speed, and none leaves it without a trip.
spec fn trips_stalled_generators(before: Station, after: Station) -> Bool {
  after.generators.size == before.generators.size and every i, set in after.generators {
    if before.generators[i].state == :online {
      set.state == :tripped
        or (set.state == :online and 2 * set.rotor.speed >= before.settings.nominal)
    }
  }
}

// A trainee is never shown a trip whose own readings are within the station's limits.
spec fn is_beyond_limit(trip: Trip, station: Station) -> Bool {
  limits = station.settings.protection
  match trip.event {
    // An entry for overload has the neighborhood's readings, and not the overloaded generator's.
    :neighborhood_shed(details) =>
      details.cause == :overload or trip.frequency < station.settings.shedding.frequency
    :generator_tripped(details) => {
      set = station.generators.get(details.generator) else return false
      rating = set.engine.spec.rated_watts
      match details.cause {
        :overload => 100 * trip.watts > rating * limits.overload.percent
        :reverse_power => -100 * trip.watts > rating * limits.reverse_power.percent
        :underfrequency => trip.frequency < limits.underfrequency.frequency
        :overspeed => trip.frequency > limits.overspeed.frequency
        :stall => 2 * trip.frequency < station.settings.nominal
        :emergency_stop => false
      }
    }
    :blackout => true
  }
}

// A timed relay never trips with its alarm left quiet.
spec fn is_warned_of(trip: Trip, after: Station) -> Bool {
  :generator_tripped(details) = trip.event else return true
  set = after.generators.get(details.generator) else return false
  set.relays.alarm(details.cause) != :quiet
}

// No step stops an alarm ringing, or changes when it began.
spec fn keeps_ringing(before: Station, after: Station) -> Bool {
  (before.low_reserve is not :ringing(_) or after.low_reserve == before.low_reserve)
    and every_generator(before, after, (was, now) => every relay: Cause {
      alarm = was.relays.alarm(relay)
      if alarm is some(:ringing(_)) { now.relays.alarm(relay) == alarm }
    })
}
