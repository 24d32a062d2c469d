// One generating set: an engine, its rotor, its relays, and the switches that the operator has for
// it.

import ./engine { Engine, EngineSpec }
import ./output { Output }
import ./protection { Reading, Relays }
import ./refusal { Refusal }
import ./rotor { Rotor }
import ./settings { Settings }
import ./synchronizing { SyncWindow }
import ./trips { Cause }
import ./units { Microhertz, Nominal }

pub type State =
  // The fuel is off, though the engine may still be coasting.
  | stopped
  // It's running up to speed.
  | starting
  // It's under its governor, with the breaker open.
  | running
  // Its breaker is closed, so it's on the grid.
  | online
  // Its breaker is open and its fuel is off, and they stay so until it's reset.
  | tripped

pub type Generator {
  pub readonly state: State = :stopped,
  pub readonly rotor: Rotor = Rotor {},
  pub engine: Engine,
  pub readonly relays: Relays,
}

pub fn Generator.new(spec: EngineSpec, settings: Settings) -> Generator {
  Generator {
    engine: Engine.new(spec, settings.nominal),
    relays: Relays.new(settings.protection, settings.nominal),
  }
}

pub fn Generator.is_firing(self) -> Bool { @state is :starting | :running | :online }

// Returns the rate that its fuel meter shows.
pub fn Generator.fuel_ml_per_hour(self) -> Int {
  match @state {
    :stopped | :tripped => 0
    :starting => @engine.spec.idle_ml_per_hour
    :running | :online => @engine.fuel_ml_per_hour()
  }
}

// Whether a tick has burned just the rate that the meter shows. Only a governor changes that rate,
// so any other engine's meter showed it before the tick too.
pub spec fn has_burned_as_shown(before: Generator, after: Generator) -> Bool {
  burned = after.engine.fuel_rate_sum - before.engine.fuel_rate_sum
  burned == after.fuel_ml_per_hour()
    and (before.state is :running | :online or burned == before.fuel_ml_per_hour())
}

pub fn Generator.start(edit self) fails Refusal {
  if @state == :tripped { fail :needs_reset }
  if @state == :stopped { @state = :starting }
}

pub fn Generator.stop(edit self) fails Refusal {
  if @state == :online { fail :breaker_closed }
  if @state != :tripped { @state = :stopped }
}

pub fn Generator.trip(edit self) { @state = :tripped }

pub fn Generator.reset(edit self) {
  if @state == :tripped { @state = :stopped }
}

pub fn Generator.acknowledge(edit self) {
  claim is_acknowledged(old self, self)

  @relays.acknowledge()
}

// Its ringing alarms have been acknowledged, and nothing else has changed.
pub spec fn is_acknowledged(before: Generator, after: Generator) -> Bool {
  after.relays.are_silenced(before.relays)
    and after.relays.count_like(before.relays)
    and after.state == before.state
    and after.rotor == before.rotor
    and after.engine == before.engine
}

// Joins the grid, which pulls the rotor into step. `grid` is none if it's dead.
pub fn Generator.close_breaker(edit self, grid: Rotor?, window: SyncWindow) fails Refusal {
  if @state == :online { return }
  if @state != :running { fail :not_running }
  if grid is some(live) {
    if window.refusal(@rotor, live) is some(reason) { fail reason }
    @rotor = live
  }

  @state = :online
}

pub fn Generator.open_breaker(edit self) {
  if @state == :online { @state = :running }
}

// Runs the engine for one tick. If it's on the grid, `follow` then has to turn its rotor.
pub fn Generator.step(edit self, nominal: Nominal) {
  claim has_burned_as_shown(old self, self)

  match @state {
    :stopped | :tripped => {
      @engine.rest()
      @spin_alone(nominal)
    }
    :starting => {
      @rotor = @rotor.turned_at(@engine.run_up(@rotor.speed, nominal))
      if @rotor.speed >= @engine.set_speed { @state = :running }
    }
    :running => {
      @engine.govern(@rotor, nominal)
      @spin_alone(nominal)
    }
    :online => @engine.govern(@rotor, nominal)
  }
}

pub fn Generator.follow(edit self, grid: Rotor) {
  if @state == :online { @rotor = grid }
}

fn Generator.spin_alone(edit self, nominal: Nominal) {
  @rotor = @rotor.pushed(@engine.shaft_microwatts, @engine.inertia(), nominal)
}

pub spec fn Generator.reading(self, output: Output) -> Reading {
  Reading {
    is_firing: @state is not :stopped | :tripped,
    is_online: @state == :online,
    speed: @rotor.speed,
    output,
    rated_watts: @engine.spec.rated_watts,
  }
}

// Shows the relays one tick, in which the generator delivered `output`. Returns why it has
// tripped, which is empty if it hasn't.
pub fn Generator.protect(edit self, output: Output, tick: Int) -> List<Cause> {
  spec reading = (old self).reading(output)

  claim is_judged(old self, reading, tick, self)
  claim every relay: Cause { result.has(relay) == (old @relays).is_due(relay, reading) }
  claim every j in 0..result.size {
    every i in 0..j { Int(result[i]) < Int(result[j]) }
  }

  claim @state == if result.is_empty() { old @state } else { :tripped }
  claim old @is_firing() or result.is_empty()
  claim @rotor == old @rotor and @engine == old @engine

  seen = Reading {
    is_firing: @is_firing(),
    is_online: @state == :online,
    speed: @rotor.speed,
    output,
    rated_watts: @engine.spec.rated_watts,
  }

  causes = @relays.observe(seen, tick)
  if not causes.is_empty() { @trip() }
  causes
}

// Each relay has counted the reading once, with its alarm following, and the generator has tripped
// just if one was due. No relay that was due has a quiet alarm.
pub spec fn is_judged(before: Generator, reading: Reading, tick: Int, after: Generator) -> Bool {
  after.relays.have_counted(before.relays, reading)
    and after.relays.have_warned(before.relays, reading, tick)
    and every relay: Cause {
      if before.relays.is_due(relay, reading) { after.relays.alarm(relay) != :quiet }
    }
    and (after.state == :tripped) == (before.state == :tripped or before.relays.is_any_due(reading))
}

// Whether any generator on the grid is beyond its overload limit.
pub fn is_any_overloaded(generators: [Generator], outputs: [Output]) -> Bool {
  require outputs.size == generators.size

  claim result == any i in 0..generators.size {
    generators[i].relays.is_bad(:overload, generators[i].reading(outputs[i]))
  }

  for index, set in generators {
    rating = set.engine.spec.rated_watts
    if set.state == :online and set.relays.is_overload(outputs[index], rating) { return true }
  }

  false
}

// Shows each generator's relays its output, and returns the trips.
pub fn protect_all(edit generators: [Generator], outputs: [Output], tick: Int) -> List<trips.Trip> {
  require outputs.size == generators.size

  claim every trip in result { trip.tick == tick and trip.event is :generator_tripped(_) }
  claim every i in 0..generators.size {
    is_protected((old generators)[i], generators[i], i, result)
  }

  claim every i in 0..generators.size {
    is_judged((old generators)[i], (old generators)[i].reading(outputs[i]), tick, generators[i])
  }

  claim every trip: trips.Trip {
    result.has(trip) == is_due_entry(old generators, outputs, tick, trip)
  }

  claim trips.is_in_order(result)

  var found = List<trips.Trip>()
  for index, edit set in generators {
    invariant every trip in found {
      trip.tick == tick and trip.event is :generator_tripped(details) and details.generator < index
    }

    invariant every i in 0..index { is_protected((old generators)[i], generators[i], i, found) }
    invariant every i in 0..index {
      is_judged((old generators)[i], (old generators)[i].reading(outputs[i]), tick, generators[i])
    }

    invariant every trip in found { is_due_entry(old generators, outputs, tick, trip) }
    invariant every trip: trips.Trip {
      if trip.event is :generator_tripped(details)
          and details.generator < index
          and is_due_entry(old generators, outputs, tick, trip) {
        found.has(trip)
      }
    }

    invariant trips.is_in_order(found)

    watts = outputs[index].watts
    causes = set.protect(outputs[index], tick)
    added = causes.map(cause => trips.of_generator(tick, index, cause, set.rotor.speed, watts))
    prove if not causes.is_empty() { trips.names_generator(added[0], index) }
    prove every trip in added { is_due_entry(old generators, outputs, tick, trip) }
    prove every trip: trips.Trip {
      if trips.names_generator(trip, index) and is_due_entry(old generators, outputs, tick, trip) {
        added.has(trip)
      }
    }

    prove trips.is_in_order(added)
    found.append(added)
  }

  found
}

// Whether an entry names a relay that's due, and has its generator's readings.
pub spec fn is_due_entry(
  generators: [Generator],
  outputs: [Output],
  tick: Int,
  trip: trips.Trip,
) -> Bool {
  :generator_tripped(details) = trip.event else return false
  set = generators.get(details.generator) else return false
  output = outputs.get(details.generator) else return false
  set.relays.is_due(details.cause, set.reading(output))
    and trip.tick == tick
    and trip.frequency == set.rotor.speed
    and trip.watts == output.watts
}

// Either the generator has just tripped and is named, or it's as it was and isn't.
pub spec fn is_protected(
  before: Generator,
  after: Generator,
  index: Int,
  found: [trips.Trip],
) -> Bool {
  after.rotor == before.rotor
    and after.engine == before.engine
    and if found.any(trip => trips.names_generator(trip, index)) {
      before.is_firing() and after.state == :tripped
    } else {
      after.state == before.state
    }
}
