// The entries in the station's account of its trips.

import ./units { Microhertz }

// If several of a generator's relays trip in one tick, they're listed in this order.
pub type Cause =
  // It delivered too much, for too long.
  | overload
  // The grid drove it like a motor, for too long.
  | reverse_power
  // The grid was too slow, for too long.
  | underfrequency
  // It ran too fast for too long, on the grid or off it.
  | overspeed
  // The grid dragged it below half its nominal speed. This has no timer.
  | stall
  // The console called `trip`.
  | emergency_stop

pub data GeneratorTrip { generator: Int, cause: Cause }

pub type ShedCause =
  // The grid was too slow and not recovering, for too long.
  | underfrequency
  // Some generator was beyond its overload limit, for too long.
  | overload

pub data Shed { neighborhood: Int, cause: ShedCause }

pub type Event =
  | generator_tripped(GeneratorTrip)
  | neighborhood_shed(Shed)
  // The last generator left the grid, whether it tripped or its breaker was opened.
  | blackout

pub data Trip {
  // The meters' tick when it happened.
  tick: Int,
  event: Event,

  // What the meters showed just before. These are the generator's speed and output, or else the
  // grid's frequency and the load that was lost.
  frequency: Microhertz,
  watts: Int,
}

pub spec fn names_generator(trip: Trip, generator: Int) -> Bool {
  trip.event is :generator_tripped(details) and details.generator == generator
}

pub spec fn names_neighborhood(trip: Trip, neighborhood: Int) -> Bool {
  trip.event is :neighborhood_shed(details) and details.neighborhood == neighborhood
}

// The order of one call's entries. No event comes before itself, and one call sheds only once.
pub spec fn comes_before(first: Event, second: Event) -> Bool {
  match first {
    :neighborhood_shed(_) => second is not :neighborhood_shed(_)
    :generator_tripped(a) => match second {
      :neighborhood_shed(_) => false
      :generator_tripped(b) =>
        a.generator < b.generator or (a.generator == b.generator and Int(a.cause) < Int(b.cause))
      :blackout => true
    }
    :blackout => false
  }
}

pub spec fn is_in_order(entries: [Trip]) -> Bool {
  every j in 0..entries.size {
    every i in 0..j { comes_before(entries[i].event, entries[j].event) }
  }
}

pub fn of_generator(
  tick: Int,
  generator: Int,
  cause: Cause,
  speed: Microhertz,
  watts: Int,
) -> Trip {
  Trip {
    tick,
    event: :generator_tripped(GeneratorTrip { generator, cause }),
    frequency: speed,
    watts,
  }
}
