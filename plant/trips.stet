// The entries in the station's account of its trips.

import ./units { Microhertz }

pub type Cause =
  // The console called `trip`.
  | emergency_stop

pub data GeneratorTrip { generator: Int, cause: Cause }

pub type Event =
  | generator_tripped(GeneratorTrip)
  // The last generator left the grid, whether it tripped or its breaker was opened.
  | blackout

pub data Trip {
  // The meters' tick when it happened.
  tick: Int,
  event: Event,

  // What the meters showed just before. These are the generator's speed and output, or for a
  // blackout, the grid's frequency and load.
  frequency: Microhertz,
  watts: Int,
}

pub spec fn names_generator(trip: Trip, generator: Int) -> Bool {
  trip.event is :generator_tripped(details) and details.generator == generator
}
