// The entries in the station's account of its trips.

import ./units { Microhertz }

// If several of a generator's relays trip in one tick, they're listed in this order.
pub type Cause =
  // It delivered too much, for too long.
  | overload
  // The grid drove it like a motor, for too long.
  | reverse_power
  // The grid was too slow, for too long.
  | underfrequency
  // It ran too fast for too long, on the grid or off it.
  | overspeed
  // The grid dragged it below half its nominal speed. This has no timer.
  | stall
  // The console called `trip`.
  | emergency_stop

pub data GeneratorTrip { generator: Int, cause: Cause }

pub type Event =
  | generator_tripped(GeneratorTrip)
  // Low frequency disconnected the neighborhood at this position.
  | neighborhood_shed(Int)
  // The last generator left the grid, whether it tripped or its breaker was opened.
  | blackout

pub data Trip {
  // The meters' tick when it happened.
  tick: Int,
  event: Event,

  // What the meters showed just before. These are the generator's speed and output, or else the
  // grid's frequency and the load that was lost.
  frequency: Microhertz,
  watts: Int,
}

pub spec fn names_generator(trip: Trip, generator: Int) -> Bool {
  trip.event is :generator_tripped(details) and details.generator == generator
}

pub fn of_generator(
  tick: Int,
  generator: Int,
  cause: Cause,
  speed: Microhertz,
  watts: Int,
) -> Trip {
  Trip {
    tick,
    event: :generator_tripped(GeneratorTrip { generator, cause }),
    frequency: speed,
    watts,
  }
}
