// What the console's panel shows.

import ./alarm { Alarm }
import ./generator { Generator, State }
import ./neighborhood { Feeder, Neighborhood }
import ./output { Output }
import ./relay { Relay }
import ./rotor { Rotor }
import ./synchronizing { Synchroscope }
import ./units { Microhertz, Nominal, Ticks, TicksOrOff }

pub data RelayMeters {
  alarm: Alarm,

  // How many more consecutive bad ticks would trip it. That's its whole delay unless it's counting.
  ticks_left: Ticks,
}

pub data GeneratorMeters {
  state: State,
  rpm: Int,

  // What it delivers to the grid. This is negative while the grid is driving it like a motor.
  watts: Int,

  // The same, before it's rounded to a whole watt. A tick is only bad for overload or reverse power
  // if both are beyond the limit.
  milliwatts: Int,

  // How warm the engine is, from 0 to 100, and the most that it can give as a result.
  warmth_percent: Int,
  available_watts: Int,

  // The rate at which it's burning fuel, and all that it has burned, rounded down.
  fuel_ml_per_hour: Int,
  fuel_used_ml: Int,

  // The frequency that this alternator makes.
  speed: Microhertz,

  // The speed that the governor holds at no load.
  set_speed: Microhertz,

  // This is none while the grid is dead.
  synchroscope: Synchroscope?,

  // Its timed relays. An alarm rings once its relay has counted a tenth of its delay, rounded up.
  overload: RelayMeters,
  reverse_power: RelayMeters,
  underfrequency: RelayMeters,
  overspeed: RelayMeters,
}

pub data NeighborhoodMeters {
  feeder: Feeder,

  // What it draws, which is 0 unless it has power.
  watts: Int,

  // What it would draw if it had power now, including the refrigerators' surge.
  demand_watts: Int,
}

pub data Meters {
  // How many ticks the station has run.
  tick: Int,

  // Whether any generator is on the grid. The frequency is 0 if none is.
  is_live: Bool,
  frequency: Microhertz,

  // What all the neighborhoods draw.
  load_watts: Int,

  // The capacity less the load. The capacity is what the generators on the grid can give now, each
  // up to its rating. This may be negative, and is 0 on a dead grid.
  reserve_watts: Int,
  low_reserve: Alarm,

  // How many more consecutive bad ticks would shed a neighborhood for low frequency, and for
  // overload. The second is none if it's switched off.
  shedding_ticks_left: Ticks,
  overload_shedding_ticks_left: Ticks?,

  // The overload-shedding delay that's in force, which is 0 if it's switched off.
  overload_shedding_ticks: TicksOrOff,

  // These are in the order that the station was given them.
  generators: List<GeneratorMeters>,
  neighborhoods: List<NeighborhoodMeters>,
}

pub fn of_generator(
  generator: Generator,
  output: Output,
  grid: Rotor?,
  nominal: Nominal,
) -> GeneratorMeters {
  GeneratorMeters {
    state: generator.state,
    rpm: (generator.rotor.speed * generator.engine.spec.rated_rpm + nominal / 2) / nominal,
    watts: output.watts,
    milliwatts: output.milliwatts,
    warmth_percent: generator.engine.warmth_percent(),
    available_watts: generator.engine.available_watts(),
    fuel_ml_per_hour: generator.fuel_ml_per_hour(),
    fuel_used_ml: generator.engine.fuel_used_ml(),
    speed: generator.rotor.speed,
    set_speed: generator.engine.set_speed,
    synchroscope: grid.map(live => synchronizing.compare(generator.rotor, live)),
    overload: of_relay(generator.relays.overload),
    reverse_power: of_relay(generator.relays.reverse_power),
    underfrequency: of_relay(generator.relays.underfrequency),
    overspeed: of_relay(generator.relays.overspeed),
  }
}

fn of_relay(relay: Relay) -> RelayMeters {
  RelayMeters { alarm: relay.alarm, ticks_left: relay.timer.ticks_left() }
}

pub fn of_neighborhood(place: Neighborhood, is_live: Bool) -> NeighborhoodMeters {
  NeighborhoodMeters {
    feeder: place.feeder,
    watts: place.draw(is_live),
    demand_watts: place.demand(),
  }
}
