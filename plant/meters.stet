// What the console's panel shows.

import ./generator { Generator, State }
import ./rotor { Rotor }
import ./synchronizing { Synchroscope }
import ./units { Microhertz, Nominal }

pub data GeneratorMeters {
  state: State,
  rpm: Int,

  // The frequency that this alternator makes.
  speed: Microhertz,

  // The speed that the governor holds at no load.
  set_speed: Microhertz,

  // This is none while the grid is dead.
  synchroscope: Synchroscope?,
}

pub data Meters {
  // How many ticks the station has run.
  tick: Int,

  // Whether any generator is on the grid. The frequency is 0 if none is.
  is_live: Bool,
  frequency: Microhertz,

  // These are in the order that the station was given them.
  generators: List<GeneratorMeters>,
}

pub fn of_generator(generator: Generator, grid: Rotor?, nominal: Nominal) -> GeneratorMeters {
  GeneratorMeters {
    state: generator.state,
    rpm: (generator.rotor.speed * generator.engine.spec.rated_rpm + nominal / 2) / nominal,
    speed: generator.rotor.speed,
    set_speed: generator.engine.set_speed,
    synchroscope: grid.map(live => synchronizing.compare(generator.rotor, live)),
  }
}
