// One generating set: an engine, its rotor, and the switches that the operator has for it.

import ./engine { Engine, EngineSpec }
import ./rotor { Rotor }
import ./units { Microhertz, Nominal }

pub type State =
  // The fuel is off, though the engine may still be coasting.
  | stopped
  // It's running up to speed.
  | starting
  // It's under its governor, with the breaker open.
  | running

pub type Generator {
  pub readonly state: State = :stopped,
  pub readonly rotor: Rotor = Rotor {},
  pub engine: Engine,
}

pub fn Generator.new(spec: EngineSpec, nominal: Nominal) -> Generator {
  Generator { engine: Engine.new(spec, nominal) }
}

pub fn Generator.start(edit self) {
  if @state == :stopped { @state = :starting }
}

pub fn Generator.stop(edit self) { @state = :stopped }

pub fn Generator.step(edit self, nominal: Nominal) {
  match @state {
    :stopped => {
      @engine.rest()
      @spin_alone(nominal)
    }
    :starting => {
      @rotor = @rotor.turned_at(@engine.run_up(@rotor.speed, nominal))
      if @rotor.speed >= @engine.set_speed { @state = :running }
    }
    :running => {
      @engine.govern(@rotor.speed, nominal)
      @spin_alone(nominal)
    }
  }
}

fn Generator.spin_alone(edit self, nominal: Nominal) {
  @rotor = @rotor.pushed(@engine.shaft_watts, @engine.inertia(), nominal)
}
