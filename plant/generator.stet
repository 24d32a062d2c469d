// One generating set: an engine, its rotor, and the switches that the operator has for it.

import ./engine { Engine, EngineSpec }
import ./refusal { Refusal }
import ./rotor { Rotor }
import ./synchronizing { SyncWindow }
import ./units { Microhertz, Nominal }

pub type State =
  // The fuel is off, though the engine may still be coasting.
  | stopped
  // It's running up to speed.
  | starting
  // It's under its governor, with the breaker open.
  | running
  // Its breaker is closed, so it's on the grid.
  | online
  // Its breaker is open and its fuel is off, and they stay so until it's reset.
  | tripped

pub type Generator {
  pub readonly state: State = :stopped,
  pub readonly rotor: Rotor = Rotor {},
  pub engine: Engine,
}

pub fn Generator.new(spec: EngineSpec, nominal: Nominal) -> Generator {
  Generator { engine: Engine.new(spec, nominal) }
}

pub fn Generator.is_firing(self) -> Bool { @state is :starting | :running | :online }

pub fn Generator.start(edit self) fails Refusal {
  if @state == :tripped { fail :needs_reset }
  if @state == :stopped { @state = :starting }
}

pub fn Generator.stop(edit self) fails Refusal {
  if @state == :online { fail :breaker_closed }
  if @state != :tripped { @state = :stopped }
}

pub fn Generator.trip(edit self) { @state = :tripped }

pub fn Generator.reset(edit self) {
  if @state == :tripped { @state = :stopped }
}

// Joins the grid, which pulls the rotor into step. `grid` is none if it's dead.
pub fn Generator.close_breaker(edit self, grid: Rotor?, window: SyncWindow) fails Refusal {
  if @state == :online { return }
  if @state != :running { fail :not_running }
  if grid is some(live) {
    if window.refusal(@rotor, live) is some(reason) { fail reason }
    @rotor = live
  }

  @state = :online
}

pub fn Generator.open_breaker(edit self) {
  if @state == :online { @state = :running }
}

// Runs the engine for one tick. If it's on the grid, `follow` then has to turn its rotor.
pub fn Generator.step(edit self, nominal: Nominal) {
  match @state {
    :stopped | :tripped => {
      @engine.rest()
      @spin_alone(nominal)
    }
    :starting => {
      @rotor = @rotor.turned_at(@engine.run_up(@rotor.speed, nominal))
      if @rotor.speed >= @engine.set_speed { @state = :running }
    }
    :running => {
      @engine.govern(@rotor.speed, nominal)
      @spin_alone(nominal)
    }
    :online => @engine.govern(@rotor.speed, nominal)
  }
}

pub fn Generator.follow(edit self, grid: Rotor) {
  if @state == :online { @rotor = grid }
}

fn Generator.spin_alone(edit self, nominal: Nominal) {
  @rotor = @rotor.pushed(@engine.shaft_watts, @engine.inertia(), nominal)
}
