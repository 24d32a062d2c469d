// An island's power station, for a training console to drive. The console builds a Station, calls
// `step` once for each tick, passes on the operator's commands between ticks, and shows `meters`.

// A panic would end the console, so every index and sum has to be proved safe.
must only panic explicitly

import ./plant/engine { EngineSpec }
import ./plant/generator { Generator }
import ./plant/grid
import ./plant/meters { Meters }
import ./plant/refusal { Refusal }
import ./plant/settings { Settings }
import ./plant/synchronizing { is_close_enough }
import ./plant/units { max_count }

pub type BadSetup = too_many_generators

// Generators are named by their position in the list that built the station, starting from 0.
pub type Station { settings: Settings, generators: List<Generator>, tick: Int = 0 }
  claim @generators.size <= max_count
  // The generators on the grid are always in step.
  claim every a in @generators {
    every b in @generators {
      if a.state == :online and b.state == :online { a.rotor == b.rotor }
    }
  }
  // Only `close_breaker` puts a generator on the grid.
  claim every method except [close_breaker] {
    @generators.size == (old @generators).size and every i in 0..@generators.size {
      if @generators[i].state == :online { (old @generators)[i].state == :online }
    }
  }

// Builds a station whose engines are all stopped.
export fn Station.new(settings: Settings, generators: [EngineSpec]) -> Station fails BadSetup {
  if generators.size > max_count { fail :too_many_generators }
  Station { settings, generators: generators.map(spec => Generator.new(spec, settings.nominal)) }
}

// Starts a stopped engine, which runs up to its governor's setting.
export fn Station.start(edit self, generator: Int) fails Refusal {
  edit set = @generators.get(generator) else fail :no_such_generator
  set.start()
}

// Shuts off an engine's fuel, and lets it coast to rest.
export fn Station.stop(edit self, generator: Int) fails Refusal {
  edit set = @generators.get(generator) else fail :no_such_generator
  set.stop()
}

// Sets the speed that a governor holds at no load, in microhertz, within 10% of the nominal.
export fn Station.set_speed(edit self, generator: Int, speed: Int) fails Refusal {
  edit set = @generators.get(generator) else fail :no_such_generator
  nominal = @settings.nominal
  if not nominal * 9 / 10 <= speed <= nominal * 11 / 10 { fail :out_of_range }
  set.engine.set_speed = speed
}

// Puts a running generator on the grid. If the grid is live, its speed and phase have to be within
// the settings' window.
export fn Station.close_breaker(edit self, generator: Int) fails Refusal {
  spec before = old @generators

  claim succeeds
    == (before.get(generator) is some(joining) and may_join(joining, before, @settings))
  claim if succeeds { @generators[generator].state == :online }
  claim @generators.size == before.size
  claim every i in 0..before.size { i == generator or @generators[i] == before[i] }

  live = grid.rotor(@generators)
  edit set = @generators.get(generator) else fail :no_such_generator
  set.close_breaker(live, @settings.sync)
}

spec fn may_join(joining: Generator, generators: [Generator], settings: Settings) -> Bool {
  joining.state is :running | :online and every other in generators {
    if other.state == :online { is_close_enough(settings.sync, joining.rotor, other.rotor) }
  }
}

// Takes a generator off the grid, and leaves its engine running.
export fn Station.open_breaker(edit self, generator: Int) fails Refusal {
  edit set = @generators.get(generator) else fail :no_such_generator
  set.open_breaker()
}

// Advances the station by one tick.
export fn Station.step(edit self) {
  @tick += 1
  for edit set in @generators { set.step(@settings.nominal) }
  grid.turn(edit @generators, @settings.nominal)
}

// Reads every meter on the panel.
export fn Station.meters(self) -> Meters {
  live = grid.rotor(@generators)
  Meters {
    tick: @tick,
    is_live: live is not none,
    frequency: live?.speed else 0,
    generators: @generators.map(set => meters.of_generator(set, live, @settings.nominal)),
  }
}
