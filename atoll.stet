// An island's power station, for a training console to drive. The console builds a Station, calls
// `step` once for each tick, passes on the operator's commands between ticks, and shows `meters`.

// A panic would end the console, so every index and sum has to be proved safe.
must only panic explicitly

import ./plant/engine { EngineSpec }
import ./plant/generator { Generator }
import ./plant/meters { Meters }
import ./plant/refusal { Refusal }
import ./plant/settings { Settings }

// Generators are named by their position in the list that built the station, starting from 0.
pub type Station { settings: Settings, generators: List<Generator>, tick: Int = 0 }

// Builds a station whose engines are all stopped.
export fn Station.new(settings: Settings, generators: [EngineSpec]) -> Station {
  Station { settings, generators: generators.map(spec => Generator.new(spec, settings.nominal)) }
}

// Starts a stopped engine, which runs up to its governor's setting.
export fn Station.start(edit self, generator: Int) fails Refusal {
  edit set = @generators.get(generator) else fail :no_such_generator
  set.start()
}

// Shuts off an engine's fuel, and lets it coast to rest.
export fn Station.stop(edit self, generator: Int) fails Refusal {
  edit set = @generators.get(generator) else fail :no_such_generator
  set.stop()
}

// Sets the speed that a governor holds at no load, in microhertz, within 10% of the nominal.
export fn Station.set_speed(edit self, generator: Int, speed: Int) fails Refusal {
  edit set = @generators.get(generator) else fail :no_such_generator
  nominal = @settings.nominal
  if not nominal * 9 / 10 <= speed <= nominal * 11 / 10 { fail :out_of_range }
  set.engine.set_speed = speed
}

// Advances the station by one tick.
export fn Station.step(edit self) {
  @tick += 1
  for edit set in @generators { set.step(@settings.nominal) }
}

// Reads every meter on the panel.
export fn Station.meters(self) -> Meters {
  Meters {
    tick: @tick,
    generators: @generators.map(set => meters.of_generator(set, @settings.nominal)),
  }
}
