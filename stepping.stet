// The two halves of a step. `move` runs the machines for a tick, and then `protect` has every relay
// judge the same readings.

part of atoll

// Returns the station as its relays will see it in the next step. Only claims and tests call this.
fn Station.moved(self) -> Station {
  var next = copy self
  _ = next.move()
  next
}

// Runs the machines for one tick, and returns the load that they carried in it.
fn Station.move(edit self) -> Load {
  claim result == @load()
  claim has_only_moved(old self, self)
  claim every_generator(old self, self, has_burned_as_shown)
  claim grid.has_carried(grid.rotor(old @generators), @generators, result, @settings.nominal)

  @tick += 1
  is_live = @is_live()
  for edit place in @neighborhoods { place.step(is_live) }
  for edit set in @generators { set.step(@settings.nominal) }
  prove grid.rotor(@generators) == grid.rotor(old @generators)
  load_watts = @load()
  grid.turn(edit @generators, load_watts, @settings.nominal)
  load_watts
}

// Has every relay and alarm judge this tick. `earlier` is the grid's frequency from before the
// machines moved.
fn Station.protect(edit self, earlier: Microhertz, load_watts: Load) {
  spec panel = (old self).meters()
  spec rise = panel.frequency - earlier

  proved require load_watts == @load()

  claim has_shed(old self, panel, rise, self)
  claim has_judged_generators(old self, panel, self)
  claim has_recorded(old self, panel, rise, self)
  claim has_watched_reserve(old self, panel, self)
  claim changes_only_switches(old self, self)
  claim is_accounted_for(old self, self)
  claim is_shed_in_order(old @neighborhoods, @neighborhoods)

  // The readings are taken once, before any switch moves.
  blackout = @blackout_entry(load_watts)
  outputs = sharing.outputs(@generators, load_watts)

  @shed(earlier, outputs)
  @watch_reserve(load_watts)
  @account.append(generator.protect_all(edit @generators, outputs, @tick))
  @record_if_dark(blackout)

  proof meters_show_outputs(old self, outputs)
}

// Shows the shedding timers this tick, and disconnects a neighborhood if one of them trips.
fn Station.shed(edit self, earlier: Microhertz, outputs: [Output]) {
  spec panel = (old self).meters()
  spec rise = panel.frequency - earlier

  proved require outputs == sharing.outputs(@generators, @load())

  claim has_shed(old self, panel, rise, self)
  claim has_recorded_shed(old self, panel, rise, self)

  reading = @grid_reading(earlier, outputs)
  shed = @shed_relay.observe(reading, @neighborhoods) else return

  // A dead grid is neither low nor overloaded, so one that sheds has a frequency.
  frequency = reading.frequency else never
  watts = @neighborhoods[shed.neighborhood].demand()
  @account.push(Trip { tick: @tick, event: :neighborhood_shed(shed), frequency, watts })
  @neighborhoods[shed.neighborhood].feeder = :shed
}

fn Station.grid_reading(self, earlier: Microhertz, outputs: [Output]) -> GridReading {
  spec panel = @meters()
  spec rise = panel.frequency - earlier

  proved require outputs == sharing.outputs(@generators, @load())

  claim @shed_relay.verdict(result, @neighborhoods) == shed_verdict(self, panel, rise)
  claim result.frequency == if panel.is_live { panel.frequency } else { none }

  proof meters_show_outputs(self, outputs)

  frequency = grid.rotor(@generators)?.speed
  GridReading {
    frequency,
    is_recovering: frequency is some(now) and @settings.is_recovering(earlier, now),
    is_overloaded: generator.is_any_overloaded(@generators, outputs),
  }
}

// `load_watts` is from before this tick's shedding.
fn Station.watch_reserve(edit self, load_watts: Load) {
  capacity_watts = load.capacity(@generators)
  is_short = 100 * (capacity_watts - load_watts) < @settings.low_reserve_percent * capacity_watts
  @low_reserve.observe(is_short, @tick)
}
