// The two halves of a step. `move` runs the machines for a tick, and then `protect` has every relay
// judge the same readings.

part of atoll

// Returns the station as its relays will see it in the next step. Only claims and tests call this.
fn Station.moved(self) -> Station {
  var next = copy self
  next.move()
  next
}

fn Station.move(edit self) {
  claim has_only_moved(old self, self)
  claim every_generator(old self, self, has_burned_as_shown)
  claim grid.has_carried(grid.rotor(old @generators), @generators, @load(), @settings.nominal)

  @tick += 1
  is_live = @is_live()
  for edit place in @neighborhoods { place.step(is_live) }
  for edit set in @generators { set.step(@settings.nominal) }
  prove grid.rotor(@generators) == grid.rotor(old @generators)
  grid.turn(edit @generators, @load(), @settings.nominal)
}

// `earlier` is the grid's frequency from before the machines moved.
fn Station.protect(edit self, earlier: Microhertz) {
  spec panel = (old self).meters()
  spec rise = panel.frequency - earlier

  claim has_shed(old self, panel, rise, self)
  claim has_judged_generators(old self, panel, self)
  claim has_recorded(old self, panel, rise, self)
  claim has_watched_reserve(old self, panel, self)
  claim changes_only_switches(old self, self)
  claim is_accounted_for(old self, self)
  claim is_shed_in_order(old @neighborhoods, @neighborhoods)

  load_watts = @load()
  blackout = @blackout_entry(load_watts)
  outputs = grid.outputs(@generators, load_watts)
  spec before = self
  spec known = @account.size
  prove shows(panel, before)
  prove every i in 0..outputs.size { output_of(panel.generators[i]) == outputs[i] }
  prove if blackout is some(entry) { has_readings(entry, panel.frequency, panel.load_watts) }

  @shed(earlier, outputs)
  @watch_reserve(load_watts)
  spec shed = @account[known..]
  prove every trip in shed { trip.event is :neighborhood_shed(_) }

  @account.append(generator.protect_all(edit @generators, outputs, @tick))
  spec listed = @account.size
  @record_if_dark(blackout)
  spec dark = @account[listed..]
  prove every trip: Trip {
    dark.has(trip) == (trip.event == :blackout and is_owed(before, panel, rise, self, trip))
  }
}

// `load_watts` is from before this tick's shedding.
fn Station.watch_reserve(edit self, load_watts: grid.Load) {
  capacity_watts = grid.capacity(@generators)
  is_short = 100 * (capacity_watts - load_watts) < @settings.low_reserve_percent * capacity_watts
  @low_reserve.observe(is_short, @tick)
}

fn Station.shed(edit self, earlier: Microhertz, outputs: [Output]) {
  spec panel = (old self).meters()
  spec rise = panel.frequency - earlier
  spec known = (old @account).size

  proved require outputs.size == @generators.size
  proved require outputs == grid.outputs(@generators, @load())

  claim has_shed(old self, panel, rise, self)
  claim @account.size == known + if shed_cause(old self, panel, rise) is none { 0 } else { 1 }
  claim @account[..known] == old @account
  claim every trip in @account[known..] {
    trip.event is :neighborhood_shed(_) and is_owed(old self, panel, rise, old self, trip)
  }

  claim every trip: Trip {
    if trip.event is :neighborhood_shed(_) and is_owed(old self, panel, rise, old self, trip) {
      @account[known..].has(trip)
    }
  }

  claim every i in 0..@neighborhoods.size {
    @account[known..].any(trip => names_neighborhood(trip, i))
      == must_shed(old self, panel, rise, i)
  }

  prove shows(panel, self)
  prove every i in 0..outputs.size { output_of(panel.generators[i]) == outputs[i] }
  frequency = grid.rotor(@generators)?.speed
  reading = GridReading {
    frequency,
    is_recovering: frequency is some(now) and @settings.is_recovering(earlier, now),
    is_overloaded: generator.is_any_overloaded(@generators, outputs),
  }

  prove is_bad_for_overload(self, panel) == (reading.is_overloaded and is_anyone_on(self))
  shed = @shed_relay.observe(reading, @neighborhoods) else return
  @account.push(Trip {
    tick: @tick,
    event: :neighborhood_shed(shed),
    // A dead grid is neither low nor overloaded, so one that sheds has a frequency.
    frequency: frequency else never,
    watts: @neighborhoods[shed.neighborhood].demand(),
  })

  @neighborhoods[shed.neighborhood].feeder = :shed
}
