// The generators whose breakers are closed turn as one mass, whose speed is the grid's frequency.

import ./generator { Generator }
import ./load { Load }
import ./rotor { Rotor, has_swung }
import ./units { Nominal, max_count, microwatts_per_watt }

// Returns the grid's speed and phase, or none if it's dead.
pub fn rotor(generators: [Generator]) -> Rotor? {
  claim (result is none) == every set in generators { set.state != :online }
  claim if result is some(found) {
    any set in generators { set.state == :online and set.rotor == found }
  }

  generators.first_where(set => set.state == :online)?.rotor
}

// Whether the generators on the grid have turned for one tick under this load, from `before`.
pub spec fn has_carried(
  before: Rotor?,
  after: [Generator],
  load_watts: Int,
  nominal: Nominal,
) -> Bool {
  surplus = after.sum(shaft_microwatts) - load_watts * microwatts_per_watt
  every set in after {
    if set.state == :online {
      before is some(live) and has_swung(live, set.rotor, surplus, after.sum(inertia), nominal)
    }
  }
}

// Turns the generators that are on the grid for one tick.
pub fn turn(edit generators: [Generator], load_watts: Load, nominal: Nominal) {
  require generators.size <= max_count

  claim every a in generators {
    every b in generators {
      if a.state == :online and b.state == :online { a.rotor == b.rotor }
    }
  }

  claim every i in 0..generators.size { generators[i].state == (old generators)[i].state }
  claim has_carried(rotor(old generators), generators, load_watts, nominal)

  before = rotor(generators) else return
  surplus = generators.sum(shaft_microwatts) - load_watts * microwatts_per_watt
  after = before.pushed(surplus, generators.sum(inertia), nominal)
  for at, edit set in generators {
    invariant every done in generators[..at] {
      if done.state == :online { done.rotor == after }
    }

    set.follow(after)
  }
}

// Returns what a generator's engine puts into the grid.
pub fn shaft_microwatts(set: Generator) -> Int {
  if set.state == :online { set.engine.shaft_microwatts } else { 0 }
}

// Returns what a generator adds to the grid's inertia.
pub fn inertia(set: Generator) -> Int {
  if set.state == :online { set.engine.inertia() } else { 0 }
}
