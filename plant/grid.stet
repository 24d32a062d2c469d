// The generators whose breakers are closed turn as one mass, whose speed is the grid's frequency.

import ./generator { Generator }
import ./rotor { Rotor }
import ./units { Nominal, max_count }

// Returns the grid's speed and phase, or none if it's dead.
pub fn rotor(generators: [Generator]) -> Rotor? {
  generators.first_where(set => set.state == :online)?.rotor
}

// Turns the generators that are on the grid for one tick.
pub fn turn(edit generators: [Generator], nominal: Nominal) {
  require generators.size <= max_count

  claim every a in generators {
    every b in generators {
      if a.state == :online and b.state == :online { a.rotor == b.rotor }
    }
  }

  claim every i in 0..generators.size { generators[i].state == (old generators)[i].state }

  before = rotor(generators) else return
  after = before.pushed(generators.sum(shaft_watts), generators.sum(inertia), nominal)
  for at, edit set in generators {
    invariant every done in generators[..at] {
      if done.state == :online { done.rotor == after }
    }

    set.follow(after)
  }
}

fn shaft_watts(set: Generator) -> Int {
  if set.state == :online { set.engine.shaft_watts } else { 0 }
}

fn inertia(set: Generator) -> Int {
  if set.state == :online { set.engine.inertia() } else { 0 }
}
