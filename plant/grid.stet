// The generators whose breakers are closed turn as one mass, whose speed is the grid's frequency.

import ./generator { Generator }
import ./neighborhood { Neighborhood, max_draw }
import ./output { Output, Share }
import ./rotor { Rotor, has_swung }
import ./units { Nominal, max_count, microwatts_per_watt, nearest }

// Returns the grid's speed and phase, or none if it's dead.
pub fn rotor(generators: [Generator]) -> Rotor? {
  claim (result is none) == every set in generators { set.state != :online }
  claim if result is some(found) {
    any set in generators { set.state == :online and set.rotor == found }
  }

  generators.first_where(set => set.state == :online)?.rotor
}

pub type Load = Int where 0 <= it <= max_count * max_draw

// Returns the watts that all the neighborhoods draw.
pub fn load(neighborhoods: [Neighborhood], is_live: Bool) -> Load {
  require neighborhoods.size <= max_count

  neighborhoods.sum(place => Int(place.draw(is_live)))
}

// Returns the watts that the generators on the grid can give now, without passing their ratings.
pub fn capacity(generators: [Generator]) -> Int {
  require generators.size <= max_count

  generators.sum(usable_watts)
}

// Returns what each generator delivers. That's what its engine gives, and a share of any
// shortfall, which comes out of the spinning masses in proportion to their inertia.
pub fn outputs(generators: [Generator], load_watts: Load) -> List<Output> {
  require generators.size <= max_count

  claim result.size == generators.size
  claim every i in 0..generators.size {
    if generators[i].state != :online { result[i] == Output {} }
  }

  claim result.sum(delivered => delivered.watts)
    == if rotor(generators) is none { 0 } else { load_watts }
  claim if rotor(generators) is not none {
    every i in 0..generators.size {
      is_share(result[i].watts, generators[i], generators, load_watts)
    }
  }

  if rotor(generators) is none { return List.filled(generators.size, Output {}) }

  total_inertia = generators.sum(inertia)
  shortfall = load_watts * microwatts_per_watt - generators.sum(shaft_microwatts)

  shares = generators.map(set => {
    covered = Int(i128(shortfall) * inertia(set) / total_inertia)
    Share {
      milliwatts: nearest(shaft_microwatts(set) + covered, 1000),
      rated_watts: set.engine.spec.rated_watts,
    }
  })

  watts = output.whole_watts(shares, load_watts)
  List.filled_by(shares.size, i => Output { watts: watts[i], milliwatts: shares[i].milliwatts })
}

// Whether a generator's output, to within a watt, leaves it slowing at the same rate as the grid.
pub spec fn is_share(watts: Int, set: Generator, generators: [Generator], load_watts: Int) -> Bool {
  total_inertia = generators.sum(inertia)
  shortfall = load_watts * microwatts_per_watt - generators.sum(shaft_microwatts)
  covered = watts * microwatts_per_watt - shaft_microwatts(set)
  (covered * total_inertia - shortfall * inertia(set)).abs() < microwatts_per_watt * total_inertia
}

// Whether the generators on the grid have turned for one tick under this load, from `before`.
pub spec fn has_carried(
  before: Rotor?,
  after: [Generator],
  load_watts: Int,
  nominal: Nominal,
) -> Bool {
  surplus = after.sum(shaft_microwatts) - load_watts * microwatts_per_watt
  every set in after {
    if set.state == :online {
      before is some(live) and has_swung(live, set.rotor, surplus, after.sum(inertia), nominal)
    }
  }
}

// Turns the generators that are on the grid for one tick.
pub fn turn(edit generators: [Generator], load_watts: Load, nominal: Nominal) {
  require generators.size <= max_count

  claim every a in generators {
    every b in generators {
      if a.state == :online and b.state == :online { a.rotor == b.rotor }
    }
  }

  claim every i in 0..generators.size { generators[i].state == (old generators)[i].state }
  claim has_carried(rotor(old generators), generators, load_watts, nominal)

  before = rotor(generators) else return
  surplus = generators.sum(shaft_microwatts) - load_watts * microwatts_per_watt
  after = before.pushed(surplus, generators.sum(inertia), nominal)
  for at, edit set in generators {
    invariant every done in generators[..at] {
      if done.state == :online { done.rotor == after }
    }

    set.follow(after)
  }
}

fn shaft_microwatts(set: Generator) -> Int {
  if set.state == :online { set.engine.shaft_microwatts } else { 0 }
}

fn usable_watts(set: Generator) -> Int {
  if set.state != :online { return 0 }

  min(set.engine.spec.rated_watts, set.engine.available_watts())
}

fn inertia(set: Generator) -> Int {
  if set.state == :online { set.engine.inertia() } else { 0 }
}
