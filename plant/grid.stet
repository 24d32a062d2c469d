// The generators whose breakers are closed turn as one mass, whose speed is the grid's frequency.

import ./generator { Generator }
import ./neighborhood { Neighborhood, max_draw }
import ./output { Output, Share, is_rounded }
import ./protection { PowerLimit, is_beyond }
import ./rotor { Rotor, has_swung }
import ./units { Nominal, max_count, microwatts_per_watt, milliwatts_per_watt, nearest }

// Returns the grid's speed and phase, or none if it's dead.
pub fn rotor(generators: [Generator]) -> Rotor? {
  claim (result is none) == every set in generators { set.state != :online }
  claim if result is some(found) {
    any set in generators { set.state == :online and set.rotor == found }
  }

  generators.first_where(set => set.state == :online)?.rotor
}

pub type Load = Int where 0 <= it <= max_count * max_draw

// Returns the watts that all the neighborhoods draw.
pub fn load(neighborhoods: [Neighborhood], is_live: Bool) -> Load {
  require neighborhoods.size <= max_count

  neighborhoods.sum(place => Int(place.draw(is_live)))
}

// Returns the watts that the generators on the grid can give now, without passing their ratings.
pub fn capacity(generators: [Generator]) -> Int {
  require generators.size <= max_count

  generators.sum(usable_watts)
}

// Returns what each generator delivers. That's what its engine gives, and a share of any
// shortfall, which comes out of the spinning masses in proportion to their inertia.
pub fn outputs(generators: [Generator], load_watts: Load) -> List<Output> {
  require generators.size <= max_count

  claim result.size == generators.size
  claim every i in 0..generators.size {
    if generators[i].state != :online { result[i] == Output {} }
  }

  claim result.sum(each => each.watts) == if rotor(generators) is none { 0 } else { load_watts }
  claim if rotor(generators) is not none {
    every i in 0..generators.size { is_share(result[i], generators[i], generators, load_watts) }
  }

  if rotor(generators) is none { return List.filled(generators.size, Output {}) }

  total_inertia = generators.sum(inertia)
  shortfall = load_watts * microwatts_per_watt - generators.sum(shaft_microwatts)
  var shares = List<Share>()
  for at, set in generators {
    invariant shares.size == at and every i in 0..at {
      is_near_share(shares[i].milliwatts, generators[i], generators, load_watts)
    }

    invariant (
      (1000 * shares.sum(share => share.milliwatts) - generators[..at].sum(shaft_microwatts))
          * total_inertia
        - shortfall * generators[..at].sum(inertia)
    ).abs() <= 501 * at * total_inertia

    shares.push(share_of(set, shortfall, total_inertia))
  }

  watts = output.whole_watts(shares, load_watts)
  delivered =
    List.filled_by(shares.size, i => Output { watts: watts[i], milliwatts: shares[i].milliwatts })
  prove every i in 0..shares.size {
    is_share(delivered[i], generators[i], generators, load_watts)
  } by {
    rounds_to_share(delivered[i], generators[i], generators, load_watts)
  }

  delivered
}

// The division loses under a microwatt, and rounding to a milliwatt up to 500 more.
fn share_of(set: Generator, shortfall: Int, total_inertia: Int) -> Share {
  proved require 0 < total_inertia and inertia(set) <= total_inertia
  proved require shortfall.abs() <= 2 * max_count * max_draw * microwatts_per_watt

  claim (
    (1000 * result.milliwatts - shaft_microwatts(set)) * total_inertia - shortfall * inertia(set)
  ).abs() <= 501 * total_inertia

  covered = Int(i128(shortfall) * inertia(set) / total_inertia)
  milliwatts = nearest(shaft_microwatts(set) + covered, microwatts_per_watt / milliwatts_per_watt)
  Share { milliwatts, rated_watts: set.engine.spec.rated_watts }
}

// How far a power is above the one that would leave a generator slowing at the same rate as the
// grid. It's multiplied by the grid's inertia, so that nothing is rounded.
pub spec fn above_share(
  microwatts: Int,
  set: Generator,
  generators: [Generator],
  load_watts: Int,
) -> Int {
  shortfall = load_watts * microwatts_per_watt - generators.sum(shaft_microwatts)
  (microwatts - shaft_microwatts(set)) * generators.sum(inertia) - shortfall * inertia(set)
}

spec fn is_near_share(
  milliwatts: Int,
  set: Generator,
  generators: [Generator],
  load_watts: Int,
) -> Bool {
  above_share(1000 * milliwatts, set, generators, load_watts).abs() <= 501 * generators.sum(inertia)
}

// Whether a generator's output is its share, to within a watt and to within a milliwatt.
pub spec fn is_share(
  delivered: Output,
  set: Generator,
  generators: [Generator],
  load_watts: Int,
) -> Bool {
  opaque

  total_inertia = generators.sum(inertia)
  above_share(1_000_000 * delivered.watts, set, generators, load_watts).abs()
      < 1_000_000 * total_inertia
    and above_share(1000 * delivered.milliwatts, set, generators, load_watts).abs()
      < 1000 * total_inertia
}

proof fn rounds_to_share(
  delivered: Output,
  set: Generator,
  generators: [Generator],
  load_watts: Int,
) {
  require generators.sum(inertia) > 0 and is_rounded(delivered.watts, delivered.milliwatts)
  require is_near_share(delivered.milliwatts, set, generators, load_watts)

  claim is_share(delivered, set, generators, load_watts)
}

// Rounding never makes a tick bad for a generator whose exact share is at a power limit or within
// it, and never lets off one that's a watt beyond. The limits are in microwatts here.
pub proof fn power_limits_are_exact(
  delivered: Output,
  set: Generator,
  generators: [Generator],
  load_watts: Int,
  limit: PowerLimit,
) {
  spec rating = set.engine.spec.rated_watts
  spec most = rating * limit.percent * 10_000

  require is_share(delivered, set, generators, load_watts)

  claim if is_beyond(delivered, 1, rating, limit) {
    above_share(most, set, generators, load_watts) < 0
  } else {
    above_share(most + 1_000_000, set, generators, load_watts) > 0
  }

  claim if is_beyond(delivered, -1, rating, limit) {
    above_share(-most, set, generators, load_watts) > 0
  } else {
    above_share(-most - 1_000_000, set, generators, load_watts) < 0
  }
}

// Whether the generators on the grid have turned for one tick under this load, from `before`.
pub spec fn has_carried(
  before: Rotor?,
  after: [Generator],
  load_watts: Int,
  nominal: Nominal,
) -> Bool {
  surplus = after.sum(shaft_microwatts) - load_watts * microwatts_per_watt
  every set in after {
    if set.state == :online {
      before is some(live) and has_swung(live, set.rotor, surplus, after.sum(inertia), nominal)
    }
  }
}

// Turns the generators that are on the grid for one tick.
pub fn turn(edit generators: [Generator], load_watts: Load, nominal: Nominal) {
  require generators.size <= max_count

  claim every a in generators {
    every b in generators {
      if a.state == :online and b.state == :online { a.rotor == b.rotor }
    }
  }

  claim every i in 0..generators.size { generators[i].state == (old generators)[i].state }
  claim has_carried(rotor(old generators), generators, load_watts, nominal)

  before = rotor(generators) else return
  surplus = generators.sum(shaft_microwatts) - load_watts * microwatts_per_watt
  after = before.pushed(surplus, generators.sum(inertia), nominal)
  for at, edit set in generators {
    invariant every done in generators[..at] {
      if done.state == :online { done.rotor == after }
    }

    set.follow(after)
  }
}

fn shaft_microwatts(set: Generator) -> Int {
  if set.state == :online { set.engine.shaft_microwatts } else { 0 }
}

fn usable_watts(set: Generator) -> Int {
  if set.state != :online { return 0 }

  min(set.engine.spec.rated_watts, set.engine.available_watts())
}

fn inertia(set: Generator) -> Int {
  if set.state == :online { set.engine.inertia() } else { 0 }
}
