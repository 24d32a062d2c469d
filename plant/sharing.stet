// How the generators on the grid share its load.

part rounding

import ./generator { Generator }
import ./grid { inertia, shaft_microwatts }
import ./load { Load }
import ./neighborhood { max_draw }
import ./output { Output, Share, is_rounded }
import ./protection { PowerLimit, is_beyond }
import ./units {
  max_count, microwatts_per_milliwatt, microwatts_per_watt, milliwatt_in_microwatts, nearest,
  watt_in_microwatts,
}

// How far a share can be from the exact one. Dividing up the shortfall loses under a microwatt, and
// rounding to a milliwatt up to 500 more.
const max_error_microwatts = 501

// Returns what each generator delivers. That's what its engine gives, and a share of any
// shortfall, which comes out of the spinning masses in proportion to their inertia.
pub fn outputs(generators: [Generator], load_watts: Load) -> List<Output> {
  require generators.size <= max_count

  claim result.size == generators.size
  claim every i in 0..generators.size {
    if generators[i].state != :online { result[i] == Output {} }
  }

  claim result.sum(each => each.watts)
    == if grid.rotor(generators) is none { 0 } else { load_watts }
  claim if grid.rotor(generators) is not none {
    every i in 0..generators.size { is_share(result[i], generators[i], generators, load_watts) }
  }

  if grid.rotor(generators) is none { return List.filled(generators.size, Output {}) }

  total_inertia = generators.sum(inertia)
  shortfall = load_watts * microwatts_per_watt - generators.sum(shaft_microwatts)
  var shares = List<Share>()
  for at, set in generators {
    invariant shares.size == at and every i in 0..at {
      is_near_share(shares[i].milliwatts, generators[i], generators, load_watts)
    }

    // The shares so far add up to their exact total, to within the error of each.
    invariant (
      (
        milliwatt_in_microwatts * shares.sum(share => share.milliwatts)
          - generators[..at].sum(shaft_microwatts)
      ) * total_inertia - shortfall * generators[..at].sum(inertia)
    ).abs() <= max_error_microwatts * at * total_inertia

    shares.push(share_of(set, shortfall, total_inertia))
  }

  watts = output.whole_watts(shares, load_watts)
  delivered =
    List.filled_by(shares.size, i => Output { watts: watts[i], milliwatts: shares[i].milliwatts })
  prove every i in 0..shares.size {
    is_share(delivered[i], generators[i], generators, load_watts)
  } by {
    rounds_to_share(delivered[i], generators[i], generators, load_watts)
  }

  delivered
}

// `shortfall` is the microwatts by which the load is more than all the engines give.
fn share_of(set: Generator, shortfall: Int, total_inertia: Int) -> Share {
  proved require 0 < total_inertia and inertia(set) <= total_inertia
  proved require shortfall.abs() <= 2 * max_count * max_draw * microwatts_per_watt

  claim (
    (milliwatt_in_microwatts * result.milliwatts - shaft_microwatts(set)) * total_inertia
      - shortfall * inertia(set)
  ).abs() <= max_error_microwatts * total_inertia

  covered = Int(i128(shortfall) * inertia(set) / total_inertia)
  milliwatts = nearest(shaft_microwatts(set) + covered, microwatts_per_milliwatt)
  Share { milliwatts, rated_watts: set.engine.spec.rated_watts }
}

// How far a power is above the one that would leave a generator slowing at the same rate as the
// grid. It's multiplied by the grid's inertia, so that nothing is rounded.
pub spec fn above_share(
  microwatts: Int,
  set: Generator,
  generators: [Generator],
  load_watts: Int,
) -> Int {
  shortfall = load_watts * microwatts_per_watt - generators.sum(shaft_microwatts)
  (microwatts - shaft_microwatts(set)) * generators.sum(inertia) - shortfall * inertia(set)
}

spec fn is_near_share(
  milliwatts: Int,
  set: Generator,
  generators: [Generator],
  load_watts: Int,
) -> Bool {
  error = above_share(milliwatt_in_microwatts * milliwatts, set, generators, load_watts)
  error.abs() <= max_error_microwatts * generators.sum(inertia)
}

// Whether a generator's output is its share, to within a watt and to within a milliwatt.
pub spec fn is_share(
  delivered: Output,
  set: Generator,
  generators: [Generator],
  load_watts: Int,
) -> Bool {
  opaque

  total_inertia = generators.sum(inertia)
  above_share(watt_in_microwatts * delivered.watts, set, generators, load_watts).abs()
      < watt_in_microwatts * total_inertia
    and above_share(milliwatt_in_microwatts * delivered.milliwatts, set, generators, load_watts)
        .abs()
      < milliwatt_in_microwatts * total_inertia
}
