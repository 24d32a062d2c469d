// What each generator delivers, and how that's rounded to whole watts that add up to the load.

import ./engine { RatedWatts }
import ./units { max_count, milliwatts_per_watt, nearest, watt_in_milliwatts }

// `milliwatts` is a generator's share of the load, and `watts` is that rounded up or down.
pub data Output { watts: Int = 0, milliwatts: Int = 0 }

// This is wide enough for one generator to carry the largest load.
pub type Milliwatts = Int where -1_000_000_000_000_000 <= it <= 1_000_000_000_000_000
pub data Share { milliwatts: Milliwatts, rated_watts: RatedWatts }

pub spec fn is_rounded(watts: Int, milliwatts: Int) -> Bool {
  (watt_in_milliwatts * watts - milliwatts).abs() < watt_in_milliwatts
}

// Rounds each share to the nearest watt. If those don't add up to the load, the shares that were
// nearest to rounding the other way make up the difference.
pub fn whole_watts(shares: [Share], load_watts: Int) -> List<Int> {
  proved require shares.size <= max_count
  proved require is_rounded(load_watts, shares.sum(share => share.milliwatts))

  claim never panics
  claim terminates
  claim result.size == shares.size and result.sum() == load_watts
  claim every i in 0..shares.size { is_rounded(result[i], shares[i].milliwatts) }

  var watts = shares.map(share => nearest(share.milliwatts, milliwatts_per_watt))
  proof errors_add_up(shares, watts, -watt_in_milliwatts / 2, watt_in_milliwatts / 2)
  var missing = load_watts - watts.sum()
  if missing == 0 { return watts }

  // A tie goes by the share and then the rating, so that the order of the list doesn't decide it.
  step = missing.sign()
  var queue = List.filled_by(shares.size, i => {
    share = shares[i]
    (-step * share.left_out(watts[i]), -step * share.milliwatts, share.rated_watts, i)
  })

  // A share that's already been rounded that way can't help, so it needn't be sorted.
  queue.retain(entry => entry.0 < 0)
  queue.sort()
  for at, (_, _, _, i) in queue {
    invariant watts.size == shares.size and watts.sum() + missing == load_watts
    invariant step * missing >= 0
    invariant every entry in queue { 0 <= entry.3 < shares.size }
    invariant every j in 0..shares.size { is_rounded(watts[j], shares[j].milliwatts) }
    invariant missing == 0 or every j in 0..shares.size {
      step * shares[j].left_out(watts[j]) <= 0 or any entry in queue[at..] { entry.3 == j }
    }

    if missing != 0 and step * shares[i].left_out(watts[i]) > 0 {
      watts[i] += step
      missing -= step
    }
  }

  // If a watt were still missing, every share would have been rounded toward it already.
  prove if missing > 0 { false } by { errors_add_up(shares, watts, -watt_in_milliwatts, 0) }
  prove if missing < 0 { false } by { errors_add_up(shares, watts, 0, watt_in_milliwatts) }
  watts
}

// Returns the milliwatts that a reading in whole watts leaves out.
inline fn Share.left_out(self, watts: Int) -> Int { @milliwatts - watts * milliwatts_per_watt }

// If each reading leaves out from `low` to `high` milliwatts, those bounds add up too.
proof fn errors_add_up(shares: [Share], watts: [Int], low: Int, high: Int) {
  require watts.size == shares.size
  require every i in 0..shares.size {
    low <= shares[i].milliwatts - watt_in_milliwatts * watts[i] <= high
  }

  claim low * shares.size
    <= shares.sum(share => share.milliwatts) - watt_in_milliwatts * watts.sum()
    <= high * shares.size

  last = shares.size - 1
  if last >= 0 { errors_add_up(shares[..last], watts[..last], low, high) }
}
