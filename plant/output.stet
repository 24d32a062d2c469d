// What each generator delivers, and how that's rounded to whole watts that add up to the load.

import ./engine { RatedWatts }
import ./units { max_count, milliwatts_per_watt, nearest, watt_in_milliwatts }

// This is wide enough for one generator to carry the largest load.
pub type Milliwatts = Int where -1_000_000_000_000_000 <= it <= 1_000_000_000_000_000

// A generator's part of the load, before it's rounded to whole watts. One can't be rounded by
// itself, since the watts have to add up, and its rating is there to break a tie with another.
pub data Share { milliwatts: Milliwatts, rated_watts: RatedWatts }

// What its meters and relays get, once all the shares have been rounded together. `milliwatts` is
// the share, and `watts` is that rounded up or down.
pub data Output { watts: Int = 0, milliwatts: Int = 0 }

pub spec fn is_rounded(watts: Int, milliwatts: Int) -> Bool {
  (watt_in_milliwatts * watts - milliwatts).abs() < watt_in_milliwatts
}

// Rounds each share to the nearest watt. If those don't add up to the load, the shares that were
// nearest to rounding the other way make up the difference.
pub fn whole_watts(shares: [Share], load_watts: Int) -> List<Int> {
  proved require shares.size <= max_count
  proved require is_rounded(load_watts, shares.sum(share => share.milliwatts))

  claim never panics
  claim terminates
  claim result.size == shares.size and result.sum() == load_watts
  claim every i in 0..shares.size { is_rounded(result[i], shares[i].milliwatts) }

  var watts = shares.map(share => nearest(share.milliwatts, milliwatts_per_watt))
  proof errors_add_up(shares, watts, -watt_in_milliwatts / 2, watt_in_milliwatts / 2)
  var missing = load_watts - watts.sum()
  if missing == 0 { return watts }

  // The readings have to go up by a watt if this is 1, and down if it's -1.
  step = missing.sign()
  var queue = List.filled_by(shares.size, index => Candidate {
    index,
    left_out: step * shares[index].left_out(watts[index]),
    share: step * shares[index].milliwatts,
    rated_watts: shares[index].rated_watts,
  })

  // A share that's already been rounded that way can't help, so it needn't be sorted.
  queue.retain(candidate => candidate.left_out > 0)
  queue.sort_with(goes_first)
  for at, Candidate { index, .. } in queue {
    invariant watts.size == shares.size and watts.sum() + missing == load_watts
    invariant step * missing >= 0
    invariant every candidate in queue { 0 <= candidate.index < shares.size }
    invariant every j in 0..shares.size { is_rounded(watts[j], shares[j].milliwatts) }
    invariant missing == 0 or every j in 0..shares.size {
      step * shares[j].left_out(watts[j]) <= 0 or any waiting in queue[at..] { waiting.index == j }
    }

    if missing != 0 and step * shares[index].left_out(watts[index]) > 0 {
      watts[index] += step
      missing -= step
    }
  }

  // If a watt were still missing, every share would have been rounded toward it already.
  prove if missing > 0 { false } by { errors_add_up(shares, watts, -watt_in_milliwatts, 0) }
  prove if missing < 0 { false } by { errors_add_up(shares, watts, 0, watt_in_milliwatts) }
  watts
}

// A share that could be rounded the other way. `left_out` is how far its nearest watt stops short
// of it. That and `share` are in milliwatts, counted in the direction that the readings have to go.
data Candidate { index: Int, left_out: Int, share: Int, rated_watts: RatedWatts }

// A tie goes by the share and then the rating, so the order of the list only decides between twins.
fn goes_first(a: Candidate, b: Candidate) -> Bool {
  if a.left_out != b.left_out { return a.left_out > b.left_out }
  if a.share != b.share { a.share > b.share } else { a.rated_watts < b.rated_watts }
}

// Returns the milliwatts that a reading in whole watts leaves out.
inline fn Share.left_out(self, watts: Int) -> Int { @milliwatts - watts * milliwatts_per_watt }

// If each reading leaves out from `low` to `high` milliwatts, those bounds add up too.
proof fn errors_add_up(shares: [Share], watts: [Int], low: Int, high: Int) {
  require watts.size == shares.size
  require every i in 0..shares.size {
    low <= shares[i].milliwatts - watt_in_milliwatts * watts[i] <= high
  }

  claim low * shares.size
    <= shares.sum(share => share.milliwatts) - watt_in_milliwatts * watts.sum()
    <= high * shares.size

  last = shares.size - 1
  if last >= 0 { errors_add_up(shares[..last], watts[..last], low, high) }
}
