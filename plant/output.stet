// What each generator delivers, and how that's rounded to whole watts that add up to the load.

import sorted
import ./engine { RatedWatts }
import ./units { milliwatts_per_watt, nearest }

// `milliwatts` is a generator's share of the load, and `watts` is that rounded up or down.
pub data Output { watts: Int = 0, milliwatts: Int = 0 }

pub data Share { milliwatts: Int, rated_watts: RatedWatts }

// Rounds each share to the nearest watt. If those don't add up to the load, the shares that were
// nearest to rounding the other way make up the difference.
pub fn whole_watts(shares: [Share], load_watts: Int) -> List<Int> {
  var watts = shares.map(share => nearest(share.milliwatts, milliwatts_per_watt))
  var missing = load_watts - watts.sum()
  if missing == 0 { return watts }

  // A tie goes by the share and then the rating, so that the order of the list doesn't decide it.
  step = missing.sign()
  var queue = List.filled_by(shares.size, i => {
    Share { milliwatts, rated_watts } = shares[i]
    (step * (watts[i] * milliwatts_per_watt - milliwatts), -step * milliwatts, rated_watts, i)
  })

  sorted.select_nth(edit queue, missing.abs(), (a, b) => a < b)
  for (_, _, _, i) in queue {
    if missing != 0 and step * (shares[i].milliwatts - watts[i] * milliwatts_per_watt) > 0 {
      watts[i] += step
      missing -= step
    }
  }

  watts
}
