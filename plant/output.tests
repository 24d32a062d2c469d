fn rounded(milliwatts: [Int], load_watts: Int) -> List<Int> {
  whole_watts(milliwatts.map(share => Share { milliwatts: share, rated_watts: 1000 }), load_watts)
}

test rounded {
  [], 0                       => []
  [1400, -1400, 2600, 400], 3 => [1, -1, 3, 0]
  [1300, 5000, 2400, 300], 9  => [1, 5, 3, 0]
  [1700, 5000, 2600, 700], 10 => [2, 5, 2, 1]
  [7500, 2500], 10            => [8, 2]
  [2500, 7500], 10            => [2, 8]
  [-5500, 15_500], 10         => [-6, 16]
}

test "equal shares are told apart by their ratings" {
  small = Share { milliwatts: 1_050_500, rated_watts: 1000 }
  large = Share { ..small, rated_watts: 2000 }
  expect whole_watts([small, large], 2101) == whole_watts([large, small], 2101).reversed()
}

test "a thousand equal shares carry any odd watts between them" {
  odd_watts = each(1, 499, 500, 999)
  watts = rounded(List.filled(1000, 7000 + odd_watts), 7000 + odd_watts)
  expect watts.count(share => share == 8) == odd_watts and watts.sum() == 7000 + odd_watts
}
