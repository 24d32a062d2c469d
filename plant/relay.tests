// Returns the alarm and the tick of the trip, for a relay whose every tick is bad.
fn until_trip(delay: Int) -> (Alarm, Int) {
  var relay = Relay.new(delay), tick = 1
  while not relay.observe(true, tick) { tick += 1 }
  (relay.alarm, tick)
}

test until_trip {
  1         => (:ringing(1), 1)
  10        => (:ringing(1), 10)
  11        => (:ringing(2), 11)
  20        => (:ringing(2), 20)
  21        => (:ringing(3), 21)
  8_640_000 => (:ringing(864_000), 8_640_000)
}
