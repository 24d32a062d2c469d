import ./units { hertz }

const limits = ProtectionSpec {
  overload: PowerLimit { percent: 105, ticks: 7 },
  reverse_power: PowerLimit { percent: 5, ticks: 5 },
  underfrequency: FrequencyLimit { frequency: 45 * hertz, ticks: 3 },
  overspeed: FrequencyLimit { frequency: 56 * hertz, ticks: 2 },
}

// Holds a 100 kW generator at one reading, and says on which tick it trips and why.
fn first_trip(is_online: Bool, speed: Int, watts: Int) -> Text {
  var relays = Relays.new(limits, 50 * hertz)
  output = Output { watts, milliwatts: 1000 * watts }
  reading = Reading { is_firing: true, is_online, speed, output, rated_watts: 100_000 }
  for tick in 1..=20 {
    causes = relays.observe(reading, tick)
    if not causes.is_empty() { return "{tick} {causes.map(cause => cause.name).join(" ")}" }
  }

  "never"
}

test first_trip {
  true, 50_000_000, 105_000 => "never"
  true, 50_000_000, 105_001 => "7 overload"
  true, 50_000_000, -5000   => "never"
  true, 50_000_000, -5001   => "5 reverse_power"
  true, 45_000_000, 0       => "never"
  true, 44_999_999, 0       => "3 underfrequency"
  true, 25_000_000, 0       => "3 underfrequency"
  true, 24_999_999, 0       => "1 stall"
  true, 56_000_000, 0       => "never"
  true, 56_000_001, 0       => "2 overspeed"
  false, 56_000_001, 0      => "2 overspeed"
  false, 0, 0               => "never"
}

// Says which relays count a tick, for a generator whose limits are 1,060.5 W and -50.5 W.
fn counted(watts: Int, milliwatts: Int) -> Text {
  var relays = Relays.new(limits, 50 * hertz)
  output = Output { watts, milliwatts }
  reading = Reading {
    is_firing: true,
    is_online: true,
    speed: 50 * hertz,
    output,
    rated_watts: 1010,
  }

  _ = relays.observe(reading, 1)
  if relays.overload.timer.ticks_left() < limits.overload.ticks { return "overload" }
  if relays.reverse_power.timer.ticks_left() < limits.reverse_power.ticks { return "reverse_power" }
  "neither"
}

test counted {
  1061, 1_060_500 => "neither"
  1061, 1_060_501 => "overload"
  1060, 1_060_501 => "neither"
  -51, -50_500    => "neither"
  -51, -50_501    => "reverse_power"
  -50, -50_501    => "neither"
}
