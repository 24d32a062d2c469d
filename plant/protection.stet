// The relays that take a generator out of service before it's damaged.

import ./engine { RatedWatts }
import ./timer { Timer }
import ./trips { Cause }
import ./units { Microhertz, Nominal, Ticks }

pub type PowerPercent = Int where 0 <= it <= 1000

// A relay trips after `ticks` consecutive ticks beyond a percentage of the generator's rating. A
// tick that's exactly at the limit is a good one.
pub data PowerLimit { percent: PowerPercent, ticks: Ticks }

// A relay trips after `ticks` consecutive ticks beyond a frequency. A tick that's exactly at the
// limit is a good one.
pub data FrequencyLimit { frequency: Microhertz, ticks: Ticks }

// Each generator has its own relays, which are all set to these limits.
pub data ProtectionSpec {
  overload: PowerLimit,
  reverse_power: PowerLimit,
  underfrequency: FrequencyLimit,
  overspeed: FrequencyLimit,
}

// What a generator's relays see in one tick.
pub data Reading {
  is_firing: Bool,
  is_online: Bool,
  speed: Microhertz,
  watts: Int,
  rated_watts: RatedWatts,
}

pub type Relays {
  limits: ProtectionSpec,
  stall_speed: Microhertz,
  overload: Timer,
  reverse_power: Timer,
  underfrequency: Timer,
  overspeed: Timer,
}
  // Each timer has its own relay's delay.
  claim @overload.limit == @limits.overload.ticks
    and @reverse_power.limit == @limits.reverse_power.ticks
    and @underfrequency.limit == @limits.underfrequency.ticks
    and @overspeed.limit == @limits.overspeed.ticks

pub spec fn Relays.are_set_to(self, limits: ProtectionSpec, nominal: Nominal) -> Bool {
  @limits == limits and 2 * @stall_speed == nominal
}

pub spec fn Relays.have_seen_nothing(self) -> Bool {
  @overload.history.is_empty()
    and @reverse_power.history.is_empty()
    and @underfrequency.history.is_empty()
    and @overspeed.history.is_empty()
}

// Whether a tick is a bad one for a relay. The percentages are exact here, with no rounding.
pub spec fn Relays.is_bad(self, relay: Cause, reading: Reading) -> Bool {
  Reading { is_firing, is_online, speed, watts, rated_watts } = reading
  match relay {
    :overload => is_online and 100 * watts > rated_watts * @limits.overload.percent
    :reverse_power => is_online and -100 * watts > rated_watts * @limits.reverse_power.percent
    :underfrequency => is_online and speed < @limits.underfrequency.frequency
    :overspeed => is_firing and speed > @limits.overspeed.frequency
    :stall => is_online and speed < @stall_speed
    :emergency_stop => false
  }
}

// Whether a relay has to trip, if the next tick has this reading.
pub spec fn Relays.is_due(self, relay: Cause, reading: Reading) -> Bool {
  is_bad = @is_bad(relay, reading)
  match relay {
    :overload => @overload.is_due(is_bad)
    :reverse_power => @reverse_power.is_due(is_bad)
    :underfrequency => @underfrequency.is_due(is_bad)
    :overspeed => @overspeed.is_due(is_bad)
    :stall | :emergency_stop => is_bad
  }
}

pub spec fn Relays.is_any_due(self, reading: Reading) -> Bool {
  any relay: Cause { @is_due(relay, reading) }
}

// Whether these are `before`, after each timer has been shown exactly one tick with this reading.
pub spec fn Relays.have_counted(self, before: Relays, reading: Reading) -> Bool {
  @limits == before.limits
    and @stall_speed == before.stall_speed
    and @overload.has_counted(before.overload, before.is_bad(:overload, reading))
    and @reverse_power.has_counted(before.reverse_power, before.is_bad(:reverse_power, reading))
    and @underfrequency.has_counted(before.underfrequency, before.is_bad(:underfrequency, reading))
    and @overspeed.has_counted(before.overspeed, before.is_bad(:overspeed, reading))
}

pub fn Relays.new(limits: ProtectionSpec, nominal: Nominal) -> Relays {
  claim result.are_set_to(limits, nominal) and result.have_seen_nothing()

  Relays {
    limits,
    stall_speed: nominal / 2,
    overload: Timer.new(limits.overload.ticks),
    reverse_power: Timer.new(limits.reverse_power.ticks),
    underfrequency: Timer.new(limits.underfrequency.ticks),
    overspeed: Timer.new(limits.overspeed.ticks),
  }
}

pub fn Relays.is_overload(self, watts: Int, rated_watts: RatedWatts) -> Bool {
  watts > rated_watts * @limits.overload.percent / 100
}

// Call this once a tick. Returns every reason to trip that has come due in it.
pub fn Relays.observe(edit self, reading: Reading) -> List<Cause> {
  claim @have_counted(old self, reading)
  claim every relay: Cause { result.has(relay) == (old self).is_due(relay, reading) }
  claim every j in 0..result.size {
    every i in 0..j { Int(result[i]) < Int(result[j]) }
  }

  claim not result.has(:emergency_stop)
  claim reading.is_firing or reading.is_online or result.is_empty()

  Reading { is_firing, is_online, speed, watts, rated_watts } = reading
  is_overloaded = is_online and @is_overload(watts, rated_watts)
  is_motoring = is_online and watts < -(rated_watts * @limits.reverse_power.percent / 100)
  is_slow = is_online and speed < @limits.underfrequency.frequency
  is_fast = is_firing and speed > @limits.overspeed.frequency

  var causes = List<Cause>()
  if @overload.observe(is_overloaded) { causes.push(:overload) }
  if @reverse_power.observe(is_motoring) { causes.push(:reverse_power) }
  if @underfrequency.observe(is_slow) { causes.push(:underfrequency) }
  if @overspeed.observe(is_fast) { causes.push(:overspeed) }
  if is_online and speed < @stall_speed { causes.push(:stall) }
  causes
}
