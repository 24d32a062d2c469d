// The relays that take a generator out of service before it's damaged.

import ./engine { RatedWatts }
import ./timer { Timer }
import ./trips { Cause }
import ./units { Microhertz, Nominal, Ticks }

pub type PowerPercent = Int where 0 <= it <= 1000

// A relay trips after `ticks` consecutive ticks beyond a percentage of the generator's rating. A
// tick that's exactly at the limit is a good one.
pub data PowerLimit { percent: PowerPercent, ticks: Ticks }

// A relay trips after `ticks` consecutive ticks beyond a frequency. A tick that's exactly at the
// limit is a good one.
pub data FrequencyLimit { frequency: Microhertz, ticks: Ticks }

// Each generator has its own relays, which are all set to these limits.
pub data ProtectionSpec {
  overload: PowerLimit,
  reverse_power: PowerLimit,
  underfrequency: FrequencyLimit,
  overspeed: FrequencyLimit,
}

// What a generator's relays see in one tick.
pub data Reading {
  is_firing: Bool,
  is_online: Bool,
  speed: Microhertz,
  watts: Int,
  rated_watts: RatedWatts,
}

pub type Relays {
  limits: ProtectionSpec,
  stall_speed: Microhertz,
  overload: Timer,
  reverse_power: Timer,
  underfrequency: Timer,
  overspeed: Timer,
}

pub fn Relays.new(limits: ProtectionSpec, nominal: Nominal) -> Relays {
  Relays {
    limits,
    stall_speed: nominal / 2,
    overload: Timer.new(limits.overload.ticks),
    reverse_power: Timer.new(limits.reverse_power.ticks),
    underfrequency: Timer.new(limits.underfrequency.ticks),
    overspeed: Timer.new(limits.overspeed.ticks),
  }
}

// Call this once a tick. Returns every reason to trip that has come due in it.
pub fn Relays.observe(edit self, reading: Reading) -> List<Cause> {
  claim not result.has(:emergency_stop)
  claim reading.is_firing or reading.is_online or result.is_empty()

  Reading { is_firing, is_online, speed, watts, rated_watts } = reading
  is_overloaded = is_online and watts > rated_watts * @limits.overload.percent / 100
  is_motoring = is_online and watts < -(rated_watts * @limits.reverse_power.percent / 100)
  is_slow = is_online and speed < @limits.underfrequency.frequency
  is_fast = is_firing and speed > @limits.overspeed.frequency

  var causes = List<Cause>()
  if @overload.observe(is_overloaded) { causes.push(:overload) }
  if @reverse_power.observe(is_motoring) { causes.push(:reverse_power) }
  if @underfrequency.observe(is_slow) { causes.push(:underfrequency) }
  if @overspeed.observe(is_fast) { causes.push(:overspeed) }
  if is_online and speed < @stall_speed { causes.push(:stall) }
  causes
}
