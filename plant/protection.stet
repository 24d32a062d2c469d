// The relays that take a generator out of service before it's damaged.

import ./alarm { Alarm }
import ./engine { RatedWatts }
import ./output { Output }
import ./relay { Relay }
import ./trips { Cause }
import ./units { Microhertz, Nominal, Ticks, milliwatts_per_watt, watt_in_milliwatts }

pub type PowerPercent = Int where 0 <= it <= 1000

// A relay trips after `ticks` consecutive ticks beyond a percentage of the generator's rating. A
// tick that's exactly at the limit is a good one.
pub data PowerLimit { percent: PowerPercent, ticks: Ticks }

// A relay trips after `ticks` consecutive ticks beyond a frequency. A tick that's exactly at the
// limit is a good one.
pub data FrequencyLimit { frequency: Microhertz, ticks: Ticks }

// Each generator has its own relays, which are all set to these limits.
pub data ProtectionSpec {
  overload: PowerLimit,
  reverse_power: PowerLimit,
  underfrequency: FrequencyLimit,
  overspeed: FrequencyLimit,
}

// What a generator's relays see in one tick.
pub data Reading {
  is_firing: Bool,
  is_online: Bool,
  speed: Microhertz,
  output: Output,
  rated_watts: RatedWatts,
}

pub type Relays {
  limits: ProtectionSpec,
  stall_speed: Microhertz,
  pub readonly overload: Relay,
  pub readonly reverse_power: Relay,
  pub readonly underfrequency: Relay,
  pub readonly overspeed: Relay,
}
  // Each timer has its own relay's delay.
  claim @overload.timer.limit == @limits.overload.ticks
    and @reverse_power.timer.limit == @limits.reverse_power.ticks
    and @underfrequency.timer.limit == @limits.underfrequency.ticks
    and @overspeed.timer.limit == @limits.overspeed.ticks

pub spec fn Relays.are_set_to(self, limits: ProtectionSpec, nominal: Nominal) -> Bool {
  @limits == limits and 2 * @stall_speed == nominal
}

pub spec fn Relays.have_seen_nothing(self) -> Bool {
  @overload.timer.history.is_empty()
    and @reverse_power.timer.history.is_empty()
    and @underfrequency.timer.history.is_empty()
    and @overspeed.timer.history.is_empty()
}

// Whether both of a generator's power readings are beyond a limit, so that being rounded to a whole
// watt never counts against it. `direction` is 1 for overload, and -1 for reverse power. The
// percentage is exact here, with no rounding.
pub spec fn is_beyond(output: Output, direction: Int, rated_watts: Int, limit: PowerLimit) -> Bool {
  100 * direction * output.watts > rated_watts * limit.percent
    and 100 * direction * output.milliwatts > watt_in_milliwatts * rated_watts * limit.percent
}

// Whether a tick is a bad one for a relay.
pub spec fn Relays.is_bad(self, relay: Cause, reading: Reading) -> Bool {
  Reading { is_firing, is_online, speed, output, rated_watts } = reading
  match relay {
    :overload => is_online and is_beyond(output, 1, rated_watts, @limits.overload)
    :reverse_power => is_online and is_beyond(output, -1, rated_watts, @limits.reverse_power)
    :underfrequency => is_online and speed < @limits.underfrequency.frequency
    :overspeed => is_firing and speed > @limits.overspeed.frequency
    :stall => is_online and speed < @stall_speed
    :emergency_stop => false
  }
}

// Whether a relay has to trip, if the next tick has this reading.
pub spec fn Relays.is_due(self, relay: Cause, reading: Reading) -> Bool {
  is_bad = @is_bad(relay, reading)
  match relay {
    :overload => @overload.timer.is_due(is_bad)
    :reverse_power => @reverse_power.timer.is_due(is_bad)
    :underfrequency => @underfrequency.timer.is_due(is_bad)
    :overspeed => @overspeed.timer.is_due(is_bad)
    :stall | :emergency_stop => is_bad
  }
}

pub spec fn Relays.is_any_due(self, reading: Reading) -> Bool {
  any relay: Cause { @is_due(relay, reading) }
}

// Whether these are `before`, after each timer has been shown exactly one tick with this reading.
pub spec fn Relays.have_counted(self, before: Relays, reading: Reading) -> Bool {
  @limits == before.limits
    and @stall_speed == before.stall_speed
    and @overload.timer.has_counted(before.overload.timer, before.is_bad(:overload, reading))
    and @reverse_power.timer.has_counted(
      before.reverse_power.timer,
      before.is_bad(:reverse_power, reading),
    )
    and @underfrequency.timer.has_counted(
      before.underfrequency.timer,
      before.is_bad(:underfrequency, reading),
    )
    and @overspeed.timer.has_counted(before.overspeed.timer, before.is_bad(:overspeed, reading))
}

// Whether these are `before`, after each alarm has followed its own relay for one tick.
pub spec fn Relays.have_warned(self, before: Relays, reading: Reading, tick: Int) -> Bool {
  @overload.has_warned(before.overload, before.is_bad(:overload, reading), tick)
    and @reverse_power.has_warned(
      before.reverse_power,
      before.is_bad(:reverse_power, reading),
      tick,
    )
    and @underfrequency.has_warned(
      before.underfrequency,
      before.is_bad(:underfrequency, reading),
      tick,
    )
    and @overspeed.has_warned(before.overspeed, before.is_bad(:overspeed, reading), tick)
}

// Whether the two have the same limits and counts, whatever their alarms show.
pub spec fn Relays.count_like(self, other: Relays) -> Bool {
  @limits == other.limits
    and @stall_speed == other.stall_speed
    and @overload.timer == other.overload.timer
    and @reverse_power.timer == other.reverse_power.timer
    and @underfrequency.timer == other.underfrequency.timer
    and @overspeed.timer == other.overspeed.timer
}

// This is none for a cause that has no timer.
pub spec fn Relays.alarm(self, relay: Cause) -> Alarm? {
  match relay {
    :overload => @overload.alarm
    :reverse_power => @reverse_power.alarm
    :underfrequency => @underfrequency.alarm
    :overspeed => @overspeed.alarm
    :stall | :emergency_stop => none
  }
}

pub spec fn Relays.are_silenced(self, before: Relays) -> Bool {
  @overload.alarm.is_silenced(before.overload.alarm)
    and @reverse_power.alarm.is_silenced(before.reverse_power.alarm)
    and @underfrequency.alarm.is_silenced(before.underfrequency.alarm)
    and @overspeed.alarm.is_silenced(before.overspeed.alarm)
}

pub fn Relays.new(limits: ProtectionSpec, nominal: Nominal) -> Relays {
  claim result.are_set_to(limits, nominal) and result.have_seen_nothing()

  Relays {
    limits,
    stall_speed: nominal / 2,
    overload: Relay.new(limits.overload.ticks),
    reverse_power: Relay.new(limits.reverse_power.ticks),
    underfrequency: Relay.new(limits.underfrequency.ticks),
    overspeed: Relay.new(limits.overspeed.ticks),
  }
}

pub fn Relays.is_overload(self, output: Output, rated_watts: RatedWatts) -> Bool {
  @limits.overload.is_passed(:forward, output, rated_watts)
}

// Whether a generator is delivering power, or being driven by the grid.
type Flow = forward | backward

// Whether both of a generator's power readings are beyond the limit.
fn PowerLimit.is_passed(self, flow: Flow, output: Output, rated_watts: RatedWatts) -> Bool {
  // Neither division changes the answer. A percentage of a rating is a whole number of milliwatts,
  // and a whole number of watts is above 1,060.5, say, exactly when it's above 1,060.
  limit = rated_watts * milliwatts_per_watt * @percent / 100
  match flow {
    :forward => output.milliwatts > limit and output.watts > limit / milliwatts_per_watt
    :backward => output.milliwatts < -limit and output.watts < -(limit / milliwatts_per_watt)
  }
}

// Call this once a tick. Returns every reason to trip that has come due in it.
pub fn Relays.observe(edit self, reading: Reading, tick: Int) -> List<Cause> {
  claim @have_counted(old self, reading) and @have_warned(old self, reading, tick)
  claim every relay: Cause { result.has(relay) == (old self).is_due(relay, reading) }
  claim every j in 0..result.size {
    every i in 0..j { Int(result[i]) < Int(result[j]) }
  }

  claim not result.has(:emergency_stop)
  claim reading.is_firing or reading.is_online or result.is_empty()

  Reading { is_firing, is_online, speed, output, rated_watts } = reading
  is_overloaded = is_online and @is_overload(output, rated_watts)
  is_motoring = is_online and @limits.reverse_power.is_passed(:backward, output, rated_watts)
  is_underfrequency = is_online and speed < @limits.underfrequency.frequency
  is_overspeed = is_firing and speed > @limits.overspeed.frequency

  var causes = List<Cause>()
  if @overload.observe(is_overloaded, tick) { causes.push(:overload) }
  if @reverse_power.observe(is_motoring, tick) { causes.push(:reverse_power) }
  if @underfrequency.observe(is_underfrequency, tick) { causes.push(:underfrequency) }
  if @overspeed.observe(is_overspeed, tick) { causes.push(:overspeed) }
  if is_online and speed < @stall_speed { causes.push(:stall) }
  causes
}

pub fn Relays.acknowledge(edit self) {
  claim @are_silenced(old self) and @count_like(old self)

  @overload.acknowledge()
  @reverse_power.acknowledge()
  @underfrequency.acknowledge()
  @overspeed.acknowledge()
}
