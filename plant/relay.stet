// One of a generator's timed relays, with the alarm that warns of it.

import ./alarm { Alarm }
import ./timer { Timer }
import ./units { Ticks }

pub type Relay { pub readonly timer: Timer, pub readonly alarm: Alarm = :quiet }

// Whether the alarm has followed `before`'s count, for one tick.
pub spec fn Relay.has_warned(self, before: Relay, is_bad: Bool, tick: Int) -> Bool {
  @alarm.has_followed(before.alarm, before.timer.is_warning_due(is_bad), tick)
}

pub fn Relay.new(delay: Ticks) -> Relay { Relay { timer: Timer.new(delay) } }

// Call this once a tick. Returns true if the relay trips.
pub fn Relay.observe(edit self, is_bad: Bool, tick: Int) -> Bool {
  claim result == (old @timer).is_due(is_bad)
  claim @timer.has_counted(old @timer, is_bad)
  claim @has_warned(old self, is_bad, tick)
  claim if result { @alarm != :quiet }

  // The alarm goes first, since a timer that trips forgets its count.
  @alarm.observe(@timer.warns_of(is_bad), tick)
  @timer.observe(is_bad)
}

pub fn Relay.acknowledge(edit self) { @alarm.acknowledge() }
