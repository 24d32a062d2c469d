// Refrigerators normally take turns. During an outage more and more of them get warm, and those all
// start their compressors at the moment that the power returns.

import ./units { Ticks, Watts }

export const max_surge_percent = 1000

pub type SurgePercent = Int where 100 <= it <= max_surge_percent

pub data SurgeSpec {
  // What they draw when they all restart together, as a percentage of their usual draw.
  peak_percent: SurgePercent,

  // After an outage this long, all of them are waiting to restart. A shorter one leaves fewer.
  outage_ticks: Ticks,

  // How long a full surge takes to fade away, which it does at a steady rate.
  fade_ticks: Ticks,
}

pub type Fridges {
  usual_watts: Watts,
  surge: SurgeSpec,

  // How many are waiting or starting, on a scale where both rates of change are whole numbers.
  backlog: Int,

  // Whether they had power in the latest tick.
  had_power: Bool = false,
} where 0 <= backlog <= full_backlog(surge)

fn full_backlog(surge: SurgeSpec) -> Int { surge.outage_ticks * surge.fade_ticks }

// Returns refrigerators that have been without power for a long time.
pub fn Fridges.new(usual_watts: Watts, surge: SurgeSpec) -> Fridges {
  Fridges { usual_watts, surge, backlog: full_backlog(surge) }
}

// Returns what they would draw now, if they had power.
pub fn Fridges.demand(self) -> Int {
  claim @usual_watts <= result <= @usual_watts * @surge.peak_percent / 100

  full_extra = @usual_watts * (@surge.peak_percent - 100) / 100
  @usual_watts + (full_extra.mul_div(@backlog, full_backlog(@surge), :floor) else never)
}

// Begins a tick. Only a tick of power that's over fades the surge, so the first one has its peak.
pub fn Fridges.step(edit self, has_power: Bool) {
  if @had_power { @backlog = max(@backlog - @surge.outage_ticks, 0) }
  if not has_power {
    @backlog = min(@backlog + @surge.fade_ticks, full_backlog(@surge))
  }

  @had_power = has_power
}
