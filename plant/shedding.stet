// Disconnects neighborhoods one at a time while the frequency is low or a generator is overloaded,
// to save the rest of the grid.
//
// Here and in rules.stet, the grid is *low* if it's live and below the shedding limit, even while
// it's recovering. A tick is *bad for frequency* if the grid is low and not recovering, and it's
// *bad for overload* if a generator on the grid is beyond its limit. No tick is bad for either
// unless some neighborhood is on.

import ./neighborhood { Neighborhood }
import ./protection { FrequencyLimit }
import ./refusal { Refusal }
import ./timer { Timer }
import ./trips { Shed, ShedCause }
import ./units { Microhertz, TicksOrOff }

// Whether the neighborhood at `a` has to go before the one at `b`.
pub spec fn goes_before(neighborhoods: [Neighborhood], a: Int, b: Int) -> Bool {
  first = neighborhoods.get(a) else return false
  second = neighborhoods.get(b) else return false
  if first.is_essential != second.is_essential { return second.is_essential }
  if first.shed_rank != second.shed_rank { first.shed_rank < second.shed_rank } else { a < b }
}

// Whether the neighborhood at `index` is on, and goes before all the others that are.
pub spec fn is_next(neighborhoods: [Neighborhood], index: Int) -> Bool {
  0 <= index < neighborhoods.size
    and neighborhoods[index].feeder == :closed
    and every other in 0..neighborhoods.size {
      if other != index and neighborhoods[other].feeder == :closed {
        goes_before(neighborhoods, index, other)
      }
    }
}

// Returns the position of the neighborhood that would go next, or none if they're all off.
pub fn next_to_shed(neighborhoods: [Neighborhood]) -> Int? {
  claim (result is none) == neighborhoods.all(place => place.feeder != :closed)
  claim if result is some(index) { is_next(neighborhoods, index) }

  index = try neighborhoods.find_min_by(
    place => (place.feeder != :closed, place.is_essential, place.shed_rank)
  )
  if neighborhoods[index].feeder == :closed { index } else { none }
}

// What the shedding timers see in one tick.
pub data GridReading {
  // This is none if the grid is dead.
  frequency: Microhertz?,
  is_recovering: Bool,

  // Whether any generator on the grid is beyond its overload limit.
  is_overloaded: Bool,
}

// Which of the shedding timers a tick is bad for.
pub spec data Verdict { is_bad_for_frequency: Bool, is_bad_for_overload: Bool }

pub type ShedRelay {
  pub readonly below: Microhertz,
  pub readonly underfrequency: Timer,

  // This is none if it's switched off.
  pub readonly overload: Timer?,
}

pub spec fn ShedRelay.is_set_to(self, limit: FrequencyLimit, overload_ticks: Int) -> Bool {
  @below == limit.frequency
    and @underfrequency.limit == limit.ticks
    and (@overload?.limit else 0) == overload_ticks
}

pub spec fn ShedRelay.has_seen_nothing(self) -> Bool {
  @underfrequency.history.is_empty()
    and if @overload is some(timer) { timer.history.is_empty() } else { true }
}

// Whether each tick that the overload timer remembers was bad. It remembers none while it's off.
pub spec fn ShedRelay.overload_history(self) -> [Bool] {
  if @overload is some(timer) { timer.history } else { [] }
}

pub spec fn ShedRelay.verdict(
  self,
  reading: GridReading,
  neighborhoods: [Neighborhood],
) -> Verdict {
  is_anyone_on = neighborhoods.any(place => place.feeder == :closed)
  is_low = reading.frequency is some(frequency) and frequency < @below
  Verdict {
    is_bad_for_frequency: is_anyone_on and is_low and not reading.is_recovering,
    is_bad_for_overload: is_anyone_on and reading.is_overloaded,
  }
}

// Why a neighborhood has to go, if the next tick has this verdict.
pub spec fn ShedRelay.due_cause(self, verdict: Verdict) -> ShedCause? {
  if @underfrequency.is_due(verdict.is_bad_for_frequency) { return :underfrequency }

  if @overload is some(timer) and timer.is_due(verdict.is_bad_for_overload) {
    :overload
  } else {
    none
  }
}

// Whether this is `before`, after each timer has been shown one tick, whatever the other did.
pub spec fn ShedRelay.has_counted(self, before: ShedRelay, verdict: Verdict) -> Bool {
  @below == before.below
    and @underfrequency.has_counted(before.underfrequency, verdict.is_bad_for_frequency)
    and if before.overload is some(was) {
      @overload is some(timer) and timer.has_counted(was, verdict.is_bad_for_overload)
    } else {
      @overload is none
    }
}

pub fn ShedRelay.new(limit: FrequencyLimit, overload_ticks: TicksOrOff) -> ShedRelay {
  ShedRelay {
    below: limit.frequency,
    underfrequency: Timer.new(limit.ticks),
    overload: if overload_ticks == 0 { none } else { Timer.new(overload_ticks) },
  }
}

// Changes the overload timer's delay. With 0, the timer is dropped, and its count with it.
pub fn ShedRelay.set_overload_delay(edit self, ticks: TicksOrOff) fails Refusal {
  if ticks == 0 {
    @overload = none
  } else if edit @overload is some(timer) {
    timer.set_limit(ticks)
  } else {
    @overload = Timer.new(ticks)
  }
}

// Call this once a tick. Returns the neighborhood that has to go now. A timer that trips counts
// afresh, which gives the engines time to recover before the next.
pub fn ShedRelay.observe(edit self, reading: GridReading, neighborhoods: [Neighborhood]) -> Shed? {
  spec verdict = (old self).verdict(reading, neighborhoods)

  claim result?.cause == (old self).due_cause(verdict)
  claim @has_counted(old self, verdict)
  claim if result is some(shed) { is_next(neighborhoods, shed.neighborhood) }

  is_low = reading.frequency is some(frequency) and frequency < @below
  is_staying_low = is_low and not reading.is_recovering

  // A healthy grid is spared the search.
  candidate = if is_staying_low or reading.is_overloaded {
    next_to_shed(neighborhoods)
  } else {
    none
  }

  is_bad_for_frequency = is_staying_low and candidate is not none
  is_bad_for_overload = reading.is_overloaded and candidate is not none

  // Both timers see every tick, even one in which the other trips.
  trips_for_frequency = @underfrequency.observe(is_bad_for_frequency)
  trips_for_overload = if edit @overload is some(timer) {
    timer.observe(is_bad_for_overload)
  } else {
    false
  }

  neighborhood = try candidate
  if trips_for_frequency { return Shed { neighborhood, cause: :underfrequency } }

  if trips_for_overload { Shed { neighborhood, cause: :overload } } else { none }
}
