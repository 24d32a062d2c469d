// The timer behind every protective relay.

import ./refusal { Refusal }
import ./units { Ticks }

pub type Timer {
  pub readonly limit: Ticks,
  bad_ticks: Int = 0,

  // Whether each tick was bad, since the timer was made or last tripped.
  pub readonly history: ProofOnly<List<Bool>> = proof_only([]),
} where 0 <= bad_ticks < limit
  // The count is the length of the latest run of bad ticks.
  claim ends_with_bad_run(@history, @bad_ticks) and not ends_with_bad_run(@history, @bad_ticks + 1)

pub spec fn ends_with_bad_run(history: [Bool], length: Int) -> Bool {
  length <= history.size and every i in history.size - length..history.size { history[i] }
}

// Whether one more tick would complete the set number of consecutive bad ones.
pub spec fn Timer.is_due(self, is_bad: Bool) -> Bool {
  // A good tick never trips a timer.
  claim is_bad or not result

  ends_with_bad_run(@history + [is_bad], @limit)
}

// Whether one more tick would make the count at least a tenth of the delay, rounded up.
pub spec fn Timer.is_warning_due(self, is_bad: Bool) -> Bool {
  ends_with_bad_run(@history + [is_bad], @limit.ceil_div(10))
}

// Whether it would trip on the last of this many more consecutive bad ticks.
pub spec fn Timer.has_left(self, ticks: Int) -> Bool {
  counted = @limit - ticks
  0 <= counted < @limit
    and ends_with_bad_run(@history, counted)
    and not ends_with_bad_run(@history, counted + 1)
}

// Whether this is `before`, after it has been shown exactly one tick.
pub spec fn Timer.has_counted(self, before: Timer, is_bad: Bool) -> Bool {
  @limit == before.limit
    and @history == if before.is_due(is_bad) { [] } else { before.history + [is_bad] }
}

pub fn Timer.new(limit: Ticks) -> Timer { Timer { limit } }

// Changes the delay, and keeps the count.
pub fn Timer.set_limit(edit self, limit: Ticks) fails Refusal {
  claim fails == ends_with_bad_run(old @history, limit)
  claim succeeds or fails :already_counted
  claim @history == old @history
  claim if succeeds { @limit == limit } else { identical(self, old self) }

  if limit <= @bad_ticks { fail :already_counted }
  @limit = limit
}

// Returns how many more consecutive bad ticks would trip it.
pub fn Timer.ticks_left(self) -> Ticks {
  claim @has_left(result)
  claim (result == 1) == @is_due(true)

  @limit - @bad_ticks
}

// Whether the tick that's about to be observed calls for a warning.
pub fn Timer.warns_of(self, is_bad: Bool) -> Bool {
  claim result == @is_warning_due(is_bad)

  is_bad and 10 * (@bad_ticks + 1) >= @limit
}

// Call this once a tick. Returns true if the timer trips, after which it counts afresh.
pub fn Timer.observe(edit self, is_bad: Bool) -> Bool {
  claim result == (old self).is_due(is_bad)
  claim @has_counted(old self, is_bad)

  // No run of bad ticks outlasts the delay, however that has been changed.
  claim not ends_with_bad_run(old @history + [is_bad], @limit + 1)

  run = if is_bad { @bad_ticks + 1 } else { 0 }
  trips = run == @limit
  @bad_ticks = if trips { 0 } else { run }
  @history = proof_only(if trips { [] } else { @history + [is_bad] })
  trips
}
