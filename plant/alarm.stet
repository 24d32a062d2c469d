// An alarm on the panel, which warns the operator and does nothing else.

// Unless it's quiet, it holds the tick at which it began to ring.
pub type Alarm =
  | quiet
  // It rings until it's acknowledged, even if its cause has gone.
  | ringing(Int)
  // It goes quiet in the first step without its cause.
  | acknowledged(Int)

// Whether this is `before`, after one step.
pub spec fn Alarm.has_followed(self, before: Alarm, has_cause: Bool, tick: Int) -> Bool {
  match before {
    :quiet => if has_cause { self is :ringing(since) and since == tick } else { self == :quiet }
    :ringing(_) => self == before
    :acknowledged(_) => self == if has_cause { before } else { :quiet }
  }
}

// Whether this is `before`, after the operator has acknowledged the alarms.
pub spec fn Alarm.is_silenced(self, before: Alarm) -> Bool {
  if before is :ringing(since) { self == :acknowledged(since) } else { self == before }
}

// Call this once a tick.
pub fn Alarm.observe(edit self, has_cause: Bool, tick: Int) {
  claim @has_followed(old self, has_cause, tick)

  if self == :quiet and has_cause { self = :ringing(tick) }
  if self is :acknowledged(_) and not has_cause { self = :quiet }
}

pub fn Alarm.acknowledge(edit self) {
  claim @is_silenced(old self)

  if self is :ringing(since) { self = :acknowledged(since) }
}
