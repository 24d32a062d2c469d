// Why a command wasn't carried out. A command that's refused changes nothing.
pub type Refusal =
  | no_such_generator
  | no_such_neighborhood
  // The number is outside the range that the command's comment gives.
  | out_of_range
  // An engine can't be stopped while it's on the grid.
  | breaker_closed
  // A generator that has tripped can't be started until it's reset.
  | needs_reset
  // The engine is stopped, tripped, or still running up.
  | not_running
  // The generator's speed is too far above the grid's.
  | too_fast
  // The generator's speed is too far below the grid's.
  | too_slow
  // The speed is close enough, but the phase isn't.
  | out_of_phase
  // That many bad ticks are already counted, so a timer with that delay could only trip late.
  | already_counted
