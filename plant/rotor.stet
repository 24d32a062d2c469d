// The spinning mass of an engine and its alternator, or of all those that are locked together on
// the grid.

import ./units { Microhertz, Nominal, degree, hertz, ticks_per_second, top_speed }

pub const full_turn = 360 * degree

pub type Phase = Int where 0 <= it < full_turn
pub data Rotor { speed: Microhertz = 0, phase: Phase = 0 }

// Returns the rotor one tick later, if it holds `speed` through that tick.
pub fn Rotor.turned_at(self, speed: Microhertz) -> Rotor {
  Rotor { speed, phase: (@phase + speed * full_turn / (hertz * ticks_per_second)) % full_turn }
}

// Whether a tick's change of speed is within a microhertz of the swing equation's, unless it has
// been stopped at rest or at the top speed.
pub spec fn has_swung(
  before: Rotor,
  after: Rotor,
  surplus: Int,
  inertia: Int,
  nominal: Nominal,
) -> Bool {
  unspent = 10 * surplus * nominal - 2 * inertia * (after.speed - before.speed)
  (unspent < 2 * inertia or after.speed == top_speed)
    and (unspent > -2 * inertia or after.speed == 0)
}

// Returns the rotor one tick later, by the swing equation. `surplus` is the watts that go into it
// less those that come out, and `inertia` is the millijoules that it stores at nominal speed.
pub fn Rotor.pushed(self, surplus: Int, inertia: Int, nominal: Nominal) -> Rotor {
  require inertia > 0

  claim has_swung(self, result, surplus, inertia, nominal)

  surplus_millijoules = i128(surplus) * (1000 / ticks_per_second)
  speed = @speed + surplus_millijoules * nominal / (2 * i128(inertia))

  // A diesel can't run backward, and can't breathe beyond its top speed.
  @turned_at(Int(max(0, min(speed, top_speed))))
}
