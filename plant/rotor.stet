// The spinning mass of an engine and its alternator, or of all those that are locked together on
// the grid.

import ./units { Microhertz, Nominal, degree, hertz, ticks_per_second, top_speed }

pub const full_turn = 360 * degree

pub type Phase = Int where 0 <= it < full_turn
pub data Rotor { speed: Microhertz = 0, phase: Phase = 0 }

// Returns the rotor one tick later, if it holds `speed` through that tick.
pub fn Rotor.turned_at(self, speed: Microhertz) -> Rotor {
  Rotor { speed, phase: (@phase + speed * full_turn / (hertz * ticks_per_second)) % full_turn }
}

// Returns the rotor one tick later, by the swing equation. `surplus` is the watts that go into it
// less those that come out, and `inertia` is the millijoules that it stores at nominal speed.
pub fn Rotor.pushed(self, surplus: Int, inertia: Int, nominal: Nominal) -> Rotor {
  require inertia > 0

  surplus_millijoules = i128(surplus) * (1000 / ticks_per_second)
  speed = @speed + surplus_millijoules * nominal / (2 * i128(inertia))

  // A diesel can't run backward, and can't breathe beyond its top speed.
  @turned_at(Int(max(0, min(speed, top_speed))))
}
