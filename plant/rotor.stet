// The spinning mass of an engine and its alternator, or of all those that are locked together on
// the grid.

import ./units {
  Microhertz, Nominal, degree, femtohertz_per_microhertz, hertz, nanohertz_per_microhertz,
  nanojoules_per_microjoule, nearest, ticks_per_second, top_speed,
}

pub const full_turn = 360 * degree

pub type Phase = Int where 0 <= it < full_turn
pub type Remainder = Int where -femtohertz_per_microhertz <= 2 * it < femtohertz_per_microhertz

// `speed` is to the nearest microhertz, and `remainder` is the femtohertz that this leaves out.
pub data Rotor { speed: Microhertz = 0, remainder: Remainder = 0, phase: Phase = 0 }

pub fn Rotor.femtohertz(self) -> Int {
  claim (result - 1_000_000_000 * @speed).abs() <= 500_000_000

  @speed * femtohertz_per_microhertz + @remainder
}

// Returns the rotor one tick later, if it holds `speed` through that tick.
pub fn Rotor.turned_at(self, speed: Microhertz) -> Rotor {
  Rotor { speed, phase: (@phase + speed * full_turn / (hertz * ticks_per_second)) % full_turn }
}

// Whether a tick's change of speed is within a femtohertz of the swing equation's, unless it has
// been stopped at rest or at the top speed.
pub spec fn has_swung(
  before: Rotor,
  after: Rotor,
  surplus: Int,
  inertia: Int,
  nominal: Nominal,
) -> Bool {
  // A microwatt gives 10 nanojoules in a tick. Nanojoules times nanohertz, over the inertia's
  // millijoules, are femtohertz.
  surplus_nanojoules = 10 * surplus
  nominal_nanohertz = 1000 * nominal
  gained_femtohertz = after.femtohertz() - before.femtohertz()
  unspent = surplus_nanojoules * nominal_nanohertz - 2 * inertia * gained_femtohertz
  (unspent < 2 * inertia or after.speed == top_speed)
    and (unspent > -2 * inertia or after.speed == 0)
}

// Returns the rotor one tick later, by the swing equation. `surplus` is the microwatts that go into
// it less those that come out, and `inertia` is the millijoules that it stores at nominal speed.
pub fn Rotor.pushed(self, surplus: Int, inertia: Int, nominal: Nominal) -> Rotor {
  require inertia > 0

  claim has_swung(self, result, surplus, inertia, nominal)

  surplus_nanojoules = i128(surplus) * (nanojoules_per_microjoule / ticks_per_second)
  nominal_nanohertz = nominal * nanohertz_per_microhertz
  unlimited = @femtohertz() + surplus_nanojoules * nominal_nanohertz / (2 * i128(inertia))

  // A diesel can't run backward, and can't breathe beyond its top speed.
  femtohertz = Int(max(0, min(unlimited, top_speed * femtohertz_per_microhertz)))
  speed = nearest(femtohertz, femtohertz_per_microhertz)
  Rotor { ..@turned_at(speed), remainder: femtohertz - speed * femtohertz_per_microhertz }
}
