// The model counts in small whole units, so a drill repeats exactly on every machine. The upper
// limits are far beyond any atoll, and are there so that no sum or product can overflow.

// Each step of the station is one tick, which is a hundredth of a second.
export const ticks_per_second = 100

// Frequencies and engine speeds are in millionths of a hertz, so 50 Hz is `50 * hertz`.
export const hertz = 1_000_000

// Angles are in millionths of a degree.
export const degree = 1_000_000

// No engine can turn faster than this, whatever its relays are set to.
export const top_speed = 100 * hertz

// An engine's speed is given as the frequency that its alternator makes.
pub type Microhertz = Int where 0 <= it <= top_speed

// The frequency that the grid is meant to run at.
pub type Nominal = Int where it == 50 * hertz or it == 60 * hertz

// The largest rating of a generator, and the largest load of either kind in a neighborhood.
export const max_watts = 10_000_000

pub type Watts = Int where 0 <= it <= max_watts

// Power and speed are worked out in much finer units than the meters show. Otherwise a grid would
// come to rest a watt or a microhertz from where it should, and a relay would count that forever.
pub const milliwatts_per_watt = 1000
pub const microwatts_per_watt = 1_000_000
pub const microwatts_per_milliwatt = 1000
pub const nanohertz_per_microhertz = 1000
pub const femtohertz_per_microhertz = 1_000_000_000
pub const nanojoules_per_microjoule = 1000

// The claims about rounding use these, and not the code's constants above, so that one slip can't
// change both.
pub const watt_in_milliwatts = 1000
pub const watt_in_microwatts = 1_000_000
pub const milliwatt_in_microwatts = 1000

// Converts to a unit that's `parts` times as large. A half rounds up.
pub fn nearest(amount: Int, parts: u32) -> Int {
  require parts > 0 and amount <= Int.max_value() - parts

  (amount + parts / 2).floor_div(parts)
}

// The most generators, and the most neighborhoods, that a station can have.
export const max_count = 1000

// A length of time, from one tick to one day.
pub type Ticks = Int where 1 <= it <= 24 * 3600 * ticks_per_second

// The delay of a timer that can be switched off, which 0 does.
pub type TicksOrOff = Int where 0 <= it <= 24 * 3600 * ticks_per_second
