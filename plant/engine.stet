// A diesel engine and its governor, which turn a speed into power at the shaft.

import ./rotor { Rotor }
import ./units {
  Microhertz, Nominal, Ticks, femtohertz_per_microhertz, max_watts, microwatts_per_watt, nearest,
  ticks_per_second,
}

pub type RatedWatts = Int where 1000 <= it <= max_watts

// Within these three ranges, a tick is short enough for the governor's loop to be stable.
pub type InertiaMs = Int where 500 <= it <= 10_000
pub type DroopPermille = Int where 20 <= it <= 100
pub type ResponseTicks = Int where 10 <= it <= 200

pub type MlPerHour = Int where 0 <= it <= 1_000_000
pub type MlPerKwh = Int where 0 <= it <= 1000

pub data EngineSpec {
  rated_watts: RatedWatts,

  // What the tachometer shows at the nominal frequency.
  rated_rpm: u16,

  // The inertia constant: for how many milliseconds the spinning mass could supply the rated power.
  inertia_ms: InertiaMs,

  // How far the speed sags from no load to the rated load, in thousandths of the nominal.
  droop_permille: DroopPermille,

  // The time constant with which the power follows the governor.
  response_ticks: ResponseTicks,

  // How long the engine takes to run up from rest to the nominal speed.
  start_ticks: Ticks,

  // How long a cold engine has to run before it can give all its power.
  warmup_ticks: Ticks,

  // The fuel that it burns at no load, and what each kilowatt-hour adds to that.
  idle_ml_per_hour: MlPerHour,
  ml_per_kwh: MlPerKwh,
}

// Returns a typical small diesel of the given size, for the caller to adjust.
export fn EngineSpec.typical(rated_watts: RatedWatts) -> EngineSpec {
  EngineSpec {
    rated_watts,
    rated_rpm: 1500,
    inertia_ms: 2000,
    droop_permille: 40,
    response_ticks: 25,
    start_ticks: 8 * ticks_per_second,
    warmup_ticks: 60 * ticks_per_second,
    idle_ml_per_hour: rated_watts / 40,
    ml_per_kwh: 250,
  }
}

// Power at the shaft, after friction. It's negative while the engine is being dragged around.
pub type ShaftMicrowatts = Int
  where -max_watts * microwatts_per_watt <= it <= 2 * max_watts * microwatts_per_watt

// The most that an engine can give, as a percentage of its rating.
const cold_percent = 50
const warm_percent = 110

// An engine takes this many times as long to cool down as to warm up.
const cooling_factor = 10

pub type Engine {
  pub readonly spec: EngineSpec,

  // The speed that the governor holds at no load.
  pub set_speed: Microhertz,
  pub readonly shaft_microwatts: ShaftMicrowatts = 0,

  // The part of a microwatt that `shaft_microwatts` rounds down, out of `response_ticks`.
  carried: Int = 0,

  // How many more ticks of rest would leave it cold.
  heat: Int = 0,

  // The sum of every tick's rate in milliliters an hour, which loses nothing to rounding.
  pub readonly fuel_rate_sum: Int = 0,
} where 0 <= heat <= spec.warmup_ticks * cooling_factor and 0 <= carried < spec.response_ticks
  claim @fuel_rate_sum >= 0

pub fn Engine.new(spec: EngineSpec, set_speed: Microhertz) -> Engine { Engine { spec, set_speed } }

// Whether the two have the same power, warmth and fuel used.
pub spec fn Engine.runs_like(self, other: Engine) -> Bool {
  @shaft_microwatts == other.shaft_microwatts
    and @carried == other.carried
    and @heat == other.heat
    and @fuel_rate_sum == other.fuel_rate_sum
}

// Returns the millijoules that the spinning mass stores at nominal speed.
pub fn Engine.inertia(self) -> Int { @spec.rated_watts * @spec.inertia_ms }

pub fn Engine.shaft_watts(self) -> Int { nearest(@shaft_microwatts, microwatts_per_watt) }

pub fn Engine.friction_watts(self) -> Int { @spec.rated_watts / 10 }

fn Engine.full_heat(self) -> Int { @spec.warmup_ticks * cooling_factor }

pub fn Engine.warmth_percent(self) -> Int { 100 * @heat / @full_heat() }

// Returns the most that the engine can give, which rises steadily as it warms.
pub fn Engine.available_watts(self) -> Int {
  cold = @spec.rated_watts * cold_percent / 100
  warm = @spec.rated_watts * warm_percent / 100
  cold + (warm - cold) * @heat / @full_heat()
}

// Returns the rate at which it burns fuel while the fuel is on. If the engine is dragged around
// hard enough, its governor injects none.
pub fn Engine.fuel_ml_per_hour(self) -> Int {
  max(0, @spec.idle_ml_per_hour + @shaft_watts() * @spec.ml_per_kwh / 1000)
}

pub fn Engine.fuel_used_ml(self) -> Int {
  // It's the whole milliliters that have been burned. An hour has 360,000 ticks.
  claim 360_000 * result <= @fuel_rate_sum < 360_000 * (result + 1)

  @fuel_rate_sum / (3600 * ticks_per_second)
}

// Runs for one tick under the governor, which asks for more power the further the speed is below
// its setting. That droop is also what makes engines on one grid share its load.
pub fn Engine.govern(edit self, rotor: Rotor, nominal: Nominal) {
  // `sag` is in femtohertz and `full_load_sag` in nanohertz, so `asked` is in microwatts.
  sag = @set_speed * femtohertz_per_microhertz - rotor.femtohertz()
  full_load_sag = nominal * @spec.droop_permille
  asked = Int(i128(@spec.rated_watts) * sag / full_load_sag)
  least = -@friction_watts() * microwatts_per_watt
  gap = asked.clamp(least, @available_watts() * microwatts_per_watt) - @shaft_microwatts

  // What's too small to move a whole microwatt is carried over, so no rounding builds up.
  due = gap + @carried
  @shaft_microwatts += due.floor_div(@spec.response_ticks)
  @carried = due.floor_mod(@spec.response_ticks)
  @burn()
}

// Runs up for one tick, in which all the power goes into gaining speed, and returns the new speed.
pub fn Engine.run_up(edit self, speed: Microhertz, nominal: Nominal) -> Microhertz {
  // An engine that's on schedule stays on it, so from rest it takes exactly its starting time.
  claim every ticks: Int {
    if speed == @scheduled_speed(ticks, nominal) and speed < @set_speed {
      result == min(@scheduled_speed(ticks + 1, nominal), @set_speed)
    }
  }

  @shaft_microwatts = 0
  @burn()
  if speed >= @set_speed { return speed }

  // It's the speed since rest that's rounded, and not each tick's gain, so no error builds up.
  whole = @spec.start_ticks
  done = speed * whole / nominal
  gain = ((done + 1) * nominal).ceil_div(whole) - (done * nominal).ceil_div(whole)
  min(speed + gain, @set_speed)
}

// The speed after `ticks` of a steady run-up from rest.
spec fn Engine.scheduled_speed(self, ticks: Int, nominal: Nominal) -> Int {
  (ticks * nominal).ceil_div(@spec.start_ticks)
}

// Spends one tick with the fuel shut off.
pub fn Engine.rest(edit self) {
  @shaft_microwatts = -@friction_watts() * microwatts_per_watt
  if @heat > 0 { @heat -= 1 }
}

// Spends one tick with the fuel on.
fn Engine.burn(edit self) {
  @heat = min(@heat + cooling_factor, @full_heat())
  @fuel_rate_sum = @fuel_rate_sum.checked_add(@fuel_ml_per_hour())
    else panic("the largest engine takes over a century at full power to overflow this")
}
