import ./fridges { SurgeSpec }
import ./protection { FrequencyLimit, PowerLimit, ProtectionSpec }
import ./synchronizing { SyncWindow }
import ./units { Microhertz, Nominal, TicksOrOff, degree, hertz, ticks_per_second }

pub type RecoveryRate = Int where 0 <= it <= 100 * hertz
pub type ReservePercent = Int where 0 <= it <= 100

// What the whole station is set to.
pub data Settings {
  nominal: Nominal,
  sync: SyncWindow,
  surge: SurgeSpec,
  protection: ProtectionSpec,

  // One neighborhood is disconnected each time the grid has been below this for this long, and
  // not recovering.
  shedding: FrequencyLimit,

  // The grid is recovering while it rises by at least this many microhertz per second, and at that
  // pace would be within the generators' low-frequency limit in half of their delay. With 0, it
  // never counts as recovering.
  recovery_rate: RecoveryRate,

  // One neighborhood is also disconnected each time some generator has been beyond its overload
  // limit for this long, whatever the frequency. With 0, overload never sheds.
  overload_shedding_ticks: TicksOrOff,

  // The low-reserve alarm rings if the reserve is below this percentage of the capacity.
  low_reserve_percent: ReservePercent,
}

// Returns typical settings for a 50 or 60 Hz grid, for the caller to adjust.
export fn Settings.typical(nominal: Nominal) -> Settings {
  second = ticks_per_second
  Settings {
    nominal,
    sync: SyncWindow { max_slip: hertz / 5, max_angle: 10 * degree },
    surge: SurgeSpec { peak_percent: 400, outage_ticks: 300 * second, fade_ticks: 8 * second },
    protection: ProtectionSpec {
      overload: PowerLimit { percent: 105, ticks: 10 * second },
      reverse_power: PowerLimit { percent: 5, ticks: 3 * second },
      underfrequency: FrequencyLimit { frequency: nominal * 85 / 100, ticks: 2 * second },
      overspeed: FrequencyLimit { frequency: nominal * 112 / 100, ticks: second / 2 },
    },
    shedding: FrequencyLimit { frequency: nominal * 95 / 100, ticks: second / 5 },
    recovery_rate: nominal * 15 / 1000,
    overload_shedding_ticks: 4 * second,
    low_reserve_percent: 10,
  }
}

// Returns false if a healthy grid would set off a relay, as when a 50 Hz station's limits are kept
// for one at 60 Hz.
pub fn Settings.allow_nominal(self) -> Bool {
  @protection.underfrequency.frequency <= @nominal <= @protection.overspeed.frequency
    and @shedding.frequency <= @nominal
}

// Whether the grid is recovering, in a tick that has taken it from `earlier` to `frequency`.
pub fn Settings.is_recovering(self, earlier: Microhertz, frequency: Microhertz) -> Bool {
  rise = frequency - earlier
  low = @protection.underfrequency
  @recovery_rate > 0
    and rise * ticks_per_second >= @recovery_rate
    and frequency + rise * (low.ticks / 2) >= low.frequency
}
