import ./fridges { SurgeSpec }
import ./synchronizing { SyncWindow }
import ./units { Nominal, degree, hertz, ticks_per_second }

// What the whole station is set to.
pub data Settings { nominal: Nominal, sync: SyncWindow, surge: SurgeSpec }

// Returns typical settings for a 50 or 60 Hz grid, for the caller to adjust.
export fn Settings.typical(nominal: Nominal) -> Settings {
  second = ticks_per_second
  Settings {
    nominal,
    sync: SyncWindow { max_slip: hertz / 5, max_angle: 10 * degree },
    surge: SurgeSpec { peak_percent: 400, outage_ticks: 300 * second, fade_ticks: 8 * second },
  }
}
