import ./synchronizing { SyncWindow }
import ./units { Nominal, degree, hertz }

// What the whole station is set to.
pub data Settings { nominal: Nominal, sync: SyncWindow }

// Returns typical settings for a 50 or 60 Hz grid, for the caller to adjust.
export fn Settings.typical(nominal: Nominal) -> Settings {
  Settings { nominal, sync: SyncWindow { max_slip: hertz / 5, max_angle: 10 * degree } }
}
