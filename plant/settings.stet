import ./units { Nominal }

// What the whole station is set to.
pub data Settings { nominal: Nominal }

// Returns typical settings for a 50 or 60 Hz grid, for the caller to adjust.
export fn Settings.typical(nominal: Nominal) -> Settings { Settings { nominal } }
