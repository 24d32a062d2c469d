const window = SyncWindow { max_slip: 200_000, max_angle: 10 * degree }

// The grid is at 50 Hz, and 5° short of a full turn.
fn refusal_at(speed: Int, phase: Int) -> Refusal? {
  window.refusal(Rotor { speed, phase }, Rotor { speed: 50_000_000, phase: 355 * degree })
}

test refusal_at {
  50_200_000, 355_000_000 => none
  50_200_001, 355_000_000 => some(:too_fast)
  49_800_000, 355_000_000 => none
  49_799_999, 355_000_000 => some(:too_slow)
  50_000_000, 5_000_000   => none
  50_000_000, 5_000_001   => some(:out_of_phase)
  50_000_000, 345_000_000 => none
  50_000_000, 344_999_999 => some(:out_of_phase)
  50_000_000, 175_000_000 => some(:out_of_phase)
}

expect compare(Rotor { phase: 5 * degree }, Rotor { phase: 355 * degree }).angle == 10 * degree
expect compare(Rotor { phase: 355 * degree }, Rotor { phase: 5 * degree }).angle == -10 * degree
expect compare(Rotor {}, Rotor { phase: 180 * degree }).angle == 180 * degree
