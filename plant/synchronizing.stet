// Decides whether a generator is close enough to a live grid to join it.

import ./refusal { Refusal }
import ./rotor { Rotor, full_turn }
import ./units { Microhertz, degree }

pub type AngleLimit = Int where 0 <= it <= 180 * degree

// How far a generator may be from the grid, in either direction. A value at the limit is allowed.
pub data SyncWindow { max_slip: Microhertz, max_angle: AngleLimit }

// How a generator differs from the grid.
pub data Synchroscope {
  // In microhertz, and positive if the generator is faster.
  slip: Int,

  // In microdegrees, and positive if the generator leads. It's above -180°, and at most 180°.
  angle: Int,
}

// Whether the grid's speed and phase, plus this reading, are the generator's.
pub spec fn Synchroscope.is_between(self, generator: Rotor, grid: Rotor) -> Bool {
  grid.speed + @slip == generator.speed
    and (grid.phase + @angle).floor_mod(360 * degree) == generator.phase
    and -180 * degree < @angle <= 180 * degree
}

pub fn compare(generator: Rotor, grid: Rotor) -> Synchroscope {
  lead = (generator.phase - grid.phase).floor_mod(full_turn)
  Synchroscope {
    slip: generator.speed - grid.speed,
    angle: if lead > full_turn / 2 { lead - full_turn } else { lead },
  }
}

// The phases lie on a circle, so they may be close in either direction around it.
pub spec fn is_close_enough(window: SyncWindow, generator: Rotor, grid: Rotor) -> Bool {
  apart = (generator.phase - grid.phase).abs()
  (generator.speed - grid.speed).abs() <= window.max_slip
    and min(apart, 360 * degree - apart) <= window.max_angle
}

pub fn SyncWindow.refusal(self, generator: Rotor, grid: Rotor) -> Refusal? {
  claim (result is none) == is_close_enough(self, generator, grid)

  reading = compare(generator, grid)
  if reading.slip > @max_slip { return :too_fast }
  if reading.slip < -@max_slip { return :too_slow }
  if reading.angle.abs() > @max_angle { :out_of_phase } else { none }
}
