// Disconnects neighborhoods one at a time while the frequency is low, to save the rest of the grid.

import ./neighborhood { Neighborhood }
import ./protection { FrequencyLimit }
import ./rotor { Rotor }
import ./timer { Timer }
import ./trips { Shed }
import ./units { Microhertz }

// Whether the neighborhood at `a` has to go before the one at `b`.
pub spec fn goes_before(neighborhoods: [Neighborhood], a: Int, b: Int) -> Bool {
  first = neighborhoods.get(a) else return false
  second = neighborhoods.get(b) else return false
  if first.is_essential != second.is_essential { return second.is_essential }
  if first.shed_rank != second.shed_rank { first.shed_rank < second.shed_rank } else { a < b }
}

// Whether the neighborhood at `index` is on, and goes before all the others that are.
pub spec fn is_next(neighborhoods: [Neighborhood], index: Int) -> Bool {
  0 <= index < neighborhoods.size
    and neighborhoods[index].feeder == :closed
    and every other in 0..neighborhoods.size {
      if other != index and neighborhoods[other].feeder == :closed {
        goes_before(neighborhoods, index, other)
      }
    }
}

// Returns the position of the neighborhood that would go next, or none if they're all off.
pub fn next_to_shed(neighborhoods: [Neighborhood]) -> Int? {
  claim (result is none) == neighborhoods.all(place => place.feeder != :closed)
  claim if result is some(index) { is_next(neighborhoods, index) }

  index = try neighborhoods.find_min_by(
    place => (place.feeder != :closed, place.is_essential, place.shed_rank)
  )
  if neighborhoods[index].feeder == :closed { index } else { none }
}

pub type ShedRelay { pub readonly below: Microhertz, pub readonly timer: Timer }

pub fn ShedRelay.new(limit: FrequencyLimit) -> ShedRelay {
  ShedRelay { below: limit.frequency, timer: Timer.new(limit.ticks) }
}

// Call this once a tick, with the grid or none if it's dead. Returns the neighborhood that has to
// go now. The timer then counts afresh, which gives the engines time to recover before the next.
pub fn ShedRelay.observe(
  edit self,
  grid: Rotor?,
  is_recovering: Bool,
  neighborhoods: [Neighborhood],
) -> Shed? {
  spec is_bad = grid is some(live)
    and live.speed < (old @below)
    and not is_recovering
    and neighborhoods.any(place => place.feeder == :closed)

  claim (result is not none) == (old @timer).is_due(is_bad)
  claim @timer.has_counted(old @timer, is_bad)
  claim if result is some(shed) {
    is_bad and is_next(neighborhoods, shed.neighborhood) and shed.cause == :underfrequency
  }

  claim @below == old @below

  is_low = grid is some(live) and live.speed < @below
  candidate = if is_low and not is_recovering { next_to_shed(neighborhoods) } else { none }
  if not @timer.observe(candidate is not none) { return none }

  Shed { neighborhood: try candidate, cause: :underfrequency }
}
