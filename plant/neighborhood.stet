// One neighborhood, and the switch at the station that feeds it.

import ./fridges { Fridges, SurgeSpec, max_surge_percent }
import ./units { Watts, max_watts }

pub data NeighborhoodSpec {
  // What everything but its refrigerators draws.
  base_watts: Watts,

  // What its refrigerators draw while they're taking turns as usual.
  fridge_watts: Watts,

  // Shedding disconnects the lowest rank first, and of equal ranks, the one that's listed first.
  shed_rank: Int,

  // An essential neighborhood goes after every ordinary one, whatever their ranks.
  is_essential: Bool,
}

pub type Feeder =
  // The operator has it switched off, as it is at first.
  | open
  // It's switched on, so it has power whenever the grid is live.
  | closed
  // Shedding has disconnected it. It stays off until the operator connects it.
  | shed

pub type Neighborhood {
  pub readonly shed_rank: Int,
  pub readonly is_essential: Bool,
  pub base_watts: Watts,
  pub feeder: Feeder = :open,
  pub readonly fridges: Fridges,
}

pub fn Neighborhood.new(spec: NeighborhoodSpec, surge: SurgeSpec) -> Neighborhood {
  Neighborhood {
    shed_rank: spec.shed_rank,
    is_essential: spec.is_essential,
    base_watts: spec.base_watts,
    fridges: Fridges.new(spec.fridge_watts, surge),
  }
}

pub const max_draw = max_watts + max_watts * max_surge_percent / 100

pub type Draw = Int where 0 <= it <= max_draw

// Returns what the neighborhood would draw now, if it had power.
pub fn Neighborhood.demand(self) -> Draw { @base_watts + @fridges.demand() }

pub fn Neighborhood.has_power(self, is_grid_live: Bool) -> Bool {
  is_grid_live and @feeder == :closed
}

pub fn Neighborhood.draw(self, is_grid_live: Bool) -> Draw {
  if @has_power(is_grid_live) { @demand() } else { 0 }
}

pub fn Neighborhood.step(edit self, is_grid_live: Bool) { @fridges.step(@has_power(is_grid_live)) }
