// One neighborhood, and the switch at the station that feeds it.

import ./units { Watts, max_watts }

pub data NeighborhoodSpec { base_watts: Watts }

pub type Feeder =
  // The operator has it switched off, as it is at first.
  | open
  // It's switched on, so it has power whenever the grid is live.
  | closed

pub type Neighborhood { pub readonly spec: NeighborhoodSpec, pub feeder: Feeder = :open }

pub fn Neighborhood.new(spec: NeighborhoodSpec) -> Neighborhood { Neighborhood { spec } }

pub fn Neighborhood.set_demand(edit self, base_watts: Watts) { @spec.base_watts = base_watts }

pub const max_draw = max_watts

pub type Draw = Int where 0 <= it <= max_draw

// Returns what the neighborhood would draw now, if it had power.
pub fn Neighborhood.demand(self) -> Draw { @spec.base_watts }

pub fn Neighborhood.has_power(self, is_grid_live: Bool) -> Bool {
  is_grid_live and @feeder == :closed
}

pub fn Neighborhood.draw(self, is_grid_live: Bool) -> Draw {
  if @has_power(is_grid_live) { @demand() } else { 0 }
}
