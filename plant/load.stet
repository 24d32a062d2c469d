// What the neighborhoods draw from the grid, and what its generators could give.

import ./generator { Generator }
import ./neighborhood { Neighborhood, max_draw }
import ./units { max_count }

pub type Load = Int where 0 <= it <= max_count * max_draw

// Returns the watts that all the neighborhoods draw.
pub fn total(neighborhoods: [Neighborhood], is_live: Bool) -> Load {
  require neighborhoods.size <= max_count

  neighborhoods.sum(place => Int(place.draw(is_live)))
}

// Returns the watts that the generators on the grid can give now, without passing their ratings.
pub fn capacity(generators: [Generator]) -> Int {
  require generators.size <= max_count

  generators.sum(usable_watts)
}

fn usable_watts(set: Generator) -> Int {
  if set.state != :online { return 0 }

  min(set.engine.spec.rated_watts, set.engine.available_watts())
}
