// Climbs from many starts, and lists the distinct tops that they arrive at.

import parallel
import ./grid { Site }
import ./grouping { are_below }
import ./lists { compact }
import ./nudges
import ./terrain { Terrain, Top }

// Climbs that end in one cell of this side are treated as one from then on. Without that, joining
// the thousands that end at a large peak would take quadratic time.
const resting_cell = 1.0 / 64.0

// A top, and the total weight of the starts that arrived there.
pub data Arrival { top: Top, weight: F64 }

// Climbs from the chosen starts. Returns the arrivals, and the index of each start's. That's none
// if the start wasn't chosen or never settled.
pub fn arrive(
  terrain: Terrain,
  starts: [Site],
  is_chosen: pure fn(Site) -> Bool,
  max_steps: Int,
) -> (List<Arrival>, List<Size?>) {
  proved require grid.have_dimensions(starts, terrain.dimensions)

  claim have_dimensions(result.0, terrain.dimensions)
  claim result.1.size == starts.size and are_below(result.1, result.0.size)

  (rests, rest_of) = compact(parallel.map(starts, start => {
    if is_chosen(start) { rest_from(terrain, start, max_steps) } else { none }
  }))

  pools = grid.pool(rests, terrain.dimensions, resting_cell)
  (arrived, arrival_of_pool) = compact(parallel.map(pools.sites, rest => {
    some(Arrival { top: try nudges.top_from(terrain, rest.place, max_steps), weight: rest.weight })
  }))

  (arrived, rest_of.map(rest => arrival_of_pool[pools.pool_of[try rest]]))
}

fn rest_from(terrain: Terrain, start: Site, max_steps: Int) -> Site? {
  require start.place.size == terrain.dimensions

  claim if result is some(rest) { rest.place.size == terrain.dimensions }

  climb = terrain.climb(start.place, max_steps)
  if climb.is_settled { Site { place: climb.place, weight: start.weight } } else { none }
}

pub fn tops_of(arrived: [Arrival]) -> List<Top> { arrived.map(arrival => arrival.top) }

pub spec fn have_dimensions(arrived: [Arrival], dimensions: Int) -> Bool {
  every arrival in arrived { arrival.top.place.size == dimensions }
}
