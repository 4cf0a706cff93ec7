// Finds the tops that are one peak. Two tops are linked if they're close, or if they're neighbors
// on level ground.

import graph
import parallel
import ./grid { Grid, Site }
import ./grouping { are_below }
import ./level_ground { are_on_one_level }
import ./stones { stride }
import ./terrain { Terrain, Top, have_dimensions }
import ./vectors { distance }

// Tops that are closer than this are one peak. Climbs stop short on a flat top, so they don't meet.
const join_distance = 0.5

// Joins each chain of tops into its densest one, so that a flat ridge is a single peak. Returns the
// peaks, and the index of each top's peak.
pub fn join_close(terrain: Terrain, take tops: List<Top>) -> (List<Top>, List<Size>) {
  proved require have_dimensions(tops, terrain.dimensions)

  claim have_dimensions(result.0, terrain.dimensions)
  claim result.1.size == old tops.size and every index in result.1 { index < result.0.size }

  if tops.size > 1 << 32 {
    panic("a UnionFind holds 2^32 tops, which would take hundreds of gigabytes")
  }

  nearby = grid_of(tops, terrain.dimensions)
  var chains = graph.UnionFind.new()
  for index, top in tops {
    for other in nearby.neighbors(top.place, stride) {
      if other <= index or chains.find(index) == chains.find(other) { continue }
      if are_linked(terrain, top, tops[other]) { _ = chains.union(index, other) }
    }
  }

  var peaks = List<Top>(), peak_of = List<Size>(), peak_of_chain = Map<Size, Size>()
  for index, top in take tops {
    peak = peak_of_chain.get_or_insert(chains.find(index), peaks.size)
    if peak == peaks.size {
      peaks.push(top)
    } else if top.density > peaks[peak].density {
      peaks[peak] = top
    }

    peak_of.push(peak)
  }

  (peaks, peak_of)
}

// Returns, for each of the tops, the index of the nearest of the others that it's linked to.
pub fn link_each(terrain: Terrain, tops: [Top], others: [Top]) -> List<Size?> {
  proved require have_dimensions(tops, terrain.dimensions)
  proved require have_dimensions(others, terrain.dimensions)

  claim result.size == tops.size and are_below(result, others.size)

  nearby = grid_of(others, terrain.dimensions)
  parallel.filled_by(tops.size, index => nearest_linked(terrain, tops[index], others, nearby))
}

// `nearby` is a grid of the others.
fn nearest_linked(terrain: Terrain, top: Top, others: [Top], nearby: Grid) -> Size? {
  proved require top.place.size == terrain.dimensions, have_dimensions(others, terrain.dimensions)
  proved require nearby.columns.size == terrain.dimensions, nearby.weights.size == others.size

  claim if result is some(other) { other < others.size }

  var nearest: Size? = none, least_gap = F64.infinity()
  for other in nearby.neighbors(top.place, stride) {
    gap = distance(top.place, others[other].place)
    if gap < least_gap and are_linked(terrain, top, others[other]) {
      nearest = other
      least_gap = gap
    }
  }

  nearest
}

// The tops have to be within a stride of each other.
fn are_linked(terrain: Terrain, a: Top, b: Top) -> Bool {
  require a.place.size == terrain.dimensions, b.place.size == terrain.dimensions

  distance(a.place, b.place) < join_distance or are_on_one_level(terrain, a, b)
}

fn grid_of(tops: [Top], dimensions: Size) -> Grid {
  proved require have_dimensions(tops, dimensions)

  claim result.columns.size == dimensions and result.weights.size == tops.size

  Grid.new(tops.map(top => Site { place: top.place, weight: 0.0 }), dimensions)
}
