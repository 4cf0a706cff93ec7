// Climbs from many places, and works out which of the climbs ended at the same peak.

import graph
import parallel
import ./grid { Grid, Site }
import ./grouping { are_below }
import ./shelves
import ./terrain { Terrain, Top, distance, have_dimensions }

// Climbs that end in one cell of this side are treated as one from then on. Without that, joining
// the thousands that end at a large peak would take quadratic time.
const resting_cell = 1.0 / 64.0

// Tops that are closer than this are one peak. Climbs stop short on a flat top, so they don't meet.
const join_distance = 0.5

// The peaks, and the index of the one that each start reached.
pub data Ascent { tops: List<Top>, reached: List<Size?> }

pub fn ascend(terrain: Terrain, starts: [Site], max_steps: Int) -> Ascent {
  proved require grid.have_dimensions(starts, terrain.dimensions)

  claim have_dimensions(result.tops, terrain.dimensions)
  claim result.reached.size == starts.size and are_below(result.reached, result.tops.size)

  (rests, rest_of) = compact(parallel.map(starts, start => rest_from(terrain, start, max_steps)))
  pools = grid.pool(rests, terrain.dimensions, resting_cell)
  (tops, top_of) =
    compact(parallel.map(pools.sites, rest => terrain.top_from(rest.place, max_steps)))
  (joined, joined_of) = join_close(terrain, tops)
  (peaks, peak_of) = sort_out_level_ground(terrain, joined, max_steps)
  reached = rest_of.map(rest => peak_of[joined_of[try top_of[pools.pool_of[try rest]]]])
  Ascent { tops: peaks, reached }
}

// Drops the peaks that are shelves, and joins those that share a plateau. In a sweep, the starts on
// a plateau may be too few to make a chain of their own.
fn sort_out_level_ground(
  terrain: Terrain,
  peaks: [Top],
  max_steps: Int,
) -> (List<Top>, List<Size?>) {
  proved require have_dimensions(peaks, terrain.dimensions)

  claim have_dimensions(result.0, terrain.dimensions)
  claim result.1.size == peaks.size and are_below(result.1, result.0.size)

  survey = shelves.survey(terrain, peaks, max_steps)
  (kept, kept_of) = compact(List<Top?>.filled_by(peaks.size, index => {
    if survey.is_shelf[index] { none } else { peaks[index] }
  }))

  if survey.plateaus.is_empty() { return (kept, kept_of) }
  (joined, joined_of) = join_close(terrain, kept + survey.plateaus)
  (joined, kept_of.map(index => joined_of[try index]))
}

fn rest_from(terrain: Terrain, start: Site, max_steps: Int) -> Site? {
  require start.place.size == terrain.dimensions

  claim if result is some(rest) { rest.place.size == terrain.dimensions }

  climb = terrain.climb(start.place, max_steps)
  if climb.is_settled { Site { place: climb.place, weight: start.weight } } else { none }
}

// Returns the items that are present, and the index among them that each one was given.
fn compact<T: Owned>(take items: List<T?>) -> (List<T>, List<Size?>) {
  claim result.1.size == old items.size and are_below(result.1, result.0.size)
  claim every value in result.0 {
    any item in old items { item is some(same) and identical(same, value) }
  }

  var present = List<T>(), index_of = List<Size?>()
  for item in take items {
    index_of.push(if item is none { none } else { present.size })
    if take item is some(value) { present.push(value) }
  }

  (present, index_of)
}

// Joins each chain of tops into its densest one, so that a flat ridge is a single peak. Two tops
// are linked if they're close, or if they're neighbors on level ground. Returns the peaks, and the
// index of each top's peak.
fn join_close(terrain: Terrain, tops: [Top]) -> (List<Top>, List<Size>) {
  proved require have_dimensions(tops, terrain.dimensions)

  claim have_dimensions(result.0, terrain.dimensions)
  claim result.1.size == tops.size and every index in result.1 { index < result.0.size }

  if tops.size > 1 << 32 {
    panic("a UnionFind holds 2^32 tops, which would take hundreds of gigabytes")
  }

  nearby = Grid.new(tops.map(top => Site { place: top.place, weight: 0.0 }), terrain.dimensions)
  var chains = graph.UnionFind.new()
  for index, top in tops {
    for other in nearby.neighbors(top.place, shelves.stride) {
      if other <= index or chains.find(index) == chains.find(other) { continue }
      is_linked = distance(top.place, tops[other].place) < join_distance
        or shelves.are_on_one_level(terrain, top, tops[other])
      if is_linked { _ = chains.union(index, other) }
    }
  }

  var peaks = List<Top>(), peak_of = List<Size>(), peak_of_chain = Map<Size, Size>()
  for index, top in tops {
    invariant peak_of.size == index and have_dimensions(peaks, terrain.dimensions)
    invariant peak_of.all(peak => peak < peaks.size)
      and every _, peak in peak_of_chain { peak < peaks.size }

    peak = peak_of_chain.get_or_insert(chains.find(index), peaks.size)
    if peak == peaks.size {
      peaks.push(top)
    } else if top.density > peaks[peak].density {
      peaks[peak] = top
    }

    peak_of.push(peak)
  }

  (peaks, peak_of)
}
