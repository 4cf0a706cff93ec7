// Climbs from many places, and works out which of the climbs ended at the same peak.

import parallel
import ./grid { Site }
import ./grouping { are_below }
import ./level_ground { is_above }
import ./links { join_close, link_each }
import ./lists { compact }
import ./nudges
import ./plateaus { Plateau, place_peaks }
import ./shelves { Lead }
import ./terrain { Terrain, Top, have_dimensions }

// Climbs that end in one cell of this side are treated as one from then on. Without that, joining
// the thousands that end at a large peak would take quadratic time.
const resting_cell = 1.0 / 64.0

// The peaks, and the index of the one that each start reached.
pub data Ascent { tops: List<Top>, reached: List<Size?> }

// The distinct tops that climbs reached, the weight that each received, and each climb's top.
data Arrivals { tops: List<Top>, weights: List<F64>, top_of: List<Size?> }

pub fn ascend(terrain: Terrain, starts: [Site], max_steps: Int) -> Ascent {
  proved require grid.have_dimensions(starts, terrain.dimensions)

  claim result.fits(terrain, starts.size)

  // The peaks are found without the weightless starts, which so have no way to change them.
  weighted = arrive(terrain, starts, max_steps, true)
  ascent = gather(terrain, weighted.tops, weighted.weights, max_steps)
  reached = weighted.top_of.map(top => ascent.reached[try top])
  if starts.all(start => start.weight > 0.0) { return Ascent { tops: ascent.tops, reached } }
  weightless = arrive(terrain, starts, max_steps, false)
  all = attach(terrain, weightless.tops, weighted.tops, ascent, max_steps)
  Ascent {
    reached: List<Size?>.filled_by(starts.size, start => {
      reached[start] else all.reached[try weightless.top_of[start]]
    }),
    tops: all.tops,
  }
}

// Climbs from either the starts that have weight or those that don't.
fn arrive(terrain: Terrain, starts: [Site], max_steps: Int, has_weight: Bool) -> Arrivals {
  proved require grid.have_dimensions(starts, terrain.dimensions)

  claim have_dimensions(result.tops, terrain.dimensions) and result.weights.size == result.tops.size
  claim result.top_of.size == starts.size and are_below(result.top_of, result.tops.size)

  (rests, rest_of) = compact(parallel.map(starts, start => {
    if (start.weight > 0.0) == has_weight { rest_from(terrain, start, max_steps) } else { none }
  }))

  pools = grid.pool(rests, terrain.dimensions, resting_cell)
  (tops, top_of) =
    compact(parallel.map(pools.sites, rest => nudges.top_from(terrain, rest.place, max_steps)))
  var weights = List.filled(tops.size, 0.0)
  for pool, site in pools.sites {
    if top_of[pool] is some(top) { weights[top] = site.weight }
  }

  Arrivals { tops, weights, top_of: rest_of.map(rest => top_of[pools.pool_of[try rest]]) }
}

// Works out the peaks, and which of them each of the tops belongs to.
fn gather(terrain: Terrain, tops: [Top], weights: [F64], max_steps: Int) -> Ascent {
  proved require have_dimensions(tops, terrain.dimensions), weights.size == tops.size

  claim result.fits(terrain, tops.size)

  (joined, joined_of) = join_close(terrain, tops)
  leads = shelves.survey(terrain, joined, max_steps)
    else return Ascent { tops: joined, reached: joined_of.map(index => some(index)) }

  (ends, end_of) = compact(drop_shelves(terrain, joined, leads))
  (peaks, peak_of) = join_close(terrain, ends)
  reached = joined_of.map(index => some(peak_of[try end_of[index]]))
  var plateaus = List.filled(peaks.size, Plateau {})
  for index, lead in leads {
    if end_of[index] is some(end) { plateaus[peak_of[end]].footings.extend(lead.plateau) }
  }

  for index, top in tops {
    invariant every plateau in plateaus { plateau.has_dimensions(terrain.dimensions) }

    if reached[index] is some(peak) { plateaus[peak].arrivals.push((top, weights[index])) }
  }

  Ascent { tops: place_peaks(terrain, peaks, plateaus, max_steps), reached }
}

// Returns where each peak leads, or none if it's a shelf below another. If no other peak is up
// there, as can happen in a sweep, a shelf moves up, so that its crowd still has a peak.
fn drop_shelves(terrain: Terrain, peaks: [Top], leads: [Lead]) -> List<Top?> {
  proved require leads.size == peaks.size,
    every lead in leads { lead.has_dimensions(terrain.dimensions) }

  claim result.size == peaks.size and every item in result {
    if item is some(end) { end.place.size == terrain.dimensions }
  }

  (ends, end_of) = compact(leads.map(lead => lead.end))
  (summits, summit_of) = join_close(terrain, ends)
  var is_taken = List.filled(summits.size, false)
  for index, peak in peaks {
    end = end_of[index] else continue
    if not is_above(ends[end], peak) { is_taken[summit_of[end]] = true }
  }

  List<Top?>.filled_by(peaks.size, index => {
    end = try end_of[index]
    if is_above(ends[end], peaks[index]) and is_taken[summit_of[end]] { return none }
    ends[end]
  })
}

// Finds a peak for each top that weightless starts reached. `found` has the peak of each of the
// `others`. The result has those peaks unchanged, and then any that only weightless starts reached.
fn attach(terrain: Terrain, tops: [Top], others: [Top], found: Ascent, max_steps: Int) -> Ascent {
  proved require have_dimensions(tops, terrain.dimensions)
  proved require have_dimensions(others, terrain.dimensions), found.fits(terrain, others.size)

  claim result.fits(terrain, tops.size)
  claim result.tops.size >= found.tops.size
    and every index, peak in found.tops { identical(result.tops[index], peak) }

  beside = link_each(terrain, tops, others)
  var reached = beside.map(other => found.reached[try other]), peaks = found.tops
  (lone, lone_of) = compact(List<Top?>.filled_by(tops.size, index => {
    if beside[index] is none { tops[index] } else { none }
  }))

  if lone.is_empty() { return Ascent { tops: peaks, reached } }

  // Gathering these along with the peaks shows which of them share a plateau with one.
  both = found.tops + lone
  again = gather(terrain, both, List.filled(both.size, 1.0), max_steps)
  var renumbered = List<Size?>.filled(again.tops.size, none)
  for peak in 0..found.tops.size {
    if again.reached[peak] is some(same) { renumbered[same] = peak }
  }

  for index, edit peak in reached {
    same = again.reached[found.tops.size + (lone_of[index] else continue)] else continue
    if renumbered[same] is none {
      renumbered[same] = peaks.size
      peaks.push(again.tops[same])
    }

    peak = renumbered[same]
  }

  Ascent { tops: peaks, reached }
}

fn rest_from(terrain: Terrain, start: Site, max_steps: Int) -> Site? {
  require start.place.size == terrain.dimensions

  claim if result is some(rest) { rest.place.size == terrain.dimensions }

  climb = terrain.climb(start.place, max_steps)
  if climb.is_settled { Site { place: climb.place, weight: start.weight } } else { none }
}

pub spec fn Ascent.fits(self, terrain: Terrain, start_count: Int) -> Bool {
  have_dimensions(@tops, terrain.dimensions)
    and @reached.size == start_count
    and are_below(@reached, @tops.size)
}
