// Works out which tops are one peak, and which are on a shelf and so belong to none.

import ./grouping { are_below }
import ./level_ground { is_above }
import ./links { join_close }
import ./lists { compact }
import ./shelves { Lead }
import ./terrain { Terrain, Top, have_dimensions }

pub data Gathering {
  // The densest place that was found for each peak.
  densest: List<Top>,
  // The footings that were walked on each peak's plateau. A peak that isn't on one has none.
  footings: List<List<Top>>,
  // The index of each top's peak.
  peak_of: List<Size?>,
}

pub fn gather(terrain: Terrain, take tops: List<Top>, max_steps: Int) -> Gathering {
  proved require have_dimensions(tops, terrain.dimensions)

  claim result.fits(terrain, old tops.size)

  // Climbs stop all over a flat top. Joining them first leaves one candidate to walk from, and
  // where there's no level ground, the candidates are the peaks.
  (candidates, candidate_of) = join_close(terrain, tops)
  leads = shelves.survey(terrain, candidates, max_steps) else return Gathering {
    footings: List.filled(candidates.size, List<Top>()),
    densest: candidates,
    peak_of: candidate_of.map(candidate => some(candidate)),
  }

  // Walks from candidates that are far apart can end together, so their ends are joined too. That
  // comes after the shelves are dropped, or a shelf's end could link two peaks or stand for one.
  (kept_ends, kept_end_of) = compact(drop_shelves(terrain, candidates, leads))
  (densest, peak_of_end) = join_close(terrain, kept_ends)
  var footings = List.filled(densest.size, List<Top>())
  for candidate, lead in leads {
    if kept_end_of[candidate] is some(end) { footings[peak_of_end[end]].extend(lead.plateau) }
  }

  peak_of = candidate_of.map(candidate => some(peak_of_end[try kept_end_of[candidate]]))
  Gathering { densest, footings, peak_of }
}

// Returns where each candidate leads, or none if it's a shelf below another. If no other is up
// there, as can happen in a sweep, a shelf moves up, so that its crowd still has a peak.
fn drop_shelves(terrain: Terrain, candidates: [Top], leads: [Lead]) -> List<Top?> {
  proved require leads.size == candidates.size,
    every lead in leads { lead.has_dimensions(terrain.dimensions) }

  claim result.size == candidates.size and every item in result {
    if item is some(end) { end.place.size == terrain.dimensions }
  }

  // Two walks up one hill needn't end at quite the same place, so it takes a join to tell.
  (ends, end_of) = compact(leads.map(lead => lead.end))
  (hills, hill_of) = join_close(terrain, ends)
  var is_taken = List.filled(hills.size, false)
  for index, candidate in candidates {
    end = end_of[index] else continue
    if not is_above(ends[end], candidate) { is_taken[hill_of[end]] = true }
  }

  List<Top?>.filled_by(candidates.size, index => {
    end = try end_of[index]
    if is_above(ends[end], candidates[index]) and is_taken[hill_of[end]] { return none }
    ends[end]
  })
}

pub spec fn Gathering.fits(self, terrain: Terrain, top_count: Int) -> Bool {
  have_dimensions(@densest, terrain.dimensions)
    and @footings.size == @densest.size
    and (every walked in @footings { have_dimensions(walked, terrain.dimensions) })
    and @peak_of.size == top_count
    and are_below(@peak_of, @densest.size)
}
