// Climbs from many places, and works out which of the climbs ended at the same peak.

import ./arrivals { Arrival, arrive, tops_of }
import ./grid { Site }
import ./grouping { are_below }
import ./level_ground { is_above }
import ./links { join_close, link_each }
import ./lists { compact }
import ./plateaus { Plateau, place_peaks }
import ./shelves { Lead }
import ./terrain { Terrain, Top, have_dimensions }

// The peaks, and the index of the one that each start reached.
pub data Ascent { tops: List<Top>, reached: List<Size?> }

pub fn ascend(terrain: Terrain, starts: [Site], max_steps: Int) -> Ascent {
  proved require grid.have_dimensions(starts, terrain.dimensions)

  claim result.fits(terrain, starts.size)

  // The peaks are found without the weightless starts, which so have no way to change them.
  (weighted, weighted_of) = arrive(terrain, starts, start => start.weight > 0.0, max_steps)
  ascent = gather(terrain, weighted, max_steps)
  reached = weighted_of.map(arrival => ascent.reached[try arrival])
  if starts.all(start => start.weight > 0.0) { return Ascent { tops: ascent.tops, reached } }
  (weightless, weightless_of) = arrive(terrain, starts, start => start.weight == 0.0, max_steps)
  all = attach(terrain, tops_of(weightless), tops_of(weighted), ascent, max_steps)
  Ascent {
    reached: List<Size?>.filled_by(starts.size, start => {
      reached[start] else all.reached[try weightless_of[start]]
    }),
    tops: all.tops,
  }
}

// Works out the peaks, and which of them each arrival belongs to.
fn gather(terrain: Terrain, arrived: [Arrival], max_steps: Int) -> Ascent {
  proved require arrivals.have_dimensions(arrived, terrain.dimensions)

  claim result.fits(terrain, arrived.size)

  (joined, joined_of) = join_close(terrain, tops_of(arrived))
  leads = shelves.survey(terrain, joined, max_steps)
    else return Ascent { tops: joined, reached: joined_of.map(index => some(index)) }

  (ends, end_of) = compact(drop_shelves(terrain, joined, leads))
  (peaks, peak_of) = join_close(terrain, ends)
  reached = joined_of.map(index => some(peak_of[try end_of[index]]))
  var plateaus = List.filled(peaks.size, Plateau {})
  for index, lead in leads {
    if end_of[index] is some(end) { plateaus[peak_of[end]].footings.extend(lead.plateau) }
  }

  for index, arrival in arrived {
    invariant every plateau in plateaus { plateau.has_dimensions(terrain.dimensions) }

    if reached[index] is some(peak) { plateaus[peak].arrivals.push(arrival) }
  }

  Ascent { tops: place_peaks(terrain, peaks, plateaus, max_steps), reached }
}

// Returns where each peak leads, or none if it's a shelf below another. If no other peak is up
// there, as can happen in a sweep, a shelf moves up, so that its crowd still has a peak.
fn drop_shelves(terrain: Terrain, peaks: [Top], leads: [Lead]) -> List<Top?> {
  proved require leads.size == peaks.size,
    every lead in leads { lead.has_dimensions(terrain.dimensions) }

  claim result.size == peaks.size and every item in result {
    if item is some(end) { end.place.size == terrain.dimensions }
  }

  (ends, end_of) = compact(leads.map(lead => lead.end))
  (summits, summit_of) = join_close(terrain, ends)
  var is_taken = List.filled(summits.size, false)
  for index, peak in peaks {
    end = end_of[index] else continue
    if not is_above(ends[end], peak) { is_taken[summit_of[end]] = true }
  }

  List<Top?>.filled_by(peaks.size, index => {
    end = try end_of[index]
    if is_above(ends[end], peaks[index]) and is_taken[summit_of[end]] { return none }
    ends[end]
  })
}

// Finds a peak for each top that weightless starts reached. `found` has the peak of each of the
// `others`. The result has those peaks unchanged, and then any that only weightless starts reached.
fn attach(terrain: Terrain, tops: [Top], others: [Top], found: Ascent, max_steps: Int) -> Ascent {
  proved require have_dimensions(tops, terrain.dimensions)
  proved require have_dimensions(others, terrain.dimensions), found.fits(terrain, others.size)

  claim result.fits(terrain, tops.size)
  claim result.tops.size >= found.tops.size
    and every index, peak in found.tops { identical(result.tops[index], peak) }

  beside = link_each(terrain, tops, others)
  var reached = beside.map(other => found.reached[try other]), peaks = found.tops
  (lone, lone_of) = compact(List<Top?>.filled_by(tops.size, index => {
    if beside[index] is none { tops[index] } else { none }
  }))

  if lone.is_empty() { return Ascent { tops: peaks, reached } }

  // Gathering these along with the peaks shows which of them share a plateau with one.
  both = found.tops + lone
  again = gather(terrain, both.map(top => Arrival { top, weight: 1.0 }), max_steps)
  var renumbered = List<Size?>.filled(again.tops.size, none)
  for peak in 0..found.tops.size {
    if again.reached[peak] is some(same) { renumbered[same] = peak }
  }

  for index, edit peak in reached {
    same = again.reached[found.tops.size + (lone_of[index] else continue)] else continue
    if renumbered[same] is none {
      renumbered[same] = peaks.size
      peaks.push(again.tops[same])
    }

    peak = renumbered[same]
  }

  Ascent { tops: peaks, reached }
}

pub spec fn Ascent.fits(self, terrain: Terrain, start_count: Int) -> Bool {
  have_dimensions(@tops, terrain.dimensions)
    and @reached.size == start_count
    and are_below(@reached, @tops.size)
}
