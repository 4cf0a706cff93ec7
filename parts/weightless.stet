// Finds peaks for the starts of weight 0, once the other starts' peaks are settled.

import ./arrivals { Arrival, tops_of }
import ./gathering { Gathering, gather }
import ./grouping { are_below }
import ./links { link_each }
import ./lists { compact }
import ./plateaus { place_peaks }
import ./terrain { Terrain, Top, have_dimensions }

// Returns the peak of each follower, which is an arrival of weightless starts. `peak_of` has the
// peak of each weighted arrival. Any peak that only followers reach is added after the others.
pub fn attach(
  terrain: Terrain,
  followers: [Arrival],
  weighted: [Arrival],
  peak_of: [Size?],
  edit peaks: List<Top>,
  max_steps: Int,
) -> List<Size?> {
  proved require arrivals.have_dimensions(followers, terrain.dimensions)
  proved require arrivals.have_dimensions(weighted, terrain.dimensions)
  proved require have_dimensions(peaks, terrain.dimensions)
  proved require peak_of.size == weighted.size, are_below(peak_of, peaks.size)

  claim result.size == followers.size and are_below(result, peaks.size)
  claim have_dimensions(peaks, terrain.dimensions) and begin_with(peaks, old peaks)

  // A follower that's linked to a weighted arrival goes where that did, even if it's to no peak.
  beside = link_each(terrain, tops_of(followers), tops_of(weighted))
  (lone, lone_of) = compact(List<Arrival?>.filled_by(followers.size, index => {
    if beside[index] is none { followers[index] } else { none }
  }))

  peak_of_lone = attach_lone(terrain, lone, edit peaks, max_steps)
  List<Size?>.filled_by(followers.size, index => {
    if beside[index] is some(other) { peak_of[other] } else { peak_of_lone[try lone_of[index]] }
  })
}

// Does the same for followers that no weighted start came near. One may still be on a peak's
// plateau, or on a shelf, and gathering them together with the peaks shows that.
fn attach_lone(
  terrain: Terrain,
  lone: [Arrival],
  edit peaks: List<Top>,
  max_steps: Int,
) -> List<Size?> {
  proved require arrivals.have_dimensions(lone, terrain.dimensions)
  proved require have_dimensions(peaks, terrain.dimensions)

  claim result.size == lone.size and are_below(result, peaks.size)
  claim have_dimensions(peaks, terrain.dimensions) and begin_with(peaks, old peaks)

  if lone.is_empty() { return [] }
  Gathering { densest, footings, peak_of: hill_of } =
    take gather(terrain, peaks + tops_of(lone), max_steps)
  hill_of_lone = hill_of[peaks.size..]

  // A hill that has a peak keeps it as it is, and each of the others gets a new one.
  var peak_on = List<Size?>.filled(densest.size, none)
  for peak in 0..peaks.size {
    if hill_of[peak] is some(hill) { peak_on[hill] = peak }
  }

  for hill, top in take place_peaks(terrain, densest, footings, lone, hill_of_lone, max_steps) {
    if peak_on[hill] is none {
      peak_on[hill] = peaks.size
      peaks.push(top)
    }
  }

  hill_of_lone.map(hill => peak_on[try hill])
}

spec fn begin_with(peaks: [Top], earlier: [Top]) -> Bool {
  peaks.size >= earlier.size and every index, peak in earlier { identical(peaks[index], peak) }
}
