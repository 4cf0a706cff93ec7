// Climbs from many places, and works out which of the climbs ended at the same peak.

import ./arrivals { arrive, tops_of }
import ./gathering { Gathering, gather }
import ./grid { Site }
import ./grouping { are_below }
import ./plateaus { place_peaks }
import ./terrain { Terrain, Top, have_dimensions }
import ./weightless

// The peaks, and the index of the one that each start reached.
pub data Ascent { tops: List<Top>, reached: List<Size?> }

pub fn ascend(terrain: Terrain, starts: [Site], max_steps: Int) -> Ascent {
  proved require grid.have_dimensions(starts, terrain.dimensions)

  claim result.fits(terrain, starts.size)

  // The peaks are found without the weightless starts, which so have no way to change them.
  (weighted, weighted_of) = arrive(terrain, starts, start => start.weight > 0.0, max_steps)
  Gathering { densest, footings, peak_of } = take gather(terrain, tops_of(weighted), max_steps)
  var tops = place_peaks(terrain, densest, footings, weighted, peak_of, max_steps)
  var reached = weighted_of.map(arrival => peak_of[try arrival])
  if starts.any(start => start.weight == 0.0) {
    (followers, follower_of) = arrive(terrain, starts, start => start.weight == 0.0, max_steps)
    followed = weightless.attach(terrain, followers, weighted, peak_of, edit tops, max_steps)
    for start, follower in follower_of {
      if follower is some(index) { reached[start] = followed[index] }
    }
  }

  Ascent { tops, reached }
}

pub spec fn Ascent.fits(self, terrain: Terrain, start_count: Int) -> Bool {
  have_dimensions(@tops, terrain.dimensions)
    and @reached.size == start_count
    and are_below(@reached, @tops.size)
}
