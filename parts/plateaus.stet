// Chooses where on a plateau its peak is.
//
// A sweep climbs on from there, so the choice can decide when the peak merges. It has to depend on
// the shape of the data alone, and never on rounding or on which way an axis runs.

import parallel
import ./arrivals { Arrival }
import ./grid { Site }
import ./level_ground { is_above, ripple_share, tie_share }
import ./stones { stride }
import ./terrain { Terrain, Top, have_dimensions }
import ./vectors { distance, moved, offset }

// The middle is moved by up to this much away from the rest of the data. That decides between
// places that are equally near it, such as all those on a ring.
const lean = 1e-9

// The tops that climbs reached, with the weight that each received, and the footings that walks
// crossed. A peak that isn't on level ground has no footings.
pub data Plateau { arrivals: List<Arrival> = [], footings: List<Top> = [] }

// Given the densest place that was found for each peak, returns where each is to be reported.
pub fn place_peaks(
  terrain: Terrain,
  peaks: [Top],
  plateaus: [Plateau],
  max_steps: Int,
) -> List<Top> {
  proved require have_dimensions(peaks, terrain.dimensions), plateaus.size == peaks.size
  proved require every plateau in plateaus { plateau.has_dimensions(terrain.dimensions) }

  claim result.size == peaks.size and have_dimensions(result, terrain.dimensions)

  hub = grid.center_of(terrain.sites, terrain.dimensions) else return peaks
  parallel.filled_by(peaks.size, index => {
    if plateaus[index].footings.is_empty() { return peaks[index] }

    // The new place was never nudged, so it would pass for a firm top. It has to be loose, or the
    // plateau wouldn't be walked when the weightless starts look for their peaks.
    Top { ..plateaus[index].peak(terrain, peaks[index], hub, max_steps), is_loose: true }
  })
}

// Returns the middle if that's as dense as any place, or else the nearest to it of those that are.
fn Plateau.peak(self, terrain: Terrain, densest: Top, hub: [F64], max_steps: Int) -> Top {
  proved require @has_dimensions(terrain.dimensions)
  proved require densest.place.size == terrain.dimensions, hub.size == terrain.dimensions

  claim result.place.size == terrain.dimensions

  level = @arrivals.filter_map(arrival => {
    Arrival { top, weight } = arrival
    if is_above(densest, top) { none } else { Site { place: top.place, weight } }
  })

  center = grid.center_of(level, terrain.dimensions) else return densest
  away = offset(hub, center)
  middle = terrain.onto_circles(moved(center, away, lean / max(1.0, distance(hub, center))))
  places = @arrivals.map(arrival => arrival.top) + @footings
  tied = places.filter(top => top.density >= densest.density * (1.0 - tie_share))
  nearest = tied.min_by(top => distance(top.place, middle)) else densest

  // The middle of a ring or a bend isn't on it.
  if not @footings.any(top => distance(top.place, middle) < stride) { return nearest }
  top = terrain.end_of_climb(middle, max_steps)
  slack = if distance(nearest.place, middle) < stride { tie_share } else { ripple_share }
  is_as_dense = top.density >= densest.density * (1.0 - slack)
  if is_as_dense and not is_above(top, densest) { top } else { nearest }
}

pub spec fn Plateau.has_dimensions(self, dimensions: Int) -> Bool {
  have_dimensions(@footings, dimensions)
    and every arrival in @arrivals { arrival.top.place.size == dimensions }
}
