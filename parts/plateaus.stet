// Chooses where on a plateau its peak is.
//
// A sweep climbs on from there, so the choice can decide when the peak merges. It has to depend on
// the shape of the data alone, and never on rounding or on which way an axis runs.

import parallel
import ./arrivals { Arrival, tops_of }
import ./grid { Site }
import ./grouping { are_below }
import ./level_ground { is_above, ripple_share, tie_share }
import ./stones { stride }
import ./terrain { Terrain, Top, have_dimensions }
import ./vectors { distance, moved, offset }

// The middle is moved by up to this much away from the rest of the data. That decides between
// places that are equally near it, such as all those on a ring.
const lean = 1e-9

// The densest place that was found on some level ground, the footings that walks crossed there,
// and the climbs that belong to it.
data Plateau { densest: read Top, footings: [Top], arrived: [Arrival] }

// Given the densest place and the footings of each peak, and the peak of each arrival, returns
// where each peak is to be reported. One with no footings isn't on a plateau, and stays put.
pub fn place_peaks(
  terrain: Terrain,
  take densest: List<Top>,
  footings: [List<Top>],
  arrived: [Arrival],
  peak_of: [Size?],
  max_steps: Int,
) -> List<Top> {
  proved require have_dimensions(densest, terrain.dimensions), footings.size == densest.size
  proved require every walked in footings { have_dimensions(walked, terrain.dimensions) }
  proved require arrivals.have_dimensions(arrived, terrain.dimensions)
  proved require peak_of.size == arrived.size, are_below(peak_of, densest.size)

  claim result.size == old densest.size and have_dimensions(result, terrain.dimensions)

  if footings.all(walked => walked.is_empty()) { return densest }
  hub = grid.center_of(terrain.sites, terrain.dimensions) else return densest
  var arrived_at = List.filled(densest.size, List<Arrival>())
  for index, arrival in arrived {
    if peak_of[index] is some(peak) { arrived_at[peak].push(arrival) }
  }

  parallel.filled_by(densest.size, peak => {
    if footings[peak].is_empty() { return densest[peak] }
    plateau = Plateau {
      densest: densest[peak],
      footings: footings[peak],
      arrived: arrived_at[peak],
    }

    // The new place was never nudged, so it would pass for a firm top. It has to be loose, or the
    // plateau wouldn't be walked when weightless.stet gathers the peaks again.
    Top { ..plateau.peak(terrain, hub, max_steps), is_loose: true }
  })
}

// Returns the middle if that's as dense as any place, or else the nearest to it of those that are.
fn Plateau.peak(self, terrain: Terrain, hub: [F64], max_steps: Int) -> Top {
  proved require @has_dimensions(terrain.dimensions), hub.size == terrain.dimensions

  claim result.place.size == terrain.dimensions

  // A peak's arrivals either all have weight, or all have none, and then they count equally.
  level = @arrived.filter_map(arrival => {
    if is_above(@densest, arrival.top) { return none }
    weight = if arrival.weight > 0.0 { arrival.weight } else { 1.0 }
    Site { place: arrival.top.place, weight }
  })

  center = grid.center_of(level, terrain.dimensions) else return @densest
  away = offset(hub, center)
  middle = terrain.onto_circles(moved(center, away, lean / max(1.0, distance(hub, center))))
  places = tops_of(@arrived) + @footings
  tied = places.filter(top => top.density >= @densest.density * (1.0 - tie_share))
  nearest = tied.min_by(top => distance(top.place, middle)) else @densest

  // The middle of a ring or a bend isn't on it.
  if not @footings.any(top => distance(top.place, middle) < stride) { return nearest }
  top = terrain.end_of_climb(middle, max_steps)
  slack = if distance(nearest.place, middle) < stride { tie_share } else { ripple_share }
  is_as_dense = top.density >= @densest.density * (1.0 - slack)
  if is_as_dense and not is_above(top, @densest) { top } else { nearest }
}

spec fn Plateau.has_dimensions(self, dimensions: Int) -> Bool {
  @densest.place.size == dimensions
    and have_dimensions(@footings, dimensions)
    and arrivals.have_dimensions(@arrived, dimensions)
}
