// Leaves out the points that ended too far from their peak, once the climbing is done.

import ./grouping { Grouping, Point, Summit }
import ./space { Axis }

// Lists the far points as unsettled, and weighs and ranks the peaks again. Of peaks that are then
// equally heavy, the one whose index has the lower number in `tie_order` comes first.
pub fn leave_out(
  axes: [Axis],
  points: [Point],
  take climbed: Grouping,
  tie_order: [Size],
  greatest_distance: F64,
) -> Grouping {
  climbed.peaks.sort_by_int(peak => tie_order[peak.id])
  summits = climbed.peaks.map(peak => Summit { position: peak.position, density: peak.density })
  var reached = climbed.labels()
  for point, edit label in reached {
    if label is some(index)
        and not is_near(axes, points[point].position, summits[index].position, greatest_distance) {
      label = none
    }
  }

  grouping.tally(points, climbed.width, summits, reached)
}

fn is_near(axes: [Axis], a: [F64], b: [F64], greatest_distance: F64) -> Bool {
  space.distance(axes, a, b) <= greatest_distance
}
