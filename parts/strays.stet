// Leaves out the points that ended too far from their peak, once the climbing is done.
//
// In a sweep, points that have shared a peak must stay together. So they form a group, which is
// only left out if all of it is too far. A group is named by one of its points, its leader.

import ./grouping { Grouping, Point, Summit }
import ./space { Axis }

// Lists the far points as unsettled, and weighs and ranks the peaks again. Of peaks that are then
// equally heavy, the one whose index has the lower number in `tie_order` comes first.
pub fn leave_out(
  axes: [Axis],
  points: [Point],
  take climbed: Grouping,
  tie_order: [Size],
  greatest_distance: F64,
) -> Grouping {
  leave_out_groups(axes, points, climbed, tie_order, greatest_distance, all_alone(points.size))
}

// Does the same at each width of a sweep.
pub fn leave_out_of_sweep(
  axes: [Axis],
  points: [Point],
  take climbed: List<Grouping>,
  tie_orders: [List<Size>],
  greatest_distance: F64,
) -> List<Grouping> {
  var levels = List<Grouping>(), leader_of = all_alone(points.size)
  for index, whole in take climbed {
    level = leave_out_groups(axes, points, whole, tie_orders[index], greatest_distance, leader_of)
    leader_of = leaders_after(leader_of, level)
    levels.push(level)
  }

  levels
}

fn leave_out_groups(
  axes: [Axis],
  points: [Point],
  take climbed: Grouping,
  tie_order: [Size],
  greatest_distance: F64,
  leader_of: [Size],
) -> Grouping {
  climbed.peaks.sort_by_int(peak => tie_order[peak.id])
  labels = climbed.labels()
  var stays = List.filled(points.size, false)
  for point, label in labels {
    if label is some(index)
        and is_near(
          axes,
          points[point].position,
          climbed.peaks[index].position,
          greatest_distance,
        ) {
      stays[leader_of[point]] = true
    }
  }

  reached = List<Size?>.filled_by(points.size, point => {
    if stays[leader_of[point]] { labels[point] } else { none }
  })

  summits = climbed.peaks.map(peak => Summit { position: peak.position, density: peak.density })
  grouping.tally(points, climbed.width, summits, reached)
}

fn is_near(axes: [Axis], a: [F64], b: [F64], greatest_distance: F64) -> Bool {
  space.distance(axes, a, b) <= greatest_distance
}

fn all_alone(point_count: Size) -> List<Size> { List<Size>.filled_by(point_count, point => point) }

// Makes a group of each of the level's peaks. A group that's unsettled there stays as it was.
fn leaders_after(leader_of: [Size], level: Grouping) -> List<Size> {
  labels = level.labels()
  List<Size>.filled_by(leader_of.size, point => {
    if labels[point] is some(index) { level.peaks[index].members[0] } else { leader_of[point] }
  })
}
