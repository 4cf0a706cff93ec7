// Leaves out the points that ended too far from their peak, once the climbing is done.
//
// In a sweep, points that have shared a peak must stay together. So they form a group, which is
// only left out if all of it is too far. A group is named by one of its points, its leader.

import ./climbing { Climbed, levels_of }
import ./grouping { Grouping, Peak, Point, Summit }
import ./space { Axis }

part strays_proofs

// Lists the far points as unsettled, and weighs and ranks the peaks again.
pub fn leave_out(
  axes: [Axis],
  points: [Point],
  take climbed: Climbed,
  greatest_distance: F64,
) -> Grouping {
  proved require grouping.have_axes(points, axes.size), grouping.have_usable_weights(points)
  proved require climbed.fits(axes, points)

  claim is_tally_of(result, points)
  claim is_left_from(result, old climbed.level, [], axes, points, greatest_distance)

  spec whole = climbed.level
  leader_of = all_alone(points.size)
  proof groups_climb_together(leader_of, [], whole, points.size)
  leave_out_groups(axes, points, climbed, greatest_distance, leader_of)
}

// Does the same at each width of a sweep.
pub fn leave_out_of_sweep(
  axes: [Axis],
  points: [Point],
  take climbs: List<Climbed>,
  greatest_distance: F64,
) -> List<Grouping> {
  proved require grouping.have_axes(points, axes.size), grouping.have_usable_weights(points)
  proved require every climbed in climbs { climbed.fits(axes, points) }
  proved require grouping.never_split(levels_of(climbs))

  claim grouping.never_split(result) and every level in result { is_tally_of(level, points) }
  claim are_left_from(result, levels_of(old climbs), axes, points, greatest_distance)

  spec all = levels_of(climbs)
  var levels = List<Grouping>(), leader_of = all_alone(points.size)
  for index, climbed in take climbs {
    // The levels so far follow the rule on far points.
    invariant are_left_from(levels, all[..index], axes, points, greatest_distance)

    // The groups are just what those levels have joined.
    invariant are_leaders(leader_of, points.size) and are_grouped_by(leader_of, levels)

    proof parts_keep_together(levels, all, axes, points, greatest_distance)
    proof groups_climb_together(leader_of, levels, all[index], points.size)
    level = leave_out_groups(axes, points, climbed, greatest_distance, leader_of)
    proof groups_stand_for_history(
      level,
      all[index],
      leader_of,
      levels,
      axes,
      points,
      greatest_distance,
    )
    proof groups_stay_together(leader_of, levels, level)
    leader_of = leaders_after(leader_of, level)
    levels.push(level)
  }

  levels
}

fn leave_out_groups(
  axes: [Axis],
  points: [Point],
  take climbed: Climbed,
  greatest_distance: F64,
  leader_of: [Size],
) -> Grouping {
  proved require grouping.have_axes(points, axes.size), grouping.have_usable_weights(points)
  proved require climbed.fits(axes, points)
  proved require are_leaders(leader_of, points.size), climbed.level.keeps_parties(leader_of)

  claim is_tally_of(result, points) and result.keeps_parties(leader_of)
  claim is_part_of(result, old climbed.level)
  claim every peak in old climbed.level.peaks {
    keeps_near_groups(result, peak, leader_of, axes, points, greatest_distance)
  }

  var whole = take climbed.level
  whole.peaks.sort_by_int(peak => climbed.tie_order[peak.id])
  prove whole.places_each_once(points.size) and whole.keeps_parties(leader_of)
  labels = whole.labels()
  stays = mark_near_groups(axes, points, whole.peaks, labels, greatest_distance, leader_of)
  reached = List<Size?>.filled_by(points.size, point => {
    if stays[leader_of[point]] { labels[point] } else { none }
  })

  summits = whole.peaks.map(peak => Summit { position: peak.position, density: peak.density })
  level = grouping.tally(points, whole.width, summits, reached)
  proof labels_follow_groups(whole, labels, leader_of)
  proof tally_is_part(level, whole, labels, summits, reached)
  prove every index, peak in whole.peaks {
    keeps_near_groups(level, peak, leader_of, axes, points, greatest_distance)
  } by {
    marked_groups_stay(
      level, whole, index, labels, stays, leader_of, axes, points, greatest_distance,
    )
  }

  level
}

// Returns, for each leader, whether any point of its group is near enough to its peak.
fn mark_near_groups(
  axes: [Axis],
  points: [Point],
  peaks: [Peak],
  labels: [Size?],
  greatest_distance: F64,
  leader_of: [Size],
) -> List<Bool> {
  proved require grouping.have_axes(points, axes.size), are_leaders(leader_of, points.size)
  proved require labels.size == points.size, grouping.are_below(labels, peaks.size)
  proved require every peak in peaks { peak.position.size == axes.size }

  claim marks_near_groups(
    result, points.size, peaks, labels, leader_of, axes, points, greatest_distance,
  )

  var is_marked = List.filled(points.size, false)
  for point, label in labels {
    index = label else continue
    if space.distance(axes, points[point].position, peaks[index].position) <= greatest_distance {
      is_marked[leader_of[point]] = true
    }
  }

  is_marked
}

fn all_alone(point_count: Size) -> List<Size> { List<Size>.filled_by(point_count, point => point) }

// Makes a group of each of the level's peaks. A group that's unsettled there stays as it was.
fn leaders_after(leader_of: [Size], level: Grouping) -> List<Size> {
  proved require are_leaders(leader_of, leader_of.size)
  proved require level.places_each_once(leader_of.size), level.keeps_parties(leader_of)

  claim are_leaders(result, leader_of.size)
  claim every a in 0..leader_of.size {
    every b in 0..leader_of.size {
      (result[a] == result[b]) == (leader_of[a] == leader_of[b] or share_a_peak(a, b, level))
    }
  }

  labels = level.labels()
  List<Size>.filled_by(leader_of.size, point => {
    if labels[point] is some(index) { level.peaks[index].members[0] } else { leader_of[point] }
  })
}

// The claims use these terms, which are never compiled.

pub spec fn are_left_from(
  levels: [Grouping],
  wholes: [Grouping],
  axes: [Axis],
  points: [Point],
  limit: F64,
) -> Bool {
  levels.size == wholes.size and every index, level in levels {
    is_left_from(level, wholes[index], levels[..index], axes, points, limit)
  }
}

// A member of a whole peak stays just if it's near enough, or shared an earlier peak with one that
// is.
pub spec fn is_left_from(
  level: Grouping,
  whole: Grouping,
  earlier: [Grouping],
  axes: [Axis],
  points: [Point],
  limit: F64,
) -> Bool {
  is_part_of(level, whole) and every peak in whole.peaks {
    every point in peak.members {
      (not level.unsettled.has(point)) == any other in peak.members {
        are_bound(point, other, earlier) and is_near(other, peak, axes, points, limit)
      }
    }
  }
}

// Each peak is one of the whole peaks, with the same position and density, less the members that
// are now unsettled.
pub spec fn is_part_of(level: Grouping, whole: Grouping) -> Bool {
  identical(level.width, whole.width) and every peak in level.peaks {
    any source in whole.peaks { is_rest_of(peak, source, level.unsettled) }
  }
}

spec fn is_rest_of(peak: Peak, source: Peak, unsettled: [Size]) -> Bool {
  identical(peak.position, source.position)
    and identical(peak.density, source.density)
    and every point: Size {
      peak.members.has(point) == (source.members.has(point) and not unsettled.has(point))
    }
}

pub spec fn is_near(point: Size, peak: Peak, axes: [Axis], points: [Point], limit: F64) -> Bool {
  point < points.size
    and points[point].position.size == axes.size == peak.position.size
    and space.distance(axes, points[point].position, peak.position) <= limit
}

spec fn are_bound(a: Size, b: Size, earlier: [Grouping]) -> Bool {
  a == b or any level in earlier { share_a_peak(a, b, level) }
}

spec fn share_a_peak(a: Size, b: Size, level: Grouping) -> Bool {
  any peak in level.peaks { peak.members.has(a) and peak.members.has(b) }
}

pub spec fn is_tally_of(level: Grouping, points: [Point]) -> Bool {
  level.places_each_once(points.size)
    and level.conserves_weight(points)
    and level.is_ranked()
    and level.is_unsifted()
}
