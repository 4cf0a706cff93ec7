// Leaves out the points that ended too far from their peak, once the climbing is done.
//
// In a sweep, points that have shared a peak must stay together. So a party is only left out if all
// of it is too far.

import ./climbing { Climbed, levels_of }
import ./grouping { Grouping, Peak, Point, Summit }
import ./parties { Parties, labels_follow_parties, share_a_peak }
import ./space { Axis }

part strays_proofs

// Lists the far points as unsettled, and weighs and ranks the peaks again.
pub fn leave_out(
  axes: [Axis],
  points: [Point],
  take climbed: Climbed,
  greatest_distance: F64,
) -> Grouping {
  proved require grouping.have_axes(points, axes.size), grouping.have_usable_weights(points)
  proved require climbed.fits(axes, points)

  claim is_tally_of(result, points)
  claim is_left_from(result, old climbed.level, [], axes, points, greatest_distance)

  spec whole = climbed.level
  together = Parties.alone(points.size)
  proof parties_climb_together(together.party_of, [], whole, points.size)
  leave_out_parties(axes, points, climbed, greatest_distance, together)
}

// Does the same at each width of a sweep.
pub fn leave_out_of_sweep(
  axes: [Axis],
  points: [Point],
  take climbs: List<Climbed>,
  greatest_distance: F64,
) -> List<Grouping> {
  proved require grouping.have_axes(points, axes.size), grouping.have_usable_weights(points)
  proved require every climbed in climbs { climbed.fits(axes, points) }
  proved require grouping.never_split(levels_of(climbs))

  claim grouping.never_split(result) and every level in result { is_tally_of(level, points) }
  claim are_left_from(result, levels_of(old climbs), axes, points, greatest_distance)

  spec all = levels_of(climbs)
  var levels = List<Grouping>(), together = Parties.alone(points.size)
  for index, climbed in take climbs {
    // The levels so far follow the rule on far points.
    invariant are_left_from(levels, all[..index], axes, points, greatest_distance)

    // The parties are just what those levels have joined.
    invariant together.party_of.size == points.size and are_joined_by(together.party_of, levels)

    proof parts_keep_together(levels, all, axes, points, greatest_distance)
    proof parties_climb_together(together.party_of, levels, all[index], points.size)
    level = leave_out_parties(axes, points, climbed, greatest_distance, together)
    proof parties_stand_for_history(
      level,
      all[index],
      together.party_of,
      levels,
      axes,
      points,
      greatest_distance,
    )
    proof parties_stay_together(together.party_of, levels, level)
    together = together.after(level)
    levels.push(level)
  }

  levels
}

fn leave_out_parties(
  axes: [Axis],
  points: [Point],
  take climbed: Climbed,
  greatest_distance: F64,
  together: Parties,
) -> Grouping {
  proved require grouping.have_axes(points, axes.size), grouping.have_usable_weights(points)
  proved require climbed.fits(axes, points)
  proved require together.party_of.size == points.size,
    climbed.level.keeps_parties(together.party_of)

  claim is_tally_of(result, points) and result.keeps_parties(together.party_of)
  claim is_part_of(result, old climbed.level)
  claim every peak in old climbed.level.peaks {
    keeps_near_parties(result, peak, together.party_of, axes, points, greatest_distance)
  }

  var whole = take climbed.level
  whole.peaks.sort_by_int(peak => climbed.tie_order[peak.id])
  prove whole.places_each_once(points.size) and whole.keeps_parties(together.party_of)
  labels = whole.labels()
  stays = mark_near_parties(axes, points, whole.peaks, labels, greatest_distance, together)
  reached = List<Size?>.filled_by(points.size, point => {
    if stays[together.party_of[point]] { labels[point] } else { none }
  })

  summits = whole.peaks.map(peak => Summit { position: peak.position, density: peak.density })
  level = grouping.tally(points, whole.width, summits, reached)
  proof labels_follow_parties(whole, labels, together.party_of)
  proof tally_is_part(level, whole, labels, summits, reached)
  prove every index, peak in whole.peaks {
    keeps_near_parties(level, peak, together.party_of, axes, points, greatest_distance)
  } by {
    marked_parties_stay(
      level, whole, index, labels, stays, together.party_of, axes, points, greatest_distance,
    )
  }

  level
}

// Returns, for each party, whether any of its points is near enough to its peak.
fn mark_near_parties(
  axes: [Axis],
  points: [Point],
  peaks: [Peak],
  labels: [Size?],
  greatest_distance: F64,
  together: Parties,
) -> List<Bool> {
  proved require grouping.have_axes(points, axes.size), together.party_of.size == points.size
  proved require labels.size == points.size, grouping.are_below(labels, peaks.size)
  proved require every peak in peaks { peak.position.size == axes.size }

  claim result.size == together.count
  claim marks_near_parties(
    result, points.size, peaks, labels, together.party_of, axes, points, greatest_distance,
  )

  var is_marked = List.filled(together.count, false)
  for point, label in labels {
    index = label else continue
    if space.distance(axes, points[point].position, peaks[index].position) <= greatest_distance {
      is_marked[together.party_of[point]] = true
    }
  }

  is_marked
}

// The claims use these terms, which are never compiled.

pub spec fn are_left_from(
  levels: [Grouping],
  wholes: [Grouping],
  axes: [Axis],
  points: [Point],
  limit: F64,
) -> Bool {
  levels.size == wholes.size and every index, level in levels {
    is_left_from(level, wholes[index], levels[..index], axes, points, limit)
  }
}

// A member of a whole peak stays just if it's near enough, or shared an earlier peak with one that
// is.
pub spec fn is_left_from(
  level: Grouping,
  whole: Grouping,
  earlier: [Grouping],
  axes: [Axis],
  points: [Point],
  limit: F64,
) -> Bool {
  is_part_of(level, whole) and every peak in whole.peaks {
    every point in peak.members {
      (not level.unsettled.has(point)) == any other in peak.members {
        are_bound(point, other, earlier) and is_near(other, peak, axes, points, limit)
      }
    }
  }
}

// Each peak is one of the whole peaks, with the same position and density, less the members that
// are now unsettled.
pub spec fn is_part_of(level: Grouping, whole: Grouping) -> Bool {
  identical(level.width, whole.width) and every peak in level.peaks {
    any source in whole.peaks { is_rest_of(peak, source, level.unsettled) }
  }
}

spec fn is_rest_of(peak: Peak, source: Peak, unsettled: [Size]) -> Bool {
  identical(peak.position, source.position)
    and identical(peak.density, source.density)
    and every point: Size {
      peak.members.has(point) == (source.members.has(point) and not unsettled.has(point))
    }
}

pub spec fn is_near(point: Size, peak: Peak, axes: [Axis], points: [Point], limit: F64) -> Bool {
  point < points.size
    and points[point].position.size == axes.size == peak.position.size
    and space.distance(axes, points[point].position, peak.position) <= limit
}

spec fn are_bound(a: Size, b: Size, earlier: [Grouping]) -> Bool {
  a == b or any level in earlier { share_a_peak(a, b, level) }
}

pub spec fn is_tally_of(level: Grouping, points: [Point]) -> Bool {
  level.places_each_once(points.size)
    and level.conserves_weight(points)
    and level.is_ranked()
    and level.is_unsifted()
}
