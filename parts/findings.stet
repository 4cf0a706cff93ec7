// Finds the peaks before any bars, by climbing and then leaving out the points that are too far.

import ./checks { are_usable_and_rising }
import ./climbing { Effort, climb_once, climb_through, levels_of }
import ./grouping { Grouping, Point, are_findings }
import ./problem { Problem }
import ./space { Axis }
import ./strays

// All the options but the bars. The proofs that bars never change what's found, and that a greatest
// distance never changes the climbing, rest on each step being given only its own options.
pub data Plan { effort: Effort, greatest_distance: F64? }

// Returns what's found at one width.
pub fn find_once(axes: [Axis], points: [Point], width: F64, plan: Plan) -> Grouping fails Problem {
  proved require grouping.have_axes(points, axes.size), grouping.have_usable_weights(points)

  claim if succeeds {
    strays.is_tally_of(result, points) and identical(result.width, width)
  }

  claim if succeeds {
    climbed = climb_once(axes, points, width, plan.effort).level
    if plan.greatest_distance is some(limit) {
      strays.is_left_from(result, climbed, [], axes, points, limit)
    } else {
      identical(result, climbed)
    }
  }

  claim if space.are_in_scale(axes, points, width) { succeeds } else { fails :out_of_scale(_) }

  climbed = climb_once(axes, points, width, plan.effort)
  limit = plan.greatest_distance else return climbed.level
  strays.leave_out(axes, points, climbed, limit)
}

// Returns what's found at each width.
pub fn find_through(axes: [Axis], points: [Point], widths: [F64], plan: Plan) -> List<Grouping>
    fails Problem {
  proved require are_usable_and_rising(widths)
  proved require grouping.have_axes(points, axes.size), grouping.have_usable_weights(points)

  claim if succeeds {
    are_findings(result) and result.size == widths.size and every index, level in result {
      identical(level.width, widths[index])
        and level.places_each_once(points.size)
        and level.conserves_weight(points)
    }
  }

  claim if succeeds {
    climbed = levels_of(climb_through(axes, points, widths, plan.effort))
    if plan.greatest_distance is some(limit) {
      strays.are_left_from(result, climbed, axes, points, limit)
    } else {
      identical(result, climbed)
    }
  }

  claim if every width in widths { space.are_in_scale(axes, points, width) } {
    succeeds
  } else {
    fails :out_of_scale(_)
  }

  climbs = climb_through(axes, points, widths, plan.effort)
  if plan.greatest_distance is some(limit) {
    return strays.leave_out_of_sweep(axes, points, climbs, limit)
  }

  // A `map` would copy each level.
  spec all = levels_of(climbs)
  var levels = List<Grouping>()
  for index, climbed in take climbs {
    invariant identical(levels, all[..index])

    levels.push(climbed.level)
  }

  levels
}
