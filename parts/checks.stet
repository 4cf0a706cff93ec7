// Refuses malformed widths, axes and points.

import ./grouping { Point }
import ./problem { Problem }
import ./space { Axis }

pub fn check_widths(widths: [F64]) fails Problem {
  if widths.is_empty() { fail :no_widths }
  for index, width in widths {
    check_width(width)
    if index > 0 and width <= widths[index - 1] { fail :widths_not_rising(index) }
  }
}

pub fn check_width(width: F64) fails Problem {
  if not space.is_positive(width) { fail :bad_width(width) }
}

pub fn check_points(axes: [Axis], points: [Point]) fails Problem {
  if axes.find_where(axis => not axis.is_valid()) is some(index) { fail :bad_axis(index) }
  var total_weight = 0
  for index, point in points {
    if point.position.size != axes.size { fail :wrong_dimensions(index) }
    if not point.position.all(x => x.is_finite()) { fail :not_finite(index) }
    if point.weight < 0 { fail :negative_weight(index) }
    total_weight = total_weight.checked_add(point.weight) else fail :too_heavy
  }
}

// The claims use these terms, which are never compiled.

pub spec fn is_usable(width: F64) -> Bool { 0.0 < width < F64.infinity() }

pub spec fn are_usable_and_rising(widths: [F64]) -> Bool {
  widths.size > 0
    and (every width in widths { is_usable(width) })
    and every index in 1..widths.size { widths[index - 1] < widths[index] }
}

pub spec fn are_well_formed(axes: [Axis], points: [Point]) -> Bool {
  (every axis in axes { axis.is_well_formed() })
    and (every point in points {
      point.weight >= 0
        and point.position.size == axes.size
        and every x in point.position { x.is_finite() }
    })
    and grouping.total_weight(points) <= Int.max_value()
}
