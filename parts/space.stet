// Converts between the caller's positions and the places that climbs use, which are in widths.
//
// A wrapping axis is bent into a circle, and takes two of a place's numbers. So it has no seam, and
// neither the grid nor a distance needs a case for one.

import math { pi, tau }
import ./grid { Site }
import ./grouping { Point }
import ./problem { Problem }
import ./terrain { Circle }

part space_proofs

// This leaves a place room to be divided by a cell's side without overflow.
const farthest_place = 1e300

// Values that are all more widths from 0 than this, as timestamps may be, are measured from the
// nearest of them. Otherwise rounding would roughen the ground, and swallow a climb's short steps.
const far_from_zero = 1e6

// On a circle that's more widths around than this, rounding alone could keep a climb from settling.
const longest_circle = 1e12
const shortest_circle = 1e-300

pub type Axis { unit: F64, cycle: Interval? }

data Interval { low: F64, high: F64 }

// An axis such as a distance or a color channel. A difference of `unit` on it counts as a distance
// of 1, so axes that measure different things can share one width.
pub fn Axis.straight(unit: F64 = 1.0) -> Axis { Axis { unit, cycle: none } }

// An axis on which `high` is the same as `low`, such as hours from 0 to 24. A point may have any
// value on it, so 25 means 1. A peak is at least `low` and less than `high`.
pub fn Axis.wrapping(low: F64, high: F64, unit: F64 = 1.0) -> Axis {
  Axis { unit, cycle: Interval { low, high } }
}

pub fn Axis.is_valid(self) -> Bool {
  claim result == @is_well_formed()

  if @cycle is some(cycle) and not is_positive(cycle.length()) { return false }
  is_positive(@unit)
}

pub fn is_positive(x: F64) -> Bool { x.is_finite() and x > 0.0 }

// The distance between two positions, in the axes' units. Places measure the same thing in widths,
// but this uses the caller's own numbers, so that it rounds the same way at every width.
pub fn distance(axes: [Axis], a: [F64], b: [F64]) -> F64 {
  require a.size == axes.size, b.size == axes.size

  // A plain sum of squares is exact for whole numbers, which a chain of `hypot` isn't.
  var sum = 0.0
  for index, axis in axes {
    gap = axis.gap(a[index], b[index])
    sum += gap * gap
  }

  if F64.smallest_normal() <= sum <= F64.max_value() { return sum.sqrt() }

  // The squares may have overflowed or underflowed.
  var length = 0.0
  for index, axis in axes { length = length.hypot(axis.gap(a[index], b[index])) }
  length
}

// How many units apart two values are. It may be negative.
fn Axis.gap(self, a: F64, b: F64) -> F64 {
  if @cycle is some(cycle) { return cycle.chord(a, b) / @unit }
  if (a - b).is_finite() { (a - b) / @unit } else { a / @unit - b / @unit }
}

fn Interval.length(self) -> F64 { @high - @low }

// How far a value is past the wraparound. It's negative for one that's just short of it.
fn Interval.offset_of(self, value: F64) -> F64 {
  claim if @low <= value <= @high and @low.abs() <= 1e29 and @high.abs() <= 1e29 {
    result.abs() <= value - @low and result.abs() <= @high - value
  }

  if @low <= value <= @high {
    (past_low, short_of_high) = (value - @low, @high - value)
    return if past_low <= short_of_high { past_low } else { -short_of_high }
  }

  // Each is reduced first, since their plain difference could overflow or lose the fraction.
  value.floor_mod(@length()) - @low.floor_mod(@length())
}

fn Interval.place_on(self, radius: F64, value: F64) -> (F64, F64) {
  angle = @offset_of(value) / @length() * tau
  (radius * angle.cos(), radius * angle.sin())
}

fn Interval.chord(self, a: F64, b: F64) -> F64 {
  turns = @offset_of(a) / @length() - @offset_of(b) / @length()
  (turns * pi).sin() * @length() / pi
}

fn Interval.value_at(self, angle: F64) -> F64 {
  value = @low + (angle / tau).floor_mod(1.0) * @length()
  if value < @high { value } else { @low }
}

// How one axis is laid out in a place, at one width.
type Ruler = line(Line) | ring(Interval, Circle)

// `scale` is the length of a width on the axis, `origin` is the value whose place is 0, and
// `extent` covers the points that have weight.
data Line { index: Size, scale: F64, origin: F64, extent: Interval }

pub type Space {
  rulers: List<Ruler>,
  // How many numbers a place has.
  pub readonly dimensions: Size,
}
  claim are_laid_out(@rulers, @dimensions)

// The axes have to be valid, and each point needs a finite number for each of them.
pub fn Space.new(axes: [Axis], points: [Point], width: F64) -> Space fails Problem {
  proved require grouping.have_axes(points, axes.size)

  claim if are_in_scale(axes, points, width) { succeeds } else { fails :out_of_scale(_) }
  claim if succeeds {
    result.axis_count() == axes.size and bend_cycles(result.rulers, axes, width)
  }

  var rulers = List<Ruler>(), dimensions = 0
  for index, axis in axes {
    scale = axis.unit * width
    if not F64.smallest_normal() <= scale <= F64.max_value() { fail :out_of_scale(index) }
    if axis.cycle is some(cycle) {
      around = cycle.length() / scale
      if not shortest_circle <= around <= longest_circle { fail :out_of_scale(index) }
      rulers.push(:ring(cycle, Circle { index: dimensions, radius: around / tau }))
      dimensions += 2
    } else {
      if points.any(point => point.position[index].abs() / scale > farthest_place) {
        fail :out_of_scale(index)
      }

      extent = extent_of(points, index)
      nearest = max(extent.low, min(0.0, extent.high))
      origin = if nearest.abs() / scale > far_from_zero { nearest } else { 0.0 }
      rulers.push(:line(Line { index: dimensions, scale, origin, extent }))
      dimensions += 1
    }
  }

  Space { rulers, dimensions }
}

fn extent_of(points: [Point], axis: Size) -> Interval {
  proved require every point in points { axis < point.position.size }

  var extent = Interval { low: F64.infinity(), high: -F64.infinity() }
  for point in points {
    if point.weight == 0 { continue }
    extent.low = min(extent.low, point.position[axis])
    extent.high = max(extent.high, point.position[axis])
  }

  extent
}

pub fn Space.circles(self) -> List<Circle> {
  claim every circle in result { circle.index + 1 < @dimensions }

  @rulers.filter_map(ruler => if ruler is :ring(_, circle) { circle } else { none })
}

pub fn Space.site_at(self, position: [F64], weight: Int) -> Site {
  require position.size == @rulers.size

  claim result.place.size == @dimensions
  claim every axis, ruler in @rulers { ruler.puts(position, axis, result.place) }

  var place = List.filled(@dimensions, 0.0)
  for axis, ruler in @rulers {
    match ruler {
      :line(line) => place[line.index] = (position[axis] - line.origin) / line.scale
      :ring(cycle, circle) => {
        (x, y) = cycle.place_on(circle.radius, position[axis])
        place[circle.index] = x
        place[circle.index + 1] = y
      }
    }
  }

  Site { place, weight: F64(weight) }
}

pub fn Space.position_of(self, place: [F64]) -> List<F64> {
  require place.size == @dimensions

  claim result.size == @axis_count()

  @rulers.map(ruler => match ruler {
    // An average lies among the points, but rounding could turn a color's 255 into a little more.
    :line(line) =>
      (line.origin + place[line.index] * line.scale).clamp(line.extent.low, line.extent.high)
    :ring(cycle, circle) => cycle.value_at(place[circle.index + 1].atan2(place[circle.index]))
  })
}

// The claims use these terms, which are never compiled. Their numbers come from NOTES.md, and not
// from the constants that they check.

pub spec fn Space.axis_count(self) -> Int { @rulers.size }

pub spec fn Axis.is_well_formed(self) -> Bool {
  0.0 < @unit < F64.infinity()
    and (if @cycle is some(cycle) { 0.0 < cycle.high - cycle.low < F64.infinity() })
}

pub spec fn are_in_scale(axes: [Axis], points: [Point], width: F64) -> Bool {
  every index, axis in axes { axis.is_in_scale(index, points, width) }
}

spec fn Axis.is_in_scale(self, index: Size, points: [Point], width: F64) -> Bool {
  scale = @unit * width
  if not F64.smallest_normal() <= scale <= F64.max_value() { return false }
  if @cycle is some(cycle) { return 1e-300 <= (cycle.high - cycle.low) / scale <= 1e12 }
  every point in points {
    index < point.position.size and not point.position[index].abs() / scale > 1e300
  }
}

// The unit and the width are within a factor of 1e12 of 1, and no value is beyond 1e30. A cycle is
// between a trillionth of a width and a hundred billion widths around.
pub spec fn are_everyday(axes: [Axis], points: [Point], width: F64) -> Bool {
  1e-12 <= width <= 1e12
    and (every point in points {
      every x in point.position { x.abs() <= 1e30 }
    })
    and every axis in axes { axis.is_everyday(width) }
}

spec fn Axis.is_everyday(self, width: F64) -> Bool {
  1e-12 <= @unit <= 1e12
    and (if @cycle is some(cycle) { 1e-12 <= (cycle.high - cycle.low) / (@unit * width) <= 1e11 })
}
