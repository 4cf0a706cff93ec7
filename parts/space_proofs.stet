// What's proved of the conversion as a whole, and the terms and lemmas that it needs.

part of space

// Take two positions, one in the last sixteenth of a cycle and one in the first. On that axis,
// their places are no more than 4% and 0.002 widths further apart than the short way across the
// wraparound.
pub proof fn wraparound_is_close(
  axes: [Axis],
  points: [Point],
  width: F64,
  axis: Size,
  cycle: Interval,
  before: [F64],
  after: [F64],
) {
  require every point in points { point.position.size == axes.size }
  require axis < axes.size, before.size == axes.size, after.size == axes.size
  require axes[axis].cycle is some(actual) and identical(actual, cycle)
  require 1e-12 <= width <= 1e12, 1e-12 <= axes[axis].unit <= 1e12
  require cycle.low.abs() <= 1e29, cycle.high.abs() <= 1e29, cycle.high - cycle.low >= 1e-29
  require cycle.low <= before[axis] <= cycle.high,
    cycle.high - before[axis] <= (cycle.high - cycle.low) / 16.0
  require cycle.low <= after[axis] <= cycle.high,
    after[axis] - cycle.low <= (cycle.high - cycle.low) / 16.0

  spec scale = axes[axis].unit * width
  spec way_across = (cycle.high - before[axis]) / scale + (after[axis] - cycle.low) / scale

  claim if Space.new(axes, points, width) returns space {
    if space.site_at(before, 1) returns a {
      if space.site_at(after, 1) returns b {
        space.rulers[axis] is :ring(_, circle)
          and are_within(circle, a.place, b.place, 1.04 * way_across + 0.002)
      }
    }
  }

  if cycle.length() / scale <= 1e12 { places_are_close(cycle, scale, before[axis], after[axis]) }
}

spec fn are_within(circle: Circle, a: [F64], b: [F64], limit: F64) -> Bool {
  circle.index + 1 < a.size
    and circle.index + 1 < b.size
    and is_within(
      a[circle.index] - b[circle.index],
      a[circle.index + 1] - b[circle.index + 1],
      limit,
    )
}

spec fn is_within(x: F64, y: F64, limit: F64) -> Bool { x * x + y * y <= limit * limit }

proof fn places_are_close(cycle: Interval, scale: F64, before: F64, after: F64) {
  require 1e-25 <= scale <= 1e25, cycle.length() / scale <= 1e12
  require cycle.low.abs() <= 1e29, cycle.high.abs() <= 1e29, cycle.high - cycle.low >= 1e-29
  require cycle.low <= before <= cycle.high, cycle.high - before <= (cycle.high - cycle.low) / 16.0
  require cycle.low <= after <= cycle.high, after - cycle.low <= (cycle.high - cycle.low) / 16.0

  spec radius = cycle.length() / scale / tau
  spec a = cycle.place_on(radius, before)
  spec b = cycle.place_on(radius, after)
  spec short_by = (cycle.high - before) / scale
  spec past_by = (after - cycle.low) / scale

  claim is_within(a.0 - b.0, a.1 - b.1, 1.04 * (short_by + past_by) + 0.002)

  stays_near_the_seam(cycle.offset_of(before), cycle.high - before, cycle.length(), scale)
  stays_near_the_seam(cycle.offset_of(after), after - cycle.low, cycle.length(), scale)
  both_near_means_close(a, b, radius, short_by, past_by)
}

// The wraparound is at (radius, 0).
spec fn is_near_the_seam(place: (F64, F64), radius: F64, way: F64) -> Bool {
  0.0 <= radius <= 2e11
    and 0.0 <= way <= 1e11
    and (place.0 - radius).abs() <= way * 0.21 + 4e-4
    and place.1.abs() <= way * 1.01 + 4e-4
}

proof fn stays_near_the_seam(offset: F64, gap: F64, length: F64, scale: F64) {
  require 1e-25 <= scale <= 1e25, 1e-30 <= length <= 1e30, length / scale <= 1e12
  require offset.abs() <= gap <= length / 16.0

  spec angle = offset / length * tau
  spec radius = length / scale / tau

  claim is_near_the_seam((radius * angle.cos(), radius * angle.sin()), radius, gap / scale)

  arc_is_the_offset(offset, gap, length, scale)
  small_turn(radius, angle, gap / scale)
}

proof fn arc_is_the_offset(offset: F64, gap: F64, length: F64, scale: F64) {
  require 1e-25 <= scale <= 1e25, 1e-30 <= length <= 1e30, length / scale <= 1e12
  require offset.abs() <= gap <= length / 16.0

  spec angle = offset / length * tau
  spec radius = length / scale / tau

  claim angle.abs() <= 0.4 and 0.0 <= radius <= 2e11 and 0.0 <= gap / scale <= 1e11
  claim radius * angle.abs() <= gap / scale * 1.001 + 1e-9
}

proof fn both_near_means_close(a: (F64, F64), b: (F64, F64), radius: F64, a_way: F64, b_way: F64) {
  require is_near_the_seam(a, radius, a_way), is_near_the_seam(b, radius, b_way)

  claim is_within(a.0 - b.0, a.1 - b.1, 1.04 * (a_way + b_way) + 0.002)

  sides_bound_the_diagonal(a.0 - b.0, a.1 - b.1, a_way + b_way)
}

proof fn small_turn(radius: F64, angle: F64, way: F64) {
  require 0.0 <= radius <= 2e11, angle.abs() <= 0.4
  require 0.0 <= way <= 1e11, radius * angle.abs() <= way * 1.001 + 1e-9

  claim is_near_the_seam((radius * angle.cos(), radius * angle.sin()), radius, way)

  small_angle(angle)
  prove (radius * angle.sin()).abs() <= radius * angle.abs() * 1.002 + 1e-5
  prove (radius * angle.cos() - radius).abs() <= radius * angle.abs() * 0.202 + 3e-4
}

proof fn small_angle(angle: F64) {
  require angle.abs() <= 0.4

  claim angle.sin().abs() <= angle.abs() * 1.001 + 1e-17
  claim (angle.cos() - 1.0).abs() <= angle.abs() * 0.201 + 1e-15
}

proof fn sides_bound_the_diagonal(x: F64, y: F64, way: F64) {
  require 0.0 <= way <= 3e11, x.abs() <= way * 0.211 + 1e-3, y.abs() <= way * 1.011 + 1e-3

  claim is_within(x, y, 1.04 * way + 0.002)
}

// The limits on scale refuse nothing that a program is likely to measure.
pub proof fn everyday_numbers_are_in_scale(axes: [Axis], points: [Point], width: F64) {
  require every point in points { point.position.size == axes.size }
  require are_everyday(axes, points, width)

  claim are_in_scale(axes, points, width)

  prove every index, axis in axes { axis.is_in_scale(index, points, width) } by {
    prove 1e-25 <= axis.unit * width <= 1e25
    prove every point in points { point.position[index].abs() / (axis.unit * width) <= 1e56 }
  }
}

// Each ruler has numbers of its own in a place.
spec fn are_laid_out(rulers: [Ruler], dimensions: Int) -> Bool {
  every index, ruler in rulers {
    ruler.end() <= dimensions
      and every earlier in 0..index { rulers[earlier].end() <= ruler.start() }
  }
}

spec fn Ruler.start(self) -> Int {
  match self {
    :line(line) => line.index
    :ring(_, circle) => circle.index
  }
}

spec fn Ruler.end(self) -> Int {
  @start() + if self is :line(_) { 1 } else { 2 }
}

// The ruler of a wrapping axis is a circle that's as many widths around as its cycle is long.
spec fn bend_cycles(rulers: [Ruler], axes: [Axis], width: F64) -> Bool {
  rulers.size <= axes.size and every index, ruler in rulers {
    if axes[index].cycle is some(cycle) {
      ruler is :ring(same, circle)
        and identical(same, cycle)
        and identical(circle.radius, cycle.length() / (axes[index].unit * width) / tau)
    }
  }
}

// If it's a ring, the place has the numbers for the position's value on this axis.
spec fn Ruler.puts(self, position: [F64], axis: Size, place: [F64]) -> Bool {
  :ring(cycle, circle) = self else return true
  axis < position.size
    and circle.index + 1 < place.size
    and identical(
      (place[circle.index], place[circle.index + 1]),
      cycle.place_on(circle.radius, position[axis]),
    )
}
