// Points on a line have the same peaks, however many axes the line runs through.

import meanshift { Axis, Grouping, Point, find_peaks }
import random
import ./samples { line, weighted, weights }

// Lays points that have one number along a direction, and groups them at a width of 1.
fn find_along(direction: [F64], points: [Point]) -> Grouping {
  length = direction.map(x => x * x).sum().sqrt()
  laid = points.map(point => {
    Point { ..point, position: direction.map(x => x / length * point.position[0]) }
  })

  find_peaks(List.filled(direction.size, Axis.straight()), laid, 1.0)
}

fn valley(gap: F64) -> List<Point> { weighted([(-gap, 100), (0.0, 1), (gap, 100)]) }

fn line_with_hill(rise: Int) -> List<Point> {
  weighted(List.filled_by(60, step => (F64(step) / 3.0, if step == 30 { rise } else { 1 })))
}

test "a saddle along the diagonal of many axes isn't a peak" {
  found = find_along(List.filled(each(32, 256), 1.0), valley(1.05))
  expect weights(found) == [101, 100]
}

test "a floor along the diagonal of many axes isn't a peak" {
  found = find_along(List.filled(each(16, 64), 1.0), line_with_hill(9))
  expect found.peaks.size == 1 and found.peaks[0].members.has(30)
}

test "a line has the same peaks in any number of axes" (seed: u32, extra_axes: u8, shape: u8) {
  set_time_limit(120s)
  var rng = random.new(seed)

  // No axis is close to the line, which is the hard case.
  direction = List.filled_by(1 + extra_axes % 40, _ => {
    (1.0 + rng.float() / 4.0) * if rng.below(2) == 0 { 1.0 } else { -1.0 }
  })

  points = each(valley(1.05 + F64(shape) / 256.0), line_with_hill(2 + Int(shape)))
  expected = find_peaks(line, points, 1.0).peaks
  found = find_along(direction, points).peaks
  expect found.size == expected.size
  for index, peak in found { expect peak.density.is_near(expected[index].density, 0.05) }
}
