import meanshift { Axis, Detail, Options, Point, Problem, find_peaks }
import random
import ./samples { at, clumps, line, members, plane, spots, weighted, weights }

test "two crowds give two peaks, the heavier first" {
  found = find_peaks(line, at([0.0, 10.0, 0.4, 10.5, 9.5]), 1.0)
  expect members(found) == [[1, 3, 4], [0, 2]] and spots(found) == [10.0, 0.2]
  expect found.labels() == [1, 0, 1, 0, 0] and found.unsettled.is_empty()
}

test "two equal points share a peak up to about two widths apart" {
  expect spots(find_peaks(line, at([0.0, 19.0]), 10.0)).size == 1
  expect spots(find_peaks(line, at([0.0, 21.0]), 10.0)).size == 2
}

test "a heavy point draws the peak toward itself" {
  expect spots(find_peaks(line, weighted([(0.0, 1), (1.0, 3)]), 100.0)) == [0.75]
}

test "a unit stretches its axis" {
  points = [Point { position: [0.0, 0.0] }, Point { position: [0.0, 100.0] }]
  expect members(find_peaks(plane, points, 1.0)) == [[0], [1]]
  found = find_peaks([Axis.straight(), Axis.straight(unit: 100.0)], points, 1.0)
  expect members(found) == [[0, 1]] and found.peaks[0].position[1].is_near(50.0, 0.01)
}

test "no points give no peaks" {
  found = find_peaks(plane, [], 1.0)
  expect found.peaks.is_empty() and found.unsettled.is_empty()
}

test "with no axes, all the points are at one place" {
  expect members(find_peaks([], List.filled(2, Point { position: [] }), 1.0)) == [[0, 1]]
}

test "points that run out of steps are unsettled, with their weight" {
  points = weighted([(0.0, 2), (1.8, 2), (50.0, 3)])
  found = find_peaks(line, points, 1.0, Options { max_steps: 3 })
  expect members(found) == [[2]] and found.unsettled == [0, 1] and found.unsettled_weight == 4
}

test "the largest total weight is kept exactly" {
  found = find_peaks(line, weighted([(0.0, Int.max_value() - 1), (0.5, 1)]), 1.0)
  expect weights(found) == [Int.max_value()]
}

test "a peak is never outside the points" (tenths: u8) {
  found = find_peaks(line, at([255.0]), 0.1 + F64(tenths) / 10.0)
  expect found.peaks[0].position == [255.0]
}

test "far outliers and large offsets keep their precision" {
  found = find_peaks(line, at([1.8e9, 1.8e9 + 1.0, -1e290, 1e290]), 1.0)
  expect members(found) == [[0, 1], [2], [3]] and spots(found)[0] == 1.8e9 + 0.5
}

test "the order of the points doesn't change the peaks" (seed: u32) {
  points = clumps(seed, 2, 40)
  var order = List<Size>.filled_by(points.size, index => index), rng = random.new(seed)
  rng.shuffle(edit order)
  found = find_peaks(plane, points, 0.7)
  shuffled = find_peaks(plane, order.map(index => points[index]), 0.7)
  expect shuffled.peaks.map(peak => peak.position) == found.peaks.map(peak => peak.position)
  labels = found.labels()
  expect shuffled.labels() == order.map(index => labels[index])
}

test "a weight of n is the same as n copies" (seed: u32) {
  points = clumps(seed, 2, 30)
  copies = points.flat_map(point => List.filled(point.weight, Point { position: point.position }))
  expect find_peaks(plane, copies, 0.7).peaks.map(peak => (peak.position, peak.weight))
    == find_peaks(plane, points, 0.7).peaks.map(peak => (peak.position, peak.weight))
}

test "a bad width or unit is refused" {
  bad = each(0.0, -1.0, F64.infinity(), F64.nan())
  expect find_peaks(line, at([1.0]), bad) fails :bad_width(_)
  expect find_peaks([Axis.straight(), Axis.straight(bad)], [], 1.0) fails :bad_axis(1)
}

test "a bad point is refused by its index" {
  expect find_peaks(plane, at([1.0]), 1.0) fails :wrong_dimensions(0)
  expect find_peaks(line, at([1.0, each(F64.nan(), -F64.infinity())]), 1.0) fails :not_finite(1)
  expect find_peaks(line, weighted([(1.0, 1), (2.0, -1)]), 1.0) fails :negative_weight(1)
  expect find_peaks(line, weighted([(1.0, Int.max_value()), (9.0, 1)]), 1.0) fails :too_heavy
}

test "a width that floats can't measure the points in is refused" {
  expect find_peaks(line, at([1e300]), 1e-10) fails :out_of_scale(0)
  expect find_peaks([Axis.straight(1e200)], at([1.0]), 1e200) fails :out_of_scale(0)
  expect find_peaks([Axis.straight(1e-200)], at([0.0]), 1e-200) fails :out_of_scale(0)
}

test "a point that's balanced in a valley isn't a peak" {
  found = find_peaks(line, weighted([(0.0, 100), (2.0, 1), (4.0, 100)]), 1.0)
  expect weights(found) == [101, 100]
}

test "points that climb to a saddle go on to a peak" {
  (x, y) = each((1.0, 0.0), (0.0, 1.0), (0.7, 0.7), (0.7, -0.7))
  points = [
    Point { position: [2.0 * x, 2.0 * y], weight: 100 },
    Point { position: [-2.0 * x, -2.0 * y], weight: 100 },
    Point { position: [-y, x] },
    Point { position: [y, -x] },
  ]

  expect weights(find_peaks(plane, points, 1.0)) == [102, 100]
}

test "a refusal says what's wrong, and where" {
  problem: Problem = :wrong_dimensions(7)
  expect "{problem}" == "point 7 doesn't have one number for each axis"
}

test "a saddle isn't a peak, whichever way it faces" {
  gap = each(1.05, 1.1, 1.4, 2.0)
  for degrees in 0..180 {
    angle = F64(degrees).to_radians()
    (x, y) = (gap * angle.cos(), gap * angle.sin())
    points = [
      Point { position: [x, y], weight: 100 },
      Point { position: [0.0, 0.0] },
      Point { position: [-x, -y], weight: 100 },
    ]

    expect weights(find_peaks(plane, points, 1.0)) == [101, 100]
  }
}

test "the limits on scale are where NOTES.md puts them" {
  expect find_peaks(line, at([each(1e300, -1e300)]), 1.0).peaks.size == 1
  expect find_peaks(line, at([0.0, each(1.1e300, -1.1e300)]), 1.0) fails :out_of_scale(0)
  expect find_peaks([Axis.wrapping(0.0, each(1e12, 1e-300))], at([0.0]), 1.0).peaks.size == 1
  expect find_peaks([Axis.wrapping(0.0, each(1.1e12, 0.9e-300))], [], 1.0) fails :out_of_scale(0)
}

test "moving the points far from 0 moves their peaks, and keeps the members" (
  seed: u32,
  power: u8,
  detail: Detail,
) {
  // Whole numbers stay exact at any of these offsets.
  points = clumps(seed, 1, 30).map(point => {
    Point { ..point, position: [(point.position[0] * 10.0).round()] }
  })

  side = each(1.0, -1.0)
  (near, far) = (side * 1e8, side * (2.0).powi(30 + power % 22))
  [found, moved] = [near, far].map(offset => {
    shifted = points.map(point => Point { ..point, position: [point.position[0] + offset] })
    find_peaks(line, shifted, 7.0, Options { detail })
  }) else panic("there are two offsets")

  expect members(moved) == members(found)
  for index, peak in moved.peaks {
    expect (peak.position[0] - far).is_near(found.peaks[index].position[0] - near, 0.5)
  }
}
