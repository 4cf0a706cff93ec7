// Points of weight 0 never change how the others are grouped.

import meanshift { Axis, Bars, Detail, Grouping, Options, Point, find_peaks, sweep }
import random
import ./samples {
  at, between, clumps, line, members, plane, rows_with_hill, spots, ticks_with_rush, weighted,
  weights,
}

const torus: List<Axis> = [Axis.wrapping(0.0, 12.0), Axis.wrapping(0.0, 12.0)]

fn bin(x: Int, y: Int, weight: Int) -> Point { Point { position: [F64(x), F64(y)], weight } }

fn with_empty_bins(points: [Point]) -> List<Point> {
  points + List
    .filled_by(144, index => bin(index % 12, index / 12, 0))
    .filter(empty => not points.any(point => point.position == empty.position))
}

test "a weightless point follows the others, or is unsettled if none is in reach" {
  found = find_peaks(line, weighted([(0.0, 2), (3.0, 0), (30.0, 0)]), 1.0)
  expect members(found) == [[0, 1]] and spots(found) == [0.0] and found.unsettled == [2]
}

test "an empty bin doesn't make a peak of a row that leads to a hill" {
  counts = List.filled_by(12, x => bin(x, 2, 2)) + List.filled_by(4, y => bin(2, 4 + y, 10))
  found = find_peaks(torus, each(counts, counts + [bin(6, 9, 0)], with_empty_bins(counts)), 1.0)
  expect found.peaks.map(peak => (peak.weight, peak.position.map(x => x.round_to(1))))
    == [(54, [2.0, 5.5])]
  expect found.unsettled.filter(point => point < 16) == [6, 7, 8, 9, 10]
}

test "a weightless point doesn't move a plateau's peak, and so change what's too far from it" {
  points = at(List.filled_by(61, x => F64(x))) + weighted([(10.5, 0)])
  expect find_peaks(line, points, 3.0, Options { greatest_distance: 35.0 }).unsettled.is_empty()
}

test "a peak that has only a weightless member left doesn't set the share" {
  points = weighted([(0.0, 50), (1.0, 50), (20.0, 1), (0.5, 0)])
  options = Options { greatest_distance: 0.4, bars: Bars { least_share: 1.0 } }
  expect members(find_peaks(line, points, 1.0, options)) == [[2], [3]]
}

test "a weightless point at 0 doesn't roughen a floor of timestamps" {
  points = ticks_with_rush()
  expect members(find_peaks(line, points + weighted([(0.0, 0)]), 10.0))
    == members(find_peaks(line, points, 10.0))
}

// A light ridge along the first axis, and a heavy one that's `gap` beside it.
fn two_ridges(gap: F64) -> List<Point> {
  rows_with_hill([[0.0]], 0.5, 1)
    + rows_with_hill([[gap]], 0.5, 1).map(point => Point { ..point, weight: 200 })
}

test "a weightless point across a valley doesn't take away a plateau's peak" {
  points = two_ridges(3.6) + [Point { position: [10.0, 0.96], weight: 0 }]
  expect weights(find_peaks(plane, points, 1.0)) == [8000, 40]
}

test "weightless points don't change how the others are grouped" (seed: u32, gap: u8) {
  var rng = random.new(seed)
  points = each(two_ridges(between(3.4, 4.0, gap)), clumps(seed, 2, 20))
  weightless = List.filled_by(20, _ => {
    Point { position: [rng.float() * 20.0, rng.float() * 4.0], weight: 0 }
  })

  with_them = members(find_peaks(plane, points + weightless, 1.0))
    .map(group => group.filter(member => member < points.size))
    .filter(group => not group.is_empty())
  expect with_them.sorted() == members(find_peaks(plane, points, 1.0)).sorted()
}

// The peaks that have any of the first `count` points, with just those as members.
fn among_first(count: Size, found: Grouping) -> List<(List<F64>, F64, List<Size>)> {
  found.peaks
    .map(peak => (peak.position, peak.density, peak.members.filter(member => member < count)))
    .filter(peak => not peak.2.is_empty())
}

fn expect_no_change(axes: [Axis], points: [Point], weightless: [Point], options: Options) {
  // With a greatest distance, the rule has an exception after a sweep's first width.
  widths: List<F64> = if options.greatest_distance is none { [1.0, 1.5, 3.0] } else { [1.0] }
  expect sweep(axes, points + weightless, widths, options).levels
      .map(level => among_first(points.size, level))
    == sweep(axes, points, widths, options).levels.map(level => among_first(points.size, level))
}

fn some_options(edit rng: random.Rng, detail: Detail) -> Options {
  Options {
    detail,
    greatest_distance: if rng.below(2) == 0 { none } else { 0.2 + rng.float() * 5.0 },
    bars: Bars { least_share: F64(rng.below(3)) / 2.0 },
  }
}

test "empty bins change nothing in a table that has a level row" (seed: u32, detail: Detail) {
  set_time_limit(120s)
  var rng = random.new(seed)
  (column, start, height) = (rng.below(12), 3 + rng.below(4), 1 + rng.below(20))
  counts = List.filled_by(12, x => bin(x, 2, 2))
    + List.filled_by(1 + rng.below(4), y => bin(column, start + y, height))
  empty = with_empty_bins(counts)[counts.size..].filter(_ => rng.below(8) == 0)
  expect_no_change(torus, counts, empty, some_options(edit rng, detail))
}

test "weightless points change nothing on a line of steps" (seed: u32, detail: Detail) {
  set_time_limit(120s)
  var rng = random.new(seed)
  offset = if rng.below(4) == 0 { 1e15 } else { 0.0 }
  counts =
    List.filled_by(3, _ => List.filled(1 + rng.below(16), 1 + rng.below(3))).flat_map(run => run)
  points = weighted(List.filled_by(counts.size, x => (offset + F64(x) * 0.75, counts[x])))
  weightless = weighted(List.filled_by(8, _ => (offset + rng.float() * 40.0 - 3.0, 0)) + [(0.0, 0)])
  expect_no_change(line, points, weightless, some_options(edit rng, detail))
}

test "a weightless point on a plateau is a member of its peak, however far from it" {
  points = at(List.filled_by(60, x => F64(x))) + weighted([(-9.0, 0), (66.0, 0)])
  swept = sweep(line, points, [1.0, 3.0])
  expect swept.levels.map(level => (level.peaks.size, level.unsettled)) == [(1, [60, 61]), (1, [])]
}

// At the radii in these tests, three points have a fourth top between them, at the origin.
fn triangle(radius: F64) -> List<Point> {
  [0.0, 120.0, 240.0].map(degrees => {
    Point { position: [radius * degrees.to_radians().cos(), radius * degrees.to_radians().sin()] }
  })
}

test "a weightless point that reaches a top of its own makes a peak of weight 0" {
  found = find_peaks(plane, triangle(1.31) + [bin(0, 0, 0)], 1.0)
  expect weights(found) == [1, 1, 1, 0]
}

test "a peak of weight 0 is slight under any least weight above 0" {
  options = Options { bars: Bars { least_weight: 1 } }
  found = find_peaks(plane, triangle(1.31) + [bin(0, 0, 0)], 1.0, options)
  expect found.peaks.size == 3
  expect found.slight_peaks.map(peak => (peak.weight, peak.rank)) == [(0, 3)]
  expect found.unsettled == [3] and found.unsettled_weight == 0
}

test "weightless points on a ridge of their own share a peak in their middle" {
  rows = List.filled_by(40, step => F64(step) / 2.0).flat_map(x => {
    triangle(1.27).map(point => Point { position: [x] + point.position })
  })

  weightless = [6.0, 7.0, 8.0].map(x => Point { position: [x, 0.0, 0.0], weight: 0 })
  found = find_peaks(List.filled(3, Axis.straight()), rows + weightless, 1.0)
  expect weights(found) == [40, 40, 40, 0]
  expect found.peaks[3].members == [120, 121, 122] and found.peaks[3].position[0].is_near(7.0, 0.01)
}
