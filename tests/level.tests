// Level ground is a peak only if it leads nowhere higher.

import meanshift { Axis, Grouping, Point, find_peaks, sweep }
import random
import ./samples {
  at, clumps, counts, day_with_rush, line, members, minutes, plane, spots, ticks_with_rush,
  weighted, weights,
}

// Each of the rows repeats along the first axis for 20 widths, and is `rise` times as heavy at 7.
fn rows_with_hill(rows: [List<F64>], spacing: F64, rise: Int) -> List<Point> {
  var points = List<Point>(), x = 7.0 - (7.0 / spacing).floor() * spacing
  while x < 20.0 {
    weight = if x.is_near(7.0, 1e-6) { rise } else { 1 }
    for row in rows { points.push(Point { position: [x] + row, weight }) }
    x += spacing
  }

  points
}

fn band(row_count: Size, gap: F64) -> List<List<F64>> {
  List.filled_by(row_count, row => [F64(row) * gap])
}

fn turned(points: [Point], angle: F64) -> List<Point> {
  points.map(point => {
    (x, y) = (point.position[0], point.position[1])
    position: List<F64> = [x * angle.cos() - y * angle.sin(), x * angle.sin() + y * angle.cos()]
    Point { ..point, position }
  })
}

fn expect_only_the_hill(points: [Point]) {
  found = find_peaks(List.filled(points[0].position.size, Axis.straight()), points, 1.0)
  expect found.peaks.size == 1
  expect found.peaks[0].members.count(member => points[member].weight > 1)
    == points.count(point => point.weight > 1)
}

test "the level floor beside a hill isn't a peak, and its points are unsettled" {
  found = find_peaks(minutes, day_with_rush(), 10.0)
  expect spots(found) == [494.5] and weights(found) == [2010] and found.unsettled_weight == 6690
  expect found.peaks[0].members == List.filled_by(102, index => 444 + index)
}

test "no width makes a peak of the floor" {
  found = find_peaks(minutes, day_with_rush(), each(2.0, 3.0, 30.0, 100.0, 170.0))
  expect found.peaks.size == 1 and 480.0 <= found.peaks[0].position[0] <= 509.0
}

// The shortest floor is a plain valley, and the longest is level for several widths.
test "a floor of any length between two hills isn't a peak" {
  (length, width) = (each(8..=40), each(2.5, 3.0))
  points = weighted(List.filled_by(length + 2, index => {
    (F64(index), if index == 0 or index == length + 1 { 400 } else { 20 })
  }))

  found = find_peaks(line, points, width)
  expect found.peaks.size == 2
  expect found.peaks.all(peak => peak.members.has(0) or peak.members.has(length + 1))
}

test "only the highest of several terraces is a peak" {
  found = find_peaks(line, weighted(List.filled_by(300, x => (F64(x), 1 + x / 100))), 3.0)
  expect found.peaks.size == 1 and found.peaks[0].position[0] > 200.0
}

test "level ground that's cut off from a higher hill is a peak" {
  floor = at(List.filled_by(100, x => F64(x)))
  found = find_peaks(line, floor + weighted([(each(112.0, 130.0), 50)]), 3.0)
  expect weights(found) == [100, 50] and found.unsettled.is_empty()
}

test "a level ridge that leads to a hill isn't a peak, whichever way it runs" {
  angle = F64(each(0, 20, 45, 90, 135)).to_radians()
  points = List.filled_by(100, step => {
    position = [F64(step) * angle.cos(), F64(step) * angle.sin()]
    Point { position, weight: if step == 70 { 9 } else { 1 } }
  })

  found = find_peaks(plane, points, 3.0)
  expect found.peaks.size == 1 and found.peaks[0].members.has(70)
}

test "a level plain around a hill isn't a peak" {
  set_time_limit(120s)
  axes = [Axis.wrapping(0.0, 24.0), Axis.straight()]
  points = List.filled_by(24 * 22, index => {
    Point {
      position: [F64(index % 24), F64(index / 24)],
      weight: if index == 240 { 30 } else { 1 },
    }
  })

  found = find_peaks(axes, points, 2.2)
  expect found.peaks.size == 1 and found.peaks[0].members.has(240)
}

test "a plateau's peak ends when a wider smoothing joins it to a hill" {
  ridge = List.filled_by(200, x => Point { position: [F64(x), 0.0] })
  fates = [50.0, 150.0].map(x => {
    swept = sweep(plane, ridge + [Point { position: [x, 12.0], weight: 150 }], [2.5, 10.0])
    expect weights(swept.levels[0]) == [200, 150] and spots(swept.levels[1]) == [x]
    swept.lives[0].fate
  })

  // At the second width the plateau has just one start, which can't be in reach of both hills.
  expect fates.has(:unsettled)
}

test "the floor of a day with one busy spell is never a peak" (
  start: u16,
  length: u8,
  rise: u8,
  widen: u8,
) {
  (first, last) = (start % 80, start % 80 + length % 30)
  points = List.filled_by(80, step => {
    is_busy = first <= step <= last or step + 80 <= last
    Point { position: [F64(step)], weight: if is_busy { 6 + Int(rise) } else { 5 } }
  })

  found = find_peaks([Axis.wrapping(0.0, 80.0)], points, 2.2 + F64(widen) / 64.0)
  expect found.peaks.size == 1
  expect points.count(point => point.weight > 5)
    == found.peaks[0].members.count(member => points[member].weight > 5)
}

test "points that reach a plateau at a later width join its one peak" {
  swept = sweep(minutes, day_with_rush(), [2.0, 2.3, 3.0, 10.0])
  expect counts(swept) == [1, 1, 1, 1] and swept.lives.size == 1
}

test "equal points share a peak up to a width apart, and keep their own well beyond that" {
  (width, peak_count) = each((0.4, 60), (0.8, 60), (1.0, 1), (1.9, 1))
  found = find_peaks([Axis.wrapping(0.0, 60.0)], at(List.filled_by(60, x => F64(x))), width)
  expect found.peaks.size == peak_count
}

test "equally high ridges stay apart if there's a dip between them" {
  points = rows_with_hill([[0.0], [1.95]], 0.5, 1)
  expect weights(find_peaks(plane, points, 1.0)) == [40, 40]
}

test "a broad floor that lies at a slant isn't a peak" {
  expect_only_the_hill(turned(rows_with_hill(band(8, 0.7), 0.7, 9), 0.6))
}

// Between the floor's end and the hill, the ground rises all the way, but in one place very gently.
test "a shoulder that lies at a slant isn't a peak" {
  expect_only_the_hill(turned(rows_with_hill(band(4, 0.6), 0.6, 20), 4.0))
}

// A number from `low` to `high`.
fn between(low: F64, high: F64, drawn: u8) -> F64 { low + (high - low) * F64(drawn) / 255.0 }

test "a floor of any breadth, at any angle, has no peak but its hill" (
  rows: u8,
  gap: u8,
  spacing: u8,
  rise: u8,
  angle: u8,
) {
  set_time_limit(120s)
  section = band(1 + rows % 8, between(0.3, 0.75, gap))
  points = rows_with_hill(section, between(0.5, 0.8, spacing), 2 + Int(rise))
  expect_only_the_hill(turned(points, between(0.0, 6.3, angle)))
}

test "a floor that runs between its rows of points isn't a peak" {
  rows: List<List<F64>> = [[0.0, 0.0], [0.0, 1.5], [1.5, 0.0], [1.5, 1.5]]
  expect_only_the_hill(rows_with_hill(rows, 0.5, 9))
}

test "a floor with any cross-section has peaks only at its hill" (
  seed: u32,
  spacing: u8,
  rise: u8,
) {
  set_time_limit(120s)
  var rng = random.new(seed)

  // The rows are around a ring, which is the hard case, in any number of axes from 1 to 3.
  (axis_count, radius) = (1 + rng.below(3), 0.3 + rng.float())
  rows = List.filled_by(2, _ => List.filled_by(axis_count, _ => rng.normal())).flat_map(row => {
    length = row.map(x => x * x).sum().sqrt()
    [row.map(x => x * radius / length), row.map(x => -x * radius / length)]
  })

  points = rows_with_hill(rows, between(0.5, 0.75, spacing), 2 + Int(rise))
  found = find_peaks(List.filled(1 + axis_count, Axis.straight()), points, 1.0)
  expect not found.peaks.is_empty() and spots(found).all(x => x == 7.0)
}

test "a steady busy spell is one peak when the width is close to the spacing" {
  expect find_peaks(minutes, day_with_rush(), each(1.0, 1.5, 1.9)).peaks.size == 1
}

test "hourly counts at a width of one hour have no peaks on their floor" {
  points = weighted(List.filled_by(24, hour => (F64(hour), if hour == 8 { 50 } else { 5 })))
  expect spots(find_peaks(line, points, 1.0)) == [8.0]
}

test "a plateau of points up to a width apart is one peak, and its floor is none" (
  spacing: u8,
  length: u8,
) {
  (gap, floor) = (between(0.3, 1.0, spacing), each(0, 1))
  axes = each([Axis.straight()], [Axis.wrapping(0.0, 90.0 * gap)])
  points = weighted(List.filled_by(90, step => {
    (F64(step) * gap, if 30 <= step <= 30 + length % 40 { 3 } else { floor })
  }))

  for level in sweep(axes, points, [1.0, 1.2]).levels {
    expect level.peaks.size == 1
    expect level.peaks[0].members.count(member => points[member].weight == 3) == 1 + length % 40
  }
}

test "the points at the rim of a slanted plateau belong to it" {
  points = turned(rows_with_hill(band(each(4, 8), 0.7), 0.6, 1), 3.8)
  expect weights(find_peaks(plane, points, 1.0)) == [points.size]
}

test "the floor beside a hill isn't a peak when the values are timestamps" {
  points = ticks_with_rush()
  expect find_peaks(line, points, 10.0).peaks.map(peak => peak.position[0]) == [1.8e15 + 104.5]
}

// A light ridge along the first axis, and a heavy one that's `gap` beside it.
fn two_ridges(gap: F64) -> List<Point> {
  rows_with_hill([[0.0]], 0.5, 1)
    + rows_with_hill([[gap]], 0.5, 1).map(point => Point { ..point, weight: 200 })
}

test "a weightless point across a valley doesn't take away a plateau's peak" {
  points = two_ridges(3.6) + [Point { position: [10.0, 0.96], weight: 0 }]
  expect weights(find_peaks(plane, points, 1.0)) == [8000, 40]
}

test "weightless points don't change how the others are grouped" (seed: u32, gap: u8) {
  var rng = random.new(seed)
  points = each(two_ridges(between(3.4, 4.0, gap)), clumps(seed, 2, 20))
  weightless = List.filled_by(20, _ => {
    Point { position: [rng.float() * 20.0, rng.float() * 4.0], weight: 0 }
  })

  with_them = members(find_peaks(plane, points + weightless, 1.0))
    .map(group => group.filter(member => member < points.size))
    .filter(group => not group.is_empty())
  expect with_them.sorted() == members(find_peaks(plane, points, 1.0)).sorted()
}
