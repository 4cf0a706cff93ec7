// A crowd has a peak however nearly level its top is, and ground that leads higher never is one.

import math
import meanshift { Axis, Point, find_peaks, sweep }
import random
import ./samples {
  at, band, between, counts, day_with_rush, hours, line, minutes, nearly_level, plane,
  rows_with_hill, runs_of, spots, ticks_with_rush, turned, weighted, weights,
}

fn expect_only_the_hill(points: [Point]) {
  found = find_peaks(List.filled(points[0].position.size, Axis.straight()), points, 1.0)
  expect found.peaks.size == 1
  expect found.peaks[0].members.count(member => points[member].weight > 1)
    == points.count(point => point.weight > 1)
}

test "the level floor beside a hill isn't a peak, and its points are unsettled" {
  found = find_peaks(minutes, day_with_rush(), 10.0)
  expect spots(found) == [494.5] and weights(found) == [2010] and found.unsettled_weight == 6690
  expect found.peaks[0].members == List.filled_by(102, index => 444 + index)
}

test "no width makes a peak of the floor" {
  found = find_peaks(minutes, day_with_rush(), each(2.0, 3.0, 30.0, 100.0, 170.0))
  expect found.peaks.size == 1 and 480.0 <= found.peaks[0].position[0] <= 509.0
}

// The shortest floor is a plain valley, and the longest is level for several widths.
test "a floor of any length between two hills isn't a peak" {
  (length, width) = (each(8..=40), each(2.5, 3.0))
  points = weighted(List.filled_by(length + 2, index => {
    (F64(index), if index == 0 or index == length + 1 { 400 } else { 20 })
  }))

  found = find_peaks(line, points, width)
  expect found.peaks.size == 2
  expect found.peaks.all(peak => peak.members.has(0) or peak.members.has(length + 1))
}

test "only the highest of several terraces is a peak" {
  found = find_peaks(line, weighted(List.filled_by(300, x => (F64(x), 1 + x / 100))), 3.0)
  expect found.peaks.size == 1 and found.peaks[0].position[0] > 200.0
}

test "level ground that's cut off from a higher hill is a peak" {
  floor = at(List.filled_by(100, x => F64(x)))
  found = find_peaks(line, floor + weighted([(each(112.0, 130.0), 50)]), 3.0)
  expect weights(found) == [100, 50] and found.unsettled.is_empty()
}

test "a level ridge that leads to a hill isn't a peak, whichever way it runs" {
  angle = F64(each(0, 20, 45, 90, 135)).to_radians()
  points = List.filled_by(100, step => {
    position = [F64(step) * angle.cos(), F64(step) * angle.sin()]
    Point { position, weight: if step == 70 { 9 } else { 1 } }
  })

  found = find_peaks(plane, points, 3.0)
  expect found.peaks.size == 1 and found.peaks[0].members.has(70)
}

test "a level plain around a hill isn't a peak" {
  set_time_limit(120s)
  axes = [Axis.wrapping(0.0, 24.0), Axis.straight()]
  points = List.filled_by(24 * 22, index => {
    Point {
      position: [F64(index % 24), F64(index / 24)],
      weight: if index == 240 { 30 } else { 1 },
    }
  })

  found = find_peaks(axes, points, 2.2)
  expect found.peaks.size == 1 and found.peaks[0].members.has(240)
}

test "the floor of a day with one busy spell is never a peak" (
  start: u16,
  length: u8,
  rise: u8,
  widen: u8,
) {
  (first, last) = (start % 80, start % 80 + length % 30)
  points = List.filled_by(80, step => {
    is_busy = first <= step <= last or step + 80 <= last
    Point { position: [F64(step)], weight: if is_busy { 6 + Int(rise) } else { 5 } }
  })

  found = find_peaks([Axis.wrapping(0.0, 80.0)], points, 2.2 + F64(widen) / 64.0)
  expect found.peaks.size == 1
  expect points.count(point => point.weight > 5)
    == found.peaks[0].members.count(member => points[member].weight > 5)
}

test "a broad floor that lies at a slant isn't a peak" {
  expect_only_the_hill(turned(rows_with_hill(band(8, 0.7), 0.7, 9), 0.6))
}

// Between the floor's end and the hill, the ground rises all the way, but in one place very gently.
test "a shoulder that lies at a slant isn't a peak" {
  expect_only_the_hill(turned(rows_with_hill(band(4, 0.6), 0.6, 20), 4.0))
}

test "a floor of any breadth, at any angle, has no peak but its hill" (
  rows: u8,
  gap: u8,
  spacing: u8,
  rise: u8,
  angle: u8,
) {
  set_time_limit(120s)
  section = band(1 + rows % 8, between(0.3, 0.75, gap))
  points = rows_with_hill(section, between(0.5, 0.8, spacing), 2 + Int(rise))
  expect_only_the_hill(turned(points, between(0.0, 6.3, angle)))
}

test "a floor that runs between its rows of points isn't a peak" {
  rows: List<List<F64>> = [[0.0, 0.0], [0.0, 1.5], [1.5, 0.0], [1.5, 1.5]]
  expect_only_the_hill(rows_with_hill(rows, 0.5, 9))
}

test "a floor with any cross-section has peaks only at its hill" (
  seed: u32,
  spacing: u8,
  rise: u8,
) {
  set_time_limit(120s)
  var rng = random.new(seed)

  // The rows are around a ring, which is the hard case, in any number of axes from 1 to 3.
  (axis_count, radius) = (1 + rng.below(3), 0.3 + rng.float())
  rows = List.filled_by(2, _ => List.filled_by(axis_count, _ => rng.normal())).flat_map(row => {
    length = row.map(x => x * x).sum().sqrt()
    [row.map(x => x * radius / length), row.map(x => -x * radius / length)]
  })

  points = rows_with_hill(rows, between(0.5, 0.75, spacing), 2 + Int(rise))
  found = find_peaks(List.filled(1 + axis_count, Axis.straight()), points, 1.0)
  expect not found.peaks.is_empty() and spots(found).all(x => x == 7.0)
}

test "hourly counts at a width of one hour have no peaks on their floor" {
  points = weighted(List.filled_by(24, hour => (F64(hour), if hour == 8 { 50 } else { 5 })))
  expect spots(find_peaks(line, points, 1.0)) == [8.0]
}

test "the floor beside a hill isn't a peak when the values are timestamps" {
  points = ticks_with_rush()
  expect find_peaks(line, points, 10.0).peaks.map(peak => peak.position[0]) == [1.8e15 + 104.5]
}

fn shift_with_busiest_minute() -> List<Point> {
  weighted(List.filled_by(240, index => (F64(480 + index), if index == 120 { 1001 } else { 1000 })))
}

test "a crowd whose top is just above level has a peak there" {
  found = find_peaks(each(minutes, line), shift_with_busiest_minute(), 15.0)
  expect found.peaks.map(peak => peak.position[0].round()) == [600.0]
}

test "a crowd whose top is just above level has one life" {
  set_time_limit(120s)
  swept = sweep(minutes, shift_with_busiest_minute(), [5.0, 10.0, 15.0, 20.0, 30.0])
  expect counts(swept) == [1, 1, 1, 1, 1]
  expect swept.lives.map(life => life.fate) == [:survived]
}

// The density of counts in bins along a line, worked out the plain way at every sixteenth of a
// width.
data Profile { gap: F64, densities: List<F64> }

fn profile_of(points: [Point], width: F64) -> Profile {
  gap = width / 16.0
  densities = List.filled_by(nearest_whole(F64(points.size) / gap) + 1, index => {
    math.sum_of(points, point => {
      d = (point.position[0] - F64(index) * gap) / width
      if d.abs() < 4.0 { F64(point.weight) * (1.0 - d * d / 16.0).powi(9) } else { 0.0 }
    })
  })

  Profile { gap, densities }
}

fn nearest_whole(x: F64) -> Int { x.round().to_int() else panic("it's a small number") }

// The first and last index that can be reached from `start` without going below the floor.
fn Profile.around(self, start: Int, floor: F64) -> (Int, Int) {
  var first = start, last = start
  while first > 0 and @densities[first - 1] >= floor { first -= 1 }
  while last + 1 < @densities.size and @densities[last + 1] >= floor { last += 1 }
  (first, last)
}

// NOTES.md's level ground is within 2e-5 of a top either way, so this looks a little beyond 4e-5.
test "every top that leads nowhere higher has a peak" (seed: u32) {
  set_time_limit(120s)
  var rng = random.new(seed)
  (width, base) = (1.0 + rng.float() * 3.0, 3000 + rng.below(9000))
  side = nearest_whole(width * 7.0) + rng.below(8)
  points = each(runs_of([(side, base), (1, base + 1), (side, base)]), nearly_level(edit rng))
  peaks = find_peaks(line, points, width).peaks
  profile = profile_of(points, width)
  for index, density in profile.densities {
    (first, last) = profile.around(index, density * (1.0 - 4.5e-5))
    if profile.densities[first..=last].any(other => other > density) { continue }
    expect peaks.any(peak => first - 1 <= nearest_whole(peak.position[0] / profile.gap) <= last + 1)
  }
}

test "the quietest hour of the night isn't a peak" {
  found = find_peaks(hours, runs_of([(7, 1), (17, each(2, 10))]), 1.0)
  expect found.peaks.size == 1 and 7.0 <= found.peaks[0].position[0] <= 23.0
}

test "the middle of a shallow valley isn't a peak" {
  places = spots(find_peaks(line, runs_of([(10, 11), (9, 10), (10, 11)]), 1.5)).sorted()
  expect places.size == 2 and places[0] < 10.0 and places[1] > 18.0
}

test "the steps on a slope aren't peaks" {
  places = spots(find_peaks(line, runs_of([(10, 57), (9, 58), (9, 59), (20, 60)]), 1.5))
  expect places.size == 1 and places[0] > 28.0
}

// The short runs here are level for so little of a width that only their ripple shows.
test "no peak leads higher without a dip" (seed: u32) {
  set_time_limit(120s)
  var rng = random.new(seed)
  width = [1.0, 1.04, 1.5, 1.0 + rng.float()][rng.below(4)]
  (length, low) = (nearest_whole(width * 6.5) + rng.below(3), 1 + rng.below(60))
  step = runs_of([(10, low + rng.below(3) - 1), (length, low), (10, low + 1 + rng.below(9))])
  points = each(step, nearly_level(edit rng))
  profile = profile_of(points, width)
  for peak in find_peaks(line, points, width).peaks {
    start = nearest_whole(peak.position[0] / profile.gap)
    (first, last) = profile.around(start, peak.density * (1.0 - 1.8e-5))
    expect profile.densities[first..=last].all(other => other < peak.density * (1.0 + 2.2e-5))
  }
}
