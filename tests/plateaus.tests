// A plateau is one peak, which is in its middle.

import meanshift { Axis, Point, find_peaks, sweep }
import ./samples {
  at, band, between, counts, day_with_rush, line, minutes, plane, rows_with_hill, runs_of, spots,
  turned, weighted, weights,
}

test "evenly spaced points give one peak, and not one for each" {
  expect find_peaks(line, at(List.filled_by(100, i => F64(i))), 3.0).peaks.size == 1
}

test "a day that's equally busy in every minute has one peak" {
  day = at(List.filled_by(1440, minute => F64(minute)))
  expect find_peaks(minutes, day, 3.0).peaks.size == 1
}

test "equal points share a peak up to a width apart, and keep their own well beyond that" {
  (width, peak_count) = each((0.4, 60), (0.8, 60), (1.0, 1), (1.9, 1))
  found = find_peaks([Axis.wrapping(0.0, 60.0)], at(List.filled_by(60, x => F64(x))), width)
  expect found.peaks.size == peak_count
}

test "a steady busy spell is one peak when the width is close to the spacing" {
  expect find_peaks(minutes, day_with_rush(), each(1.0, 1.5, 1.9)).peaks.size == 1
}

test "a plateau of points up to a width apart is one peak, and its floor is none" (
  spacing: u8,
  length: u8,
) {
  (gap, floor) = (between(0.3, 1.0, spacing), each(0, 1))
  axes = each([Axis.straight()], [Axis.wrapping(0.0, 90.0 * gap)])
  points = weighted(List.filled_by(90, step => {
    (F64(step) * gap, if 30 <= step <= 30 + length % 40 { 3 } else { floor })
  }))

  for level in sweep(axes, points, [1.0, 1.2]).levels {
    expect level.peaks.size == 1
    expect level.peaks[0].members.count(member => points[member].weight == 3) == 1 + length % 40
  }
}

test "the points at the rim of a slanted plateau belong to it" {
  points = turned(rows_with_hill(band(each(4, 8), 0.7), 0.6, 1), 3.8)
  expect weights(find_peaks(plane, points, 1.0)) == [points.size]
}

test "equally high ridges stay apart if there's a dip between them" {
  points = rows_with_hill([[0.0], [1.95]], 0.5, 1)
  expect weights(find_peaks(plane, points, 1.0)) == [40, 40]
}

test "points that reach a plateau at a later width join its one peak" {
  swept = sweep(minutes, day_with_rush(), [2.0, 2.3, 3.0, 10.0])
  expect counts(swept) == [1, 1, 1, 1] and swept.lives.size == 1
}

test "a plateau's peak ends when a wider smoothing joins it to a hill" {
  ridge = List.filled_by(200, x => Point { position: [F64(x), 0.0] })
  fates = [50.0, 150.0].map(x => {
    swept = sweep(plane, ridge + [Point { position: [x, 12.0], weight: 150 }], [2.5, 10.0])
    expect weights(swept.levels[0]) == [200, 150] and spots(swept.levels[1]) == [x]
    swept.lives[0].fate
  })

  // At the second width the plateau has just one start, which can't be in reach of both hills.
  expect fates.has(:unsettled)
}

test "a plateau's peak is in its middle, with or without ripple" {
  found = find_peaks(line, runs_of([(61, 1)]), each(1.0, 1.19, 1.5, 3.0, 6.0))
  expect found.peaks.size == 1 and found.peaks[0].position[0].is_near(30.0, 0.5)
}

test "a level ring's peak is on its far side from the other points" {
  hill = F64(each(0, 5, 17))
  ring = List.filled_by(24, hour => Point { position: [F64(hour), 0.0] })
  axes = [Axis.wrapping(0.0, 24.0), Axis.straight()]
  found = find_peaks(axes, ring + [Point { position: [hill, 30.0] }], 2.0)
  expect found.peaks[0].position[0].is_near((hill + 12.0).floor_mod(24.0), 0.01)
}
