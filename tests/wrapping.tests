import meanshift { Axis, Detail, Options, Point, find_peaks }
import ./samples { at, clumps, hours, line, members, spots, weighted, weights }

fn hours_apart(a: F64, b: F64) -> F64 { min((a - b).floor_mod(24.0), (b - a).floor_mod(24.0)) }

test "times either side of midnight share a peak" {
  times = at([23.8, 0.4, 12.0])
  found = find_peaks(hours, times, 1.0)
  expect members(found) == [[0, 1], [2]] and spots(found) == [0.1, 12.0]
  expect find_peaks(line, times, 1.0).peaks.size == 3
}

test "values just either side of the wraparound are close at any scale" {
  (low, high) = each((0.0, 24.0), (-180.0, 180.0), (1.0, 13.0), (1e6, 1e6 + 7.0), (-9e-9, -1e-9))
  width = (high - low) * each(1e-9, 1e-4, 0.02, 0.3, 1.0, 1e6)
  gap = min(width, high - low) * 0.2
  found = find_peaks([Axis.wrapping(low, high)], at([low + gap, high - gap]), width)
  expect members(found) == [[0, 1]]
  x = found.peaks[0].position[0]
  expect low <= x < high and min(x - low, high - x) < gap / 10.0
}

test "values across the wraparound share a peak just if they would on a line" (
  low: i16,
  size: u8,
  share: u8,
  detail: Detail,
) {
  (start, length, unit) = (F64(low) / 7.0, 100.0 + F64(size), each(0.5, 3.0))
  axes = [Axis.straight(), Axis.wrapping(start, start + length, unit)]
  gap = each(1.9, 2.1)
  past = gap * unit * F64(share) / 255.0
  before = start + length * each(-2.0, 0.0, 1.0) + past - gap * unit
  points = [Point { position: [5.0, before] }, Point { position: [5.0, start + past] }]
  expect find_peaks(axes, points, 1.0, Options { detail }).peaks.size
    == if gap < 2.0 { 1 } else { 2 }
}

test "a value outside the range is wrapped into it" {
  found = find_peaks([Axis.wrapping(-180.0, 180.0)], at([190.0, -170.0, -530.0, 180.0]), 1.0)
  expect members(found) == [[0, 1, 2], [3]] and spots(found) == [-170.0, -180.0]
}

test "a peak is never at the high end" {
  found = find_peaks(hours, at([each(24.0, -1e-15, -1e-300, (24.0).nextafter(0.0), 1e308)]), 1.0)
  expect 0.0 <= found.peaks[0].position[0] < 24.0
}

test "a straight axis can be mixed with wrapping ones" {
  axes = [Axis.wrapping(0.0, 24.0), Axis.straight(100.0), Axis.wrapping(0.0, 360.0, unit: 20.0)]
  found = find_peaks(
    axes,
    [
      Point { position: [23.9, 500.0, 355.0] },
      Point { position: [0.3, 540.0, 1.0] },
      Point { position: [0.3, 2000.0, 1.0] },
    ],
    1.0,
  )

  expect members(found) == [[0, 1], [2]]
  expect found.peaks[0].position.map(x => x.round_to(1)) == [0.1, 520.0, 358.0]
}

test "turning the clock turns the peaks and keeps their members" (seed: u32, turn: u8) {
  shift = F64(turn) / 10.0
  points = clumps(seed, 1, 30)
  found = find_peaks(hours, points, 0.8)
  turned = find_peaks(
    hours,
    points.map(point => Point { ..point, position: [point.position[0] + shift] }),
    0.8,
  )
  expect members(turned).sorted() == members(found).sorted()
  for peak in found.peaks {
    twin = turned.peaks.first_where(other => other.members == peak.members) else panic("it's there")
    expect hours_apart(twin.position[0], peak.position[0] + shift) < 0.05
  }
}

test "a width far beyond the cycle gives the circular mean" {
  expect spots(find_peaks(hours, at([22.0, 4.0]), each(30.0, 1e3, 1e200))) == [1.0]
}

test "nearly opposite values merge later than they would on a line" {
  (width, places) = each((8.0, [1.8, 9.2][..]), (12.0, [5.5][..]))
  found = find_peaks(hours, at([0.0, 11.0]), width)
  expect found.peaks.map(peak => peak.position[0].round_to(1)).sorted() == places
}

test "opposite values whose pulls cancel still settle" {
  found = find_peaks(hours, weighted([(6.0, 1), (18.0, 1), (0.0, 1), (12.0, 1)]), each(50.0, 1e20))
  expect members(found) == [[0, 1, 2, 3]]
}

test "the finest width that a cycle allows still settles" (seed: u32, start: u8) {
  points = clumps(seed, 1, 12).map(point => {
    Point { ..point, position: [F64(start) * 3.9e9 + point.position[0]] }
  })

  expect find_peaks([Axis.wrapping(0.0, 1e12)], points, 1.0).unsettled.is_empty()
}

test "a cycle that's empty, endless or out of scale is refused" {
  (low, high) =
    each((0.0, 0.0), (24.0, 0.0), (0.0, F64.infinity()), (F64.nan(), 1.0), (-1e308, 1e308))
  expect find_peaks([Axis.wrapping(low, high)], [], 1.0) fails :bad_axis(0)
  expect find_peaks(hours, [], each(1e-11, 1e305)) fails :out_of_scale(0)
}

// These points have a nearly level stretch at about 3.6, on the way up to a peak at 4.71.
test "a shoulder isn't a peak, whichever way the clock is turned" {
  shift = each(0.0, 6.0, 11.6, 18.0)
  points = clumps(7, 1, 30).map(point => Point { ..point, position: [point.position[0] + shift] })
  found = find_peaks(hours, points, 0.8)
  expect found.peaks.size == 2 and hours_apart(found.peaks[1].position[0], 4.71 + shift) < 0.01
}

test "a valley isn't a peak at any time of day" {
  // At the larger widths, the whole day is a circle of about one width's radius, or half of one.
  (gap, width) = each((1.1, 1.0), (2.0, 1.0), (6.0, 4.0), (6.0, 8.0))
  for quarter in 0..96 {
    hour = F64(quarter) / 4.0
    points = weighted([(hour - gap, 1000), (hour, 1), (hour + gap, 1000)])
    expect weights(find_peaks(hours, points, width)) == [1001, 1000]
  }
}
