// Mean shift done the slow, obvious way: in the caller's own numbers, looking at every point in
// every step, and with no grid, pooling or nudging. It calls nothing of the package's.

import math { pi, tau }
import meanshift { Axis, Point, find_peaks }
import ./samples { clumps }

data PlainAxis { unit: F64, period: F64? }

fn widths_apart(axes: [PlainAxis], a: [F64], b: [F64], width: F64) -> F64 {
  var sum = 0.0
  for k, axis in axes {
    var gap = a[k] - b[k]
    if axis.period is some(period) { gap = period / pi * (pi * gap / period).sin() }
    sum += (gap / axis.unit / width).powi(2)
  }

  sum.sqrt()
}

fn bump(axes: [PlainAxis], point: Point, x: [F64], width: F64, power: Int) -> F64 {
  d = widths_apart(axes, point.position, x, width)
  if d < 4.0 { F64(point.weight) * (1.0 - d * d / 16.0).powi(power) } else { 0.0 }
}

fn average(axes: [PlainAxis], points: [Point], x: [F64], width: F64) -> List<F64> {
  pulls = points.map(point => bump(axes, point, x, width, 8))
  List.filled_by(axes.size, k => {
    values = points.map(point => point.position[k])
    period = axes[k].period else return math.dot(pulls, values) / math.sum(pulls)
    sines = math.dot(pulls, values.map(value => (value / period * tau).sin()))
    cosines = math.dot(pulls, values.map(value => (value / period * tau).cos()))
    sines.atan2(cosines) / tau * period
  })
}

fn end_of_climb(axes: [PlainAxis], points: [Point], start: [F64], width: F64) -> List<F64> {
  var x = copy start
  loop {
    next = average(axes, points, x, width)
    if widths_apart(axes, x, next, width) < 1e-7 { return next }
    x = next
  }
}

// Whether a top is so narrow that a climb from right beside it goes elsewhere. NOTES.md lets the
// package pass over those.
fn is_narrow_bump(axes: [PlainAxis], points: [Point], top: [F64], width: F64) -> Bool {
  for k, axis in axes {
    for side in [-1.0, 1.0] {
      var beside = copy top
      beside[k] += side * width * axis.unit / 16.0
      end = end_of_climb(axes, points, beside, width)
      if widths_apart(axes, end, top, width) > 1.0 / 32.0 { return true }
    }
  }

  false
}

fn expect_agreement(axes: [PlainAxis], points: [Point], width: F64) {
  real_axes = axes.map(axis => {
    if axis.period is some(period) {
      Axis.wrapping(0.0, period, axis.unit)
    } else {
      Axis.straight(axis.unit)
    }
  })

  found = find_peaks(real_axes, points, width)
  expect found.unsettled.is_empty()
  for peak in found.peaks {
    ends = peak.members.map(member => end_of_climb(axes, points, points[member].position, width))

    // The peak is where a member ends, and the others end there too or at a top that it has
    // absorbed.
    expect ends.any(end => widths_apart(axes, end, peak.position, width) < 1.0 / 32.0)
    for end in ends {
      expect widths_apart(axes, end, peak.position, width) < 0.5
        or is_narrow_bump(axes, points, end, width)
    }

    density = math.sum_of(points, point => bump(axes, point, peak.position, width, 9))
    expect peak.density.is_near(density, 1e-3 * density)
    for other in found.peaks {
      expect other == peak or widths_apart(axes, other.position, peak.position, width) >= 0.49
    }
  }
}

const straight = PlainAxis { unit: 1.0, period: none }

test "each point ends where a plain climb takes it" (seed: u32) {
  axes: List<PlainAxis> = each(
    [straight],
    [PlainAxis { unit: 1.0, period: 10.0 }],
    [straight, PlainAxis { unit: 2.0, period: none }],
    [PlainAxis { unit: 1.5, period: 7.0 }, straight, PlainAxis { unit: 1.0, period: 12.0 }],
  )

  expect_agreement(axes, clumps(seed, axes.size, 45), each(0.4, 1.2))
}

test "a narrow bump is passed over" {
  axes = [straight, PlainAxis { unit: 2.0, period: none }]
  points = clumps(2097161, 2, 45)
  expect is_narrow_bump(axes, points, end_of_climb(axes, points, [0.0, 6.72], 0.4), 0.4)
  expect_agreement(axes, points, 0.4)
}

test "a very flat top is found to within 1/32 of a width" {
  expect_agreement([straight], clumps(4253370792, 1, 45), 0.4)
}

test "they agree when there are enough points for the grid to matter" {
  axes = [PlainAxis { unit: 1.0, period: 9.0 }, straight]
  expect_agreement(axes, clumps(1, 2, 200), 0.6)
}
