import math { pi }
import meanshift { Axis, Bars, Detail, Grouping, Life, Options, Point, Problem, find_peaks, sweep }
import random
import ./samples {
  at, field, hours, line, members, noisy, plane, some_widths, spots, twelve_stops, weighted,
  weights,
}

fn up_to(greatest_distance: F64) -> Options { Options { greatest_distance } }

test "a far point is left out, and still pulls" {
  points = weighted([(0.0, 10), (0.2, 10), (2.5, 1)])
  tight = find_peaks(line, points, 1.5, up_to(2.0))
  expect members(tight) == [[0, 1]] and weights(tight) == [20]
  expect tight.unsettled == [2] and tight.unsettled_weight == 1 and tight.labels() == [0, 0, none]

  loose = find_peaks(line, points, 1.5, up_to(3.0))
  expect members(loose) == [[0, 1, 2]] and loose == find_peaks(line, points, 1.5)
  for found in [tight, loose] {
    expect spots(found) == [0.13] and found.peaks[0].density.round_to(2) == 20.16
  }
}

test "order and bars go by the remaining weight, and new bars keep the greatest distance" {
  points = weighted([(0.0, 5), (2.0, 2), (20.0, 6)])
  found = find_peaks(line, points, 1.5, up_to(1.0))
  expect spots(found) == [20.0, 0.36] and members(found) == [[2], [0]] and weights(found) == [6, 5]
  expect found.unsettled == [1]

  barred = find_peaks(line, points, 1.5, Options { ..up_to(1.0), bars: Bars { least_weight: 6 } })
  expect spots(barred) == [20.0] and barred.slight_peaks.map(peak => peak.members) == [[0]]
  expect barred.unsettled_weight == 7 and barred.with_bars(Bars {}) == found
}

test "a peak with no members left isn't listed" {
  points = at([0.0, 1.0])
  expect members(find_peaks(line, points, 1.0, up_to(0.6))) == [[0, 1]]
  bars = Bars { least_weight: each(0, 5) }
  empty = find_peaks(line, points, 1.0, Options { ..up_to(0.4), bars })
  expect empty.peaks.is_empty() and empty.slight_peaks.is_empty() and empty.unsettled == [0, 1]
}

test "a peak with no members left doesn't set the share" {
  points = weighted([(0.0, 50), (1.0, 50), (20.0, 1)])
  options = Options { ..up_to(0.4), bars: Bars { least_share: 1.0 } }
  expect members(find_peaks(line, points, 1.0, options)) == [[2]]
}

test "the greatest distance reaches across a wraparound" {
  points = weighted([(23.75, 10), (0.25, 10), (2.0, 1)])
  expect members(find_peaks(hours, points, 1.0, up_to(1.0))) == [[0, 1]]
}

test "on a wrapping axis, the greatest distance is a chord" {
  // The chord between opposite hours is 7.64.
  points = weighted([(0.0, 100), (12.0, 1)])
  expect spots(find_peaks(hours, points, 30.0)) == [0.0]
  expect members(find_peaks(hours, points, 30.0, up_to(8.0))) == [[0, 1]]

  tight = find_peaks(hours, points, 30.0, up_to(7.5))
  expect members(tight) == [[0]] and tight.unsettled == [1]
}

test "the greatest distance is in the axes' units, and over all of them at once" {
  points = [(0.0, 0.0, 100), (8.0, 0.0, 1), (0.0, 1.5, 1), (8.0, 0.8, 1)].map(((x, y, weight)) => {
    Point { position: [x, y], weight }
  })

  options = Options { ..up_to(1.0), detail: each(Detail.all) }
  expect members(find_peaks([Axis.straight(10.0), Axis.straight()], points, 2.0, options))
    == [[0, 1]]
}

test "a point is measured from its own position, and not from its cell" {
  points = weighted([(1.0, 100), (1.1, 1), (1.9, 1)])
  options = Options { ..up_to(0.5), detail: each(Detail.all) }
  expect members(find_peaks(line, points, 16.0, options)) == [[0, 1]]
}

test "a point that's exactly at the greatest distance stays, at any width" {
  // The second point is weightless, so the peak is exactly at the first.
  points = [Point { position: [0.0, 0.0] }, Point { position: [3.0, 4.0], weight: 0 }]
  width = 2.0 + F64(each(0..50)) / 7.0
  expect members(find_peaks(plane, points, width, up_to(5.0))) == [[0, 1]]
  expect members(find_peaks(plane, points, width, up_to(5.0 - 1e-15))) == [[0]]
}

test "the greatest distance is measured to the reported peak, which can be slightly off" {
  expect members(find_peaks(line, at([0.0, 1.0]), 1.0, up_to(0.5))) == [[0]]
}

test "a greatest distance cuts a plateau evenly on both sides" {
  points = at(List.filled_by(61, index => F64(480 + index)))
  expect spots(find_peaks(line, points, 3.0)) == [510.0]
  expect members(find_peaks(line, points, 3.0, up_to(35.0))) == [List.filled_by(61, index => index)]

  cut = find_peaks(line, points, 3.0, up_to(20.5))
  expect members(cut) == [List.filled_by(41, index => 10 + index)] and cut.unsettled.size == 20
}

test "what's left out doesn't decide the order of equally heavy peaks" {
  points = weighted([(0.0, 5), (20.0, 5), (each(2.0, 22.0), 1)])
  expect members(find_peaks(line, points, 1.5, up_to(1.0)))
    == members(find_peaks(line, points[..2], 1.5))
}

test "the largest total weight is kept exactly when a point is left out" {
  found = find_peaks(line, weighted([(0.0, Int.max_value() - 1), (2.0, 1)]), 1.0, up_to(1.0))
  expect weights(found) == [Int.max_value() - 1] and found.unsettled_weight == 1
}

test "a bad greatest distance is refused, even with no points" {
  points = at([0.0, 1.0])[..each(0, 2)]
  options = up_to(each(0.0, -1.0, F64.infinity(), F64.nan()))
  expect find_peaks(line, points, 1.0, options) fails :bad_greatest_distance(_)
  expect sweep(line, points, [1.0, 2.0], options) fails :bad_greatest_distance(_)
}

test "a bad greatest distance is refused after a bad bar, and before a bad width" {
  options = Options { ..up_to(-1.0), bars: Bars { least_share: 2.0 } }
  expect find_peaks(line, [], 0.0, options) fails :bad_least_share(_)
  expect find_peaks(line, [], 0.0, up_to(-1.0)) fails :bad_greatest_distance(_)
  expect "{Problem.bad_greatest_distance(-1.0)}"
    == "the greatest distance has to be finite and above 0, which -1 isn't"
}

test "a peak whose members are left out ends as unsettled" {
  swept = sweep(line, weighted([(0.0, 10), (3.0, 1)]), [0.5, 3.0, 4.0], up_to(1.0))
  expect swept.levels.map(members) == [[[0], [1]], [[0]], [[0]]] and swept.suggested().width == 3.0
  expect swept.lives == [
    Life { first_width: 0.5, last_width: 4.0, fate: :survived },
    Life { first_width: 0.5, last_width: 0.5, fate: :unsettled },
  ]
}

test "a point that's left out moves on with its peak, and may be a member later" {
  swept = sweep(line, weighted([(0.0, 4), (1.5, 2)]), [1.0, 8.0], up_to(1.1))
  expect swept.levels.map(spots) == [[0.29], [0.5]] and swept.levels[0].unsettled == [1]
  expect swept.levels.map(members) == [[[0]], [[0, 1]]]
  expect swept.lives == [Life { first_width: 1.0, last_width: 8.0, fate: :survived }]
}

test "a peak with no members still climbs on, and its life begins when it has one" {
  swept = sweep(line, weighted([(0.0, 1), (1.0, 1), (6.0, 1), (-4.0, 1)]), [1.0, 99.0], up_to(0.4))
  expect members(swept.levels[0]).sorted() == [[2], [3]] and members(swept.levels[1]) == [[1]]
  expect swept.lives.map(life => life.fate) == [:unsettled, :unsettled, :survived]
}

test "the peak with more remaining weight lives on in a merge" {
  // The strays make the first peak the heavier, and are too far from it at both widths.
  points = [(0.0, 0.0, 5), (0.0, 2.0, 1), (0.0, -2.0, 1), (3.5, 0.0, 6)].map(((x, y, weight)) => {
    Point { position: [x, y], weight }
  })

  expect members(sweep(plane, points, [1.0, 99.0]).levels[0]) == [[0, 1, 2], [3]]
  swept = sweep(plane, points, [1.0, 99.0], up_to(1.95))
  expect swept.levels.map(members) == [[[3], [0]], [[0, 3]]]
  expect swept.lives.map(life => life.fate) == [:survived, :merged_into(0)]
}

test "a far point stays if it shared an earlier peak with one that's near enough" {
  points = weighted([(0.0, 1), (1.0, 1), (4.0, 4)])
  swept = sweep(line, points, [0.75, 8.0], up_to(2.5))
  expect swept.levels.map(members) == [[[2], [0, 1]], [[0, 1, 2]]]
  expect spots(swept.levels[1]) == [2.86] and swept.lives[1].fate == :merged_into(0)

  // It's left out if it never shared one, or if both of them are too far.
  expect members(sweep(line, points, [0.1, 8.0], up_to(2.5)).levels[1]) == [[1, 2]]
  expect members(sweep(line, points, [0.75, 8.0], up_to(1.5)).levels[1]) == [[2]]
}

test "points that shared a slight peak stay together too" {
  points = weighted([(0.0, 1), (1.0, 1), (4.0, 4)])
  options = Options { ..up_to(2.5), bars: Bars { least_weight: 3 } }
  expect sweep(line, points, [0.75, 8.0], options).levels.map(members) == [[[2]], [[0, 1, 2]]]
}

// The first axis of `field` is a circle that's 30 around.
fn distance_in_field(a: [F64], b: [F64]) -> F64 {
  (30.0 / pi * (pi * (a[0] - b[0]) / 30.0).sin()).hypot(a[1] - b[1])
}

// Checks a level against the one with no greatest distance, by the rules' own words.
fn expect_left_out(
  level: Grouping,
  whole: Grouping,
  earlier: [Grouping],
  points: [Point],
  limit: F64,
) {
  earlier_groups = earlier.flat_map(members)
  remaining = whole.peaks.filter_map(peak => {
    near = peak.members.filter(
      point => distance_in_field(points[point].position, peak.position) <= limit
    )
    kept = peak.members.filter(point => {
      near.has(point)
        or earlier_groups.any(group => group.has(point) and group.any(other => near.has(other)))
    })

    if kept.is_empty() { return none }
    (kept, kept.sum(point => points[point].weight), peak.position, peak.density)
  })

  expect level.width == whole.width and level.slight_peaks.is_empty()
  expect level.peaks
      .map(peak => (peak.members, peak.weight, peak.position, peak.density))
      .sorted_by(peak => peak.0[0])
    == remaining.sorted_by(peak => peak.0[0])
  expect weights(level).reversed().is_sorted()
  expect level.unsettled == List<Size>
    .filled_by(points.size, index => index)
    .filter(point => not remaining.any(peak => peak.0.has(point)))
  expect level.unsettled_weight == level.unsettled.sum(point => points[point].weight)
}

test "a greatest distance only takes the far points out of the same peaks" (
  seed: u32,
  n: u8,
  detail: Detail,
) {
  points = noisy(seed)
  limit = 0.1 + F64(n % 64) / 10.0
  options = Options { detail, max_steps: each(8, 10_000) }
  limited = Options { ..options, greatest_distance: limit }
  expect_left_out(
    find_peaks(field, points, 1.6, limited),
    find_peaks(field, points, 1.6, options),
    [],
    points,
    limit,
  )

  whole = sweep(field, points, some_widths, options)
  swept = sweep(field, points, some_widths, limited)
  for index, level in swept.levels {
    expect_left_out(level, whole.levels[index], swept.levels[..index], points, limit)
  }
}

test "a greatest distance that no point is beyond changes nothing" (seed: u32, detail: Detail) {
  points = noisy(seed)
  expect sweep(field, points, some_widths, Options { ..up_to(100.0), detail })
    == sweep(field, points, some_widths, Options { detail })
}

test "the strays of README.md's road are left out" {
  fixes = at([-10.0, 0.0, 10.0, 110.0, 130.0, 990.0, 995.0, 1005.0, 1010.0])
  expect weights(find_peaks(line, fixes, 60.0)) == [5, 4]
  found = find_peaks(line, fixes, 60.0, up_to(75.0))
  expect weights(found) == [4, 3] and found.unsettled == [3, 4]

  options = Options { ..up_to(75.0), bars: Bars { least_weight: 2 } }
  barred = find_peaks(line, fixes + at([2000.0]), 60.0, options)
  expect weights(barred) == [4, 3] and barred.unsettled == [3, 4, 9]
}

test "twelve stops keep every true fix, and lose their far strays" {
  var rng = random.new(1)
  fixes = twelve_stops(edit rng)
  options = Options { ..up_to(60.0), bars: Bars { least_weight: 10 } }
  swept = sweep(plane, fixes, [15.0, 30.0, 60.0, 120.0], options)
  for found in swept.levels + [find_peaks(plane, fixes, 60.0, options)] {
    expect found.peaks.size == 12 and found.unsettled.all(fix => fix >= 1080)
    for peak in found.peaks {
      for member in peak.members {
        fix = fixes[member].position
        expect (fix[0] - peak.position[0]).hypot(fix[1] - peak.position[1]) <= 60.0
      }
    }
  }
}
