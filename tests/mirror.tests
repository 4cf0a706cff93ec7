// Mirrored data gets the same peak counts and suggestion, apart from exact ties.

import meanshift { Axis, Life, Point, find_peaks, sweep }
import random
import ./samples { counts, line, nearly_level, runs_of, weighted }

test "a plateau lives as long on either side of a heavy point" {
  points = runs_of([(30, 10)]) + weighted([(each(-5.0, 34.0), 1000)])
  swept = sweep(line, points, [1.0, 2.0, 4.0, 8.0, 16.0])
  expect counts(swept) == [2, 2, 2, 1, 1] and swept.suggested().width == 2.0
  expect swept.levels[0].peaks.map(peak => peak.weight) == [1000, 300]
  expect swept.lives[1] == Life { first_width: 1.0, last_width: 4.0, fate: :merged_into(0) }
}

fn expect_same_in_mirror(axes: [Axis], points: [Point], widths: [F64]) {
  mirrored = points.map(point => Point { ..point, position: [7.0 - point.position[0]] })
  (swept, twin) = (sweep(axes, points, widths), sweep(axes, mirrored, widths))
  expect counts(twin) == counts(swept) and twin.suggested().width == swept.suggested().width
}

test "a plateau beside a hill has the same peaks in a mirror" (seed: u32) {
  set_time_limit(120s)
  var rng = random.new(seed)
  points = runs_of([(1, 30 + rng.below(1000)), (rng.below(10), 0), (12 + rng.below(30), 10)])
  axes: List<Axis> = if rng.below(2) == 0 { line } else { [Axis.wrapping(0.0, 90.0)] }
  first = [0.5, 1.0, 1.19, 1.5][rng.below(4)]
  expect_same_in_mirror(axes, points, [first, 3.0 + rng.float() * 3.0, 7.0])
}

test "nearly level counts have the same peaks in a mirror" (seed: u32) {
  set_time_limit(120s)
  var rng = random.new(seed)
  expect_same_in_mirror(line, nearly_level(edit rng), [1.0, 2.0, 4.0])
}

test "a table's busy block has its peak in the middle, and so does its mirror image" {
  (is_mirrored, middle) = each((false, 9.5), (true, 13.5))
  points = List.filled_by(24 * 7, index => {
    (hour, day) = (index % 24, index / 24)
    Point {
      position: [F64(if is_mirrored { 23 - hour } else { hour }), F64(day)],
      weight: if 8 <= hour <= 11 and 1 <= day <= 3 { 10 } else { 1 },
    }
  })

  found = find_peaks([Axis.wrapping(0.0, 24.0), Axis.wrapping(0.0, 7.0)], points, 1.0)
  expect found.peaks.map(peak => peak.position.map(x => x.round_to(1))) == [[middle, 2.0]]
  expect found.peaks[0].members.count(member => points[member].weight == 10) == 12
  expect found.peaks[0].weight == 178
}
