// Mirrored data gets the same peak counts and suggestion, apart from exact ties.

import meanshift { Life, Point, Sweep, sweep }
import ./samples { line, runs_of, weighted }

fn counts(swept: Sweep) -> List<Size> { swept.levels.map(level => level.peaks.size) }

test "a plateau lives as long on either side of a heavy point" {
  points = runs_of([(30, 10)]) + weighted([(each(-5.0, 34.0), 1000)])
  swept = sweep(line, points, [1.0, 2.0, 4.0, 8.0, 16.0])
  expect counts(swept) == [2, 2, 2, 1, 1] and swept.suggested().width == 2.0
  expect swept.levels[0].peaks.map(peak => peak.weight) == [1000, 300]
  expect swept.lives[1] == Life { first_width: 1.0, last_width: 4.0, fate: :merged_into(0) }
}
