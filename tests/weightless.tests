// Points of weight 0 never change how the others are grouped.

import meanshift { Axis, Bars, Options, Point, find_peaks }
import ./samples { at, line, members, weighted }

const torus: List<Axis> = [Axis.wrapping(0.0, 12.0), Axis.wrapping(0.0, 12.0)]

fn bin(x: Int, y: Int, weight: Int) -> Point { Point { position: [F64(x), F64(y)], weight } }

fn with_empty_bins(points: [Point]) -> List<Point> {
  points + List
    .filled_by(144, index => bin(index % 12, index / 12, 0))
    .filter(empty => not points.any(point => point.position == empty.position))
}

test "an empty bin doesn't make a peak of a row that leads to a hill" {
  counts = List.filled_by(12, x => bin(x, 2, 2)) + List.filled_by(4, y => bin(2, 4 + y, 10))
  found = find_peaks(torus, each(counts, counts + [bin(6, 9, 0)], with_empty_bins(counts)), 1.0)
  expect found.peaks.map(peak => (peak.weight, peak.position.map(x => x.round_to(1))))
    == [(54, [2.0, 5.5])]
  expect found.unsettled.filter(point => point < 16) == [6, 7, 8, 9, 10]
}

test "a weightless point doesn't move a plateau's peak, and so change what's too far from it" {
  points = at(List.filled_by(61, x => F64(x))) + weighted([(10.5, 0)])
  expect find_peaks(line, points, 3.0, Options { greatest_distance: 35.0 }).unsettled.is_empty()
}

test "a peak that has only a weightless member left doesn't set the share" {
  points = weighted([(0.0, 50), (1.0, 50), (20.0, 1), (0.5, 0)])
  options = Options { greatest_distance: 0.4, bars: Bars { least_share: 1.0 } }
  expect members(find_peaks(line, points, 1.0, options)) == [[2], [3]]
}

test "a weightless point at 0 doesn't roughen a floor of timestamps" {
  points = weighted(List.filled_by(300, tick => {
    (1.8e15 + F64(tick), if 100 <= tick <= 109 { 55 } else { 5 })
  }))

  expect members(find_peaks(line, points + weighted([(0.0, 0)]), 10.0))
    == members(find_peaks(line, points, 10.0))
}
