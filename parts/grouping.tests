fn weighing(weights: [Int]) -> List<Point> {
  weights.map(weight => Point { position: [0.0], weight })
}

fn summits_at(xs: [F64]) -> List<Summit> { xs.map(x => Summit { position: [x], density: 1.0 }) }

test "the heaviest peak comes first, and keeps its position and members" {
  grouping = tally(weighing([1, 7, 2, 4]), 1.0, summits_at([10.0, 20.0]), [0, 1, 0, none])
  expect grouping.peaks.map(peak => peak.position[0]) == [20.0, 10.0]
  expect grouping.peaks.map(peak => peak.members) == [[1], [0, 2]]
  expect grouping.peaks.map(peak => peak.weight) == [7, 3]
  expect grouping.peaks.map(peak => peak.id) == [0, 1]
  expect grouping.unsettled == [3] and grouping.unsettled_weight == 4
  expect grouping.labels() == [1, 0, 1, none]
}

test "equally heavy peaks stay in the order of their summits" {
  grouping = tally(weighing([5, 5]), 1.0, summits_at([10.0, 20.0]), [1, 0])
  expect grouping.peaks.map(peak => peak.members) == [[1], [0]]
}

test "a summit that nobody reached isn't a peak" {
  grouping = tally(weighing([0]), 1.0, summits_at([10.0, 20.0]), [1])
  expect grouping.peaks.map(peak => (peak.id, peak.position[0], peak.members)) == [(0, 20.0, [0])]
}

test "labels still work after a caller has dropped a peak" {
  var grouping = tally(weighing([1, 1, 5]), 1.0, summits_at([10.0, 20.0]), [0, 0, 1])
  _ = grouping.peaks.pop()
  expect grouping.labels() == [none, none, 0]
}
