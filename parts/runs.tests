import ./grouping { Peak }

fn longest_of(counts: [Size]) -> Run {
  peak = Peak { id: 0, position: [], density: 1.0, members: [], weight: 1 }
  longest_run(counts.map(count => {
    Grouping { width: 1.0, peaks: List.filled(count, peak), unsettled: [], unsettled_weight: 0 }
  }))
}

test "a run with no peaks loses to any run that has some" {
  expect longest_of([0, 0, 0, 1]) == Run { first: 3, last: 3 }
  expect longest_of([1, 0, 0, 0]) == Run { first: 0, last: 0 }
  expect longest_of([0, 0, 0, 3, 2, 2, 0, 0, 0, 1, 1]) == Run { first: 4, last: 5 }
}

test "a level with no peaks still ends a run" {
  expect longest_of([2, 2, 0, 2, 1, 1, 1]) == Run { first: 4, last: 6 }
}

test "if no level has a peak, the run is all of them" {
  expect longest_of([0]) == Run { first: 0, last: 0 }
  expect longest_of([0, 0, 0, 0]) == Run { first: 0, last: 3 }
}
