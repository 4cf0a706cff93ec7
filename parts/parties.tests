import ./grouping { Point, Summit }

// A level at which each point reached the summit with this index, if any.
fn level_of(reached: [Size?]) -> Grouping {
  points = reached.map(_ => Point { position: [] })
  grouping.tally(points, 1.0, List.filled(2, Summit { position: [], density: 1.0 }), reached)
}

test "a peak's members become one party, which lasts while they're unsettled" {
  first = Parties.alone(5).after(level_of([none, 0, 1, 0, none]))
  expect first.party_of == [2, 0, 1, 0, 3] and first.count == 4

  level = level_of([0, none, 0, none, none])
  expect first.unsettled_in(level) == [0, 3]
  second = first.after(level)
  expect second.party_of == [0, 1, 0, 1, 2] and second.count == 3
}
