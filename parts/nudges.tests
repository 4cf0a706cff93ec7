import ./terrain { line_of }

test "a top is kept as it is, however few steps there are" {
  expect top_from(line_of([(0.3, 2)]), [0.3], 1) == Top { place: [0.3], density: 2.0 }
}

test "leaving a valley takes steps, and there's no top if they run out" {
  valley = line_of([(-1.5, 1), (1.5, 1)])
  expect top_from(valley, [0.0], 3) is none
  expect top_from(valley, [0.0], 100) is some(top) and top.place[0].is_near(1.5, 0.01)
}

// The light site's top narrows to nothing over this range of weights.
test "a narrow bump is passed over whichever way it faces" {
  weight = each(3225..3240)
  [right, left] = [1.0, -1.0].map(side => {
    terrain = line_of([(0.0, 10_000), (2.6 * side, weight)])
    bump = terrain.climb([2.6 * side], 100_000, 1e-8).place[0]
    top = top_from(terrain, [bump - 0.001 * side], 10_000) else panic("there are steps enough")
    top.place[0] * side
  }) else panic("there are two sides")

  expect right.is_near(left, 0.1)
}
