fn top(x: F64, density: F64) -> Top { Top { place: [x], density } }

test "a chain of close tops becomes its densest one" {
  tops = [top(0.0, 1.0), top(1.3, 9.0), top(0.8, 3.0), top(0.4, 2.0)]
  (peaks, peak_of) = join_close(Terrain.new([], 1), tops)
  expect peaks == [top(0.8, 3.0), top(1.3, 9.0)]
  expect peak_of == [0, 1, 0, 0]
}
