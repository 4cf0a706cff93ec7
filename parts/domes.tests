import ./grid { Site }

// Two sites that are just under two widths apart have one flat top, and any further they have two.
fn pair(gap: F64) -> Terrain {
  Terrain.new([-0.5, 0.5].map(side => Site { place: [side * gap, 0.0], weight: 1.0 }), 2)
}

fn loose_at(x: F64) -> Top { Top { place: [x, 0.0], density: 1.0, is_loose: true } }

test "a flat top is a dome if it bends enough" {
  expect is_dome(pair(1.935), loose_at(0.01))
  expect not is_dome(pair(1.9402), loose_at(0.0))
}

test "a valley isn't a dome, and nor is a slope that's far from its top" {
  expect not is_dome(pair(2.0), loose_at(0.0))
  expect not is_dome(pair(1.8), loose_at(0.5))
}

test "solving needs every bend to be over the margin, even one that lies at a slant" {
  columns: List<List<F64>> = [[2.0, 1.0], [1.0, 2.0]]
  expect solve(columns, 0.0, [4.0, 5.0]) == [1.0, 2.0]
  expect solve(columns, 1.5, [4.0, 5.0]) is none
}
