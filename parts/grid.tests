import random

type Dimensions = Int where 1 <= it <= 5

// Coordinates are multiples of a half, so many sites tie or lie on the edge of a cell.
fn lattice_place(edit rng: random.Rng, dimensions: Size) -> List<F64> {
  List.filled_by(dimensions, _ => F64(rng.below(25) - 12) / 2.0)
}

fn plain_neighbors(sites: [Site], place: [F64], radius: F64) -> List<Size> {
  var found = List<Size>()
  for index, site in sites {
    var sum = 0.0
    for axis, x in place { sum += (site.place[axis] - x) * (site.place[axis] - x) }
    if sum < radius * radius { found.push(index) }
  }

  found
}

test "the grid finds the neighbors that a full search does" (seed: u32, dimensions: Dimensions) {
  var rng = random.new(seed)
  sites = List.filled_by(400, _ => Site { place: lattice_place(edit rng, dimensions), weight: 1.0 })
  grid = Grid.new(sites, dimensions)
  for radius in [0.5, 2.0, 4.0, 4.5] {
    on_lattice = lattice_place(edit rng, dimensions)
    for place in [on_lattice, on_lattice.map(x => x + rng.float())] {
      expect grid.neighbors(place, radius).sorted() == plain_neighbors(sites, place, radius)
    }
  }
}

test "a search looks at few of the sites" {
  sites = List.filled_by(10_000, i => Site { place: [F64(i / 100), F64(i % 100)], weight: 1.0 })
  spans = Grid.new(sites, 2).spans_near([50.5, 50.5], 4.0)
  expect spans.sum(span => span.end - span.start) <= 100
}

test "sites far beyond the range of an Int are told apart" {
  sites = List.filled_by(99, i => Site { place: [F64(i % 3 - 1) * 1e300, 0.0], weight: 1.0 })
  expect Grid.new(sites, 2).neighbors([1e300, 1.0], 4.0) == List.filled_by(33, i => 3 * i + 2)
}

test "an empty grid has no neighbors" {
  expect Grid.new([], 2).neighbors([0.0, 0.0], 4.0).is_empty()
}

fn on_a_line(sites: [(F64, Int)]) -> List<Site> {
  sites.map(((x, weight)) => Site { place: [x], weight: F64(weight) })
}

test "with no side, only sites at the same place are pooled" {
  pools = pool(on_a_line([(0.3, 1), (0.30001, 2), (0.3, 4)]), 1, none)
  expect pools.sites == on_a_line([(0.3, 5), (0.30001, 2)])
  expect pools.pool_of == [0, 1, 0]
}

test "a cell's sites are pooled at their center of weight" {
  pools = pool(on_a_line([(1.0, 1), (0.0, 1), (0.5, 3), (0.9, 0), (-0.5, 0), (-0.25, 0)]), 1, 1.0)
  expect pools.sites == on_a_line([(-0.5, 0), (0.375, 4), (1.0, 1)])
  expect pools.pool_of == [2, 1, 1, 1, 0, 0]
}
