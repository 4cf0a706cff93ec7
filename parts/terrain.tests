import random

pub fn line_of(sites: [(F64, Int)]) -> Terrain {
  Terrain.new(sites.map(((x, weight)) => Site { place: [x], weight: F64(weight) }), 1)
}

test "a step goes to the weighted average" {
  climb = line_of([(-1.0, 1), (1.0, 3)]).climb([0.0], 1)
  expect climb.place == [0.5] and not climb.is_settled
}

test "a climb settles between two close sites" {
  climb = line_of([(0.0, 1), (1.0, 1)]).climb([0.0], 100)
  expect climb.is_settled and climb.place[0].is_near(0.5, 1e-4)
}

test "a climb with no weight in reach stays where it is, unsettled" {
  climb = line_of([(0.0, 0), (4.0, 1000)]).climb([0.0], 100)
  expect climb.place == [0.0] and not climb.is_settled
}

test "the density counts every site in a span of several batches" {
  terrain = line_of(List.filled(3 * batch_size + 1, (0.0, 2)))
  expect terrain.density([0.0]) == 1538.0
  expect terrain.density([2.0]).is_near(1538.0 * (0.75).powi(9), 1e-9)
}

test "no step goes downhill" (seed: u32) {
  var rng = random.new(seed)
  sites = List.filled_by(60, _ => {
    Site { place: [rng.float() * 12.0, rng.float() * 12.0], weight: F64(1 + rng.below(9)) }
  })

  terrain = Terrain.new(sites, 2)
  var place = sites[0].place
  for _ in 0..20 {
    next = terrain.climb(place, 1).place
    expect terrain.density(next) >= terrain.density(place) - 1e-12
    place = next
  }
}
