test "each start is told which peak it reached, if any" {
  sites = [
    Site { place: [0.0], weight: 1.0 },
    Site { place: [1.0], weight: 1.0 },
    Site { place: [9.0], weight: 5.0 },
  ]
  starts = [8.0, 50.0, -1.0, 2.0].map(x => Site { place: [x], weight: 1.0 })
  ascent = ascend(Terrain.new(sites, 1), starts, 100)
  expect ascent.reached == [1, none, 0, 0]
  expect ascent.tops.map(found => found.place[0].round_to(3)) == [0.5, 9.0]
}

// In a sweep, a start can be the only one on its crowd.
test "a start on a floor moves up to the top of its crowd, unless another start is there" {
  terraces = Terrain.new(
    List.filled_by(90, step => Site { place: [F64(step) / 2.0], weight: F64(1 + step / 30) }),
    1,
  )

  (low, high) = (Site { place: [7.0], weight: 1.0 }, Site { place: [38.0], weight: 1.0 })
  alone = ascend(terraces, [low], 10_000)
  expect alone.reached == [0] and alone.tops[0].place[0] > 30.0
  expect ascend(terraces, [low, high], 10_000).reached == [none, 0]
}
