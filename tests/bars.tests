import meanshift {
  Bars, Detail, Grouping, Life, Options, Peak, Point, Problem, Sweep, find_peaks, sweep,
  widths_between,
}
import random
import ./samples {
  counts, day_with_rush, field, hours, line, members, minutes, noisy, plane, some_widths, spots,
  twelve_stops, weighted,
}

fn barred(least_weight: Int = 0, least_share: F64 = 0.0) -> Options {
  Options { bars: Bars { least_weight, least_share } }
}

fn slight_spots(grouping: Grouping) -> List<F64> {
  grouping.slight_peaks.map(peak => peak.position[0].round_to(2))
}

test "a peak under the least weight is slight, and its members are unsettled" {
  points = weighted([(0.0, 5), (0.5, 5), (20.0, 3), (40.0, 1)])
  two = find_peaks(line, points, 1.0, barred(least_weight: 3))
  expect members(two) == [[0, 1], [2]] and slight_spots(two) == [40.0] and two.unsettled == [3]
  expect two.labels() == [0, 0, 1, none]

  one = find_peaks(line, points, 1.0, barred(least_weight: 4))
  expect one.peaks.size == 1 and slight_spots(one) == [20.0, 40.0] and one.unsettled_weight == 4

  zero = find_peaks(line, points, 1.0, barred(least_weight: 11))
  expect zero.peaks.is_empty() and zero.slight_peaks.size == 3 and zero.unsettled_weight == 14
}

test "a peak has to clear both bars" {
  points = weighted([(0.0, 8), (20.0, 4), (40.0, 3)])
  expect spots(find_peaks(line, points, 1.0, barred(least_share: 0.5))) == [0.0, 20.0]
  expect spots(find_peaks(line, points, 1.0, barred(5, 0.5))) == [0.0]
  expect spots(find_peaks(line, points, 1.0, barred(least_share: 1.0))) == [0.0]
}

test "a peak that's exactly at the least share clears it" {
  for percent in 1..100 {
    points = weighted([(0.0, 100), (20.0, percent), (40.0, percent - 1)])
    found = find_peaks(line, points, 1.0, barred(least_share: F64(percent) / 100.0))
    expect members(found) == [[0], [1]]
  }
}

test "the share is of the greatest density, even if that peak is too light" {
  points = weighted([(0.0, 10), (10.0, 6), (11.5, 6)])
  expect members(find_peaks(line, points, 1.0, barred(least_weight: 11))) == [[1, 2]]
  expect find_peaks(line, points, 1.0, barred(11, 0.9)).peaks.is_empty()
}

test "a slight peak's members are listed in rising order with the other unsettled points" {
  points = weighted([(20.0, 1), (90.0, 0), (40.0, 3), (0.0, 9), (20.0, 1), (70.0, 0)])
  expect find_peaks(line, points, 1.0, barred(least_weight: 4)).unsettled == [0, 1, 2, 4, 5]
}

test "a least share leaves only the rush of a steady day, at any detail" {
  set_time_limit(120s)
  options = Options { ..barred(least_share: 0.25), detail: each(Detail.all) }
  found = find_peaks(minutes, day_with_rush(), 10.0, options)
  expect found.peaks.size == 1 and found.peaks[0].position[0].is_near(494.5, 1.0)
}

test "a bar outside its range is refused, even with no points" {
  points = weighted([(0.0, 8), (20.0, 4), (40.0, 3)])[..each(0, 3)]
  expect find_peaks(line, points, 1.0, barred(least_weight: -1)) fails :bad_least_weight(-1)
  share = each(1.5, -0.1, F64.nan(), F64.infinity())
  expect find_peaks(line, points, 1.0, barred(least_share: share)) fails :bad_least_share(_)
}

test "a sweep refuses a bar outside its range too" {
  expect sweep(line, [], [1.0], barred(least_weight: -1)) fails :bad_least_weight(-1)
  share = each(1.5, -0.1, F64.nan())
  expect sweep(line, [], [1.0], barred(least_share: share)) fails :bad_least_share(_)
}

test "a bad least weight is refused first, and then a bad least share" {
  all_bad = Options { ..barred(-1, 2.0), greatest_distance: 0.0 }
  expect find_peaks(line, [], 0.0, all_bad) fails :bad_least_weight(-1)
  expect find_peaks(line, [], 0.0, Options {
    ..all_bad,
    bars: Bars { least_share: 2.0 },
  }) fails :bad_least_share(_)
}

test "a refusal says which bar is wrong" {
  expect "{Problem.bad_least_weight(-1)}" == "the least weight has to be 0 or more, which -1 isn't"
  expect "{Problem.bad_least_share(1.5)}"
    == "the least share has to be from 0 to 1, which 1.5 isn't"
}

test "slight peaks can grow into a real one, whose life begins there" {
  points = weighted([(23.5, 2), (0.5, 2), (12.0, 5)])
  swept = sweep(hours, points, [0.25, 1.0, 2.0], barred(least_weight: 4))
  expect counts(swept) == [1, 2, 2] and swept.suggested().width == 1.0
  expect swept.suggested().peaks.map(peak => (peak.id, peak.members)) == [(0, [2]), (1, [0, 1])]
  expect swept.lives == [
    Life { first_width: 0.25, last_width: 2.0, fate: :survived },
    Life { first_width: 1.0, last_width: 2.0, fate: :survived },
  ]
}

test "widths where every peak is slight are only suggested if there are no others" {
  points = weighted([(0.0, 2), (1.0, 2)])
  widths = [0.1, 0.2, 0.3, 1.0]
  late = sweep(line, points, widths, barred(least_weight: 3))
  expect counts(late) == [0, 0, 0, 1] and late.suggested().width == 1.0

  empty = sweep(line, points, widths, barred(least_weight: 5))
  expect counts(empty) == [0, 0, 0, 0] and empty.lives.is_empty() and empty.suggested().width == 0.2
}

test "a peak that turns slight ends as unsettled" {
  points = weighted([(0.0, 4), (100.0, 5), (101.0, 4), (102.0, 4)])
  swept = sweep(line, points, [0.1, 4.0], barred(least_share: 0.5))
  expect counts(swept) == [4, 1] and slight_spots(swept.levels[1]) == [0.0]
  expect swept.levels[1].peaks.map(peak => (peak.weight, peak.density.round_to(2))) == [(13, 12.69)]
  expect swept.levels[0].peaks.map(peak => (peak.members, swept.lives[peak.id])) == [
    ([1], Life { first_width: 0.1, last_width: 4.0, fate: :survived }),
    ([0], Life { first_width: 0.1, last_width: 0.1, fate: :unsettled }),
    ([2], Life { first_width: 0.1, last_width: 0.1, fate: :merged_into(0) }),
    ([3], Life { first_width: 0.1, last_width: 0.1, fate: :merged_into(0) }),
  ]
}

test "a peak that clears the bars again has a new life" {
  points = weighted([(0.0, 4), (20.0, 3), (1000.0, 5), (1001.0, 4), (1002.0, 4)])
  swept = sweep(line, points, [0.1, 4.0, 50.0], barred(least_share: 0.5))
  expect swept.levels.map(level => level.peaks.first_where(peak => peak.members.has(0))?.id)
    == [1, none, 5]
  expect swept.lives[1] == Life { first_width: 0.1, last_width: 0.1, fate: :unsettled }
  expect swept.lives[5] == Life { first_width: 50.0, last_width: 50.0, fate: :survived }
}

test "a peak lives on when it merges with a heavier slight one" {
  points = weighted([(0.0, 10), (10.0, 6), (11.5, 6)])
  swept = sweep(line, points, [1.0, 8.0], barred(least_share: 0.9))
  expect swept.levels[0].slight_peaks.map(peak => (peak.weight, peak.density.round_to(2)))
    == [(12, 8.7)]
  expect swept.levels.map(level => level.peaks.map(peak => (peak.id, peak.members)))
    == [[(0, [0])], [(0, [0, 1, 2])]]
  expect swept.lives == [Life { first_width: 1.0, last_width: 8.0, fate: :survived }]
}

test "a finished sweep can lose its bars, and get them back" {
  points = weighted([(0.0, 10), (10.0, 6), (11.5, 6)])
  swept = sweep(line, points, [1.0, 8.0], barred(least_share: 0.9))
  lowered = swept.with_bars(Bars {})
  expect lowered == sweep(line, points, [1.0, 8.0])
  expect members(lowered.levels[0]) == [[1, 2], [0]]
    and lowered.lives == [
      Life { first_width: 1.0, last_width: 8.0, fate: :survived },
      Life { first_width: 1.0, last_width: 1.0, fate: :merged_into(0) },
    ]

  expect lowered.with_bars(Bars { least_share: 0.9 }) == swept
}

test "equally heavy peaks get their order back, whichever of them was slight" {
  // The pair is as heavy as each single point, but less dense.
  x = each(-30.0, 10.0, 50.0)
  points = weighted([(0.0, 4), (20.0, 4), (x, 2), (x + 1.5, 2)])
  found = find_peaks(line, points, 1.0, barred(least_share: 0.9))
  expect found.slight_peaks.map(peak => peak.members) == [[2, 3]]
  expect found.with_bars(Bars {}) == find_peaks(line, points, 1.0)
}

test "new bars are refused if they're out of range" {
  swept = sweep(line, [], [1.0])
  light = Bars { least_weight: -1 }
  expect swept.with_bars(light) fails :bad_least_weight(-1)
  expect swept.suggested().with_bars(light) fails :bad_least_weight(-1)
  odd = Bars { least_share: each(1.5, -0.1, F64.nan()) }
  expect swept.with_bars(odd) fails :bad_least_share(_)
  expect swept.suggested().with_bars(odd) fails :bad_least_share(_)
}

test "new bars on one level of a sweep number its peaks as a single width does" {
  level = sweep(line, weighted([(0.0, 3), (1.0, 2), (50.0, 4)]), [0.1, 2.0]).levels[1]
  expect level.peaks.map(peak => peak.id) == [1, 0]
  expect level.with_bars(Bars {}).peaks.map(peak => peak.id) == [0, 1]
}

test "the largest total weight is kept exactly as the bars change" {
  points = weighted([(0.0, Int.max_value() - 1), (20.0, 1)])
  found = find_peaks(line, points, 1.0, barred(least_weight: Int.max_value()))
  expect found.unsettled_weight == Int.max_value()
  expect found.with_bars(Bars {}) == find_peaks(line, points, 1.0)
}

test "new bars still work after a caller has edited the answer, unless it's too heavy" {
  points = weighted([(0.0, 8), (20.0, 4), (40.0, 3)])
  var found = find_peaks(line, points, 1.0, barred(least_weight: 4))
  _ = found.peaks.pop()
  expect members(found.with_bars(Bars {})) == [[0], [2]]
  found.peaks[0].weight = Int.max_value() - 1
  expect found.with_bars(Bars { least_weight: Int.max_value() }) fails :too_heavy
}

fn some_bars(n: u8) -> Bars {
  Bars { least_weight: n % 16, least_share: F64(n / 16 % 11) / 10.0 }
}

// Checks an answer against the one without bars, by the rules' own words.
fn expect_sifted(answer: Grouping, found: Grouping, bars: Bars, points: [Point]) {
  greatest = found.peaks.filter(peak => peak.weight > 0).map(peak => peak.density).max() else 0.0
  clears = found.peaks.map(peak => {
    peak.weight >= bars.least_weight and peak.density / greatest >= bars.least_share
  })

  ranks = List.filled_by(clears.size, rank => rank)
  expect answer.width == found.width
  expect answer.peaks.map(peak => Peak { ..peak, id: 0 })
    == ranks.filter(rank => clears[rank]).map(rank => Peak { ..found.peaks[rank], id: 0 })
  expect answer.slight_peaks.map(peak => Int(peak.rank)) == ranks.filter(rank => not clears[rank])
  for slight in answer.slight_peaks {
    peak = found.peaks[slight.rank]
    expect (slight.position, slight.density, slight.members, slight.weight)
      == (peak.position, peak.density, peak.members, peak.weight)
  }

  expect answer.unsettled == List<Size>
    .filled_by(points.size, index => index)
    .filter(point => not answer.peaks.any(peak => peak.members.has(point)))
  expect answer.unsettled_weight == answer.unsettled.sum(point => points[point].weight)
}

test "bars only sort what's found into peaks and slight peaks" (seed: u32, n: u8, detail: Detail) {
  points = noisy(seed)
  bars = some_bars(n)
  options = Options { detail, greatest_distance: each(none, 1.5) }
  answer = find_peaks(field, points, 0.7, Options { ..options, bars })
  expect_sifted(answer, find_peaks(field, points, 0.7, options), bars, points)
  for index, peak in answer.peaks { expect peak.id == index }
}

// Works out each level's ids and the lives from the members alone.
fn expect_plain_lives(swept: Sweep) {
  var lives = List<Life>(), previous = List<Peak>()
  for level in swept.levels {
    for earlier in previous { lives[earlier.id].fate = :unsettled }
    for peak in level.peaks {
      joined = previous.filter(earlier => peak.members.has(earlier.members[0]))
      heaviest = joined.min_by(earlier => -earlier.weight)
      expect peak.id == (heaviest?.id else lives.size)
      first_width = if heaviest is none { level.width } else { lives[peak.id].first_width }
      life = Life { first_width, last_width: level.width, fate: :survived }
      for earlier in joined { lives[earlier.id].fate = :merged_into(peak.id) }
      if heaviest is none { lives.push(life) } else { lives[peak.id] = life }
    }

    previous = level.peaks
  }

  expect swept.lives == lives
}

test "bars don't change a sweep's climbs, and only real peaks have lives" (
  seed: u32,
  n: u8,
  detail: Detail,
) {
  points = noisy(seed)
  bars = some_bars(n)
  options = Options { detail, max_steps: each(8, 10_000), greatest_distance: each(none, 1.5) }
  found = sweep(field, points, some_widths, options)
  swept = sweep(field, points, some_widths, Options { ..options, bars })
  for index, level in swept.levels { expect_sifted(level, found.levels[index], bars, points) }
  expect swept.levels[0] == find_peaks(field, points, some_widths[0], Options { ..options, bars })
  expect_plain_lives(swept)
  expect swept.suggested().peaks.is_empty() == counts(swept).all(count => count == 0)
}

test "new bars give what they'd have given from the start" (
  seed: u32,
  tries: [u8; 3],
  detail: Detail,
) {
  points = noisy(seed)
  options = Options { detail, max_steps: each(8, 10_000), greatest_distance: each(none, 1.5) }
  var found = find_peaks(field, points, 0.7, options)
  var swept = sweep(field, points, some_widths, options)
  for bars in tries.map(n => some_bars(n)) + [Bars {}] {
    found = found.with_bars(bars)
    expect found == find_peaks(field, points, 0.7, Options { ..options, bars })
    swept = swept.with_bars(bars)
    expect swept == sweep(field, points, some_widths, Options { ..options, bars })
  }
}

test "the bars leave the twelve stops and the one rush of noisy data" {
  set_time_limit(120s)
  var rng = random.new(1)
  fixes = twelve_stops(edit rng)
  swept = sweep(plane, fixes, widths_between(10.0, 160.0, 9))
  expect swept.suggested().peaks.size == 132 and swept.suggested().width == 10.0
  tried = swept.with_bars(Bars { least_weight: 10 })
  expect tried.suggested().peaks.size == 12 and tried.suggested().width.is_near(40.0, 1e-9)

  calls = weighted(List.filled_by(1440, minute => {
    (F64(minute), rng.below(11) + if 480 <= minute < 510 { 50 } else { 0 })
  }))

  day = find_peaks(minutes, calls, 10.0, barred(least_share: 0.25))
  expect day.peaks.map(peak => peak.position[0].round()) == [494.0] and day.slight_peaks.size == 27
}
