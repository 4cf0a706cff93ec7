import meanshift { Axis, Bars, Detail, Grouping, Options, Peak, Point, Problem, find_peaks }
import random
import ./samples { clumps, line, members, spots, weighted }

fn barred(least_weight: Int = 0, least_share: F64 = 0.0) -> Options {
  Options { bars: Bars { least_weight, least_share } }
}

fn slight_spots(grouping: Grouping) -> List<F64> {
  grouping.slight_peaks.map(peak => peak.position[0].round_to(2))
}

test "a peak under the least weight is slight, and its members are unsettled" {
  points = weighted([(0.0, 5), (0.5, 5), (20.0, 3), (40.0, 1)])
  two = find_peaks(line, points, 1.0, barred(least_weight: 3))
  expect members(two) == [[0, 1], [2]] and slight_spots(two) == [40.0] and two.unsettled == [3]
  expect two.labels() == [0, 0, 1, none]

  one = find_peaks(line, points, 1.0, barred(least_weight: 4))
  expect one.peaks.size == 1 and slight_spots(one) == [20.0, 40.0] and one.unsettled_weight == 4

  zero = find_peaks(line, points, 1.0, barred(least_weight: 11))
  expect zero.peaks.is_empty() and zero.slight_peaks.size == 3 and zero.unsettled_weight == 14
}

test "a peak has to clear both bars" {
  points = weighted([(0.0, 8), (20.0, 4), (40.0, 3)])
  expect spots(find_peaks(line, points, 1.0, barred(least_share: 0.5))) == [0.0, 20.0]
  expect spots(find_peaks(line, points, 1.0, barred(5, 0.5))) == [0.0]
  expect spots(find_peaks(line, points, 1.0, barred(least_share: 1.0))) == [0.0]
}

test "a peak that's exactly at the least share clears it" {
  for percent in 1..100 {
    points = weighted([(0.0, 100), (20.0, percent), (40.0, percent - 1)])
    found = find_peaks(line, points, 1.0, barred(least_share: F64(percent) / 100.0))
    expect members(found) == [[0], [1]]
  }
}

test "the share is of the greatest density, even if that peak is too light" {
  points = weighted([(0.0, 10), (10.0, 6), (11.5, 6)])
  expect members(find_peaks(line, points, 1.0, barred(least_weight: 11))) == [[1, 2]]
  expect find_peaks(line, points, 1.0, barred(11, 0.9)).peaks.is_empty()
}

test "a slight peak's members are listed in rising order with the other unsettled points" {
  points = weighted([(20.0, 1), (90.0, 0), (40.0, 3), (0.0, 9), (20.0, 1), (70.0, 0)])
  expect find_peaks(line, points, 1.0, barred(least_weight: 4)).unsettled == [0, 1, 2, 4, 5]
}

test "a least share leaves only the rush of a steady day, at any detail" {
  set_time_limit(120s)
  day = weighted(List.filled_by(1440, i => (F64(i), if 480 <= i <= 509 { 55 } else { 5 })))
  options = Options { ..barred(least_share: 0.25), detail: each(Detail.all) }
  found = find_peaks([Axis.wrapping(0.0, 1440.0)], day, 10.0, options)
  expect found.peaks.size == 1 and found.peaks[0].position[0].is_near(494.5, 1.0)
}

test "a bar outside its range is refused, even with no points" {
  points = weighted([(0.0, 8), (20.0, 4), (40.0, 3)])[..each(0, 3)]
  expect find_peaks(line, points, 1.0, barred(least_weight: -1)) fails :bad_least_weight(-1)
  share = each(1.5, -0.1, F64.nan(), F64.infinity())
  expect find_peaks(line, points, 1.0, barred(least_share: share)) fails :bad_least_share(_)
}

test "a refusal says which bar is wrong" {
  expect "{Problem.bad_least_weight(-1)}" == "the least weight has to be 0 or more, which -1 isn't"
  expect "{Problem.bad_least_share(1.5)}"
    == "the least share has to be from 0 to 1, which 1.5 isn't"
}

const field: List<Axis> = [Axis.wrapping(0.0, 30.0), Axis.straight()]

// Strays around the clumps give many peaks of equal weight, and a few weightless unsettled points.
fn noisy(seed: u32) -> List<Point> {
  var rng = random.new(seed), points = clumps(seed, 2, 15)
  for _ in 0..10 {
    points.push(Point { position: [rng.float() * 30.0, rng.float() * 30.0], weight: rng.below(4) })
  }

  rng.shuffle(edit points)
  points
}

fn some_bars(n: u8) -> Bars {
  Bars { least_weight: n % 16, least_share: F64(n / 16 % 11) / 10.0 }
}

// Checks an answer against the one without bars, by the rules' own words.
fn expect_sifted(answer: Grouping, found: Grouping, bars: Bars, points: [Point]) {
  greatest = found.peaks.map(peak => peak.density).max() else 0.0
  clears = found.peaks.map(peak => {
    peak.weight >= bars.least_weight and peak.density / greatest >= bars.least_share
  })

  ranks = List.filled_by(clears.size, rank => rank)
  expect answer.width == found.width
  expect answer.peaks.map(peak => Peak { ..peak, id: 0 })
    == ranks.filter(rank => clears[rank]).map(rank => Peak { ..found.peaks[rank], id: 0 })
  expect answer.slight_peaks.map(peak => Int(peak.rank)) == ranks.filter(rank => not clears[rank])
  for slight in answer.slight_peaks {
    peak = found.peaks[slight.rank]
    expect (slight.position, slight.density, slight.members, slight.weight)
      == (peak.position, peak.density, peak.members, peak.weight)
  }

  expect answer.unsettled == List<Size>
    .filled_by(points.size, index => index)
    .filter(point => not answer.peaks.any(peak => peak.members.has(point)))
  expect answer.unsettled_weight == answer.unsettled.sum(point => points[point].weight)
}

test "bars only sort what's found into peaks and slight peaks" (seed: u32, n: u8, detail: Detail) {
  points = noisy(seed)
  bars = some_bars(n)
  answer = find_peaks(field, points, 0.7, Options { detail, bars })
  expect_sifted(answer, find_peaks(field, points, 0.7, Options { detail }), bars, points)
  for index, peak in answer.peaks { expect peak.id == index }
}
