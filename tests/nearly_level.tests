// A crowd has a peak however nearly level its top is, and ground that leads higher never is one.

import math
import meanshift { Axis, Point, find_peaks, sweep }
import random
import ./samples { counts, hours, line, minutes, nearly_level, runs_of, spots, weighted }

fn shift_with_busiest_minute() -> List<Point> {
  weighted(List.filled_by(240, index => (F64(480 + index), if index == 120 { 1001 } else { 1000 })))
}

test "a crowd whose top is just above level has a peak there" {
  found = find_peaks(each(minutes, line), shift_with_busiest_minute(), 15.0)
  expect found.peaks.map(peak => peak.position[0].round()) == [600.0]
}

test "a crowd whose top is just above level has one life" {
  set_time_limit(120s)
  swept = sweep(minutes, shift_with_busiest_minute(), [5.0, 10.0, 15.0, 20.0, 30.0])
  expect counts(swept) == [1, 1, 1, 1, 1]
  expect swept.lives.map(life => life.fate) == [:survived]
}

// The density of counts in bins along a line, worked out the plain way at every sixteenth of a
// width.
data Profile { gap: F64, densities: List<F64> }

fn profile_of(points: [Point], width: F64) -> Profile {
  gap = width / 16.0
  densities = List.filled_by(nearest_whole(F64(points.size) / gap) + 1, index => {
    math.sum_of(points, point => {
      d = (point.position[0] - F64(index) * gap) / width
      if d.abs() < 4.0 { F64(point.weight) * (1.0 - d * d / 16.0).powi(9) } else { 0.0 }
    })
  })

  Profile { gap, densities }
}

fn nearest_whole(x: F64) -> Int { x.round().to_int() else panic("it's a small number") }

// The first and last index that can be reached from `start` without going below the floor.
fn Profile.around(self, start: Int, floor: F64) -> (Int, Int) {
  var first = start, last = start
  while first > 0 and @densities[first - 1] >= floor { first -= 1 }
  while last + 1 < @densities.size and @densities[last + 1] >= floor { last += 1 }
  (first, last)
}

// NOTES.md's level ground is within 2e-5 of a top either way, so this looks a little beyond 4e-5.
test "every top that leads nowhere higher has a peak" (seed: u32) {
  set_time_limit(120s)
  var rng = random.new(seed)
  (width, base) = (1.0 + rng.float() * 3.0, 3000 + rng.below(9000))
  side = nearest_whole(width * 7.0) + rng.below(8)
  points = each(runs_of([(side, base), (1, base + 1), (side, base)]), nearly_level(edit rng))
  peaks = find_peaks(line, points, width).peaks
  profile = profile_of(points, width)
  for index, density in profile.densities {
    (first, last) = profile.around(index, density * (1.0 - 4.5e-5))
    if profile.densities[first..=last].any(other => other > density) { continue }
    expect peaks.any(peak => first - 1 <= nearest_whole(peak.position[0] / profile.gap) <= last + 1)
  }
}

test "the quietest hour of the night isn't a peak" {
  found = find_peaks(hours, runs_of([(7, 1), (17, each(2, 10))]), 1.0)
  expect found.peaks.size == 1 and 7.0 <= found.peaks[0].position[0] <= 23.0
}

test "the middle of a shallow valley isn't a peak" {
  places = spots(find_peaks(line, runs_of([(10, 11), (9, 10), (10, 11)]), 1.5)).sorted()
  expect places.size == 2 and places[0] < 10.0 and places[1] > 18.0
}

test "the steps on a slope aren't peaks" {
  places = spots(find_peaks(line, runs_of([(10, 57), (9, 58), (9, 59), (20, 60)]), 1.5))
  expect places.size == 1 and places[0] > 28.0
}

// The short runs here are level for so little of a width that only their ripple shows.
test "no peak leads higher without a dip" (seed: u32) {
  set_time_limit(120s)
  var rng = random.new(seed)
  width = [1.0, 1.04, 1.5, 1.0 + rng.float()][rng.below(4)]
  (length, low) = (nearest_whole(width * 6.5) + rng.below(3), 1 + rng.below(60))
  step = runs_of([(10, low + rng.below(3) - 1), (length, low), (10, low + 1 + rng.below(9))])
  points = each(step, nearly_level(edit rng))
  profile = profile_of(points, width)
  for peak in find_peaks(line, points, width).peaks {
    start = nearest_whole(peak.position[0] / profile.gap)
    (first, last) = profile.around(start, peak.density * (1.0 - 1.8e-5))
    expect profile.densities[first..=last].all(other => other < peak.density * (1.0 + 2.2e-5))
  }
}
