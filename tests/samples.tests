// Helpers that the other tests share.

import meanshift { Axis, Grouping, Point, Sweep }
import random

pub const line: List<Axis> = [Axis.straight()]
pub const plane: List<Axis> = [Axis.straight(), Axis.straight()]
pub const hours: List<Axis> = [Axis.wrapping(0.0, 24.0)]
pub const minutes: List<Axis> = [Axis.wrapping(0.0, 1440.0)]

pub fn at(xs: [F64]) -> List<Point> { xs.map(x => Point { position: [x] }) }

pub fn weighted(pairs: [(F64, Int)]) -> List<Point> {
  pairs.map(((x, weight)) => Point { position: [x], weight })
}

pub fn members(grouping: Grouping) -> List<List<Size>> { grouping.peaks.map(peak => peak.members) }

pub fn weights(grouping: Grouping) -> List<Int> { grouping.peaks.map(peak => peak.weight) }

// The number of peaks at each width.
pub fn counts(swept: Sweep) -> List<Size> { swept.levels.map(level => level.peaks.size) }

// The first number of each peak's position, to two places.
pub fn spots(grouping: Grouping) -> List<F64> {
  grouping.peaks.map(peak => peak.position[0].round_to(2))
}

// Three clumps that may overlap, around centers from 0 to 12.
pub fn clumps(seed: u32, dimensions: Size, count: Size) -> List<Point> {
  var rng = random.new(seed)
  centers = List.filled_by(3, _ => List.filled_by(dimensions, _ => rng.float() * 12.0))
  List.filled_by(count, index => {
    Point { position: centers[index % 3].map(x => x + rng.normal()), weight: 1 + rng.below(5) }
  })
}

pub const field: List<Axis> = [Axis.wrapping(0.0, 30.0), Axis.straight()]

// Strays around the clumps give many peaks of equal weight, and a few weightless unsettled points.
pub fn noisy(seed: u32) -> List<Point> {
  var rng = random.new(seed), points = clumps(seed, 2, 15)
  for _ in 0..10 {
    points.push(Point { position: [rng.float() * 30.0, rng.float() * 30.0], weight: rng.below(4) })
  }

  rng.shuffle(edit points)
  points
}

pub const some_widths: List<F64> = [0.2, 0.4, 0.8, 1.6, 3.2, 6.4]

// These are GPS fixes, in meters. The first 1080 are at the stops, and the rest are strays.
pub fn twelve_stops(edit rng: random.Rng) -> List<Point> {
  List.filled_by(1200, index => {
    if index >= 1080 {
      return Point { position: [rng.float() * 5000.0, rng.float() * 5000.0] }
    }

    stop = F64(index % 12) * 400.0
    Point { position: [stop + rng.normal() * 15.0, 2500.0 + rng.normal() * 15.0] }
  })
}

// Counts in the bins from 0 up, as runs of equal ones. Each pair is a run's length and its count.
pub fn runs_of(runs: [(Int, Int)]) -> List<Point> {
  bins = runs.flat_map(((length, count)) => List.filled(length, count))
  weighted(List.filled_by(bins.size, index => (F64(index), bins[index])))
}

// A steady day in minutes, with a rush from minute 480 to 509.
pub fn day_with_rush() -> List<Point> { runs_of([(480, 5), (30, 55), (930, 5)]) }

// A steady count with a short rush, at timestamps that are microseconds since 1970.
pub fn ticks_with_rush() -> List<Point> {
  weighted(List.filled_by(300, tick => {
    (1.8e15 + F64(tick), if 100 <= tick <= 109 { 55 } else { 5 })
  }))
}

// Bumps, valleys and steps that differ by a count or two. The largest counts make those about as
// small as the limit on level ground.
pub fn nearly_level(edit rng: random.Rng) -> List<Point> {
  base = [1, 10, 1000, 10_000, 20_000, 50_000][rng.below(6)]
  runs_of(List.filled_by(2 + rng.below(4), _ => {
    (if rng.below(3) == 0 { 1 } else { 6 + rng.below(14) }, base + rng.below(3))
  }))
}

// Each of the rows repeats along the first axis for 20 widths, and is `rise` times as heavy at 7.
pub fn rows_with_hill(rows: [List<F64>], spacing: F64, rise: Int) -> List<Point> {
  var points = List<Point>(), x = 7.0 - (7.0 / spacing).floor() * spacing
  while x < 20.0 {
    weight = if x.is_near(7.0, 1e-6) { rise } else { 1 }
    for row in rows { points.push(Point { position: [x] + row, weight }) }
    x += spacing
  }

  points
}

pub fn band(row_count: Size, gap: F64) -> List<List<F64>> {
  List.filled_by(row_count, row => [F64(row) * gap])
}

pub fn turned(points: [Point], angle: F64) -> List<Point> {
  points.map(point => {
    (x, y) = (point.position[0], point.position[1])
    position: List<F64> = [x * angle.cos() - y * angle.sin(), x * angle.sin() + y * angle.cos()]
    Point { ..point, position }
  })
}

// A number from `low` to `high`.
pub fn between(low: F64, high: F64, drawn: u8) -> F64 { low + (high - low) * F64(drawn) / 255.0 }
