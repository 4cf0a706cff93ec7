import meanshift {
  Axis, Detail, Life, Options, Point, Run, Sweep, find_peaks, sweep, widths_between,
}
import ./samples { at, clumps, counts, hours, line, members, plane, spots, weighted }

test "near peaks merge before far ones, and the heavier lives on" {
  swept = sweep(line, weighted([(0.0, 1), (2.0, 2), (20.0, 4)]), [0.25, 0.5, 2.0, 4.0, 16.0])
  expect swept.levels.map(level => level.peaks.map(peak => peak.id))
    == [[0, 1, 2], [0, 1, 2], [0, 1], [0, 1], [0]]
  expect members(swept.levels[2]) == [[2], [0, 1]]
  expect swept.lives == [
    Life { first_width: 0.25, last_width: 16.0, fate: :survived },
    Life { first_width: 0.25, last_width: 4.0, fate: :merged_into(0) },
    Life { first_width: 0.25, last_width: 0.5, fate: :merged_into(1) },
  ]
}

test "of equally heavy peaks, the one that's listed first lives on" {
  swept = sweep(line, weighted([(4.0, 3), (0.0, 3)]), [1.0, 4.0])
  expect swept.levels.map(spots) == [[0.0, 4.0], [2.0]]
  expect swept.levels.map(level => level.peaks.map(peak => peak.id)) == [[0, 1], [0]]
  expect swept.lives.map(life => life.fate) == [:survived, :merged_into(0)]
}

test "a peak keeps its id when it overtakes another" {
  swept = sweep(line, weighted([(0.0, 3), (1.0, 2), (50.0, 4)]), [0.1, 2.0])
  expect swept.levels[1].peaks.map(peak => (peak.id, peak.weight)) == [(1, 5), (0, 4)]
}

test "peaks merge across the wraparound" {
  swept = sweep(hours, at([23.0, 1.0, 6.0]), [0.3, 1.3])
  expect members(swept.levels[1]) == [[0, 1], [2]]
}

test "a peak that runs out of steps ends, and its members try again at the next width" {
  swept = sweep(line, at([0.0, 2.0]), [0.1, 1.0, 100.0], Options { max_steps: 5 })
  expect swept.levels.map(level => level.unsettled) == [[], [0, 1], []]
  expect swept.lives == [
    Life { first_width: 0.1, last_width: 0.1, fate: :unsettled },
    Life { first_width: 0.1, last_width: 0.1, fate: :unsettled },
    Life { first_width: 100.0, last_width: 100.0, fate: :survived },
  ]
}

test "points that shared a peak stay together after they've been unsettled" {
  swept = sweep(line, at([38.0, 12.0, 30.0, 26.0]), [4.0, 5.0, 6.0], Options { max_steps: 10 })
  expect members(swept.levels[0]) == [[2, 3], [1]] and swept.levels[1].unsettled == [0, 2, 3]
  labels = swept.levels[2].labels()
  expect labels[2] == labels[3]
}

test "the largest total weight is kept exactly as peaks merge" {
  points = weighted([(0.0, Int.max_value() - 3), (0.0, 1), (0.01, 1), (9.0, 1)])
  swept = sweep(line, points, [1.0, 100.0], Options { detail: each(Detail.all) })
  expect swept.levels.map(level => level.peaks.map(peak => peak.weight))
    == [[Int.max_value() - 1, 1], [Int.max_value()]]
}

test "a sweep of no points has empty levels" {
  swept = sweep(plane, [], [1.0, 2.0])
  expect counts(swept) == [0, 0] and swept.lives.is_empty()
}

// Checks each life against the levels themselves.
fn expect_true_lives(swept: Sweep) {
  for id, life in swept.lives {
    found_at = swept.levels.filter(level => level.peaks.count(peak => peak.id == id) == 1)
    in_range = swept.levels.filter(level => life.first_width <= level.width <= life.last_width)
    expect found_at == in_range
    expect found_at[0].width == life.first_width
    last = found_at[found_at.size - 1]
    expect last.width == life.last_width
    after = swept.levels.first_where(level => level.width > life.last_width) else {
      expect life.fate == :survived
      continue
    }

    for member in last.peaks.filter(peak => peak.id == id)[0].members {
      owner = after.peaks.first_where(peak => peak.members.has(member))
      expect life.fate == if owner is some(peak) { :merged_into(peak.id) } else { :unsettled }
    }
  }
}

test "groups never split, and each life agrees with the levels" (seed: u32, detail: Detail) {
  axes: List<Axis> = [Axis.wrapping(0.0, 10.0), Axis.straight()]
  points = clumps(seed, 2, 30)
  options = Options { detail, max_steps: each(6, 10, 10_000), greatest_distance: each(none, 1.5) }
  widths = widths_between(0.1, 8.0, 9)
  swept = sweep(axes, points, widths, options)
  expect swept.levels.map(level => level.width) == widths
  expect swept.levels[0] == find_peaks(axes, points, 0.1, options)
  expect_true_lives(swept)
  for index in 1..widths.size {
    level = swept.levels[index]
    labels = level.labels()
    for peak in swept.levels[..index].flat_map(earlier => earlier.peaks) {
      expect peak.members.all(member => labels[member] == labels[peak.members[0]])
      if level.peaks.first_where(later => later.id == peak.id) is some(later) {
        expect later.members.has(peak.members[0])
      }
    }
  }
}

test "each peak of a sweep is one that its width has on its own" {
  points = clumps(u32(each(0..4)), 2, 40)
  for level in sweep(plane, points, widths_between(0.3, 6.0, 6)).levels {
    alone = find_peaks(plane, points, level.width).peaks
    for peak in level.peaks {
      (x, y) = (peak.position[0], peak.position[1])
      expect alone.any(
        other => (other.position[0] - x).hypot(other.position[1] - y) < level.width / 32.0
      )
    }
  }
}

test "the suggested width is the middle of the longest run" {
  swept = sweep(line, at([0.0, 1.0, 100.0, 101.0]), widths_between(0.125, 128.0, 11))
  expect counts(swept) == [4, 4, 4, 2, 2, 2, 2, 2, 2, 1, 1]
  expect swept.longest_run == Run { first: 3, last: 8 }
  expect swept.suggested().width.is_near(4.0, 1e-9)
    and members(swept.suggested()) == [[0, 1], [2, 3]]
}

test "a run's length is its number of widths, and the narrowest wins a tie" {
  points = at([0.0, 10.0])
  expect sweep(line, points, [1.0, 1.1, 10.0, 1000.0]).suggested().width == 1.0
  expect sweep(line, points, [1.0, 1.1, 10.0, 11.0, 12.0]).suggested().width == 11.0
  expect sweep(line, points, [3.0]).suggested().width == 3.0
}

test "a run of widths where nothing settles doesn't win" {
  swept = sweep(line, at([0.0, 2.0]), [0.1, 1.0, 1.01, 1.02], Options { max_steps: 5 })
  expect counts(swept) == [2, 0, 0, 0]
  expect swept.suggested().width == 0.1
}

test "widths_between keeps its ends exact and its ratio even" {
  expect widths_between(0.1, 1.6, 5).map(width => width.round_to(9)) == [0.1, 0.2, 0.4, 0.8, 1.6]
  expect widths_between(0.3, 0.7, 2) == [0.3, 0.7] and widths_between(0.3, 0.7, 1) == [0.3]
  expect widths_between(1e-300, 1e300, 3)[1].is_near(1.0, 1e-9)
  expect widths_between(2.0, 1.0, 3) fails :widths_not_rising(1)
  expect widths_between(0.0, 1.0, 3) fails :bad_width(_)
  expect widths_between(1.0, 2.0, 0) fails :no_widths
}

test "a sweep refuses bad widths and bad points" {
  expect sweep(line, [], []) fails :no_widths
  expect sweep(line, [], [1.0, 2.0, each(2.0, 1.5)]) fails :widths_not_rising(2)
  expect sweep(line, [], [1.0, F64.nan()]) fails :bad_width(_)
  expect sweep(plane, at([1.0]), [1.0]) fails :wrong_dimensions(0)
}

test "any floats give peaks within the axes, or a refusal" (
  rows: List<(F64, F64, u8)>,
  low: F64,
  length: F64,
  width: F64,
  detail: Detail,
) {
  high = low + length.abs()
  axes = [Axis.straight(), Axis.wrapping(low, high)]
  points = rows.map(((x, y, weight)) => Point { position: [x, y], weight })
  widths = [width.abs(), width.abs() * 3.0]
  swept = sweep(axes, points, widths, Options { detail, max_steps: 100 }) catch _ { return }
  for peak in swept.levels.flat_map(level => level.peaks) {
    expect peak.position[0].is_finite() and low <= peak.position[1] < high
    expect peak.density.is_finite() and peak.density > 0.0 and not peak.members.is_empty()
  }
}
