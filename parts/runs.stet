// Finds the longest stretch of a sweep over which the number of peaks doesn't change. A
// stretch with no peaks only counts if the sweep has none at all.

import ./grouping { Grouping }

// The levels from index `first` to index `last`, including both.
pub data Run { first: Size, last: Size }

pub fn longest_run(levels: [Grouping]) -> Run {
  require not levels.is_empty()

  claim result.is_longest_in(levels)

  var best = Run { first: 0, last: 0 }, start: Size = 0
  for index in 1..levels.size {
    // `start` is where the latest run began.
    invariant is_steady(levels, start, index - 1)
    invariant start == 0 or levels[start - 1].peaks.size != levels[start].peaks.size

    // `best` is the answer for the levels so far.
    invariant is_steady(levels, best.first, best.last) and best.beats_all_before(levels, index)

    if levels[index].peaks.size != levels[start].peaks.size { start = index }
    latest = Run { first: start, last: index }
    if latest.beats(best, levels) { best = latest }
  }

  best
}

fn Run.beats(self, other: Run, levels: [Grouping]) -> Bool {
  require @first < levels.size, other.first < levels.size

  has_peaks = not levels[@first].peaks.is_empty()
  other_has_peaks = not levels[other.first].peaks.is_empty()
  if has_peaks != other_has_peaks { return has_peaks }
  @last - @first > other.last - other.first
}

// The peak count is the same throughout this run, and it's only 0 if every level's is. Leaving
// aside the runs that lose by having no peaks, none is longer, and none that's as long starts
// earlier.
pub spec fn Run.is_longest_in(self, levels: [Grouping]) -> Bool {
  is_steady(levels, @first, @last) and @beats_all_before(levels, levels.size)
}

spec fn Run.beats_all_before(self, levels: [Grouping], end: Int) -> Bool {
  has_peaks = levels[@first].peaks.size > 0
  (has_peaks or every index in 0..end { levels[index].peaks.size == 0 }) and every first in 0..end {
    every last in first..end {
      if is_steady(levels, first, last) and (levels[first].peaks.size > 0) == has_peaks {
        last - first < @last - @first or (last - first == @last - @first and @first <= first)
      }
    }
  }
}

spec fn is_steady(levels: [Grouping], first: Int, last: Int) -> Bool {
  0 <= first <= last < levels.size
    and every index in first..=last { levels[index].peaks.size == levels[first].peaks.size }
}
