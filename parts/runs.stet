// Finds the longest stretch of a sweep over which the number of peaks doesn't change.

import ./grouping { Grouping }

// The levels from index `first` to index `last`, including both.
pub data Run { first: Size, last: Size }

pub fn longest_run(levels: [Grouping]) -> Run {
  require not levels.is_empty()

  claim result.is_longest_in(levels)

  var best = Run { first: 0, last: 0 }, start: Size = 0
  for index in 1..levels.size {
    // `start` is where the latest run began.
    invariant is_steady(levels, start, index - 1)
    invariant start == 0 or levels[start - 1].peaks.size != levels[start].peaks.size

    // `best` is the answer for the levels so far.
    invariant is_steady(levels, best.first, best.last) and best.beats_all_before(levels, index)

    if levels[index].peaks.size != levels[start].peaks.size { start = index }
    if index - start > best.last - best.first { best = Run { first: start, last: index } }
  }

  best
}

// The peak count is the same throughout this run, no such run is longer, and none that's as long
// starts earlier.
pub spec fn Run.is_longest_in(self, levels: [Grouping]) -> Bool {
  is_steady(levels, @first, @last) and @beats_all_before(levels, levels.size)
}

spec fn Run.beats_all_before(self, levels: [Grouping], end: Int) -> Bool {
  every first in 0..end {
    every last in first..end {
      if is_steady(levels, first, last) {
        last - first < @last - @first or (last - first == @last - @first and @first <= first)
      }
    }
  }
}

spec fn is_steady(levels: [Grouping], first: Int, last: Int) -> Bool {
  0 <= first <= last < levels.size
    and every index in first..=last { levels[index].peaks.size == levels[first].peaks.size }
}
