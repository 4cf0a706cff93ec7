// The rules about bars that compare two calls, and why a sweep keeps its own rules with any bars.

part of meanshift

// Bars never change what's found. They only sort it into peaks and slight peaks.
pub proof fn bars_only_sift(axes: [Axis], points: [Point], width: F64, options: Options) {
  claim if find_peaks(axes, points, width, Options { ..options, bars: Bars {} }) returns plain {
    if find_peaks(axes, points, width, options) returns barred {
      barred.is_sifted_from(plain, options.bars)
    }
  }

  prove if find_peaks(axes, points, width, Options { ..options, bars: Bars {} }) returns plain {
    identical(
      plain,
      find_once(axes, points, width, options.detail, options.max_steps, options.greatest_distance),
    )
  } by {
    grouping.no_bars_change_nothing(
      find_peaks(axes, points, width, Options { ..options, bars: Bars {} }),
      find_once(axes, points, width, options.detail, options.max_steps, options.greatest_distance),
    )
  }
}

// The same holds at each width of a sweep, where ids name lives and so can differ.
pub proof fn bars_only_sift_a_sweep(
  axes: [Axis],
  points: [Point],
  widths: [F64],
  options: Options,
) {
  claim if sweep(axes, points, widths, Options { ..options, bars: Bars {} }) returns plain {
    if sweep(axes, points, widths, options) returns barred {
      found = find_through(
        axes, points, widths, options.detail, options.max_steps, options.greatest_distance,
      )
      are_sifted_from(barred.levels, found, options.bars) and are_renumbered(plain.levels, found)
    }
  }

  prove if sweep(axes, points, widths, Options { ..options, bars: Bars {} }) returns plain {
    are_renumbered(
      plain.levels,
      find_through(
        axes, points, widths, options.detail, options.max_steps, options.greatest_distance,
      ),
    )
  } by {
    no_bars_only_renumber(
      sweep(axes, points, widths, Options { ..options, bars: Bars {} }).levels,
      find_through(
        axes, points, widths, options.detail, options.max_steps, options.greatest_distance,
      ),
    )
  }
}

spec fn are_renumbered(levels: [Grouping], found: [Grouping]) -> Bool {
  levels.size == found.size
    and every index, level in levels { history.is_renumbering(level, found[index]) }
}

proof fn no_bars_only_renumber(levels: [Grouping], found: [Grouping]) {
  require are_findings(found), are_sifted_from(levels, found, Bars {})

  claim are_renumbered(levels, found)

  prove every index, level in levels { history.is_renumbering(level, found[index]) } by {
    grouping.no_bars_change_nothing(level, found[index])
  }
}

// New bars give what they'd have given from the start. That's itself an answer from the start, so
// this covers any number of tries.
pub proof fn new_bars_match(
  axes: [Axis],
  points: [Point],
  width: F64,
  options: Options,
  bars: Bars,
) {
  claim if find_peaks(axes, points, width, options) returns finished {
    if find_peaks(axes, points, width, Options { ..options, bars }) returns fresh {
      identical(finished.with_bars(bars), fresh)
    }
  }
}

pub proof fn new_bars_match_in_a_sweep(
  axes: [Axis],
  points: [Point],
  widths: [F64],
  options: Options,
  bars: Bars,
) {
  claim if sweep(axes, points, widths, options) returns finished {
    if sweep(axes, points, widths, Options { ..options, bars }) returns fresh {
      identical(finished.with_bars(bars), fresh)
    }
  }
}

// What `history.follow` needs of the last level and the next.
proof fn level_can_follow(levels: [Grouping], next: Grouping, found: [Grouping], bars: Bars) {
  require are_findings(found), levels.size < found.size
  require are_sifted_from(levels, found[..levels.size], bars),
    next.is_sifted_from(found[levels.size], bars)

  claim next.places_all_once()
  claim if levels.last() is some(last) {
    last.is_ranked() and every peak in last.peaks { next.keeps_together(peak.members) }
  }

  prove every point_count: Size {
    if found[levels.size].places_each_once(point_count) { next.places_each_once(point_count) }
  } by {
    grouping.sifting_keeps_places(next, found[levels.size], bars, point_count)
  }

  if levels.last() is some(last) {
    grouping.sifting_keeps_ranks(last, found[levels.size - 1], bars)
    prove every peak in last.peaks { next.keeps_together(peak.members) } by {
      grouping.sifting_keeps_together(next, found[levels.size], bars, peak.members)
    }
  }
}

proof fn sifted_levels_keep_rules(levels: [Grouping], found: List<Grouping>, bars: Bars) {
  require are_findings(found), are_sifted_from(levels, found, bars)

  claim never_split(levels) and can_be_restored(levels)

  prove every index, later in levels {
    every earlier in 0..index {
      every peak in levels[earlier].peaks { later.keeps_together(peak.members) }
    }
  } by {
    grouping.sifting_keeps_together(later, found[index], bars, peak.members)
  }
}
