// The rules about bars that compare two calls, and why a sweep keeps its own rules with any bars.

part of meanshift

// Bars never change what's found. They only sort it into peaks and slight peaks.
pub proof fn bars_only_sift(axes: [Axis], points: [Point], width: F64, options: Options) {
  claim if find_peaks(axes, points, width, Options { ..options, bars: Bars {} }) returns plain {
    if find_peaks(axes, points, width, options) returns barred {
      barred.is_sifted_from(plain, options.bars)
    }
  }

  prove if find_peaks(axes, points, width, Options { ..options, bars: Bars {} }) returns plain {
    identical(plain, find_once(axes, points, width, options.plan()))
  } by {
    grouping.no_bars_change_nothing(
      find_peaks(axes, points, width, Options { ..options, bars: Bars {} }),
      find_once(axes, points, width, options.plan()),
    )
  }
}

// The same holds at each width of a sweep, where ids name lives and so can differ.
pub proof fn bars_only_sift_a_sweep(
  axes: [Axis],
  points: [Point],
  widths: [F64],
  options: Options,
) {
  claim if sweep(axes, points, widths, Options { ..options, bars: Bars {} }) returns plain {
    if sweep(axes, points, widths, options) returns barred {
      found = find_through(axes, points, widths, options.plan())
      are_sifted_from(barred.levels, found, options.bars) and are_renumbered(plain.levels, found)
    }
  }

  prove if sweep(axes, points, widths, Options { ..options, bars: Bars {} }) returns plain {
    are_renumbered(plain.levels, find_through(axes, points, widths, options.plan()))
  } by {
    no_bars_only_renumber(
      sweep(axes, points, widths, Options { ..options, bars: Bars {} }).levels,
      find_through(axes, points, widths, options.plan()),
    )
  }
}

spec fn are_renumbered(levels: [Grouping], found: [Grouping]) -> Bool {
  levels.size == found.size
    and every index, level in levels { history.is_renumbering(level, found[index]) }
}

proof fn no_bars_only_renumber(levels: [Grouping], found: [Grouping]) {
  require are_findings(found), are_sifted_from(levels, found, Bars {})

  claim are_renumbered(levels, found)

  prove every index, level in levels { history.is_renumbering(level, found[index]) } by {
    grouping.no_bars_change_nothing(level, found[index])
  }
}

// New bars give what they'd have given from the start. That's itself an answer from the start, so
// this covers any number of tries.
pub proof fn new_bars_match(
  axes: [Axis],
  points: [Point],
  width: F64,
  options: Options,
  bars: Bars,
) {
  claim if find_peaks(axes, points, width, options) returns finished {
    if find_peaks(axes, points, width, Options { ..options, bars }) returns fresh {
      identical(finished.with_bars(bars), fresh)
    }
  }
}

pub proof fn new_bars_match_in_a_sweep(
  axes: [Axis],
  points: [Point],
  widths: [F64],
  options: Options,
  bars: Bars,
) {
  claim if sweep(axes, points, widths, options) returns finished {
    if sweep(axes, points, widths, Options { ..options, bars }) returns fresh {
      identical(finished.with_bars(bars), fresh)
    }
  }
}

// What `history.follow` needs of the last level and the next.
proof fn level_can_follow(levels: [Grouping], next: Grouping, found: [Grouping], bars: Bars) {
  require are_findings(found), levels.size < found.size
  require are_sifted_from(levels, found[..levels.size], bars),
    next.is_sifted_from(found[levels.size], bars)

  claim next.places_all_once()
  claim if levels.last() is some(last) {
    last.is_ranked() and every peak in last.peaks { next.keeps_together(peak.members) }
  }

  prove every point_count: Size {
    if found[levels.size].places_each_once(point_count) { next.places_each_once(point_count) }
  } by {
    grouping.sifting_keeps_places(next, found[levels.size], bars, point_count)
  }

  if levels.last() is some(last) {
    grouping.sifting_keeps_ranks(last, found[levels.size - 1], bars)
    prove every peak in last.peaks { next.keeps_together(peak.members) } by {
      grouping.sifting_keeps_together(next, found[levels.size], bars, peak.members)
    }
  }
}

proof fn sifted_levels_keep_rules(levels: [Grouping], found: List<Grouping>, bars: Bars) {
  require are_findings(found), are_sifted_from(levels, found, bars)

  claim never_split(levels) and can_be_restored(levels)

  prove every index, later in levels {
    every earlier in 0..index {
      every peak in levels[earlier].peaks { later.keeps_together(peak.members) }
    }
  } by {
    grouping.sifting_keeps_together(later, found[index], bars, peak.members)
  }
}

// A greatest distance only takes the far points out of the peaks that are found without it, and
// never moves a peak or changes its density. `bars_only_sift` says what bars then do.
pub proof fn distance_only_leaves_out(
  axes: [Axis],
  points: [Point],
  width: F64,
  options: Options,
  limit: F64,
) {
  require identical(options.bars, Bars {}), options.greatest_distance is none

  spec limited = Options { ..options, greatest_distance: limit }

  claim if find_peaks(axes, points, width, options) returns whole {
    if find_peaks(axes, points, width, limited) returns left {
      strays.is_left_from(left, whole, [], axes, points, limit)
    }
  }

  prove if find_peaks(axes, points, width, options) returns whole {
    identical(whole, find_once(axes, points, width, options.plan()))
  } by {
    grouping.no_bars_change_nothing(
      find_peaks(axes, points, width, options),
      find_once(axes, points, width, options.plan()),
    )
  }

  prove if find_peaks(axes, points, width, limited) returns left {
    identical(left, find_once(axes, points, width, limited.plan()))
  } by {
    grouping.no_bars_change_nothing(
      find_peaks(axes, points, width, limited),
      find_once(axes, points, width, limited.plan()),
    )
  }
}

// The same holds at each width of a sweep, where a far point may stay with an earlier companion.
pub proof fn distance_only_leaves_out_of_a_sweep(
  axes: [Axis],
  points: [Point],
  widths: [F64],
  options: Options,
  limit: F64,
) {
  require identical(options.bars, Bars {}), options.greatest_distance is none

  spec limited = Options { ..options, greatest_distance: limit }

  claim if sweep(axes, points, widths, options) returns whole {
    if sweep(axes, points, widths, limited) returns left {
      strays.are_left_from(left.levels, whole.levels, axes, points, limit)
    }
  }

  prove if sweep(axes, points, widths, options) returns whole {
    if sweep(axes, points, widths, limited) returns left {
      strays.are_left_from(left.levels, whole.levels, axes, points, limit)
    }
  } by {
    if sweep(axes, points, widths, limited) returns left {
      ids_dont_matter(
        left.levels,
        sweep(axes, points, widths, options).levels,
        find_through(axes, points, widths, limited.plan()),
        find_through(axes, points, widths, options.plan()),
        axes,
        points,
        limit,
      )
    }
  }
}

proof fn ids_dont_matter(
  left: [Grouping],
  whole: [Grouping],
  found_left: [Grouping],
  found_whole: [Grouping],
  axes: [Axis],
  points: [Point],
  limit: F64,
) {
  require are_findings(found_left), are_sifted_from(left, found_left, Bars {})
  require are_findings(found_whole), are_sifted_from(whole, found_whole, Bars {})
  require strays.are_left_from(found_left, found_whole, axes, points, limit)

  claim strays.are_left_from(left, whole, axes, points, limit)

  no_bars_only_renumber(left, found_left)
  no_bars_only_renumber(whole, found_whole)
}

// At a single width, no peak has a member that's too far from it, whatever the bars are.
pub proof fn no_member_is_far(axes: [Axis], points: [Point], width: F64, options: Options) {
  claim if find_peaks(axes, points, width, options) returns found {
    if options.greatest_distance is some(limit) {
      every peak in found.peaks {
        every member in peak.members { strays.is_near(member, peak, axes, points, limit) }
      }
    }
  }

  if find_peaks(axes, points, width, options) returns barred
      and options.greatest_distance is some(limit) {
    found = find_once(axes, points, width, options.plan())
    climbed = climbing.climb_once(axes, points, width, options.plan().effort).level
    strays.members_are_near(found, climbed, axes, points, limit)
    prove every peak in barred.peaks {
      any source in found.peaks { identical(peak, Peak { ..source, id: peak.id }) }
    }
  }
}
