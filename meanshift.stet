// Groups weighted points by mean shift: each point climbs to a peak of the points' density.

pub module

must only panic explicitly

import ./parts/checks {
  are_usable_and_rising, are_well_formed, check_points, check_width, check_widths, is_usable,
}
import ./parts/climbing { Effort }
import ./parts/findings { Plan, find_once, find_through }
import ./parts/grouping { are_findings, never_split }
import ./parts/history
import ./parts/problem
import ./parts/runs
import ./parts/space
import ./parts/strays

part parts/meanshift_proofs

pub type Axis = space.Axis
pub type Point = grouping.Point
pub type Peak = grouping.Peak
pub type SlightPeak = grouping.SlightPeak
pub type Grouping = grouping.Grouping
pub type Bars = grouping.Bars
pub type Life = history.Life
pub type Fate = history.Fate
pub type Run = runs.Run
pub type Problem = problem.Problem

pub type StepLimit = Int where it >= 1

// Unless it's exact, the points in each small cell pull and climb as one, from their center of
// weight. That's far faster on crowded data, but a point near a border may follow its cell to the
// other side. The side of a cell is in widths.
pub table Detail | cell_side: F64? {
  exact          | none
  fine           | 0.125
  rough          | 0.5
}

pub data Options {
  detail: Detail = :exact,
  // A point that's still moving after this many steps is listed as unsettled.
  max_steps: StepLimit = 10_000,
  bars: Bars = Bars {},
  // A point that ends further than this from its peak is listed as unsettled, though it still
  // pulls. It's in the axes' units, and not in widths.
  greatest_distance: F64? = none,
}

pub type Sweep {
  // There's one for each tested width, in the same order.
  pub readonly levels: List<Grouping>,
  // Every peak that cleared the bars at any width, by its id.
  pub readonly lives: List<Life>,
  // The most levels in a row that have the same number of peaks. The narrowest wins a tie, and
  // levels with no peaks only win if no level has one.
  pub readonly longest_run: Run,
}
  claim @longest_run.is_longest_in(@levels)
  claim never_split(@levels)
  claim history.are_true_lives(@lives, @levels)
  claim can_be_restored(@levels)

// Moves each point uphill until it settles, and groups the points by the peak that they reach.
//
// The width says how much to smooth. Two equal points share a peak if they're less than about two
// widths apart, and a point has no pull beyond four.
pub fn find_peaks(
  axes: [Axis],
  points: [Point],
  width: F64,
  options: Options = Options {},
) -> Grouping fails Problem {
  claim if succeeds {
    result.places_each_once(points.size) and result.conserves_weight(points)
  }

  claim if succeeds { identical(result.width, width) }

  claim if succeeds {
    found = find_once(axes, points, width, options.plan())
    found.is_unsifted()
      and found.places_each_once(points.size)
      and result.is_sifted_from(found, options.bars)
      and identical(result, grouping.sift(found, options.bars))
  }

  claim if succeeds {
    result.is_ranked() and every index, peak in result.peaks { peak.id == index }
  }

  claim if options.are_in_range() and is_usable(width) and are_well_formed(axes, points) {
    if space.are_in_scale(axes, points, width) { succeeds } else { fails :out_of_scale(_) }
  } else {
    fails
  }

  check_options(options)
  check_width(width)
  check_points(axes, points)
  found = find_once(axes, points, width, options.plan())
  spec unsifted = found
  sifted = grouping.sift(found, options.bars)
  proof grouping.sifting_keeps_places(sifted, unsifted, options.bars, points.size)
  proof grouping.sifting_keeps_weight(sifted, unsifted, options.bars, points)
  proof grouping.sifting_keeps_ranks(sifted, unsifted, options.bars)
  sifted
}

// Groups the points at each of the widths, which have to rise, and records how the peaks merge.
//
// The first level is what `find_peaks` gives. After that, each peak climbs on from where it was and
// brings its members, so groups never split. The members of a peak that became unsettled try again
// together, from where it last was. A slight peak climbs on like any other, but has no life.
//
// A point that's left out for being too far moves on with its peak, and may be a member later.
// Since groups never split, a far point stays if it shared an earlier peak with one that's near
// enough.
pub fn sweep(axes: [Axis], points: [Point], widths: [F64], options: Options = Options {}) -> Sweep
    fails Problem {
  claim if succeeds {
    every level in result.levels {
      level.places_each_once(points.size) and level.conserves_weight(points) and level.is_ranked()
    }
  }

  claim if succeeds {
    result.levels.size == widths.size
      and every index, level in result.levels { identical(level.width, widths[index]) }
  }

  claim if succeeds {
    found = find_through(axes, points, widths, options.plan())
    are_findings(found)
      and are_sifted_from(result.levels, found, options.bars)
      and identical(result, record(found, options.bars))
  }

  claim if options.are_in_range()
      and are_usable_and_rising(widths)
      and are_well_formed(axes, points) {
    if every width in widths { space.are_in_scale(axes, points, width) } {
      succeeds
    } else {
      fails :out_of_scale(_)
    }
  } else {
    fails
  }

  check_options(options)
  check_widths(widths)
  check_points(axes, points)
  found = find_through(axes, points, widths, options.plan())
  spec unsifted = found
  swept = record(found, options.bars)
  prove every index, level in swept.levels {
    level.places_each_once(points.size) and level.conserves_weight(points) and level.is_ranked()
  } by {
    grouping.sifting_keeps_places(level, unsifted[index], options.bars, points.size)
    grouping.sifting_keeps_weight(level, unsifted[index], options.bars, points)
    grouping.sifting_keeps_ranks(level, unsifted[index], options.bars)
  }

  swept
}

// Returns `count` widths from `first` to `last`, each the same multiple of the one before. That
// spacing gives small and large scales an equal say in a sweep.
pub fn widths_between(first: F64, last: F64, count: Size) -> List<F64> fails Problem {
  claim if succeeds { result.size == count and are_usable_and_rising(result) }

  check_width(first)
  check_width(last)
  widths = List.filled_by(count, index => {
    if index == 0 { return first }
    if index == count - 1 { return last }
    share = F64(index) / F64(count - 1)
    first.pow(1.0 - share) * last.pow(share)
  })

  check_widths(widths)
  widths
}

// Returns the level in the middle of the longest run. Its `width` is the suggested width.
pub fn Sweep.suggested(self) -> read Grouping {
  claim identical(result, @levels[(@longest_run.first + @longest_run.last) / 2])

  @levels[(@longest_run.first + @longest_run.last) / 2]
}

// Returns what these bars would have given in place of the old ones, without climbing again.
pub fn Sweep.with_bars(self, bars: Bars) -> Sweep fails Problem {
  claim succeeds == bars.are_in_range()
  claim if succeeds {
    every found: List<Grouping> {
      every old_bars: Bars {
        if are_findings(found) and are_sifted_from(@levels, found, old_bars) {
          identical(result, record(found, bars))
        }
      }
    }
  }

  grouping.check_bars(bars)
  record(@levels.map(level => grouping.restore(level)), bars)
}

// Applies the bars to what was found at each width, and follows the peaks that clear them.
fn record(take found: List<Grouping>, bars: Bars) -> Sweep fails Problem {
  proved require are_findings(found)

  claim succeeds and are_sifted_from(result.levels, old found, bars)

  spec all = found
  var levels = List<Grouping>(), lives = List<Life>()
  for index, unsifted in take found {
    // The levels so far are sifted.
    invariant are_sifted_from(levels, all[..index], bars)

    // The lives are true of those levels.
    invariant history.are_true_lives(lives, levels)

    var level = grouping.sift(unsifted, bars)
    proof level_can_follow(levels, level, all, bars)
    spec earlier_lives = lives
    previous = if levels.last() is some(last) { last.peaks[..] } else { [] }
    history.follow(previous, edit level, edit lives)
    proof history.lives_stay_true(levels, level, earlier_lives, lives)
    levels.push(level)
  }

  proof sifted_levels_keep_rules(levels, all, bars)
  longest_run = runs.longest_run(levels)
  Sweep { levels, lives, longest_run }
}

fn Options.plan(self) -> Plan {
  Plan {
    effort: Effort { cell_side: @detail.cell_side, max_steps: @max_steps },
    greatest_distance: @greatest_distance,
  }
}

fn check_options(options: Options) fails Problem {
  grouping.check_bars(options.bars)
  if options.greatest_distance is some(distance) and not space.is_positive(distance) {
    fail :bad_greatest_distance(distance)
  }
}

// The claims above use these terms, which are never compiled.

spec fn Options.are_in_range(self) -> Bool {
  @bars.are_in_range() and (if @greatest_distance is some(distance) { is_usable(distance) })
}

spec fn are_sifted_from(levels: [Grouping], found: [Grouping], bars: Bars) -> Bool {
  levels.size == found.size
    and every index, level in levels { level.is_sifted_from(found[index], bars) }
}

spec fn can_be_restored(levels: [Grouping]) -> Bool {
  any found: List<Grouping> {
    any bars: Bars { are_findings(found) and are_sifted_from(levels, found, bars) }
  }
}
