// Groups the caller's points by where they climb, at one width or through a sweep.

import ./checks { are_usable_and_rising }
import ./grid { Pools }
import ./grouping { Grouping, Point, Summit, are_findings, never_split }
import ./parties { Parties }
import ./problem { Problem }
import ./space { Axis, Space }
import ./summits
import ./terrain { Terrain }

// The options that the climbing depends on. With no `cell_side`, only equal points are pooled.
pub data Effort { cell_side: F64?, max_steps: Int }

// Where the points climbed at one width, however far that is.
pub data Climbed {
  level: Grouping,
  // A number for each peak, by its id. Of equally heavy peaks, the one with the lower comes first.
  // It's kept so that the peaks can be ranked again when they've lost their far members.
  tie_order: List<Size>,
}

// Returns where the points climb at one width.
pub fn climb_once(axes: [Axis], points: [Point], width: F64, effort: Effort) -> Climbed
    fails Problem {
  proved require grouping.have_axes(points, axes.size), grouping.have_usable_weights(points)

  regroup(axes, points, Parties.alone(points.size), points, width, effort)
}

// Returns where the points climb at each width.
pub fn climb_through(axes: [Axis], points: [Point], widths: [F64], effort: Effort) -> List<Climbed>
    fails Problem {
  proved require are_usable_and_rising(widths)
  proved require grouping.have_axes(points, axes.size), grouping.have_usable_weights(points)

  claim if succeeds {
    levels = levels_of(result)
    are_findings(levels) and levels.size == widths.size and every index, level in levels {
      identical(level.width, widths[index])
        and level.places_each_once(points.size)
        and level.conserves_weight(points)
    }
  }

  claim if succeeds {
    every climbed in result { climbed.fits(axes, points) }
  }

  claim if every width in widths { space.are_in_scale(axes, points, width) } {
    succeeds
  } else {
    fails :out_of_scale(_)
  }

  var climbs = List<Climbed>(), climbers = Parties.alone(points.size), starts = copy points
  spec var levels = List<Grouping>()
  for index, width in widths {
    invariant identical(levels, levels_of(climbs))
    invariant levels.size == index
      and every done, level in levels { identical(level.width, widths[done]) }
    invariant every level in levels {
      level.places_each_once(points.size) and level.conserves_weight(points) and level.is_ranked()
    }

    invariant every level in levels { level.is_unsifted() }
    invariant every climbed in climbs { climbed.fits(axes, points) }
    invariant every done in 0..index { space.are_in_scale(axes, points, widths[done]) }
    invariant starts.size == climbers.count and grouping.have_axes(starts, axes.size)
    invariant climbers.party_of.size == points.size and never_split(levels)
    invariant every earlier in levels {
      every peak in earlier.peaks { climbers.unite(peak.members) }
    }

    climbed = regroup(axes, points, climbers, starts, width, effort)
    prove every earlier in levels {
      every peak in earlier.peaks { climbed.level.keeps_together(peak.members) }
    } by {
      parties.party_stays_together(climbers, peak.members, climbed.level)
    }

    starts = starts_after(climbed.level, climbers, starts)
    climbers = climbers.after(climbed.level)
    spec levels += [climbed.level]
    climbs.push(climbed)
  }

  climbs
}

// Returns where each party of `climbers.after(level)` starts, and what it weighs. A peak climbs on
// from where it is, and an unsettled party tries again from its last start.
fn starts_after(level: Grouping, climbers: Parties, starts: [Point]) -> List<Point> {
  proved require level.places_each_once(climbers.party_of.size), starts.size == climbers.count

  claim result.size == level.peaks.size + climbers.unsettled_in(level).size
  claim every start in result {
    (any peak in level.peaks { start.position.size == peak.position.size })
      or any earlier in starts { start.position.size == earlier.position.size }
  }

  level.peaks.map(peak => Point { position: peak.position, weight: peak.weight })
    + climbers.unsettled_in(level).map(party => starts[party])
}

// Climbs from each party's start, and puts each point where its party ended.
fn regroup(
  axes: [Axis],
  points: [Point],
  climbers: Parties,
  starts: [Point],
  width: F64,
  effort: Effort,
) -> Climbed fails Problem {
  proved require grouping.have_axes(points, axes.size), grouping.have_axes(starts, axes.size)
  proved require grouping.have_usable_weights(points)
  proved require climbers.party_of.size == points.size, starts.size == climbers.count

  claim if succeeds {
    level = result.level
    level.places_each_once(points.size)
      and level.conserves_weight(points)
      and level.is_ranked()
      and level.is_unsifted()
      and level.keeps_parties(climbers.party_of)
      and identical(level.width, width)
  }

  claim if succeeds {
    result.tie_order.size == result.level.peaks.size and every index, peak in result.level.peaks {
      peak.id == index and peak.position.size == axes.size
    }
  }

  claim if space.are_in_scale(axes, points, width) { succeeds } else { fails :out_of_scale(_) }

  scaled = Space.new(axes, points, width)
  terrain = Terrain.new(pool(scaled, points, effort).sites, scaled.dimensions, scaled.circles())
  pools = pool(scaled, starts, effort)
  ascent = summits.ascend(terrain, pools.sites, effort.max_steps)
  reached = climbers.party_of.map(party => ascent.reached[pools.pool_of[party]])
  found = ascent.tops.map(top => {
    Summit { position: scaled.position_of(top.place), density: top.density }
  })

  level = grouping.tally(points, width, found, reached)

  // A tally leaves equally heavy peaks in the order of their summits.
  tie_order = level.peaks.filter_map(peak => reached[peak.members[0]])
  Climbed { level, tie_order }
}

// Measures the points in widths, and pools those that share a cell.
fn pool(scaled: Space, points: [Point], effort: Effort) -> Pools {
  proved require grouping.have_axes(points, scaled.axis_count())

  claim grid.have_dimensions(result.sites, scaled.dimensions)
  claim result.pool_of.size == points.size
    and every index in result.pool_of { index < result.sites.size }

  sites = points.map(point => scaled.site_at(point.position, point.weight))
  grid.pool(sites, scaled.dimensions, effort.cell_side)
}

// The claims use these terms, which are never compiled.

pub spec fn levels_of(climbs: [Climbed]) -> [Grouping] { climbs.map(climbed => climbed.level) }

pub spec fn Climbed.fits(self, axes: [Axis], points: [Point]) -> Bool {
  @level.places_each_once(points.size) and every peak in @level.peaks {
    peak.id < @tie_order.size and peak.position.size == axes.size
  }
}
