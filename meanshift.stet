// Groups weighted points by mean shift: each point climbs to a peak of the points' density.

pub module

import ./parts/grid { Site }
import ./parts/grouping { Summit }
import ./parts/problem
import ./parts/space
import ./parts/summits
import ./parts/terrain { Terrain }

pub type Axis = space.Axis
pub type Point = grouping.Point
pub type Peak = grouping.Peak
pub type Grouping = grouping.Grouping
pub type Problem = problem.Problem

pub type StepLimit = Int where it >= 1

pub data Options {
  // A point that's still moving after this many steps is listed as unsettled.
  max_steps: StepLimit = 10_000,
}

// Moves each point uphill until it settles, and groups the points by the peak that they reach.
//
// The width says how much to smooth. Two equal points share a peak if they're less than about two
// widths apart, and a point has no pull beyond four.
pub fn find_peaks(
  axes: [Axis],
  points: [Point],
  width: F64,
  options: Options = Options {},
) -> Grouping fails Problem {
  claim if succeeds {
    result.places_each_once(points.size) and result.conserves_weight(points)
  }

  check_width(width)
  check_points(axes, points)
  scaled = space.Space.new(axes, points, width)
  sites = points.map(point => Site { place: scaled.place_of(point.position), weight: point.weight })
  pools = grid.pool(sites, none)
  ascent = summits.ascend(
    Terrain.new(pools.sites, scaled.dimensions, scaled.circles()),
    pools.sites,
    options.max_steps,
  )
  found =
    ascent.tops.map(top => Summit { position: scaled.position_of(top.place), density: top.density })
  grouping.tally(points, width, found, pools.pool_of.map(start => ascent.reached[start]))
}

fn check_width(width: F64) fails Problem {
  if not space.is_positive(width) { fail :bad_width(width) }
}

fn check_points(axes: [Axis], points: [Point]) fails Problem {
  if axes.find_where(axis => not axis.is_valid()) is some(index) { fail :bad_axis(index) }
  var total_weight = 0
  for index, point in points {
    if point.position.size != axes.size { fail :wrong_dimensions(index) }
    if not point.position.all(x => x.is_finite()) { fail :not_finite(index) }
    if point.weight < 0 { fail :negative_weight(index) }
    total_weight = total_weight.checked_add(point.weight) else fail :too_heavy
  }
}
