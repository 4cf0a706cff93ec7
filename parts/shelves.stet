// Tells a level top from a shelf, which is level ground that leads on to somewhere higher.
//
// Every climb rests at once on level ground, and no nudge reaches its edge. So the floor beside a
// hill looks just like a plateau until it's walked from end to end.

import parallel
import ./grid { Grid, Site }
import ./terrain { Terrain, Top, distance, have_dimensions, reach }

// A walk goes on to the stones that are less than this much further along. It's just over a width,
// since sites that are a width apart are level, and those that are further apart aren't.
pub const stride = 1.0 + 1.0 / 32.0

// Ground is level with a peak if their densities differ by no more than this share. That allows for
// the ripple of equal sites that are up to a width apart.
const level_share = 2e-5

// Any top is level with what's right beside it, so level ground has to go on for this far.
const least_extent = 3.0 / 16.0

// A walk's stepping stones are the sites, pooled in small cells. They don't depend on where the
// climbs began, which matters in a sweep, where a whole floor may have just one start.
type Stones { sites: List<Site>, nearby: Grid }
  claim @sites.size == @nearby.weights.size and grid.have_dimensions(@sites, @nearby.columns.size)

// A stone's footing is where a climb from it ends.
data Ground { stones: Grid, footings: List<Top> }

// Whether each peak is only a shelf, and places all over the level ground of those that aren't.
pub data Survey { is_shelf: List<Bool>, plateaus: List<Top> }

pub fn survey(terrain: Terrain, peaks: [Top], max_steps: Int) -> Survey {
  proved require have_dimensions(peaks, terrain.dimensions)

  claim result.is_shelf.size == peaks.size and have_dimensions(result.plateaus, terrain.dimensions)

  nothing_level = Survey { is_shelf: peaks.map(peak => peak.is_rising), plateaus: [] }
  if not peaks.any(peak => peak.is_loose) { return nothing_level }
  stones = Stones.new(terrain)
  is_level = peaks.map(peak => stones.show_level_ground(terrain, peak, max_steps))
  if not is_level.has(true) { return nothing_level }
  ground = Ground {
    stones: stones.nearby,
    footings: parallel.map(stones.sites, stone => terrain.end_of_climb(stone.place, max_steps)),
  }

  var is_shelf = List<Bool>(), crossed_by = List<Size?>.filled(stones.sites.size, none)
  for index, peak in peaks {
    leads_higher = if is_level[index] {
      ground.leads_higher(peak, stones.search_radius(peak), is_shelf, edit crossed_by)
    } else {
      peak.is_rising
    }

    is_shelf.push(leads_higher)
  }

  var plateaus = List<Top>()
  for stone, footing in ground.footings {
    if crossed_by[stone] is some(walker) and not is_shelf[walker] { plateaus.push(footing) }
  }

  Survey { is_shelf, plateaus }
}

fn Stones.new(terrain: Terrain) -> Stones {
  claim result.nearby.columns.size == terrain.dimensions

  // However many axes there are, a cell is at most half a stride from corner to corner.
  side = min(0.25, 0.5 / F64(terrain.dimensions).sqrt())
  sites = grid.pool(terrain.sites, terrain.dimensions, side).sites
  Stones { nearby: Grid.new(sites, terrain.dimensions), sites }
}

// How far a walk from this peak has to look for its next stones. A ridge can run between rows of
// sites, and then they're some way to the side as well as further along.
fn Stones.search_radius(self, peak: Top) -> F64 {
  require peak.place.size == @nearby.columns.size

  near = @nearby.neighbors(peak.place, reach)
  stride.hypot(near.map(stone => distance(@sites[stone].place, peak.place)).min() else 0.0)
}

// Whether a climb from some stone near the peak ends a little way off, and level with it. Unlike a
// nudge along an axis, that finds level ground whichever way it runs.
fn Stones.show_level_ground(self, terrain: Terrain, peak: Top, max_steps: Int) -> Bool {
  require peak.place.size == terrain.dimensions, @nearby.columns.size == terrain.dimensions

  if not peak.is_loose { return false }
  near = @nearby.neighbors(peak.place, @search_radius(peak)).map(stone => @sites[stone])
  parallel.map(near, stone => terrain.end_of_climb(stone.place, max_steps)).any(footing => {
    least_extent <= distance(footing.place, peak.place) < stride
      and are_on_one_level(terrain, peak, footing)
  })
}

// Whether two tops that are within a stride of each other are level, with no dip between them.
pub fn are_on_one_level(terrain: Terrain, a: Top, b: Top) -> Bool {
  require a.place.size == terrain.dimensions, b.place.size == terrain.dimensions

  tolerance = a.density * level_share
  if (b.density - a.density).abs() > tolerance { return false }

  // One step puts the middle back on a ridge that curves, as any along a wrapping axis does.
  middle = List.filled_by(a.place.size, axis => (a.place[axis] + b.place[axis]) / 2.0)
  (terrain.end_of_climb(middle, 1).density - a.density).abs() <= tolerance
}

// Walks the ground that's level with a peak, given the answers for the peaks before it. Each stone
// notes the peak whose walk crossed it, so that many peaks on one floor cost no more than one.
fn Ground.leads_higher(
  self,
  peak: Top,
  radius: F64,
  earlier: [Bool],
  edit crossed_by: [Size?],
) -> Bool {
  proved require @footings.size == crossed_by.size == @stones.weights.size
  proved require peak.place.size == @stones.columns.size,
    have_dimensions(@footings, @stones.columns.size)
  proved require every walker in crossed_by {
    if walker is some(index) { index <= earlier.size }
  }

  claim terminates
  claim every walker in crossed_by {
    if walker is some(index) { index <= earlier.size }
  }

  var frontier: List<List<F64>> = [peak.place]
  while frontier.pop() is some(place) {
    invariant frontier.all(next => next.size == @stones.columns.size)
    decreases frontier.size + crossed_by.count(walker => walker is none)

    spec left = frontier.size + crossed_by.count(walker => walker is none)
    for stone in @stones.neighbors(place, radius) {
      invariant frontier.all(next => next.size == @stones.columns.size)
      invariant frontier.size + crossed_by.count(walker => walker is none) == left

      footing = @footings[stone]
      if footing.density > peak.density * (1.0 + level_share) { return true }
      if footing.density < peak.density * (1.0 - level_share) { continue }
      if crossed_by[stone] is some(walker) {
        if walker < earlier.size and earlier[walker] { return true }
      } else {
        crossed_by[stone] = earlier.size
        frontier.push(footing.place)
      }
    }
  }

  false
}
