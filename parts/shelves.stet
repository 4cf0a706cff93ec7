// Tells a level top from a shelf, which is level ground that leads on to somewhere higher.
//
// Every climb rests at once on level ground, and no nudge reaches its edge. So the floor beside a
// hill looks just like a plateau until it's walked from end to end.

import ./stones { Stones, stride }
import ./terrain { Terrain, Top, distance, have_dimensions }

// Ground is level with a peak if their densities differ by no more than this share. That allows for
// the ripple of equal sites that are up to a width apart.
const level_share = 2e-5

// Any top is level with what's right beside it, so level ground has to go on for this far.
const least_extent = 3.0 / 16.0

// Whether each peak is only a shelf, and places all over the level ground of those that aren't.
pub data Survey { is_shelf: List<Bool>, plateaus: List<Top> }

pub fn survey(terrain: Terrain, peaks: [Top], max_steps: Int) -> Survey {
  proved require have_dimensions(peaks, terrain.dimensions)

  claim result.is_shelf.size == peaks.size and have_dimensions(result.plateaus, terrain.dimensions)

  nothing_level = Survey { is_shelf: peaks.map(peak => peak.is_rising), plateaus: [] }
  if not peaks.any(peak => peak.is_loose) { return nothing_level }
  var stones = Stones.new(terrain), is_shelf = List<Bool>()
  var crossed_by = List<Size?>.filled(stones.footings.size, none)
  for peak in peaks {
    is_shelf.push(
      if shows_level_ground(edit stones, terrain, peak, max_steps) {
        leads_higher(edit stones, terrain, peak, is_shelf, edit crossed_by, max_steps)
      } else {
        peak.is_rising
      }
    )
  }

  var plateaus = List<Top>()
  for stone, footing in stones.footings {
    if crossed_by[stone] is some(walker) and not is_shelf[walker] { plateaus.push(footing) }
  }

  Survey { is_shelf, plateaus }
}

// Whether a climb from some stone near the peak ends a little way off, and level with it. Unlike a
// nudge along an axis, that finds level ground whichever way it runs.
fn shows_level_ground(edit stones: Stones, terrain: Terrain, peak: Top, max_steps: Int) -> Bool {
  require peak.place.size == terrain.dimensions, stones.dimensions == terrain.dimensions

  if not peak.is_loose { return false }
  near = stones.around(terrain, [peak], stones.search_radius(peak.place), max_steps)[0]
  near.any(stone => {
    footing = stones.footings[stone]
    least_extent <= distance(footing.place, peak.place) < stride
      and are_on_one_level(terrain, peak, footing)
  })
}

// Whether two tops that are within a stride of each other are level, with no dip between them.
pub fn are_on_one_level(terrain: Terrain, a: Top, b: Top) -> Bool {
  require a.place.size == terrain.dimensions, b.place.size == terrain.dimensions

  tolerance = a.density * level_share
  if (b.density - a.density).abs() > tolerance { return false }

  // One step puts the middle back on a ridge that curves, as any along a wrapping axis does.
  middle = List.filled_by(a.place.size, axis => (a.place[axis] + b.place[axis]) / 2.0)
  (terrain.end_of_climb(middle, 1).density - a.density).abs() <= tolerance
}

// Walks the ground that's level with a peak, given the answers for the peaks before it. Each stone
// notes the peak whose walk crossed it, so that many peaks on one floor cost no more than one.
fn leads_higher(
  edit stones: Stones,
  terrain: Terrain,
  peak: Top,
  earlier: [Bool],
  edit crossed_by: [Size?],
  max_steps: Int,
) -> Bool {
  proved require stones.footings.size == crossed_by.size
  proved require peak.place.size == stones.dimensions == terrain.dimensions
  proved require every walker in crossed_by {
    if walker is some(index) { index <= earlier.size }
  }

  claim every walker in crossed_by {
    if walker is some(index) { index <= earlier.size }
  }

  radius = stones.search_radius(peak.place)
  var frontier: List<Top> = [peak]
  while frontier.pop() is some(top) {
    invariant have_dimensions(frontier, terrain.dimensions)
    decreases frontier.size + crossed_by.count(walker => walker is none)

    spec left = frontier.size + crossed_by.count(walker => walker is none)
    near = stones.around(terrain, [top], radius, max_steps)[0]
    for stone in near {
      invariant have_dimensions(frontier, terrain.dimensions)
      invariant frontier.size + crossed_by.count(walker => walker is none) == left

      footing = stones.footings[stone]
      if footing.density > peak.density * (1.0 + level_share) { return true }
      if footing.density < peak.density * (1.0 - level_share) { continue }
      if crossed_by[stone] is some(walker) {
        if walker < earlier.size and earlier[walker] { return true }
      } else {
        crossed_by[stone] = earlier.size
        frontier.push(footing)
      }
    }
  }

  false
}
