// Tells a top from the other places where a climb can come to rest.
//
// A climb also rests on a nearly level shoulder, and in a valley or on a saddle, where symmetric
// data such as whole numbers often puts a point. A nudge tells those from a top, since from them it
// leads somewhere higher.

import math
import ./level_ground { least_gain }
import ./terrain { Climb, Terrain, Top }
import ./vectors { along, distance, moved }

// A resting place is tested by climbing again from this far away.
const nudge_length = 1.0 / 32.0

// Where a nudge's climb ended, compared with the place that was nudged.
type Outcome = came_back | lower | level | higher(Climb)

// Returns the top that a resting place belongs to, or none if the steps run out on the way there.
pub fn top_from(terrain: Terrain, rest: [F64], max_steps: Int) -> Top? {
  require rest.size == terrain.dimensions

  claim if result is some(top) { top.place.size == terrain.dimensions }

  // A pool of rests lies just inside their circle, where it's denser than any nudge could reach.
  var top = terrain.top_at(terrain.onto_circles(rest))
  for _ in 0..max_steps {
    way_up = match nudge_all_around(terrain, top, max_steps) {
      :came_back => return top
      :lower | :level => creep(terrain, top, max_steps) else return Top { ..top, is_loose: true }
      :higher(climb) => climb
    }

    if not way_up.is_settled { return none }
    top = terrain.top_at(way_up.place)
  }

  none
}

// Stops at the first nudge that leads higher. The outcome is `came_back` only if they all did.
//
// A narrow bump has to be passed over whichever way it faces, so a nudge goes both ways wherever
// there may be one. That's along the way that the climb came in, which is the flattest, and all
// around a top that has proved loose.
fn nudge_all_around(terrain: Terrain, top: Top, max_steps: Int) -> Outcome {
  require top.place.size == terrain.dimensions

  claim result.has_dimensions(terrain.dimensions)

  if terrain.is_sharp(top.place) { return :came_back }
  onward = terrain.shift_at(top.place)
  var outcome = nudge_along(terrain, top, onward, may_be_bump: true, max_steps)

  // Any one direction could run along the floor of a valley, so every axis is tried.
  for axis in 0..terrain.dimensions {
    if outcome is :higher(_) { return outcome }
    is_loose = outcome is not :came_back
    next = nudge_along(terrain, top, along(axis, terrain.dimensions), is_loose, max_steps)
    if next is not :came_back { outcome = next }
  }

  outcome
}

// Nudges forward, and then backward too if that could show more.
fn nudge_along(
  terrain: Terrain,
  top: Top,
  direction: [F64],
  may_be_bump: Bool,
  max_steps: Int,
) -> Outcome {
  require top.place.size == terrain.dimensions, direction.size == terrain.dimensions

  claim result.has_dimensions(terrain.dimensions)

  length = math.dot(direction, direction).sqrt()
  if length == 0.0 { return :came_back }
  forward = nudge(terrain, top, direction, nudge_length / length, max_steps)
  is_enough = match forward {
    :came_back => not may_be_bump
    :lower => false
    :level | :higher(_) => true
  }

  if is_enough { return forward }
  backward = nudge(terrain, top, direction, -nudge_length / length, max_steps)
  if backward is :came_back { forward } else { backward }
}

// Climbs from `direction` times `factor` away from the top, and stops as soon as that comes back.
fn nudge(terrain: Terrain, top: Top, direction: [F64], factor: F64, max_steps: Int) -> Outcome {
  require top.place.size == terrain.dimensions, direction.size == terrain.dimensions

  claim result.has_dimensions(terrain.dimensions)

  var climb = Climb { place: moved(top.place, direction, factor), is_settled: false }
  for _ in 0..max_steps {
    climb = terrain.climb(climb.place, 1)
    if distance(climb.place, top.place) < return_distance(terrain.dimensions) { return :came_back }
    if climb.is_settled { break }
  }

  density = terrain.density(climb.place)
  if density > top.density * (1.0 + least_gain) { return :higher(climb) }
  if density > top.density * (1.0 - least_gain) { :level } else { :lower }
}

// A nudge that gets within this distance of the resting place has come back to it.
//
// A ridge or a way out of a saddle may run diagonally to every axis. Then only 1/√dimensions of a
// nudge is left once the rest has come back, so this has to be well under that.
fn return_distance(dimensions: Size) -> F64 {
  nudge_length / max(4.0, 2.0 * F64(dimensions).sqrt())
}

// Climbs on from a loose top with finer steps. Returns none unless that settles somewhere else.
//
// Every nudge can miss a slope that's too gentle to keep a climb going. A step is about as long as
// the slope, so this goes on for as long as a nudge straight uphill would be a gain.
fn creep(terrain: Terrain, top: Top, max_steps: Int) -> Climb? {
  require top.place.size == terrain.dimensions

  claim if result is some(climb) { climb.place.size == terrain.dimensions }

  climb = terrain.climb(top.place, max_steps, least_gain / nudge_length)
  if climb.is_settled and distance(climb.place, top.place) >= nudge_length { climb } else { none }
}

spec fn Outcome.has_dimensions(self, dimensions: Int) -> Bool {
  if self is :higher(climb) { climb.place.size == dimensions }
}
