// Looks for a way from one top to another that never dips below a floor.

import math
import ./terrain { Terrain, Top, settled_step }
import ./vectors { distance, moved, offset }

// No dip fits between two places that are this close.
const sounding_gap = 1.0 / 32.0

// This many halvings take a way of a few widths down to that gap, unless it keeps jumping aside.
const most_halvings = 10

// The density is smooth, so a stretch that's shorter than `smooth_length` can't hide a dip if its
// ends and its middle differ little, for its length and their height above the floor.
pub data Search { floor: F64, smooth_length: F64, max_steps: Int }

pub fn Search.finds_way(self, terrain: Terrain, from: Top, to: Top) -> Bool {
  require from.place.size == terrain.dimensions, to.place.size == terrain.dimensions

  var stretches: List<(Top, Top)> = [(from, to)]
  for _ in 0..most_halvings {
    var halves = List<(Top, Top)>()
    for (a, b) in stretches {
      length = distance(a.place, b.place)
      if length < sounding_gap { continue }
      middle = @pass_between(terrain, a, b) else return false
      if @is_smooth(length, a.density, middle.density, b.density) { continue }
      halves.push((a, middle))
      halves.push((middle, b))
    }

    if halves.is_empty() { return true }
    stretches = halves
  }

  false
}

fn Search.is_smooth(self, length: F64, start: F64, middle: F64, end: F64) -> Bool {
  (lowest, highest) = (min(middle, min(start, end)), max(middle, max(start, end)))
  share = length / @smooth_length
  share < 1.0 and 2.0 * share * share * (highest - lowest) <= lowest - @floor
}

// Returns a place halfway between two tops that isn't below the floor. It may be off to one side,
// since a ridge can curve.
fn Search.pass_between(self, terrain: Terrain, a: Top, b: Top) -> Top? {
  require a.place.size == terrain.dimensions, b.place.size == terrain.dimensions

  claim if result is some(pass) { pass.place.size == terrain.dimensions }

  way = offset(a.place, b.place)
  var place = moved(a.place, way, 0.5)
  for _ in 0..@max_steps {
    pass = terrain.top_at(terrain.onto_circles(place))
    if pass.density >= @floor { return pass }
    shift = terrain.shift_at(pass.place)
    sideways = moved(shift, way, -math.dot(shift, way) / math.dot(way, way))

    // A step is about as long as the slope, so it's also the share that a whole width would gain.
    slope = math.dot(sideways, sideways).sqrt()
    if not (slope >= max(settled_step, 1.0 - pass.density / @floor)) { break }
    place = moved(pass.place, sideways, 1.0)
  }

  none
}
