// The density of the sites, and the climb up it. All distances here are in widths.
//
// A site at distance d pulls with its weight times (1 - d²/16)^8. That's close to the bell curve
// exp(-d²/2), but it falls smoothly to nothing at 4 widths. A bell curve that was cut off there
// would leave a step in the density for a climb to catch on. The density that these pulls lead up
// is the same sum with a power of 9.

import math
import ./grid { Grid, Site }

const reach = 4.0

// A climb has settled when a step moves it less than this.
const settled_step = 1e-4

// A resting place is tested by climbing again from this far away.
const nudge_length = 1.0 / 32.0

// It passes if that climb stays within this distance.
const escape_distance = 0.25

// A span is read this many sites at a time, so that the scratch space stays in the cache.
const batch_size = 256

pub type Terrain { grid: Grid }

// Where a climb stopped. It isn't settled if it ran out of steps, or if nothing pulled on it.
pub data Climb { place: List<F64>, is_settled: Bool }

pub data Top { place: List<F64>, density: F64 }

pub fn Terrain.new(sites: [Site], dimensions: Size) -> Terrain {
  Terrain { grid: Grid.new(sites, dimensions) }
}

// Moves to the weighted average of the surroundings, again and again, until that changes little.
pub fn Terrain.climb(self, start: [F64], max_steps: Int) -> Climb {
  var place = copy start, scratch = List.filled(batch_size, 0.0)
  for _ in 0..max_steps {
    next = @mean_around(place, edit scratch) else break
    is_settled = distance(place, next) < settled_step
    place = next
    if is_settled { return Climb { place, is_settled } }
  }

  Climb { place, is_settled: false }
}

// Returns the top that a resting place belongs to, or none if the steps run out on the way there.
//
// The pulls also balance in a valley or on a saddle, and symmetric data, such as whole numbers,
// often puts a point exactly there. A nudge tells those from a top, since only at a top does it
// come back.
pub fn Terrain.top_from(self, rest: [F64], max_steps: Int) -> Top? {
  var top = Top { place: rest, density: @density(rest) }
  for _ in 0..max_steps {
    probe = @climb(nudged(top.place), max_steps)
    if distance(probe.place, top.place) < escape_distance { return top }
    if not probe.is_settled { return none }
    density = @density(probe.place)
    if density <= top.density { return top }
    top = Top { place: probe.place, density }
  }

  none
}

// The direction is along no axis or diagonal, since data is often symmetric about those.
fn nudged(place: [F64]) -> List<F64> {
  direction = List.filled_by(place.size, axis => F64(axis + 2).sqrt().sin())
  length = math.dot(direction, direction).sqrt()
  List.filled_by(place.size, axis => place[axis] + direction[axis] / length * nudge_length)
}

fn Terrain.density(self, place: [F64]) -> F64 {
  var density = 0.0, scratch = List.filled(batch_size, 0.0)
  @each_batch_near(place, edit scratch, (start, edit squared_distances) => {
    weights = @grid.weights[start..start + squared_distances.size]
    density += math.sum_of_pairs(weights, squared_distances, (weight, squared_distance) => {
      weight * falloff(squared_distance) * closeness(squared_distance)
    })
  })

  density
}

// Returns none if no weight is in reach.
simd fn Terrain.mean_around(self, place: [F64], edit scratch: [F64]) -> List<F64>? {
  // Summing offsets from the place keeps the precision of data that's far from the origin.
  var total_pull = 0.0, offsets = List.filled(place.size, 0.0)
  @each_batch_near(place, edit scratch, (start, edit pulls) => {
    end = start + pulls.size
    weights = @grid.weights[start..end]
    for i, edit pull in pulls { pull = weights[i] * falloff(pull) }
    total_pull += math.sum(pulls)
    for axis, x in place {
      values = @grid.columns[axis][start..end]
      offsets[axis] += math.sum_of_pairs(pulls, values, (pull, value) => pull * (value - x))
    }
  })

  if total_pull == 0.0 { return none }
  List.filled_by(place.size, axis => place[axis] + offsets[axis] / total_pull)
}

// Calls `visit` with the index of each batch's first site, and its sites' squared distances.
inline fn Terrain.each_batch_near(
  self,
  place: [F64],
  edit scratch: [F64],
  visit: fn(Size, edit [F64]),
) {
  for span in @grid.spans_near(place, reach) {
    for start in span.start..span.end by batch_size {
      end = min(start + batch_size, span.end)
      edit squared_distances = scratch[..end - start]
      squared_distances.fill(0.0)
      for axis, x in place {
        values = @grid.columns[axis][start..end]
        for i, edit sum in squared_distances { sum += (values[i] - x) * (values[i] - x) }
      }

      visit(start, edit squared_distances)
    }
  }
}

// This is 1 at a site, and 0 at the end of its reach and beyond.
fn closeness(squared_distance: F64) -> F64 { max(1.0 - squared_distance / (reach * reach), 0.0) }

fn falloff(squared_distance: F64) -> F64 {
  squared = closeness(squared_distance) * closeness(squared_distance)
  fourth = squared * squared
  fourth * fourth
}

fn distance(a: [F64], b: [F64]) -> F64 {
  math.sum_of_pairs(a, b, (x, y) => (x - y) * (x - y)).sqrt()
}
