// The density of the sites, and the climb up it. All distances here are in widths.
//
// A site at distance d pulls with its weight times (1 - d²/16)^8. That's close to the bell curve
// exp(-d²/2), but it falls smoothly to nothing at 4 widths. A bell curve that was cut off there
// would leave a step in the density for a climb to catch on. The density that these pulls lead up
// is the same sum with a power of 9.

import math
import ./grid { Grid, Site }
import ./vectors { distance, offset }

pub const reach = 4.0

// A climb has settled when a step moves it less than this.
pub const settled_step = 1e-4

// A span is read this many sites at a time, so that the scratch space stays in the cache.
const batch_size = 256

// The numbers at `index` and the next index of a place have to lie on a circle around the origin.
pub data Circle { index: Size, radius: F64 }

pub type Terrain {
  pub readonly sites: List<Site>,
  // How many numbers a place has.
  pub readonly dimensions: Size,
  grid: Grid,
  circles: List<Circle>,
}
  claim @grid.columns.size == @dimensions and grid.have_dimensions(@sites, @dimensions)
  claim every circle in @circles { circle.index + 1 < @dimensions }

// Where a climb stopped. It isn't settled if it ran out of steps, or if nothing pulled on it.
pub data Climb { place: List<F64>, is_settled: Bool }

// A top is loose if a nudge from it didn't come back, as on level ground.
pub data Top { place: List<F64>, density: F64, is_loose: Bool = false }

pub fn Terrain.new(take sites: List<Site>, dimensions: Size, circles: [Circle] = []) -> Terrain {
  proved require grid.have_dimensions(sites, dimensions)
  proved require every circle in circles { circle.index + 1 < dimensions }

  claim result.dimensions == dimensions

  // A weightless site pulls on nothing, and mustn't be a stepping stone across a valley either.
  sites.retain(site => site.weight > 0.0)
  Terrain { grid: Grid.new(sites, dimensions), sites, dimensions, circles }
}

// Moves to the weighted average of the surroundings, again and again, until that changes little.
pub fn Terrain.climb(self, start: [F64], max_steps: Int, least_step: F64 = settled_step) -> Climb {
  require start.size == @dimensions

  claim result.place.size == @dimensions

  var place = copy start, scratch = List.filled(batch_size, 0.0)
  for _ in 0..max_steps {
    next = @step(place, edit scratch) else break
    is_settled = distance(place, next) < least_step
    place = next
    if is_settled { return Climb { place, is_settled } }
  }

  Climb { place, is_settled: false }
}

// Returns none if no weight is in reach.
fn Terrain.step(self, place: [F64], edit scratch: [F64]) -> List<F64>? {
  require place.size == @dimensions, scratch.size == batch_size

  claim if result is some(next) { next.size == @dimensions }

  @onto_circles(try @mean_around(place, edit scratch))
}

// Returns the nearest place that stands for a position, which is on each wrapping axis's circle.
pub fn Terrain.onto_circles(self, take place: List<F64>) -> List<F64> {
  require place.size == @dimensions

  claim result.size == @dimensions

  for circle in @circles { circle.project(edit place) }
  place
}

// Returns how one step would move a climb that's at the place.
pub fn Terrain.shift_at(self, place: [F64]) -> List<F64> {
  require place.size == @dimensions

  claim result.size == @dimensions

  offset(place, @climb(place, 1).place)
}

// An average of places on a circle lies inside it, so this moves one straight out to the rim.
fn Circle.project(self, edit place: [F64]) {
  require @index + 1 < place.size

  length = place[@index].hypot(place[@index + 1])

  // The center has no nearest place on the rim. The pulls cancel there, so any angle is as good.
  if length == 0.0 {
    place[@index] = @radius
    return
  }

  for edit x in place[@index..@index + 2] { x = x / length * @radius }
}

// Returns where a climb stops, whether or not it has settled.
pub fn Terrain.end_of_climb(self, start: [F64], max_steps: Int) -> Top {
  require start.size == @dimensions

  claim result.place.size == @dimensions

  @top_at(@climb(start, max_steps).place)
}

pub fn Terrain.top_at(self, take place: List<F64>) -> Top {
  require place.size == @dimensions

  claim result.place.size == @dimensions

  Top { density: @density(place), place }
}

// Whether the pull on a resting place comes from so close by that it has to be a top. That spares
// the nudges on sparse data, where most points are tops.
//
// A step keeps no more of a nudge than the mean squared distance of what pulls, so a valley or
// level ground needs a mean of about 1. On a small circle it needs less, since projecting stretches
// a step.
pub fn Terrain.is_sharp(self, place: [F64]) -> Bool {
  require place.size == @dimensions

  var limit = 0.5
  for circle in @circles { limit = min(limit, 0.5 * circle.radius * circle.radius) }
  excess = @sum_around(place, squared_distance => {
    near = closeness(squared_distance)
    cubed = near * near * near
    cubed * cubed * near * (squared_distance - limit * near)
  })

  excess < 0.0
}

pub fn Terrain.density(self, place: [F64]) -> F64 {
  require place.size == @dimensions

  @sum_around(place, squared_distance => falloff(squared_distance) * closeness(squared_distance))
}

// Adds up each site's weight times a function of its squared distance, which is 0 out of reach.
inline fn Terrain.sum_around(self, place: [F64], share_at: fn(F64) -> F64) -> F64 {
  require place.size == @dimensions

  var total = 0.0, scratch = List.filled(batch_size, 0.0)
  @each_batch_near(place, edit scratch, (start, edit squared_distances) => {
    weights = @grid.weights[start..start + squared_distances.size]
    total += math.sum_of_pairs(weights, squared_distances, (weight, squared_distance) => {
      weight * share_at(squared_distance)
    })
  })

  total
}

simd fn Terrain.mean_around(self, place: [F64], edit scratch: [F64]) -> List<F64>? {
  require place.size == @dimensions, scratch.size == batch_size

  claim if result is some(mean) { mean.size == @dimensions }

  // Summing offsets from the place keeps the precision of data that's far from the origin.
  var total_pull = 0.0, offsets = List.filled(place.size, 0.0)
  @each_batch_near(place, edit scratch, (start, edit pulls) => {
    end = start + pulls.size
    weights = @grid.weights[start..end]
    for i, edit pull in pulls { pull = weights[i] * falloff(pull) }
    total_pull += math.sum(pulls)
    for axis, x in place {
      values = @grid.columns[axis][start..end]
      offsets[axis] += math.sum_of_pairs(pulls, values, (pull, value) => pull * (value - x))
    }
  })

  if total_pull == 0.0 { return none }
  List.filled_by(place.size, axis => place[axis] + offsets[axis] / total_pull)
}

// Calls `visit` with the index of each batch's first site, and its sites' squared distances.
inline fn Terrain.each_batch_near(
  self,
  place: [F64],
  edit scratch: [F64],
  visit: fn(Size, edit [F64]),
) {
  require place.size == @dimensions, scratch.size == batch_size

  for span in @grid.spans_near(place, reach) {
    for start in span.start..span.end by batch_size {
      end = min(start + batch_size, span.end)
      edit squared_distances = scratch[..end - start]
      squared_distances.fill(0.0)
      for axis, x in place {
        values = @grid.columns[axis][start..end]
        for i, edit sum in squared_distances { sum += (values[i] - x) * (values[i] - x) }
      }

      visit(start, edit squared_distances)
    }
  }
}

// This is 1 at a site, and 0 at the end of its reach and beyond.
fn closeness(squared_distance: F64) -> F64 { max(1.0 - squared_distance / (reach * reach), 0.0) }

fn falloff(squared_distance: F64) -> F64 {
  squared = closeness(squared_distance) * closeness(squared_distance)
  fourth = squared * squared
  fourth * fourth
}

pub spec fn have_dimensions(tops: [Top], dimensions: Int) -> Bool {
  every top in tops { top.place.size == dimensions }
}
