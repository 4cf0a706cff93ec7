// Arithmetic on places and directions, which are plain lists of numbers.

import math

pub fn distance(a: [F64], b: [F64]) -> F64 {
  require a.size == b.size

  math.sum_of_pairs(a, b, (x, y) => (x - y) * (x - y)).sqrt()
}

pub fn offset(from: [F64], to: [F64]) -> List<F64> {
  require from.size == to.size

  List.filled_by(from.size, axis => to[axis] - from[axis])
}

// Returns the place plus `direction` times `factor`.
pub fn moved(place: [F64], direction: [F64], factor: F64) -> List<F64> {
  require place.size == direction.size

  List.filled_by(place.size, axis => place[axis] + direction[axis] * factor)
}

// Returns the direction of one axis, with a length of 1.
pub fn along(axis: Size, dimensions: Size) -> List<F64> {
  List.filled_by(dimensions, other => if other == axis { 1.0 } else { 0.0 })
}
