// Converts between the caller's positions and the places that climbs use, which are in widths.

import ./grouping { Point }
import ./problem { Problem }

// This leaves a place room to be divided by a cell's side without overflow.
const farthest_place = 1e300

pub type Axis { unit: F64 }

// An axis such as a distance or a color channel. A difference of `unit` on it counts as a distance
// of 1, so axes that measure different things can share one width.
pub fn Axis.straight(unit: F64 = 1.0) -> Axis { Axis { unit } }

pub fn Axis.is_valid(self) -> Bool { @unit.is_finite() and @unit > 0.0 }

// An axis at one width. `scale` is the length of that width on it, and the points lie from `low` to
// `high`.
data Ruler { scale: F64, low: F64, high: F64 }

pub type Space { rulers: List<Ruler> }

// The axes have to be valid, and each point needs a finite number for each of them.
pub fn Space.new(axes: [Axis], points: [Point], width: F64) -> Space fails Problem {
  var rulers = List<Ruler>()
  for index, axis in axes {
    var ruler = Ruler { scale: axis.unit * width, low: F64.infinity(), high: -F64.infinity() }
    for point in points {
      ruler.low = min(ruler.low, point.position[index])
      ruler.high = max(ruler.high, point.position[index])
    }

    if not points.is_empty() and not ruler.fits() { fail :out_of_scale(index) }
    rulers.push(ruler)
  }

  Space { rulers }
}

fn Ruler.fits(self) -> Bool {
  F64.smallest_normal() <= @scale <= F64.max_value()
    and max(@low.abs(), @high.abs()) / @scale <= farthest_place
}

// How many numbers a place has.
pub fn Space.dimensions(self) -> Size { @rulers.size }

pub fn Space.place_of(self, position: [F64]) -> List<F64> {
  List.filled_by(@rulers.size, axis => position[axis] / @rulers[axis].scale)
}

pub fn Space.position_of(self, place: [F64]) -> List<F64> {
  List.filled_by(@rulers.size, axis => {
    ruler = @rulers[axis]

    // An average lies among the points, but rounding could turn a color's 255 into a little more.
    (place[axis] * ruler.scale).clamp(ruler.low, ruler.high)
  })
}
