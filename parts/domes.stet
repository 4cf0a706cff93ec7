// Tells a low dome, which is a real top however soon the ground rises again, from level ground.
//
// A nudge is slow to come back on both, so this measures how the ground curves. The bend in a
// direction is the share of a nudge that way that one step takes back.

import ./level_ground { least_bend }
import ./terrain { Terrain, Top, settled_step }
import ./vectors { along, distance, moved, offset }

// Bends are measured over this distance on either side.
const gauge = 1.0 / 128.0

// A top that's on a dome is much closer than this to its highest place.
const farthest_crown = 1.0 / 8.0

// Newton's method needs about three rounds on a dome.
const most_rounds = 8

// Whether there's a place beside the top where the slope is nil, and the ground bends down in every
// direction. The bend at the top itself won't do, since there's some on a shoulder too.
pub fn is_dome(terrain: Terrain, top: Top) -> Bool {
  require top.place.size == terrain.dimensions

  if not top.is_loose { return true }
  var place = top.place
  for _ in 0..most_rounds {
    jump = jump_to_crown(terrain, place) else return false
    next = terrain.onto_circles(moved(place, jump, 1.0))
    if not (distance(next, top.place) < farthest_crown) { return false }
    if distance(next, place) < gauge / 16.0 { return true }
    place = next
  }

  false
}

// Returns the way to where the slope would be nil if the bends stayed as they are here. Returns
// none if the ground doesn't bend enough in some direction.
fn jump_to_crown(terrain: Terrain, place: [F64]) -> List<F64>? {
  require place.size == terrain.dimensions

  claim if result is some(jump) { jump.size == terrain.dimensions }

  columns = List.filled_by(place.size, axis => bend_along(terrain, place, axis))
  shift = terrain.shift_at(place)
  _ = try solve(columns, least_bend, shift)
  solve(columns, 0.0, shift)
}

fn bend_along(terrain: Terrain, place: [F64], axis: Size) -> List<F64> {
  require place.size == terrain.dimensions

  claim result.size == terrain.dimensions

  direction = along(axis, place.size)
  behind = terrain.climb(terrain.onto_circles(moved(place, direction, -gauge)), 1).place
  ahead = terrain.climb(terrain.onto_circles(moved(place, direction, gauge)), 1).place
  moved(direction, offset(behind, ahead), -0.5 / gauge)
}

// Solves for the mix of the columns that gives the target, after taking `margin` off the diagonal.
// Returns none unless every pivot is positive, which is when every bend is over the margin.
fn solve(columns: [List<F64>], margin: F64, target: [F64]) -> List<F64>? {
  proved require columns.size == target.size, every column in columns { column.size == target.size }

  claim if result is some(mix) { mix.size == target.size }

  size = target.size
  var rows = List.filled_by(size, row => {
    List.filled_by(size + 1, column => {
      if column == size { return target[row] }
      columns[column][row] - if column == row { margin } else { 0.0 }
    })
  })

  for lead in 0..size {
    invariant rows.size == size and every row in rows { row.size == size + 1 }

    pivot = rows[lead][lead]
    if not (pivot > 0.0) { return none }
    scaled = rows[lead].map(x => x / pivot)
    rows = rows.map(row => moved(row, scaled, -row[lead]))
    rows[lead] = scaled
  }

  rows.map(row => row[size])
}
