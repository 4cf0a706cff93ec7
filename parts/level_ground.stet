// What counts as level ground, and how the modules that deal with it fit together.
//
// The *terrain* is the density of the sites, and a climb goes up it until its steps are tiny. On
// level ground that happens at once, wherever the climb began. So a climb's end is only a peak
// after these steps, which summits.stet takes in order:
//
// 1. nudges.stet pushes it aside, and climbs on if that leads higher. What's left is a *top*. It's
//    a peak if every nudge came back, and otherwise it's *loose*.
// 2. domes.stet measures how the ground bends at a loose top. If it bends down enough all around,
//    the top is a *dome*, which is a peak too. Any other is on level ground.
// 3. shelves.stet walks that ground from end to end. It steps on the *stones* of stones.stet, each
//    of which has a *footing* where a climb from it ends. It only takes a step if passes.stet finds
//    a *pass*, which is a way across with no dip.
// 4. If the walk finds a way up, the ground is a *shelf*, such as the floor beside a hill, and
//    isn't a peak. If it finds none, the ground is a *plateau*, and plateaus.stet chooses where on
//    it the one peak is.

import ./terrain { Terrain, Top }

// The next four are shares of a density, and have to stay in this order, from least to greatest.

// Densities that differ by no more than this share are equal, apart from rounding.
pub const tie_share = 1e-9

// A place is only higher if its density is greater by this share. Otherwise rounding would lead
// climbs astray on level ground, and break a ridge into pieces.
pub const least_gain = 1e-7

// Equal sites can ripple by this share with their crests between them. Only the climbs from a
// plateau's rim find those crests, which mustn't draw its peak to the rim.
pub const ripple_share = 5e-6

// Ground is level with a top if their densities differ by no more than this share. That allows for
// the ripple of equal sites that are up to a width apart.
pub const level_share = 2e-5

// On a dome, one step takes back at least this share of a nudge. That has to be more than it does
// on the ripple that `level_share` allows for, which is up to 7e-4 beside the sites' edge.
pub const least_bend = 1e-3

// Whether one top is too much denser than another to be level with it.
pub fn is_above(top: Top, other: Top) -> Bool { top.density > other.density * (1.0 + level_share) }

// Whether two tops that are within a stride of each other are level, with no dip between them.
pub fn are_on_one_level(terrain: Terrain, a: Top, b: Top) -> Bool {
  require a.place.size == terrain.dimensions, b.place.size == terrain.dimensions

  tolerance = a.density * level_share
  if (b.density - a.density).abs() > tolerance { return false }

  // One step puts the middle back on a ridge that curves, as any along a wrapping axis does.
  middle = List.filled_by(a.place.size, axis => (a.place[axis] + b.place[axis]) / 2.0)
  (terrain.end_of_climb(middle, 1).density - a.density).abs() <= tolerance
}
