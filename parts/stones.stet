// The stepping stones of a walk over level ground, which are the sites, pooled in small cells.
//
// They don't depend on where the climbs began, which matters in a sweep, where a whole floor may
// have just one start. A stone's footing is where a climb from it ends. That's only worked out when
// a walk comes near, so level ground costs nothing elsewhere.

import parallel
import ./grid { Grid, Site }
import ./terrain { Climb, Terrain, Top, have_dimensions, reach }
import ./vectors { distance }

// A walk goes on to the stones that are less than this much further along. It's just over a width,
// since sites that are a width apart are level, and those that are further apart aren't.
pub const stride = 1.0 + 1.0 / 32.0

// Climbs that are this close after one step go on as one. With many axes, a crowd can have
// thousands of stones that all step to one place on a ridge, and then creep along it.
const meeting_distance = 1.0 / 8.0

// A climb to a footing ends when it's this far from its stone, so that the way there stays short.
const leash = 2.0

pub type Stones {
  sites: List<Site>,
  nearby: Grid,
  // For each stone that a walk has come near, its guide. That's the stone whose climb it shares,
  // which may be itself.
  guides: List<Size?>,
  // Only a guide's footing has been worked out.
  pub readonly footings: List<Top>,
  pub readonly dimensions: Size,
}
  claim @sites.size == @nearby.weights.size == @guides.size == @footings.size
  claim @nearby.columns.size == @dimensions
  claim grid.have_dimensions(@sites, @dimensions) and have_dimensions(@footings, @dimensions)
  claim every guide in @guides {
    if guide is some(stone) { stone < @footings.size }
  }

pub fn Stones.new(terrain: Terrain) -> Stones {
  claim result.dimensions == terrain.dimensions

  // However many axes there are, a cell is at most half a stride from corner to corner.
  side = min(0.25, 0.5 / F64(terrain.dimensions).sqrt())
  sites = grid.pool(terrain.sites, terrain.dimensions, side).sites
  Stones {
    nearby: Grid.new(sites, terrain.dimensions),
    guides: List<Size?>.filled(sites.size, none),
    footings: sites.map(site => Top { place: site.place, density: 0.0 }),
    sites,
    dimensions: terrain.dimensions,
  }
}

// How far a walk from this place has to look for its next stones. A ridge can run between rows of
// sites, and then they're some way to the side as well as further along.
pub fn Stones.search_radius(self, place: [F64]) -> F64 {
  require place.size == @dimensions

  near = @nearby.neighbors(place, reach)
  stride.hypot(near.map(stone => distance(@sites[stone].place, place)).min() else 0.0)
}

// Returns, for each of the tops, the guides of the stones that are within the radius.
pub fn Stones.around(
  edit self,
  terrain: Terrain,
  tops: [Top],
  radius: F64,
  max_steps: Int,
) -> List<List<Size>> {
  proved require terrain.dimensions == @dimensions, have_dimensions(tops, @dimensions)

  claim @dimensions == old @dimensions and @footings.size == old @footings.size
  claim result.size == tops.size and every near in result {
    every stone in near { stone < @footings.size }
  }

  near_each = parallel.map(tops, top => @nearby.neighbors(top.place, radius))
  var untried = List<Untried>()
  for batch, near in near_each {
    for stone in near {
      if @guides[stone] is not none { continue }
      @guides[stone] = stone
      untried.push(Untried { stone, batch })
    }
  }

  @find_footings(terrain, untried, max_steps)
  near_each.map(near => near.filter_map(stone => @guides[stone]))
}

// A stone, and the index of the top that it was found beside.
data Untried { stone: Size, batch: Size }

fn Stones.find_footings(edit self, terrain: Terrain, untried: [Untried], max_steps: Int) {
  proved require terrain.dimensions == @dimensions
  proved require every item in untried { item.stone < @footings.size }

  claim @dimensions == old @dimensions and @footings.size == old @footings.size

  first_steps = parallel.map(untried, item => terrain.climb(@sites[item.stone].place, 1))

  // Only the climbs of one batch are compared, so that a long wave doesn't take quadratic time.
  var guiding = List<Size>(), rivals = List<Size>()
  for index, item in untried {
    if index > 0 and untried[index - 1].batch != item.batch { rivals.clear() }
    var guide = index
    for rival in rivals {
      if distance(first_steps[rival].place, first_steps[index].place) < meeting_distance {
        guide = rival
        break
      }
    }

    @guides[item.stone] = untried[guide].stone
    if guide == index {
      guiding.push(index)
      rivals.push(index)
    }
  }

  ends = parallel.map(guiding, index => {
    climb_on(terrain, @sites[untried[index].stone].place, first_steps[index], max_steps)
  })

  for order, end in take ends { @footings[untried[guiding[order]].stone] = end }
}

fn climb_on(terrain: Terrain, stone: [F64], take climb: Climb, max_steps: Int) -> Top {
  require stone.size == terrain.dimensions, climb.place.size == terrain.dimensions

  claim result.place.size == terrain.dimensions

  for _ in 1..max_steps {
    if climb.is_settled or distance(climb.place, stone) > leash { break }
    climb = terrain.climb(climb.place, 1)
  }

  terrain.top_at(climb.place)
}
