// Climbs from many places, and works out which of the climbs ended at the same peak.

import graph
import parallel
import ./grid { Grid, Site }
import ./terrain { Terrain }

// Climbs that end in one cell of this side are treated as one from then on. Without that, joining
// the thousands that end at a large peak would take quadratic time.
const resting_cell = 1.0 / 64.0

// Tops that are closer than this are one peak. Climbs stop short on a flat top, so they don't meet.
const join_distance = 0.5

pub data Top { place: List<F64>, density: F64 }

// The peaks, and the index of the one that each start reached. Every peak was reached.
pub data Ascent { tops: List<Top>, reached: List<Size?> }

pub fn ascend(terrain: Terrain, starts: [Site], max_steps: Int) -> Ascent {
  climbs = parallel.map(starts, start => terrain.climb(start.place, max_steps))
  var rests = List<Site>(), rest_of = List<Size?>()
  for index, climb in climbs {
    rest_of.push(if climb.is_settled { rests.size } else { none })
    if climb.is_settled {
      rests.push(Site { place: climb.place, weight: starts[index].weight })
    }
  }

  pools = grid.pool(rests, resting_cell)
  tops = parallel.map(pools.sites, rest => {
    Top { place: rest.place, density: terrain.density(rest.place) }
  })

  joined = join_close(tops)
  Ascent { ..joined, reached: rest_of.map(rest => joined.reached[pools.pool_of[try rest]]) }
}

// Joins each chain of close tops into its densest one, so that a flat ridge is a single peak.
fn join_close(tops: [Top]) -> Ascent {
  first = tops.first() else return Ascent { tops: [], reached: [] }
  nearby = Grid.new(tops.map(top => Site { place: top.place, weight: 0 }), first.place.size)
  var chains = graph.UnionFind.new()
  for index, top in tops {
    for other in nearby.neighbors(top.place, join_distance) { _ = chains.union(index, other) }
  }

  var joined = Ascent { tops: [], reached: [] }, peak_of_chain = Map<Size, Size>()
  for index, top in tops {
    peak = peak_of_chain.get_or_insert(chains.find(index), joined.tops.size)
    if peak == joined.tops.size {
      joined.tops.push(top)
    } else if top.density > joined.tops[peak].density {
      joined.tops[peak] = top
    }

    joined.reached.push(peak)
  }

  joined
}
