// Tells a level top from a shelf, which is level ground that leads on to somewhere higher.
//
// Every climb rests at once on level ground, and no nudge reaches its edge. So the floor beside a
// hill looks just like a plateau until it's walked from end to end. level_ground.stet explains the
// terms.

import parallel
import ./domes
import ./grouping { are_below }
import ./level_ground { is_above, least_gain, level_share }
import ./nudges
import ./passes { Search }
import ./stones { Stones, stride }
import ./terrain { Terrain, Top, have_dimensions }

// At the foot of a hill, the ground can fall and rise again within little more than this.
const foot_length = 1.0 / 8.0

// The highest top that a peak's level ground leads to, which is none if the steps ran out on the
// way there. If that top is on level ground too, `plateau` has the places there that it walked.
pub data Lead { end: Top?, plateau: List<Top> = [] }

// The footings that a walk crossed, the highest one that it could step up to from them, and the
// earlier walker with the highest end that it met.
data Walk { plateau: List<Top> = [], exit: Top? = none, met: Size? = none }

// Each stone notes the peak whose walk crossed it, so that many peaks on one floor cost no more
// than one.
type Ground { stones: Stones, crossed_by: List<Size?>, leads: List<Lead> }

// Returns where each peak leads, or none if no peak is on level ground.
pub fn survey(terrain: Terrain, peaks: [Top], max_steps: Int) -> List<Lead>? {
  proved require have_dimensions(peaks, terrain.dimensions)

  claim if result is some(leads) {
    leads.size == peaks.size and every lead in leads { lead.has_dimensions(terrain.dimensions) }
  }

  if not peaks.any(peak => peak.is_loose) { return none }
  is_dome = parallel.map(peaks, peak => domes.is_dome(terrain, peak))
  if not is_dome.has(false) { return none }
  stones = Stones.new(terrain)
  var ground = Ground {
    crossed_by: List<Size?>.filled(stones.footings.size, none),
    stones,
    leads: peaks.map(peak => Lead { end: peak }),
  }

  // Being level isn't transitive, so a top can be level with a shelf that leads up to it. The
  // densest walk first, and so never take a lower one's word for where they lead.
  order = List<Size>.filled_by(peaks.size, index => index).sorted_by(index => -peaks[index].density)
  for walker in order {
    if is_dome[walker] { continue }
    lead = ground.follow(terrain, walker, peaks[walker], max_steps)
    ground.leads[walker] = lead
  }

  ground.leads
}

// Walks and climbs by turns, until the ground leads no higher.
fn Ground.follow(edit self, terrain: Terrain, walker: Size, peak: Top, max_steps: Int) -> Lead {
  proved require @fits(terrain), walker < @leads.size, peak.place.size == terrain.dimensions

  claim @fits(terrain) and @leads.size == old @leads.size
  claim result.has_dimensions(terrain.dimensions)

  var top = peak
  for _ in 0..max_steps {
    walk = @walk(terrain, walker, top, max_steps)
    if walk.met is some(other) {
      end = @leads[other].end else break
      if walk.exit is none or is_above(end, top) { return Lead { end, plateau: walk.plateau } }
    }

    exit = walk.exit else {
      densest = walk.plateau.max_by(footing => footing.density) else top
      end = if densest.density > top.density * (1.0 + least_gain) { densest } else { top }
      return Lead { end, plateau: walk.plateau }
    }

    climb = terrain.climb(exit.place, max_steps)
    if not climb.is_settled { break }
    top = nudges.top_from(terrain, climb.place, max_steps) else break
    if domes.is_dome(terrain, top) { return Lead { end: top } }
  }

  Lead { end: none }
}

// Walks all the ground that's level with a top and that no walk has crossed yet.
fn Ground.walk(edit self, terrain: Terrain, walker: Size, top: Top, max_steps: Int) -> Walk {
  proved require @fits(terrain), walker < @leads.size, top.place.size == terrain.dimensions

  claim terminates
  claim @fits(terrain) and @leads.size == old @leads.size and result.fits(terrain, @leads.size)

  radius = @stones.search_radius(top.place)
  var walk = Walk {}, wave: List<Top> = [top]
  while not wave.is_empty() {
    invariant @fits(terrain) and @leads.size == old @leads.size and walk.fits(terrain, @leads.size)
    decreases wave.size + @uncrossed()

    spec left = @uncrossed()
    near_each = @stones.around(terrain, wave, radius, max_steps)
    var next_wave = List<Top>()
    for index, from in wave {
      invariant walk.fits(terrain, @leads.size) and have_dimensions(next_wave, terrain.dimensions)
      invariant next_wave.size + @uncrossed() == left

      for stone in near_each[index] {
        invariant next_wave.size + @uncrossed() == left

        to = @stones.footings[stone]
        if @crossed_by[stone] is some(other) {
          is_higher = other != walker and @height_of(other) > @height_of(walk.met)
          if is_higher and can_step(terrain, top, from, to, max_steps) { walk.met = other }
        } else if is_above(to, top) {
          is_higher = to.density > (walk.exit?.density else 0.0)
          if is_higher and can_step(terrain, top, from, to, max_steps) { walk.exit = to }
        } else if can_step(terrain, top, from, to, max_steps) {
          @crossed_by[stone] = walker
          next_wave.push(to)
        }
      }
    }

    walk.plateau.append(replace(edit wave, next_wave))
  }

  walk
}

// How high a walker ended. One that ran out of steps was still going up.
fn Ground.height_of(self, walker: Size?) -> F64 {
  proved require if walker is some(index) { index < @leads.size }

  @leads[walker else return 0.0].end?.density else F64.infinity()
}

// Whether there's a way between two footings that's never too low to be level with the top.
fn can_step(terrain: Terrain, top: Top, from: Top, to: Top, max_steps: Int) -> Bool {
  require from.place.size == terrain.dimensions, to.place.size == terrain.dimensions

  floor = top.density * (1.0 - level_share)
  smooth_length = if is_above(to, top) { foot_length } else { stride }
  to.density >= floor and Search { floor, smooth_length, max_steps }.finds_way(terrain, from, to)
}

// The claims use these terms, which are never compiled.

pub spec fn Lead.has_dimensions(self, dimensions: Int) -> Bool {
  have_dimensions(@plateau, dimensions) and (if @end is some(end) { end.place.size == dimensions })
}

spec fn Walk.fits(self, terrain: Terrain, peak_count: Int) -> Bool {
  have_dimensions(@plateau, terrain.dimensions)
    and (if @exit is some(exit) { exit.place.size == terrain.dimensions })
    and (if @met is some(walker) { walker < peak_count })
}

spec fn Ground.fits(self, terrain: Terrain) -> Bool {
  @stones.dimensions == terrain.dimensions
    and @crossed_by.size == @stones.footings.size
    and are_below(@crossed_by, @leads.size)
    and every lead in @leads { lead.has_dimensions(terrain.dimensions) }
}

spec fn Ground.uncrossed(self) -> Int { @crossed_by.count(walker => walker is none) }
