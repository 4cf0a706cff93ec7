// The answer for one width, and the bookkeeping that builds it from where each point ended.

// A position has one number for each axis. A point of weight 3 counts as three points of weight 1,
// and one of weight 0 climbs without pulling on the others.
pub data Point { position: List<F64>, weight: Int = 1 }

pub data Peak {
  // In a sweep, a peak has the same id at each width, and it's the index of the peak's life.
  // Otherwise it's the peak's own index.
  id: Size,
  position: List<F64>,
  // The weight around the peak, where a point counts in full at the peak and less further out.
  density: F64,
  // The indexes of the points that ended here, in rising order.
  members: List<Size>,
  // The total weight of the members.
  weight: Int,
}

pub data Grouping {
  width: F64,
  // The heaviest comes first.
  peaks: List<Peak>,
  // The indexes of the points that reached no peak, in rising order.
  unsettled: List<Size>,
  unsettled_weight: Int,
}

// A peak before its members are known.
pub data Summit { position: List<F64>, density: F64 }

// Builds a grouping, given the index of the summit that each point reached. A summit that no point
// reached is left out.
pub fn tally(points: [Point], width: F64, summits: [Summit], reached: [Size?]) -> Grouping {
  require reached.size == points.size

  claim result.places_each_once(points.size)
  claim result.conserves_weight(points)
  claim identical(result.width, width)

  var peaks = summits.map(summit => {
    Peak { id: 0, position: summit.position, density: summit.density, members: [], weight: 0 }
  })

  var unsettled = List<Size>(), unsettled_weight = 0
  for index, point in points {
    invariant are_placed_once(peaks, unsettled, index)
    invariant are_weighed(peaks, unsettled, unsettled_weight, points)
    invariant peaks.sum(peak => peak.weight) + unsettled_weight == total_weight(points[..index])

    if reached[index] is some(summit) {
      peaks[summit].members.push(index)
      peaks[summit].weight += point.weight
    } else {
      unsettled.push(index)
      unsettled_weight += point.weight
    }
  }

  peaks.retain(peak => not peak.members.is_empty())
  peaks.sort_with((a, b) => a.weight > b.weight)
  for index, edit peak in peaks { peak.id = index }
  Grouping { width, peaks, unsettled, unsettled_weight }
}

// Returns, for each point, the index in `peaks` of its peak, or none if it's unsettled.
pub fn Grouping.labels(self) -> List<Size?> {
  point_count = @peaks.sum(peak => peak.members.size) + @unsettled.size
  var labels = List<Size?>.filled(point_count, none)
  for index, peak in @peaks {
    for member in peak.members { labels[member] = index }
  }

  labels
}

// Each of the points is listed exactly once, and nothing else is listed.
pub spec fn Grouping.places_each_once(self, point_count: Int) -> Bool {
  are_placed_once(@peaks, @unsettled, point_count)
}

// Each part weighs what its points do, and together the parts weigh what all the points do.
pub spec fn Grouping.conserves_weight(self, points: [Point]) -> Bool {
  are_weighed(@peaks, @unsettled, @unsettled_weight, points)
    and @peaks.sum(peak => peak.weight) + @unsettled_weight == total_weight(points)
}

pub spec fn total_weight(points: [Point]) -> Int { points.sum(point => point.weight) }

spec fn are_placed_once(peaks: [Peak], unsettled: [Size], point_count: Int) -> Bool {
  every index: Int {
    peaks.sum(peak => mentions(peak.members, index)) + mentions(unsettled, index)
      == if 0 <= index < point_count { 1 } else { 0 }
  }
}

spec fn mentions(members: [Size], index: Int) -> Int { members.count(member => member == index) }

spec fn are_weighed(
  peaks: [Peak],
  unsettled: [Size],
  unsettled_weight: Int,
  points: [Point],
) -> Bool {
  (every peak in peaks { peak.weight == weight_of(peak.members, points) })
    and unsettled_weight == weight_of(unsettled, points)
}

spec fn weight_of(members: [Size], points: [Point]) -> Int {
  members.sum(member => if member < points.size { points[member].weight } else { 0 })
}
