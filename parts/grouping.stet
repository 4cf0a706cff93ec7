// The answer for one width, and the bookkeeping that builds it from where each point ended.

import ./problem { Problem }

part grouping_proofs, sifting, sifting_proofs

// A position has one number for each axis. A point of weight 3 counts as three points of weight 1,
// and one of weight 0 climbs without pulling on the others.
pub data Point { position: List<F64>, weight: Int = 1 }

pub data Peak {
  // In a sweep, a peak has the same id at each width, and it's the index of the peak's life.
  // Otherwise it's the peak's own index.
  id: Size,
  position: List<F64>,
  // The weight around the peak, where a point counts in full at the peak and less further out.
  density: F64,
  // The indexes of the points that ended here and weren't left out, in rising order.
  members: List<Size>,
  // The total weight of the members.
  weight: Int,
}

// A peak that missed a bar. It has no id and no life, and its members are listed as unsettled.
pub data SlightPeak {
  // The index that it would have among the peaks if there were no bars.
  rank: Size,
  position: List<F64>,
  density: F64,
  members: List<Size>,
  weight: Int,
}

pub data Grouping {
  width: F64,
  // The heaviest comes first.
  peaks: List<Peak>,
  // The indexes of the points that reached no peak or a slight one, or were left out for being too
  // far from theirs, in rising order.
  unsettled: List<Size>,
  unsettled_weight: Int,
  // The heaviest comes first.
  slight_peaks: List<SlightPeak> = [],
}

// A peak before its members are known.
pub data Summit { position: List<F64>, density: F64 }

// Builds a grouping, given the index of the summit that each point reached. A summit that no point
// reached is left out.
pub fn tally(points: [Point], width: F64, summits: [Summit], reached: [Size?]) -> Grouping {
  require reached.size == points.size
  proved require are_below(reached, summits.size), have_usable_weights(points)

  claim result.places_each_once(points.size)
  claim result.conserves_weight(points)
  claim identical(result.width, width)
  claim result.is_ranked() and result.is_unsifted()
  claim every peak in result.peaks {
    any summit in summits { identical(peak.position, summit.position) }
  }

  claim every index, peak in result.peaks { peak.id == index }
  claim every peak in result.peaks { are_all_who_reached(peak.members, reached) }
  claim is_tallied_from(result, summits, reached)

  var peaks = summits.map(summit => {
    Peak { id: 0, position: summit.position, density: summit.density, members: [], weight: 0 }
  })

  var unsettled = List<Size>(), unsettled_weight = 0
  for index, point in points {
    invariant are_placed_once(peaks, unsettled, index)
    invariant is_rising(unsettled) and every point in unsettled { point < index }
    invariant unsettled_weight >= 0 and every peak in peaks { peak.weight >= 0 }
    invariant are_weighed(peaks, unsettled, unsettled_weight, points)
    invariant peaks.sum(peak => peak.weight) + unsettled_weight == total_weight(points[..index])

    invariant every summit, peak in peaks {
      every point: Size {
        peak.members.has(point) == (point < index and reached[point] == summit)
      }
    }

    invariant every point: Size {
      unsettled.has(point) == (point < index and reached[point] is none)
    }

    invariant peaks.size == summits.size
      and every summit, peak in peaks { peak.is_at(summits[summit]) }

    if reached[index] is some(summit) {
      peaks[summit].members.push(index)
      peaks[summit].weight += point.weight
    } else {
      unsettled.push(index)
      unsettled_weight += point.weight
    }
  }

  peaks.retain(peak => not peak.members.is_empty())
  peaks.sort_with((a, b) => a.weight > b.weight)
  for index, edit peak in peaks { peak.id = index }
  Grouping { width, peaks, unsettled, unsettled_weight }
}

// Returns, for each point, the index in `peaks` of its peak, or none if it's unsettled.
pub fn Grouping.labels(self) -> List<Size?> {
  claim every point_count: Size {
    if @places_each_once(point_count) { result.size == point_count and @is_labeled_by(result) }
  }

  // The list grows to fit, since a caller may have dropped peaks or built the grouping by hand.
  var labels = List<Size?>()
  for point in @unsettled { labels.grow_to(point + 1, none) }
  for index, peak in @peaks {
    for done, member in peak.members {
      invariant @are_labels_sound(labels) and @are_labeled_before(index, labels)
      invariant are_labeled(peak.members[..done], labels)

      labels.grow_to(member + 1, none)
      labels[member] = index
    }
  }

  prove every point_count: Size {
    if @places_each_once(point_count) { labels.size == point_count and @is_labeled_by(labels) }
  } by {
    labels_agree(self, point_count, labels)
  }

  labels
}

pub spec fn Grouping.is_labeled_by(self, labels: [Size?]) -> Bool {
  every point in 0..labels.size { @is_label_of(point, labels[point]) }
}

// A point has a peak's label just if it's one of its members, and has none just if it's unsettled.
pub spec fn Grouping.is_label_of(self, point: Size, label: Size?) -> Bool {
  (label is none) == @unsettled.has(point)
    and (if label is some(index) { index < @peaks.size })
    and every index, peak in @peaks { (label == index) == peak.members.has(point) }
}

// These are what a sweep finds at each width, before any bars.
pub spec fn are_findings(found: [Grouping]) -> Bool {
  found.size > 0 and never_split(found) and every index, level in found {
    level.is_unsifted()
      and level.places_all_once()
      and level.is_ranked()
      and level.width > 0.0
      and every earlier in 0..index { found[earlier].width < level.width }
  }
}

// The members of a peak are together at every later level.
pub spec fn never_split(levels: [Grouping]) -> Bool {
  every index, later in levels {
    every earlier in 0..index {
      every peak in levels[earlier].peaks { later.keeps_together(peak.members) }
    }
  }
}

// These points are all in one peak, or are all unsettled.
pub spec fn Grouping.keeps_together(self, members: [Size]) -> Bool {
  are_among(members, @unsettled) or any peak in @peaks { are_among(members, peak.members) }
}

pub spec fn are_among(members: [Size], others: [Size]) -> Bool {
  every member in members { others.has(member) }
}

// No peak has one point of a party without the rest.
pub spec fn Grouping.keeps_parties(self, party_of: [Size]) -> Bool {
  every peak in @peaks {
    every member in peak.members {
      member < party_of.size and every other, party in party_of {
        if party == party_of[member] { peak.members.has(other) }
      }
    }
  }
}

pub spec fn are_all_who_reached(members: [Size], reached: [Size?]) -> Bool {
  every member in members {
    member < reached.size
      and every other, summit in reached { members.has(other) == (summit == reached[member]) }
  }
}

// Each peak is a summit with all the points that reached it, and the unsettled reached none.
pub spec fn is_tallied_from(level: Grouping, summits: [Summit], reached: [Size?]) -> Bool {
  (every point: Size {
    level.unsettled.has(point) == (point < reached.size and reached[point] is none)
  })
    and every peak in level.peaks {
      any index in 0..summits.size {
        peak.is_at(summits[index]) and every point: Size {
          peak.members.has(point) == (point < reached.size and reached[point] == index)
        }
      }
    }
}

spec fn Peak.is_at(self, summit: Summit) -> Bool {
  identical(@position, summit.position) and identical(@density, summit.density)
}

// Every peak has a member, and none is heavier than one before it.
pub spec fn Grouping.is_ranked(self) -> Bool {
  (every peak in @peaks { peak.members.size > 0 }) and every later, peak in @peaks {
    every earlier in 0..later { @peaks[earlier].weight >= peak.weight }
  }
}

// Each of the points is listed exactly once, and nothing else is listed.
pub spec fn Grouping.places_each_once(self, point_count: Int) -> Bool {
  are_placed_once(@peaks, @unsettled, point_count)
}

// Each part weighs what its points do, and together the parts weigh what all the points do.
pub spec fn Grouping.conserves_weight(self, points: [Point]) -> Bool {
  are_weighed(@peaks, @unsettled, @unsettled_weight, points)
    and @peaks.sum(peak => peak.weight) + @unsettled_weight == total_weight(points)
}

pub spec fn are_below(indexes: [Size?], limit: Int) -> Bool {
  every item in indexes {
    if item is some(index) { index < limit }
  }
}

pub spec fn have_axes(points: [Point], axis_count: Int) -> Bool {
  every point in points { point.position.size == axis_count }
}

pub spec fn have_usable_weights(points: [Point]) -> Bool {
  (every point in points { point.weight >= 0 }) and total_weight(points) <= Int.max_value()
}

pub spec fn total_weight(points: [Point]) -> Int { points.sum(point => point.weight) }

spec fn are_placed_once(peaks: [Peak], unsettled: [Size], point_count: Int) -> Bool {
  every index: Int {
    peaks.sum(peak => mentions(peak.members, index)) + mentions(unsettled, index)
      == if 0 <= index < point_count { 1 } else { 0 }
  }
}

spec fn mentions(members: [Size], index: Int) -> Int { members.count(member => member == index) }

spec fn are_weighed(
  peaks: [Peak],
  unsettled: [Size],
  unsettled_weight: Int,
  points: [Point],
) -> Bool {
  (every peak in peaks { peak.weight == weight_of(peak.members, points) })
    and unsettled_weight == weight_of(unsettled, points)
}

spec fn weight_of(members: [Size], points: [Point]) -> Int {
  members.sum(member => if member < points.size { points[member].weight } else { 0 })
}
