// Why leaving out whole parties follows the rule on far points, and splits no earlier peak.

part of strays

// Two points are in one party just if they shared a peak at one of these levels.
spec fn are_joined_by(party_of: [Size], earlier: [Grouping]) -> Bool {
  every a in 0..party_of.size {
    every b in 0..party_of.size { (party_of[a] == party_of[b]) == are_bound(a, b, earlier) }
  }
}

spec fn keeps_near_parties(
  level: Grouping,
  peak: Peak,
  party_of: [Size],
  axes: [Axis],
  points: [Point],
  limit: F64,
) -> Bool {
  every point in peak.members {
    point < party_of.size
      and (not level.unsettled.has(point)) == any other in peak.members {
        other < party_of.size
          and party_of[other] == party_of[point]
          and is_near(other, peak, axes, points, limit)
      }
  }
}

spec fn keeps_all_together(level: Grouping, earlier: [Grouping]) -> Bool {
  every before in earlier {
    every peak in before.peaks { level.keeps_together(peak.members) }
  }
}

proof fn parties_stand_for_history(
  level: Grouping,
  whole: Grouping,
  party_of: [Size],
  earlier: [Grouping],
  axes: [Axis],
  points: [Point],
  limit: F64,
) {
  require is_part_of(level, whole), are_joined_by(party_of, earlier), party_of.size == points.size
  require every peak in whole.peaks {
    keeps_near_parties(level, peak, party_of, axes, points, limit)
  }

  claim is_left_from(level, whole, earlier, axes, points, limit)
}

// The next climb keeps each earlier whole peak together, and so what remained of it too.
proof fn parts_keep_together(
  levels: [Grouping],
  wholes: [Grouping],
  axes: [Axis],
  points: [Point],
  limit: F64,
) {
  require levels.size < wholes.size, grouping.never_split(wholes)
  require are_left_from(levels, wholes[..levels.size], axes, points, limit)

  claim keeps_all_together(wholes[levels.size], levels)

  prove every index, level in levels { is_part_of(level, wholes[index]) }
}

proof fn parties_climb_together(
  party_of: [Size],
  earlier: [Grouping],
  whole: Grouping,
  point_count: Size,
) {
  require party_of.size == point_count, whole.places_each_once(point_count)
  require are_joined_by(party_of, earlier), keeps_all_together(whole, earlier)

  claim whole.keeps_parties(party_of)

  prove every peak in whole.peaks {
    every member in peak.members {
      member < point_count and every other in 0..point_count {
        if are_bound(member, other, earlier) { peak.members.has(other) }
      }
    }
  } by {
    grouping.find_owner(whole, point_count, member)
  }
}

proof fn parties_stay_together(party_of: [Size], earlier: [Grouping], level: Grouping) {
  require are_joined_by(party_of, earlier),
    every before in earlier { before.places_each_once(party_of.size) }
  require level.places_each_once(party_of.size), level.keeps_parties(party_of)

  claim keeps_all_together(level, earlier)

  prove every before in earlier {
    every peak in before.peaks { level.keeps_together(peak.members) }
  } by {
    prove every member in peak.members { member < party_of.size and level.lists(member) } by {
      grouping.find_owner(before, party_of.size, member)
      grouping.find_owner(level, party_of.size, member)
    }
  }
}

proof fn tally_is_part(
  level: Grouping,
  whole: Grouping,
  labels: [Size?],
  summits: [Summit],
  reached: [Size?],
) {
  require whole.is_labeled_by(labels),
    whole.places_each_once(labels.size),
    identical(level.width, whole.width)
  require summits.size == whole.peaks.size,
    every index, peak in whole.peaks {
      identical(summits[index], Summit { position: peak.position, density: peak.density })
    }

  require reached.size == labels.size,
    every point, summit in reached { summit is none or summit == labels[point] }
  require grouping.is_tallied_from(level, summits, reached)

  claim is_part_of(level, whole)

  prove every peak in whole.peaks {
    every member in peak.members { member < labels.size }
  } by {
    grouping.find_owner(whole, labels.size, member)
  }
}

// A party is marked just if one of the first `count` points is in it and near its peak.
spec fn marks_near_parties(
  is_marked: [Bool],
  count: Int,
  peaks: [Peak],
  labels: [Size?],
  party_of: [Size],
  axes: [Axis],
  points: [Point],
  limit: F64,
) -> Bool {
  count <= labels.size and labels.size == party_of.size and every party in 0..is_marked.size {
    is_marked[party] == any point in 0..count {
      party_of[point] == party
        and labels[point] is some(index)
        and index < peaks.size
        and is_near(point, peaks[index], axes, points, limit)
    }
  }
}

proof fn marked_parties_stay(
  level: Grouping,
  whole: Grouping,
  index: Size,
  labels: [Size?],
  stays: [Bool],
  party_of: [Size],
  axes: [Axis],
  points: [Point],
  limit: F64,
) {
  require index < whole.peaks.size,
    party_of.size == labels.size,
    every party in party_of { party < stays.size }
  require whole.is_labeled_by(labels), whole.keeps_parties(party_of)
  require marks_near_parties(stays, labels.size, whole.peaks, labels, party_of, axes, points, limit)
  require every point, label in labels {
    level.unsettled.has(point) == (label is none or not stays[party_of[point]])
  }

  claim keeps_near_parties(level, whole.peaks[index], party_of, axes, points, limit)
}

pub proof fn members_are_near(
  level: Grouping,
  whole: Grouping,
  axes: [Axis],
  points: [Point],
  limit: F64,
) {
  require is_left_from(level, whole, [], axes, points, limit)

  claim every peak in level.peaks {
    every member in peak.members { is_near(member, peak, axes, points, limit) }
  }
}
