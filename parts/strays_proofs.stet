// Why leaving out whole groups follows the rule on far points, and splits no earlier peak.

part of strays

// Each point has a leader, who is in the same group.
spec fn are_leaders(leader_of: [Size], point_count: Int) -> Bool {
  leader_of.size == point_count
    and every leader in leader_of { leader < point_count and leader_of[leader] == leader }
}

// Two points are in one group just if they shared a peak at one of these levels.
spec fn are_grouped_by(leader_of: [Size], earlier: [Grouping]) -> Bool {
  every a in 0..leader_of.size {
    every b in 0..leader_of.size { (leader_of[a] == leader_of[b]) == are_bound(a, b, earlier) }
  }
}

spec fn keeps_near_groups(
  level: Grouping,
  peak: Peak,
  leader_of: [Size],
  axes: [Axis],
  points: [Point],
  limit: F64,
) -> Bool {
  every point in peak.members {
    point < leader_of.size
      and (not level.unsettled.has(point)) == any other in peak.members {
        other < leader_of.size
          and leader_of[other] == leader_of[point]
          and is_near(other, peak, axes, points, limit)
      }
  }
}

spec fn keeps_all_together(level: Grouping, earlier: [Grouping]) -> Bool {
  every before in earlier {
    every peak in before.peaks { level.keeps_together(peak.members) }
  }
}

proof fn groups_stand_for_history(
  level: Grouping,
  whole: Grouping,
  leader_of: [Size],
  earlier: [Grouping],
  axes: [Axis],
  points: [Point],
  limit: F64,
) {
  require is_part_of(level, whole),
    are_grouped_by(leader_of, earlier),
    leader_of.size == points.size
  require every peak in whole.peaks {
    keeps_near_groups(level, peak, leader_of, axes, points, limit)
  }

  claim is_left_from(level, whole, earlier, axes, points, limit)
}

// The next climb keeps each earlier whole peak together, and so what remained of it too.
proof fn parts_keep_together(
  levels: [Grouping],
  wholes: [Grouping],
  axes: [Axis],
  points: [Point],
  limit: F64,
) {
  require levels.size < wholes.size, grouping.never_split(wholes)
  require are_left_from(levels, wholes[..levels.size], axes, points, limit)

  claim keeps_all_together(wholes[levels.size], levels)

  prove every index, level in levels { is_part_of(level, wholes[index]) }
}

proof fn groups_climb_together(
  leader_of: [Size],
  earlier: [Grouping],
  whole: Grouping,
  point_count: Size,
) {
  require leader_of.size == point_count, whole.places_each_once(point_count)
  require are_grouped_by(leader_of, earlier), keeps_all_together(whole, earlier)

  claim whole.keeps_parties(leader_of)

  prove every peak in whole.peaks {
    every member in peak.members {
      member < point_count and every other in 0..point_count {
        if are_bound(member, other, earlier) { peak.members.has(other) }
      }
    }
  } by {
    grouping.find_owner(whole, point_count, member)
  }
}

proof fn groups_stay_together(leader_of: [Size], earlier: [Grouping], level: Grouping) {
  require are_grouped_by(leader_of, earlier),
    every before in earlier { before.places_each_once(leader_of.size) }
  require level.places_each_once(leader_of.size), level.keeps_parties(leader_of)

  claim keeps_all_together(level, earlier)

  prove every before in earlier {
    every peak in before.peaks { level.keeps_together(peak.members) }
  } by {
    prove every member in peak.members { member < leader_of.size and level.lists(member) } by {
      grouping.find_owner(before, leader_of.size, member)
      grouping.find_owner(level, leader_of.size, member)
    }
  }
}

proof fn labels_follow_groups(level: Grouping, labels: [Size?], leader_of: [Size]) {
  require labels.size == leader_of.size, level.is_labeled_by(labels), level.keeps_parties(leader_of)

  claim every a in 0..labels.size {
    every b in 0..labels.size {
      if leader_of[a] == leader_of[b] { labels[a] == labels[b] }
    }
  }

  prove every a in 0..labels.size {
    every b in 0..labels.size {
      if leader_of[a] == leader_of[b] and labels[a] is some(index) { labels[b] == index }
    }
  } by {
    if leader_of[a] == leader_of[b] and labels[a] is some(index) {
      prove index < level.peaks.size and level.peaks[index].members.has(a)
    }
  }
}

proof fn tally_is_part(
  level: Grouping,
  whole: Grouping,
  labels: [Size?],
  summits: [Summit],
  reached: [Size?],
) {
  require whole.is_labeled_by(labels),
    whole.places_each_once(labels.size),
    identical(level.width, whole.width)
  require summits.size == whole.peaks.size,
    every index, peak in whole.peaks {
      identical(summits[index], Summit { position: peak.position, density: peak.density })
    }

  require reached.size == labels.size,
    every point, summit in reached { summit is none or summit == labels[point] }
  require grouping.is_tallied_from(level, summits, reached)

  claim is_part_of(level, whole)

  prove every peak in whole.peaks {
    every member in peak.members { member < labels.size }
  } by {
    grouping.find_owner(whole, labels.size, member)
  }
}

// A leader is marked just if one of the first `count` points is in its group and near its peak.
spec fn marks_near_groups(
  is_marked: [Bool],
  count: Int,
  peaks: [Peak],
  labels: [Size?],
  leader_of: [Size],
  axes: [Axis],
  points: [Point],
  limit: F64,
) -> Bool {
  count <= labels.size
    and is_marked.size == labels.size == leader_of.size
    and every leader in 0..is_marked.size {
      is_marked[leader] == any point in 0..count {
        leader_of[point] == leader
          and labels[point] is some(index)
          and index < peaks.size
          and is_near(point, peaks[index], axes, points, limit)
      }
    }
}

proof fn marked_groups_stay(
  level: Grouping,
  whole: Grouping,
  index: Size,
  labels: [Size?],
  stays: [Bool],
  leader_of: [Size],
  axes: [Axis],
  points: [Point],
  limit: F64,
) {
  require index < whole.peaks.size, are_leaders(leader_of, labels.size)
  require whole.is_labeled_by(labels), whole.keeps_parties(leader_of)
  require marks_near_groups(stays, labels.size, whole.peaks, labels, leader_of, axes, points, limit)
  require every point, label in labels {
    level.unsettled.has(point) == (label is none or not stays[leader_of[point]])
  }

  claim keeps_near_groups(level, whole.peaks[index], leader_of, axes, points, limit)
}

pub proof fn members_are_near(
  level: Grouping,
  whole: Grouping,
  axes: [Axis],
  points: [Point],
  limit: F64,
) {
  require is_left_from(level, whole, [], axes, points, limit)

  claim every peak in level.peaks {
    every member in peak.members { is_near(member, peak, axes, points, limit) }
  }
}
