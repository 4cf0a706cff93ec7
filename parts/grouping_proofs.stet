// The lemmas behind grouping.stet's claims, and the terms that only they use.

part of grouping

// Turns the count of a point's mentions into facts about who has it.
pub proof fn find_owner(grouping: Grouping, point_count: Int, point: Size) {
  require grouping.places_each_once(point_count)

  claim grouping.lists(point) == (point < point_count)
  claim every index, peak in grouping.peaks {
    if peak.members.has(point) {
      not grouping.unsettled.has(point) and every other_index, other in grouping.peaks {
        if other.members.has(point) { other_index == index }
      }
    }
  }

  count_mentions(grouping.peaks, point)
}

proof fn count_mentions(peaks: [Peak], point: Size) {
  spec total = peaks.sum(peak => mentions(peak.members, point))

  claim total >= 0 and (total > 0) == any peak in peaks { peak.members.has(point) }
  claim every index, peak in peaks {
    every other in peaks[..index] {
      if peak.members.has(point) and other.members.has(point) { total >= 2 }
    }
  }

  if peaks.size > 0 { count_mentions(peaks[..peaks.size - 1], point) }
}

proof fn labels_agree(grouping: Grouping, point_count: Size, labels: [Size?]) {
  require grouping.places_each_once(point_count)
  require grouping.are_labels_sound(labels),
    grouping.are_labeled_before(grouping.peaks.size, labels)

  claim labels.size == point_count and grouping.is_labeled_by(labels)

  if point_count > 0 { find_owner(grouping, point_count, point_count - 1) }
  if labels.size > 0 { find_owner(grouping, point_count, labels.size - 1) }
  prove every point in 0..labels.size { grouping.is_label_of(point, labels[point]) } by {
    find_owner(grouping, point_count, point)
  }
}

pub spec fn Grouping.lists(self, point: Int) -> Bool {
  (any other in @unsettled { other == point }) or any peak in @peaks {
    any member in peak.members { member == point }
  }
}

// The list is no longer than it has to be, and each label in it is true.
spec fn Grouping.are_labels_sound(self, labels: [Size?]) -> Bool {
  (labels.size == 0 or @lists(labels.size - 1)) and every point, label in labels {
    if label is some(index) { index < @peaks.size and @peaks[index].members.has(point) }
  }
}

spec fn Grouping.are_labeled_before(self, end: Int, labels: [Size?]) -> Bool {
  (every point in @unsettled { point < labels.size }) and every index, peak in @peaks {
    if index < end { are_labeled(peak.members, labels) }
  }
}

spec fn are_labeled(members: [Size], labels: [Size?]) -> Bool {
  every member in members { member < labels.size and labels[member] is not none }
}
