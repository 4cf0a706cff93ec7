// Why sifting keeps a grouping's rules, and why it can be undone.

part of grouping

// The peaks so far are the first that were found, and this many of them were slight.
spec fn is_restored_to(peaks: [Peak], slight_count: Int, found: Grouping, bars: Bars) -> Bool {
  peaks.size <= found.peaks.size
    and identical(peaks, found.peaks[..peaks.size])
    and slight_count == missing(found.peaks[..peaks.size], bars, greatest_density(found.peaks)).size
}

pub proof fn sifting_keeps_places(sifted: Grouping, found: Grouping, bars: Bars, point_count: Int) {
  require sifted.is_sifted_from(found, bars), found.places_each_once(point_count)

  claim sifted.places_each_once(point_count)

  prove every index: Int {
    sifted.peaks.sum(peak => mentions(peak.members, index)) + mentions(sifted.unsettled, index)
      == found.peaks.sum(peak => mentions(peak.members, index)) + mentions(found.unsettled, index)
  } by {
    mentions_are_kept(sifted, found, bars, index)
  }
}

proof fn mentions_are_kept(sifted: Grouping, found: Grouping, bars: Bars, index: Int) {
  require sifted.is_sifted_from(found, bars)

  claim sifted.peaks.sum(peak => mentions(peak.members, index)) + mentions(sifted.unsettled, index)
    == found.peaks.sum(peak => mentions(peak.members, index)) + mentions(found.unsettled, index)

  greatest = greatest_density(found.peaks)
  missed = missing(found.peaks, bars, greatest)
  cleared = clearing(found.peaks, bars, greatest)
  mentions_add_up(missed, index)
  permutation_filter(
    sifted.unsettled,
    found.unsettled + members_of(missed),
    member => member == index,
  )
  prove sifted.peaks.sum(peak => mentions(peak.members, index))
    == cleared.sum(peak => mentions(peak.members, index))
}

proof fn mentions_add_up(peaks: [Peak], index: Int) {
  claim mentions(members_of(peaks), index) == peaks.sum(peak => mentions(peak.members, index))

  if peaks.size > 0 { mentions_add_up(peaks[..peaks.size - 1], index) }
}

proof fn weights_add_up(peaks: [Peak], points: [Point]) {
  require every peak in peaks { peak.weight == weight_of(peak.members, points) }

  claim weight_of(members_of(peaks), points) == peaks.sum(peak => peak.weight)

  if peaks.size > 0 { weights_add_up(peaks[..peaks.size - 1], points) }
}

pub proof fn sifting_keeps_weight(sifted: Grouping, found: Grouping, bars: Bars, points: [Point]) {
  require sifted.is_sifted_from(found, bars), found.conserves_weight(points)

  claim sifted.conserves_weight(points)

  greatest = greatest_density(found.peaks)
  missed = missing(found.peaks, bars, greatest)
  cleared = clearing(found.peaks, bars, greatest)
  weights_add_up(missed, points)
  prove weight_of(sifted.unsettled, points)
    == weight_of(found.unsettled + members_of(missed), points)
  prove every peak in cleared { peak.weight == weight_of(peak.members, points) }
  prove sifted.peaks.sum(peak => peak.weight) == cleared.sum(peak => peak.weight)
  filter_sum(found.peaks, peak => misses(peak, bars, greatest), peak => peak.weight)
}

pub proof fn sifting_keeps_ranks(sifted: Grouping, found: Grouping, bars: Bars) {
  require sifted.is_sifted_from(found, bars), found.is_ranked()

  claim sifted.is_ranked()
}

pub proof fn sifting_keeps_together(
  sifted: Grouping,
  found: Grouping,
  bars: Bars,
  members: [Size],
) {
  require sifted.is_sifted_from(found, bars), found.keeps_together(members)

  claim sifted.keeps_together(members)
}

// The peak that was found at this rank is the next slight one if that has the rank, and is
// otherwise the next real one.
spec fn is_next(
  sifted: Grouping,
  found: Grouping,
  bars: Bars,
  rank: Int,
  slight_count: Int,
) -> Bool {
  greatest = greatest_density(found.peaks)
  0 <= rank < found.peaks.size
    and 0 <= slight_count <= sifted.slight_peaks.size
    and if misses(found.peaks[rank], bars, greatest) {
      slight_count < sifted.slight_peaks.size
        and is_slight_for(sifted.slight_peaks[slight_count], found.peaks[rank])
    } else {
      0 <= rank - slight_count < sifted.peaks.size
        and identical(found.peaks[rank], Peak {
          ..sifted.peaks[rank - slight_count],
          id: found.peaks[rank].id,
        })
        and (slight_count == sifted.slight_peaks.size
          or sifted.slight_peaks[slight_count].rank > rank)
    }
}

proof fn next_is_found(
  sifted: Grouping,
  found: Grouping,
  bars: Bars,
  rank: Int,
  slight_count: Int,
) {
  require sifted.is_sifted_from(found, bars), found.is_unsifted()
  require 0 <= rank < sifted.peaks.size + sifted.slight_peaks.size

  spec greatest = greatest_density(found.peaks)

  require rank <= found.peaks.size,
    slight_count == missing(found.peaks[..rank], bars, greatest).size

  claim is_next(sifted, found, bars, rank, slight_count)

  split_at(found.peaks, bars, greatest, rank)
}

proof fn split_at(peaks: [Peak], bars: Bars, greatest: F64, rank: Int) {
  require 0 <= rank <= peaks.size
  require every index, peak in peaks { peak.id == index }

  spec missed = missing(peaks, bars, greatest)
  spec cleared = clearing(peaks, bars, greatest)
  spec count = missing(peaks[..rank], bars, greatest).size
  claim missed.size + cleared.size == peaks.size and count <= rank and count <= missed.size
  claim if rank < peaks.size {
    if misses(peaks[rank], bars, greatest) {
      count < missed.size and identical(missed[count], peaks[rank])
    } else {
      rank - count < cleared.size
        and identical(cleared[rank - count], peaks[rank])
        and (count == missed.size or missed[count].id > rank)
    }
  }

  if rank < peaks.size {
    (head, tail) = (peaks[..rank], peaks[rank + 1..])
    prove clearing(head, bars, greatest).size == rank - count
    prove every peak in missing(tail, bars, greatest) { peak.id > rank }
  }
}

// Taking out the slight peaks' members leaves the points that were unsettled before.
proof fn unsettled_are_found(sifted: Grouping, found: Grouping, bars: Bars, is_slight: [Bool]) {
  require sifted.is_sifted_from(found, bars), found.is_unsifted(), found.places_all_once()
  require marks_members(is_slight, sifted.slight_peaks)

  claim identical(
    sifted.unsettled.filter(point => point >= is_slight.size or not is_slight[point]),
    found.unsettled,
  )

  missed = missing(found.peaks, bars, greatest_density(found.peaks))
  moved = members_of(missed)
  left = sifted.unsettled.filter(point => point >= is_slight.size or not is_slight[point])
  prove every point: Size {
    moved.has(point) == (point < is_slight.size and is_slight[point])
  } by {
    has_member(missed, point)
  }

  prove every point_count: Size {
    every point in found.unsettled {
      if found.places_each_once(point_count) { not moved.has(point) }
    }
  } by {
    find_owner(found, point_count, point)
  }

  prove is_permutation(left, found.unsettled)
  prove is_rising(left)
  permutation_sorted(left, found.unsettled, (a, b) => a < b)
}

proof fn has_member(peaks: [Peak], point: Size) {
  claim members_of(peaks).has(point) == any peak in peaks { peak.members.has(point) }

  if peaks.size > 0 { has_member(peaks[..peaks.size - 1], point) }
}

spec fn marks_members(is_member: [Bool], slight_peaks: [SlightPeak]) -> Bool {
  every point: Size {
    (point < is_member.size and is_member[point])
      == any peak in slight_peaks { peak.members.has(point) }
  }
}

spec fn Grouping.holds_slight_weight(self) -> Bool {
  (every slight in @slight_peaks { slight.weight >= 0 })
    and @slight_peaks.sum(slight => slight.weight) <= @unsettled_weight
}

proof fn slight_weight_is_held(sifted: Grouping, found: Grouping, bars: Bars) {
  require sifted.is_sifted_from(found, bars), found.is_unsifted()

  claim sifted.holds_slight_weight()
}

proof fn sift_one_more(peaks: [Peak], bars: Bars, greatest: F64, rank: Int) {
  require 0 <= rank < peaks.size

  spec missed = missing(peaks[..rank], bars, greatest)
  spec cleared = clearing(peaks[..rank], bars, greatest)
  spec is_missed = misses(peaks[rank], bars, greatest)
  claim identical(
    missing(peaks[..rank + 1], bars, greatest),
    if is_missed { missed + [peaks[rank]] } else { missed },
  )
  claim identical(
    clearing(peaks[..rank + 1], bars, greatest),
    if is_missed { cleared } else { cleared + [peaks[rank]] },
  )
  claim identical(members_of(missed + [peaks[rank]]), members_of(missed) + peaks[rank].members)
  claim if every peak in peaks { peak.weight >= 0 } {
    0 <= missed.sum(peak => peak.weight) <= peaks.sum(peak => peak.weight) - peaks[rank].weight
  }
}

// With no bars, nothing is slight.
pub proof fn no_bars_change_nothing(sifted: Grouping, found: Grouping) {
  require sifted.is_sifted_from(found, Bars {}), found.is_unsifted()

  claim identical(sifted, Grouping { ..found, peaks: sifted.peaks })
    and are_real(sifted.peaks, found.peaks)

  greatest = greatest_density(found.peaks)
  prove missing(found.peaks, Bars {}, greatest).size == 0
}
