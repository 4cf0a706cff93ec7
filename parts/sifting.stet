// Tells real peaks from slight ones, once the climbing is done.

part of grouping

// What a peak has to reach, or it's slight. One that's exactly at a bar clears it.
pub data Bars {
  // A whole number from 0 up. This suits scattered strays, which weigh little.
  least_weight: Int = 0,
  // A share, from 0 to 1, of the greatest density of any peak with weight at the same width. This
  // suits a steady background, whose bumps can be heavy but are never dense.
  least_share: F64 = 0.0,
}

pub fn check_bars(bars: Bars) fails Problem {
  if bars.least_weight < 0 { fail :bad_least_weight(bars.least_weight) }
  if not (0.0 <= bars.least_share <= 1.0) { fail :bad_least_share(bars.least_share) }
}

// Returns what these bars would have given in place of the old ones, without climbing again. Each
// peak's id is its index, even if this was a level of a sweep.
pub fn Grouping.with_bars(self, bars: Bars) -> Grouping fails Problem {
  claim if not bars.are_in_range() { fails :bad_least_weight(_) or fails :bad_least_share(_) }
  claim every found: Grouping {
    every old_bars: Bars {
      if bars.are_in_range()
          and @is_sifted_from(found, old_bars)
          and found.is_unsifted()
          and found.places_all_once() {
        succeeds and identical(result, sift(found, bars))
      }
    }
  }

  check_bars(bars)
  sift(restore(self), bars)
}

// Sets aside the peaks that miss a bar, and lists their members as unsettled.
pub fn sift(take found: Grouping, bars: Bars) -> Grouping fails Problem {
  claim if (old found).is_unsifted() { succeeds and result.is_sifted_from(old found, bars) }
  claim if succeeds {
    every index, peak in result.peaks { peak.id == index }
  }

  spec before = found
  greatest = greatest_density(found.peaks)
  var peaks = List<Peak>(), slight_peaks = List<SlightPeak>()
  var unsettled = take found.unsettled, unsettled_weight = found.unsettled_weight
  for rank, peak in take found.peaks {
    invariant if before.is_unsifted() {
      are_real(peaks, clearing(before.peaks[..rank], bars, greatest))
        and are_slight(slight_peaks, missing(before.peaks[..rank], bars, greatest))
        and identical(
          unsettled,
          before.unsettled + members_of(missing(before.peaks[..rank], bars, greatest)),
        )
        and unsettled_weight
          == before.unsettled_weight
            + missing(before.peaks[..rank], bars, greatest).sum(peak => peak.weight)
    }

    proof sift_one_more(before.peaks, bars, greatest, rank)
    if bars.are_missed_by(peak, greatest) {
      unsettled.extend(peak.members)

      // Only a grouping that a caller has edited can be too heavy.
      unsettled_weight = unsettled_weight.checked_add(peak.weight) else fail :too_heavy
      Peak { position, density, members, weight, .. } = take peak
      slight_peaks.push(SlightPeak { rank, position, density, members, weight })
    } else {
      peaks.push(Peak { ..peak, id: peaks.size })
    }
  }

  if not slight_peaks.is_empty() { unsettled.sort_by_int(point => point) }
  Grouping { width: found.width, peaks, unsettled, unsettled_weight, slight_peaks }
}

// Undoes `sift`: puts each slight peak back at its rank, and takes its members out of the
// unsettled.
pub fn restore(sifted: Grouping) -> Grouping fails Problem {
  claim every found: Grouping {
    every bars: Bars {
      if sifted.is_sifted_from(found, bars) and found.is_unsifted() and found.places_all_once() {
        succeeds and identical(result, found)
      }
    }
  }

  var peaks = List<Peak>(), real_count: Size = 0, slight_count: Size = 0
  var unsettled_weight = sifted.unsettled_weight
  while real_count < sifted.peaks.size or slight_count < sifted.slight_peaks.size {
    decreases sifted.peaks.size - real_count + sifted.slight_peaks.size - slight_count
    invariant real_count <= sifted.peaks.size and slight_count <= sifted.slight_peaks.size
    invariant peaks.size == real_count + slight_count
    invariant unsettled_weight
      == sifted.unsettled_weight - sifted.slight_peaks[..slight_count].sum(slight => slight.weight)
    invariant every found: Grouping {
      every bars: Bars {
        if sifted.is_sifted_from(found, bars) and found.is_unsifted() {
          is_restored_to(peaks, slight_count, found, bars)
        }
      }
    }

    id = peaks.size
    prove every found: Grouping {
      every bars: Bars {
        if sifted.is_sifted_from(found, bars) and found.is_unsifted() {
          is_next(sifted, found, bars, id, slight_count) and sifted.holds_slight_weight()
        }
      }
    } by {
      next_is_found(sifted, found, bars, id, slight_count)
      slight_weight_is_held(sifted, found, bars)
    }

    if sifted.slight_peaks.get(slight_count) is some(slight)
        and (slight.rank <= id or real_count == sifted.peaks.size) {
      SlightPeak { position, density, members, weight, .. } = slight
      unsettled_weight = unsettled_weight.checked_sub(weight) else fail :too_heavy
      peaks.push(Peak { id, position, density, members, weight })
      slight_count += 1
    } else {
      peaks.push(Peak { ..sifted.peaks[real_count], id })
      real_count += 1
    }
  }

  is_slight = mark_members(sifted.slight_peaks)
  unsettled = sifted.unsettled.filter(point => point >= is_slight.size or not is_slight[point])
  prove every found: Grouping {
    every bars: Bars {
      if sifted.is_sifted_from(found, bars) and found.is_unsifted() and found.places_all_once() {
        identical(unsettled, found.unsettled)
      }
    }
  } by {
    unsettled_are_found(sifted, found, bars, is_slight)
  }

  Grouping { width: sifted.width, peaks, unsettled, unsettled_weight }
}

// Returns whether each point is in one of these peaks, up to the last point that is.
fn mark_members(slight_peaks: [SlightPeak]) -> List<Bool> {
  claim marks_members(result, slight_peaks)

  var is_member = List<Bool>()
  for peak in slight_peaks {
    for member in peak.members {
      is_member.grow_to(member + 1, false)
      is_member[member] = true
    }
  }

  is_member
}

// Dividing keeps a peak that's exactly at the bar: 7 / 100 rounds to 0.07, but 0.07 * 100 is
// over 7.
fn Bars.are_missed_by(self, peak: Peak, greatest: F64) -> Bool {
  claim result == misses(peak, self, greatest)

  peak.weight < @least_weight or (@least_share > 0.0 and peak.density / greatest < @least_share)
}

// A peak of weight 0 doesn't count, or weightless points could make the other peaks slight.
fn greatest_density(peaks: [Peak]) -> F64 {
  claim every peak in peaks { peak.weight == 0 or not (peak.density > result) }
  claim identical(result, 0.0)
    or any peak in peaks { peak.weight != 0 and identical(peak.density, result) }

  var greatest = 0.0
  for peak in peaks {
    if peak.weight != 0 and peak.density > greatest { greatest = peak.density }
  }

  greatest
}

// The claims use these terms, which are never compiled.

pub spec fn Bars.are_in_range(self) -> Bool { @least_weight >= 0 and 0.0 <= @least_share <= 1.0 }

// No bars have been applied to it, and its weights can be added up in any order.
pub spec fn Grouping.is_unsifted(self) -> Bool {
  @slight_peaks.size == 0
    and is_rising(@unsettled)
    and (every index, peak in @peaks { peak.id == index and peak.weight >= 0 })
    and 0 <= @unsettled_weight <= Int.max_value() - @peaks.sum(peak => peak.weight)
}

pub spec fn Grouping.places_all_once(self) -> Bool {
  any point_count: Size { @places_each_once(point_count) }
}

// The peaks are the found ones that clear the bars, and the slight peaks are the rest, both in the
// order that they had. The slight peaks' members and weight have joined the unsettled.
pub spec fn Grouping.is_sifted_from(self, found: Grouping, bars: Bars) -> Bool {
  greatest = greatest_density(found.peaks)
  missed = missing(found.peaks, bars, greatest)
  identical(@width, found.width)
    and are_real(@peaks, clearing(found.peaks, bars, greatest))
    and are_slight(@slight_peaks, missed)
    and is_permutation(@unsettled, found.unsettled + members_of(missed))
    and is_rising(@unsettled)
    and @unsettled_weight == found.unsettled_weight + missed.sum(peak => peak.weight)
}

spec fn misses(peak: Peak, bars: Bars, greatest: F64) -> Bool {
  is_light = peak.weight < bars.least_weight
  is_thin = bars.least_share > 0.0 and peak.density / greatest < bars.least_share
  is_light or is_thin
}

spec fn missing(peaks: [Peak], bars: Bars, greatest: F64) -> [Peak] {
  peaks.filter(peak => misses(peak, bars, greatest))
}

spec fn clearing(peaks: [Peak], bars: Bars, greatest: F64) -> [Peak] {
  peaks.filter(peak => not misses(peak, bars, greatest))
}

// Only the ids may differ.
spec fn are_real(peaks: [Peak], found: [Peak]) -> Bool {
  peaks.size == found.size
    and every index, peak in peaks { identical(peak, Peak { ..found[index], id: peak.id }) }
}

spec fn are_slight(slight_peaks: [SlightPeak], found: [Peak]) -> Bool {
  slight_peaks.size == found.size
    and every index, slight in slight_peaks { is_slight_for(slight, found[index]) }
}

spec fn is_slight_for(slight: SlightPeak, peak: Peak) -> Bool {
  SlightPeak { rank, position, density, members, weight } = slight
  identical(peak, Peak { id: rank, position, density, members, weight })
}

spec fn members_of(peaks: [Peak]) -> [Size] { peaks.flat_map(peak => peak.members) }

// A point may repeat here. It's `places_each_once` that rules that out.
spec fn is_rising(points: [Size]) -> Bool { points.sorted((a, b) => a < b) }
