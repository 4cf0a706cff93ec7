// Tells real peaks from slight ones, once the climbing is done.

part of grouping

// What a peak has to reach, or it's slight. One that's exactly at a bar clears it.
pub data Bars {
  // A whole number from 0 up. This suits scattered strays, which weigh little.
  least_weight: Int = 0,
  // A share, from 0 to 1, of the greatest density of any peak at the same width. This suits a
  // steady background, whose bumps can be heavy but are never dense.
  least_share: F64 = 0.0,
}

pub fn check_bars(bars: Bars) fails Problem {
  if bars.least_weight < 0 { fail :bad_least_weight(bars.least_weight) }
  if not (0.0 <= bars.least_share <= 1.0) { fail :bad_least_share(bars.least_share) }
}

// Returns what these bars would have given in place of the old ones, without climbing again. Each
// peak's id is its index, even if this was a level of a sweep.
pub fn Grouping.with_bars(self, bars: Bars) -> Grouping fails Problem {
  check_bars(bars)
  sift(restore(self), bars)
}

// Sets aside the peaks that miss a bar, and lists their members as unsettled.
pub fn sift(take found: Grouping, bars: Bars) -> Grouping fails Problem {
  greatest = greatest_density(found.peaks)
  var peaks = List<Peak>(), slight_peaks = List<SlightPeak>()
  var unsettled = take found.unsettled, unsettled_weight = found.unsettled_weight
  for rank, peak in take found.peaks {
    if bars.are_missed_by(peak, greatest) {
      unsettled.extend(peak.members)

      // Only a grouping that a caller has edited can be too heavy.
      unsettled_weight = unsettled_weight.checked_add(peak.weight) else fail :too_heavy
      Peak { position, density, members, weight, .. } = take peak
      slight_peaks.push(SlightPeak { rank, position, density, members, weight })
    } else {
      peaks.push(Peak { ..peak, id: peaks.size })
    }
  }

  if not slight_peaks.is_empty() { unsettled.sort_by_int(point => point) }
  Grouping { width: found.width, peaks, unsettled, unsettled_weight, slight_peaks }
}

// Undoes `sift`: puts each slight peak back at its rank, and takes its members out of the
// unsettled.
pub fn restore(sifted: Grouping) -> Grouping fails Problem {
  var peaks = List<Peak>(), real_count: Size = 0, slight_count: Size = 0
  var unsettled_weight = sifted.unsettled_weight
  while real_count < sifted.peaks.size or slight_count < sifted.slight_peaks.size {
    id = peaks.size
    if sifted.slight_peaks.get(slight_count) is some(slight)
        and (slight.rank <= id or real_count == sifted.peaks.size) {
      SlightPeak { position, density, members, weight, .. } = slight
      unsettled_weight = unsettled_weight.checked_sub(weight) else fail :too_heavy
      peaks.push(Peak { id, position, density, members, weight })
      slight_count += 1
    } else {
      peaks.push(Peak { ..sifted.peaks[real_count], id })
      real_count += 1
    }
  }

  is_slight = mark_members(sifted.slight_peaks)
  unsettled = sifted.unsettled.filter(point => point >= is_slight.size or not is_slight[point])
  Grouping { width: sifted.width, peaks, unsettled, unsettled_weight }
}

// Returns whether each point is in one of these peaks, up to the last point that is.
fn mark_members(slight_peaks: [SlightPeak]) -> List<Bool> {
  var is_member = List<Bool>()
  for peak in slight_peaks {
    for member in peak.members {
      is_member.grow_to(member + 1, false)
      is_member[member] = true
    }
  }

  is_member
}

// Dividing keeps a peak that's exactly at the bar: 7 / 100 rounds to 0.07, but 0.07 * 100 is
// over 7.
fn Bars.are_missed_by(self, peak: Peak, greatest: F64) -> Bool {
  peak.weight < @least_weight or (@least_share > 0.0 and peak.density / greatest < @least_share)
}

fn greatest_density(peaks: [Peak]) -> F64 {
  var greatest = 0.0
  for peak in peaks {
    if peak.density > greatest { greatest = peak.density }
  }

  greatest
}
