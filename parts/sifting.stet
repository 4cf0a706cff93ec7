// Tells real peaks from slight ones, once the climbing is done.

import ./grouping { Grouping, Peak, SlightPeak }

// What a peak has to reach, or it's slight. One that's exactly at a bar clears it.
pub data Bars {
  // A whole number from 0 up. This suits scattered strays, which weigh little.
  least_weight: Int = 0,
  // A share, from 0 to 1, of the greatest density of any peak at the same width. This suits a
  // steady background, whose bumps can be heavy but are never dense.
  least_share: F64 = 0.0,
}

// Sets aside the peaks that miss a bar, and lists their members as unsettled.
pub fn Bars.sift(self, take found: Grouping) -> Grouping {
  greatest = greatest_density(found.peaks)
  var peaks = List<Peak>(), slight_peaks = List<SlightPeak>()
  var unsettled = take found.unsettled, unsettled_weight = found.unsettled_weight
  for rank, peak in take found.peaks {
    if @are_missed_by(peak, greatest) {
      unsettled.extend(peak.members)
      unsettled_weight += peak.weight
      Peak { position, density, members, weight, .. } = take peak
      slight_peaks.push(SlightPeak { rank, position, density, members, weight })
    } else {
      peaks.push(Peak { ..peak, id: peaks.size })
    }
  }

  if not slight_peaks.is_empty() { unsettled.sort_by_int(point => point) }
  Grouping { width: found.width, peaks, unsettled, unsettled_weight, slight_peaks }
}

// Dividing keeps a peak that's exactly at the bar: 7 / 100 rounds to 0.07, but 0.07 * 100 is
// over 7.
fn Bars.are_missed_by(self, peak: Peak, greatest: F64) -> Bool {
  peak.weight < @least_weight or (@least_share > 0.0 and peak.density / greatest < @least_share)
}

fn greatest_density(peaks: [Peak]) -> F64 {
  var greatest = 0.0
  for peak in peaks {
    if peak.density > greatest { greatest = peak.density }
  }

  greatest
}
