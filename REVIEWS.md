# Reviews

## 2027-01-08, at 441e932
I called the package from a program that isn't committed. I tried:
- About 120,000 small sweeps of whole-number points, with ties, wrapping axes and weights from 0 to a
  million, against a plain mean shift. The few differences were slight bumps, saddles, weightless
  ties and level ground.
- About 57,000 more with a greatest distance, at each detail: against a distance worked out
  separately, shuffled, with weightless points added, and as a sweep's first level. All agreed.
- About 3,400 histograms of hills, steps and slopes, and even lattices in two and three axes. These
  found the bugs below.
- README.md's three programs, through `stet add`. They print what it says.

### Bugs, worst first
All are at exact detail, with default options unless they say otherwise.

**1. A whole crowd can have no peak, when its top is slightly above level.** On an axis that wraps
from 0 to 1,440, each minute from 480 to 719 is a point of weight 1,000, except that minute 600 weighs
1,001. Call `find_peaks` at width 15.
- Right: a peak at 600. It's the densest place there is (34,067.7, with 34,066.7 on the ground around
  it), and a point sits on it, so rule 4 in NOTES.md makes it a peak. If minute 600 weighs 1,000 or
  1,002, there is one peak.
- Seen: no peaks and no slight peaks, and all 240,001 of the weight is unsettled. A straight axis and a
  million steps give the same.
- A sweep of widths 5, 10, 15, 20 and 30 has 1, 1, 0, 0 and 1 peaks, so the one crowd has two lives.
- It happens to smooth hills too, and beside other peaks. Of the 3,400 histograms, 66 lacked the peak
  of a hill, all with counts of 10,000 or more.

**2. The bottom of a valley, or a step on a slope, can be a peak.** Points are at 0, 1, 2 and so on.

| Axis | Weights, in order | Width | Right | Seen as well |
|-|-|-:|-|-|
| wraps from 0 to 24 | seven of 1, seventeen of 2 | 1 | one peak, in the busy hours | a peak at 3:00, with members [3] |
| straight | ten of 11, nine of 10, ten of 11 | 1.5 | two peaks | a peak at 14, with members [14] |
| straight | ten of 57, nine of 58, nine of 59, twenty of 60 | 1.5 | one peak, near 42.6 | peaks at 14 and 23, which weigh 518 and 527 |

- In the first, 3:00 is the middle of the quiet night. It's level ground, and the point at 2:00, a width
  away, climbs to the busy hours, so NOTES.md says that it isn't a peak. README.md recommends this
  width for counts in bins. Weights of 1 and 10 give the same false peak.
- In the second, the density is lowest at 14 and rises on both sides. In the third, it rises straight
  through 14 and 23. Both break rule 4, and README.md says that a valley or a shoulder isn't a peak.

**3. With a greatest distance, a point of weight 0 changes the others' grouping in `find_peaks`.** On a
straight axis, points at 0, 1, …, 60 weigh 1 each. Use width 3 and a greatest distance of 35. The one
peak is at 33, and has all 61. Now add a point of weight 0 at 10.5.
- Right: the same 61 are members. README.md says that points of weight 0 don't change how the others
  are grouped, and its only exception was for a sweep.
- Seen: the peak is at 10.5 and weighs 46, and the points from 46 to 60 are unsettled.

### For the owner to decide
These are gaps that README.md or NOTES.md names, and that could hurt a user.
- **In a sweep, members can be far beyond the greatest distance, even at the suggested width.** This is
  NOTES.md's open question, and the ticket says that such points are left out. I drew 300 points around
  0 m (deviation 15) and 60 around 150 m (deviation 40), and swept 9 widths from 10 to 160 with a
  greatest distance of 60. At the suggested width, 80, the one peak had 57 members beyond it, out to 214 m.
- **A greatest distance cuts a plateau at an arbitrary place,** since its peak may be anywhere on it. With
  a point at each minute from 480 to 540, width 3 and a greatest distance of 35, all are within 30 of the
  middle. But the peak is at 491, and 14 of the 61 are left out. The same points at 0 to 60 all stay.
- **A point that's exactly at the greatest distance from the true peak may be left out.** Equal points at 0
  and 1, at width 1 with 0.5, give a peak at 0.49997 with only the first. At width 3, both stay.
- **On a wrapping axis the greatest distance is a chord,** so it reaches further than a user may expect. On
  a 24-hour clock, 8 never leaves anything out, even a point that's 12 hours from its peak.
- **Level ground in three axes is slow.** Equal points on a 32 × 32 × 32 lattice took 126 s at width 2, and
  the same points with random weights took 23 s.
