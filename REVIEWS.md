# Reviews

All six bugs below have since been mended, and are now tests. A plateau's peak is now in its middle,
and the owner has decided that a greatest distance may not split a group.

## 2027-01-08, at 441e932
I called the package from a program that isn't committed. I tried:
- About 120,000 small sweeps of whole-number points, with ties, wrapping axes and weights from 0 to a
  million, against a plain mean shift. The few differences were slight bumps, saddles, weightless
  ties and level ground.
- About 57,000 more with a greatest distance, at each detail: against a distance worked out
  separately, shuffled, with weightless points added, and as a sweep's first level. All agreed.
- About 3,400 histograms of hills, steps and slopes, and even lattices in two and three axes. These
  found the bugs below.
- README.md's three programs, through `stet add`. They print what it says.

### Bugs, worst first
All are at exact detail, with default options unless they say otherwise.

**1. A whole crowd can have no peak, when its top is slightly above level.** On an axis that wraps
from 0 to 1,440, each minute from 480 to 719 is a point of weight 1,000, except that minute 600 weighs
1,001. Call `find_peaks` at width 15.
- Right: a peak at 600. It's the densest place there is (34,067.7, with 34,066.7 on the ground around
  it), and a point sits on it, so rule 4 in NOTES.md makes it a peak. If minute 600 weighs 1,000 or
  1,002, there is one peak.
- Seen: no peaks and no slight peaks, and all 240,001 of the weight is unsettled. A straight axis and a
  million steps give the same.
- A sweep of widths 5, 10, 15, 20 and 30 has 1, 1, 0, 0 and 1 peaks, so the one crowd has two lives.
- It happens to smooth hills too, and beside other peaks. Of the 3,400 histograms, 66 lacked the peak
  of a hill, all with counts of 10,000 or more.

**2. The bottom of a valley, or a step on a slope, can be a peak.** Points are at 0, 1, 2 and so on.

| Axis | Weights, in order | Width | Right | Seen as well |
|-|-|-:|-|-|
| wraps from 0 to 24 | seven of 1, seventeen of 2 | 1 | one peak, in the busy hours | a peak at 3:00, with members [3] |
| straight | ten of 11, nine of 10, ten of 11 | 1.5 | two peaks | a peak at 14, with members [14] |
| straight | ten of 57, nine of 58, nine of 59, twenty of 60 | 1.5 | one peak, near 42.6 | peaks at 14 and 23, which weigh 518 and 527 |

- In the first, 3:00 is the middle of the quiet night. It's level ground, and the point at 2:00, a width
  away, climbs to the busy hours, so NOTES.md says that it isn't a peak. README.md recommends this
  width for counts in bins. Weights of 1 and 10 give the same false peak.
- In the second, the density is lowest at 14 and rises on both sides. In the third, it rises straight
  through 14 and 23. Both break rule 4, and README.md says that a valley or a shoulder isn't a peak.

**3. With a greatest distance, a point of weight 0 changes the others' grouping in `find_peaks`.** On a
straight axis, points at 0, 1, …, 60 weigh 1 each. Use width 3 and a greatest distance of 35. The one
peak is at 33, and has all 61. Now add a point of weight 0 at 10.5.
- Right: the same 61 are members. README.md says that points of weight 0 don't change how the others
  are grouped, and its only exception was for a sweep.
- Seen: the peak is at 10.5 and weighs 46, and the points from 46 to 60 are unsettled.

### For the owner to decide
These are gaps that README.md or NOTES.md names, and that could hurt a user.
- **In a sweep, members can be far beyond the greatest distance, even at the suggested width.** This is
  NOTES.md's open question, and the ticket says that such points are left out. I drew 300 points around
  0 m (deviation 15) and 60 around 150 m (deviation 40), and swept 9 widths from 10 to 160 with a
  greatest distance of 60. At the suggested width, 80, the one peak had 57 members beyond it, out to 214 m.
- **A greatest distance cuts a plateau at an arbitrary place,** since its peak may be anywhere on it. With
  a point at each minute from 480 to 540, width 3 and a greatest distance of 35, all are within 30 of the
  middle. But the peak is at 491, and 14 of the 61 are left out. The same points at 0 to 60 all stay.
- **A point that's exactly at the greatest distance from the true peak may be left out.** Equal points at 0
  and 1, at width 1 with 0.5, give a peak at 0.49997 with only the first. At width 3, both stay.
- **On a wrapping axis the greatest distance is a chord,** so it reaches further than a user may expect. On
  a 24-hour clock, 8 never leaves anything out, even a point that's 12 hours from its peak.
- **Level ground in three axes is slow.** Equal points on a 32 × 32 × 32 lattice took 126 s at width 2, and
  the same points with random weights took 23 s.

## 2027-01-08, at 410010f
The code hasn't changed since the review above, so its bugs stand. I looked where it didn't, again from
a program that isn't committed. I tried:
- About 21,000 sets of up to 1,000 real-valued points (crowds, lines, rings and even noise), on one to
  three straight or wrapping axes, climbing again from each peak with a separate mean shift. No point
  was unsettled. One set had a false peak, on a shoulder, much as in bug 2 above.
- About 4,100 two-axis tables of counts, such as hour by weekday, with and without their empty bins,
  and with the axes swapped. One differed, which is bug 3 below.
- About 2,600 sweeps of histograms, against `find_peaks` at each width. Five lacked a peak, which led
  to bug 1 below.
- Times of sweeps through the widths where crowds merge, up to 64 axes, `max_steps` from 1 to a
  million, smooth hills at each detail, and values that span up to 3e10 widths.

### Bugs, worst first
All are at exact detail, with default options.

**1. A sweep can end a plateau's life while it's still a peak, so mirrored data gets another
suggestion.** On a straight axis, points at 0, 1, …, 29 weigh 10 each, and one at -5 weighs 1,000.
Sweep widths 1, 2, 4, 8 and 16.
- Right: 2, 2, 2, 1 and 1 peaks, the plateau living to width 4, and width 2 suggested. At width 4 the
  plateau is still a peak (density 90.81 at 14, with a dip to 90.16 at 7), and `find_peaks` gives it 22
  of its 30 points. The sweep gives this answer for the mirror image, with the heavy point at 34.
- Seen: 2, 2, 1, 1 and 1 peaks. The plateau's life ends at width 2, all of it joins the heavy point, and
  width 8 is suggested, with one peak.
- README.md only warns that a point near a border may change groups. Of 300 such layouts, 12 had the
  wrong peak count at these widths, 46 at widths 1 and 10, and none with a ratio of √2 between widths.

**2. A sweep can take minutes at widths that have only a few peaks left to move.** Take
`crowds(20_000, 8, 1.0)` from bench/main.stet, which is the eight-axis row of README.md's table, and
sweep widths 1, 2, 3, 4, 5, 6, 7 and 8.
- Right: about 8 s. Width 1 alone takes 7 s, and from width 2 on, only five peaks climb. Widths 1 to 5
  take 8 s, and so do those with 16 added, where the five merge into one.
- Seen: 402 s. Widths 1, 2, 4 and 8 take 58 s. `find_peaks` at width 8, where every point does have to
  climb, hadn't ended after 130 s.
- A few even points far away slow a sweep too. Five such crowds in three axes, with 100,000 points,
  took 120 s for 20 widths from 0.25 to 8. With 400 more points at (1000 + i/4, 0, 0), which take 0.1 s
  alone and are out of the crowds' reach, they took 464 s.

**3. A point of weight 0 can turn a floor into a peak, with no greatest distance.** Two axes each wrap
from 0 to 12. Points at (0, 2), (1, 2), …, (11, 2) weigh 2, and those at (2, 4), (2, 5), (2, 6) and
(2, 7) weigh 10. `find_peaks` at width 1 gives one peak, of weight 54, and 10 is unsettled. Now add a
point of weight 0 at (6, 9), as a table's empty bins would.
- Right: the same answer. README.md says that such points don't change how the others are grouped, and
  its exceptions all need a greatest distance. The row is level ground that leads up to the hill.
- Seen: a second peak at (5.88, 2), of weight 10, whose members include (6, 2) to (10, 2).

### For the owner to decide
- **`:rough` splits one smooth hill into several peaks, and a least share doesn't help.** README.md
  only warns of a level background. On an axis that wraps from 0 to 1,440, let minute m weigh
  1000 × exp(-((m - 600) / 60)² / 2), rounded. At width 3 with a least share of 0.5, `:exact` gives one
  peak at 600, and `:rough` gives two, at 594 and 603, with about half the weight each.
- **On a gentle slope, nearly everything runs out of steps,** as README.md warns, and nothing tells
  that from a level floor. With minute m weighing 1000 + 500 × sin(2πm / 1440), at width 5, the day's
  one peak is found, but 96% of the weight is unsettled.
- **Nearly opposite values on a wrapping axis merge late.** README.md says that two equal points share a
  peak within about 2 widths. On a 24-hour clock, 0:00 and 11:00 are still two peaks at width 8, and
  0:00 and 12:00 are at width 15.
