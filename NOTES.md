# Notes

## Open questions
- **Should a run with one peak, or with a peak for every point, be able to win the suggestion?**
  SPEC.md says "the longest tested run", so today every run counts, even one with no peaks because
  nothing settled. A sweep that goes far past the last merge therefore suggests a single peak.
- **How long is a run?** It's the number of tested widths in it, and not the distance between them.
  The narrowest of equally long runs wins, and its middle width is suggested (the lower of two).
- **Does each width of a sweep start again from the points?** No. The peaks of one width climb on at
  the next and bring their members, so that the record is one of merges only. A point near a border
  can therefore be in another group than it would be if that width were used alone.
- **Where do the points of a level floor beside a hill belong?** Nothing pulls them either way, and
  the floor isn't a peak, so today they're unsettled. On a day with a steady background and one busy
  spell, that can be most of the weight. They could instead be given to the nearest hill.
- **Should `fine` and `rough` keep a level floor free of peaks?** Today their cells roughen it. Counts
  for each minute of a day with one busy spell, at a width of 10, give 39 or 46 peaks where `exact`
  gives 1, and the false ones hold three quarters of the weight. Ignoring bumps as slight as the
  cells' own would cure that, but would also drop real ones.
- **Should a ripple count as peaks?** Equal points that are 1 to 2 widths apart ripple by up to 3%,
  and today each crest is a peak, so that day has over 1,000 at a width of 0.9. A least depth for the
  valley between two peaks would join them, but SPEC.md gives none.
- **Should a long, gentle slope be climbed to its top?** Today its points run out of steps. Counts that
  rise evenly from 1,000 to 2,439 over a day leave 96% of the weight unsettled at a width of 3
  minutes. Longer strides would settle them, but could step over a slight peak.

## Rules that must always hold
1. Every point ends at exactly one peak or is listed as unsettled.
2. No weight is lost or made up: a peak weighs what its members do, and the peaks and the unsettled
   points together weigh what went in.
3. Values just either side of a wraparound count as close.
4. A peak is a place where the density is highest locally, and its members are the points that climb
   there. The grid never hides a neighbor.
5. As the width grows, points that share a peak stay together, and a peak's range is exactly the
   tested widths at which it's found.
6. The suggested width comes from the longest tested run with an unchanged peak count.

## Other rules
- Tops are one peak, at the densest of them, if they're less than half a width apart, or up to a
  width apart with level ground between, directly or through a chain. So a flat ridge is one peak,
  even in a sweep, and where on it that's reported is arbitrary.
- Equal, evenly spaced points are level if they're up to a width apart. Any further, and their
  density ripples, which gives up to a peak for each, on them or between them.
- Level ground is a peak only if it leads nowhere higher. Otherwise the points on it are unsettled.
  Ground is level while its density stays within 1 part in 50,000, and it leads higher if a climb
  from a point within a width of it ends above that. For a ridge that runs between rows of points,
  that width is measured along the ridge.
- Equally heavy peaks come in an order that depends on their positions, and not on the input's order.
- On a straight axis, a peak is never outside the range of the points.
- Values far from 0, such as timestamps, group as they would near it. But if one axis's values span
  over about 1e12 widths, rounding can give false peaks among those that are furthest from 0.
- A point of weight 0 with no weight in reach is unsettled. One that reaches a top that no other
  point does makes a peak of weight 0, or joins it to the tops beside it.
- A call fails with `out_of_scale` if a value is over 1e300 widths from 0, if a wrapping axis is over
  1e12 widths around or under 1e-300, or if a unit times the width overflows or underflows.
- A point that comes to rest in a valley, on a saddle or on a level shoulder is nudged by 1/32 of a
  width, and climbs on if that leads higher. A bump that's narrower than that may be passed over,
  and a very flat top is only located that closely.
- Distance on a wrapping axis is the chord across its circle. That's within 3% of the way around for
  values up to an eighth of a turn apart, and 64% of it for opposite ones.
- When peaks merge, the heaviest lives on, or the one that was listed first if they tie.
- A peak that's unsettled in a sweep ends there. Its members try again at the next width, together
  and from where it last was, and a peak that only they form has a new id.
