# Notes

## Rules that must always hold
1. Every point ends at exactly one peak or is listed once as unsettled. A slight peak's members are
   unsettled.
2. No weight is lost or made up: a peak weighs what its members do, and the peaks and the unsettled
   points together weigh what went in.
3. Values just either side of a wraparound count as close.
4. A peak is a place where the density is highest locally, and its members are the points that climb
   there, apart from those that rule 8 leaves out. The grid never hides a neighbor. A crowd has a
   peak however nearly level its top is, and ground that leads higher, such as a valley, a step or a
   floor, never is one.
   - Ground is level with a top while its density is within 1 part in 50,000 of it. It leads higher if
     there's a way to ground above that which never dips below it, and then its points are unsettled.
     But in a sweep, if no other peak has reached the top up there, its peak moves there with them.
   - A top isn't level if one step takes back at least 1/1000 of a nudge in every direction. That's
     more than level ground's ripple can, so it's a peak however slight the dip beyond it.
5. As the width grows, points that share a peak stay together, even if it's slight. A peak's range is
   exactly the tested widths at which it's among the peaks.
6. The suggested width is the middle one (the lower of two) of the longest tested run with an
   unchanged peak count. A run with no peaks never wins, unless no width has a peak.
7. Bars only sort what's found. At every width, the peaks and slight peaks together are exactly the
   peaks found without bars, and a peak is slight just if it misses a bar. New bars on a finished
   answer give exactly what they'd have given from the start, with the same greatest distance.
8. A greatest distance only takes members out of peaks, and never moves a peak or changes its density.
   - A point that ends further than that from its peak is unsettled, and one exactly that far stays.
     The only exception is for rule 5: a far point stays if it shared a peak at an earlier width with
     a point that's near enough now.
   - Points that are left out still pull, and in a sweep they move on with the peak that they reached.
   - A peak with no members left isn't listed, even as slight. Bars, lives and the suggestion go by
     the peaks that remain, and what they then weigh.
9. Points of weight 0 never change how the other points are grouped. The only exception is that, in
   a sweep with a greatest distance, a near one keeps the far points that it shared a peak with.
10. At exact detail, mirrored data gets the same peak counts and suggested width, apart from exact
    ties.

## Other rules
- A point that comes to rest in a valley, on a saddle or on a level shoulder is nudged by 1/32 of a
  width, and climbs on if that leads higher. A bump that's narrower than that may be passed over,
  and a very flat top is only located that closely.
- Tops are one peak if they're less than half a width apart, or up to a width apart with level ground
  between, directly or through a chain. So a flat ridge is one peak, even in a sweep. The peak is at
  the densest place.
  - If places on a plateau tie, it's the one that's nearest the middle of where its members came to
    rest. Of those that are equally near, as on a ring, it's the furthest from all the points' center
    of weight.
  - A place that's over a width from the middle has to be denser by 1 part in 200,000, or it ties.
- On a straight axis, a peak is never outside the range of the points.
- Equally heavy peaks come in an order that depends on their positions, and not on the input's order.
- A point of weight 0 with no weight in reach is unsettled. One that reaches a top that no point with
  weight does joins the peak beside it, or else makes a peak of weight 0.
- A peak's share is compared with the bar as it stands, so 7 in 100 clears 0.07, but of two crowds
  whose densities differ only by rounding, just one clears a share of 1.
- When peaks merge, the heaviest of those that cleared the bars lives on, or the one that was listed
  first if they tie.
- A peak's life ends as unsettled if, at the next width, it turns slight, fails to settle or has all
  its members left out. That holds even if other points are members of the peak that they reached.
  Its members climb on together, from where it last was if it failed to settle. A peak that they
  later form has a new life, unless they join a living one.
- Bad input is refused in this order: the least weight, the least share, the greatest distance, and
  then the rest.
- A call fails with `out_of_scale` if a value is over 1e300 widths from 0, if a wrapping axis is over
  1e12 widths around or under 1e-300, or if a unit times the width overflows or underflows.
