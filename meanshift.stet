// Groups weighted points by mean shift: each point climbs to a peak of the points' density.

pub module

import ./parts/grouping

pub type Point = grouping.Point
pub type Peak = grouping.Peak
pub type Grouping = grouping.Grouping
