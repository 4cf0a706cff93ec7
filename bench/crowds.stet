// Made-up points for the benchmarks.

import meanshift { Point }
import random

// The crowds have a deviation of 1, and are 10 apart on the first axis. The first is around 0.
pub fn crowds(count: Size, dimensions: Size, crowd_count: Size = 5) -> List<Point> {
  var rng = random.new(1)
  List.filled_by(count, index => {
    var position = List.filled_by(dimensions, _ => rng.normal())
    position[0] += F64(index % crowd_count) * 10.0
    Point { position }
  })
}
