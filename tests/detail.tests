import meanshift { Axis, Detail, Options, Point, find_peaks, sweep }
import random
import ./samples { at, counts, line, members }

// One crowd lies across midnight, and the other is around noon.
fn two_crowds(seed: u32) -> List<Point> {
  var rng = random.new(seed)
  List.filled_by(200, index => {
    hour = F64(index % 2) * 12.0 + rng.float() - rng.float()
    Point { position: [hour, rng.float() - rng.float()], weight: 1 + rng.below(3) }
  })
}

const axes: List<Axis> = [Axis.wrapping(0.0, 24.0), Axis.straight()]

test "less detail finds the same clear crowds, at nearly the same places" (seed: u32) {
  points = two_crowds(seed)
  exact = find_peaks(axes, points, 1.0)
  pooled = find_peaks(axes, points, 1.0, Options { detail: each(Detail.fine, :rough) })
  expect members(pooled).sorted() == members(exact).sorted() and exact.peaks.size == 2
  for peak in pooled.peaks {
    twin = exact.peaks.filter(other => other.members == peak.members)[0]
    hours_apart = (peak.position[0] - twin.position[0] + 12.0).floor_mod(24.0) - 12.0
    expect hours_apart.hypot(peak.position[1] - twin.position[1]) < 0.02
  }
}

test "only points in one cell are made to climb together" {
  // The border between the two crowds is at 2.2.
  points = at(List.filled(50, 0.0) + List.filled(50, 4.4) + [2.05, 2.4])
  together = Detail.all.map(detail => {
    labels = find_peaks(line, points, 1.0, Options { detail }).labels()
    labels[100] == labels[101]
  })

  expect together == [false, false, true]
}

test "a sweep takes the detail too" {
  swept = sweep(axes, two_crowds(1), [0.5, 1.0, 2.0, 20.0], Options { detail: :rough })
  expect counts(swept) == [2, 2, 2, 1]
}
