// Checks that level ground doesn't slow a sweep down. Each check compares two sweeps on this
// machine, so it doesn't depend on how fast that is. test/speed.sh runs it.

import meanshift { Axis, Point }
import ./crowds { crowds }

data Failed { what: Text }

data Timed { peak_counts: List<Size>, seconds: F64 }

// The faster of two runs is less likely to have been held up by something else.
fn time_sweep(points: [Point], widths: [F64]) -> Timed {
  axes = List.filled(points[0].position.size, Axis.straight())
  var timed = Timed { peak_counts: [], seconds: F64.infinity() }
  for _ in 0..2 {
    start = Clock.monotonic()
    timed.peak_counts = meanshift.sweep(axes, points, widths).levels.map(level => level.peaks.size)
    timed.seconds = min(timed.seconds, (Clock.monotonic() - start).float_seconds())
  }

  timed
}

fn compare(what: Str, without: Timed, with_it: Timed, greatest_ratio: F64) {
  Console.print("{what}: {without.seconds.to_fixed(2)} s, then {with_it.seconds.to_fixed(2)} s")
  if with_it.seconds > without.seconds * greatest_ratio { fail Failed { what: "{what} is slow" } }
}

fn whole_widths(last: Size) -> List<F64> { List.filled_by(last, index => F64(index + 1)) }

fn check_merging_crowds() {
  points = crowds(5000, 8)
  merged = time_sweep(points, whole_widths(8))
  compare("merging five crowds", time_sweep(points, whole_widths(5)), merged, 3.0)
  if merged.peak_counts[1..5] != [5, 5, 5, 5] or merged.peak_counts[7] != 1 {
    fail Failed { what: "five crowds have {merged.peak_counts} peaks" }
  }
}

fn check_far_row() {
  points = crowds(20_000, 3)
  row = List.filled_by(400, index => Point { position: [1000.0 + F64(index) / 4.0, 0.0, 0.0] })
  widths = meanshift.widths_between(0.25, 8.0, 20)
  (without, with_row) = (time_sweep(points, widths), time_sweep(points + row, widths))
  compare("adding a far row", without, with_row, 2.0)
  if with_row.peak_counts != without.peak_counts.map(count => count + 1) {
    fail Failed { what: "a far row turns {without.peak_counts} peaks into {with_row.peak_counts}" }
  }
}

// Copies of one crowd merge into ground that's as level as it can be, which has to be walked. That
// should cost a few times what the first width does, however many axes and points lie around it.
fn check_level_crowds(axis_count: Size, crowd_count: Size) {
  crowd = crowds(6000 / crowd_count, axis_count, crowd_count: 1)
  points = List.filled_by(crowd_count, index => F64(index) * 10.0).flat_map(shift => {
    crowd.map(point => Point { position: [point.position[0] + shift] + point.position[1..] })
  })

  compare(
    "leveling {crowd_count} crowds in {axis_count} axes",
    time_sweep(points, [1.0, 2.0, 4.0]),
    time_sweep(points, [1.0, 2.0, 4.0, 12.0]),
    8.0,
  )
}

fn main() {
  for (axis_count, crowd_count) in [(8, 12), (12, 20), (16, 15)] {
    check_level_crowds(axis_count, crowd_count)
  }

  check_merging_crowds()
  check_far_row()
}
