// Times the package on large made-up inputs, and checks that it finds the crowds that were planted.

import meanshift { Axis, Bars, Detail, Grouping, Options, Point }
import ./crowds { crowds }

const crowd_count = 5

data Missed { name: Text, peak_count: Size }

fn time(name: Str, points: [Point], group: fn() -> Grouping fails meanshift.Problem) {
  start = Clock.monotonic()
  found = group()
  Console.print("{name}: {found.peaks.size} peaks in {(Clock.monotonic() - start).ms()} ms")
  large_count = found.peaks.count(peak => peak.weight * crowd_count * 100 >= points.size * 99)
  if large_count != crowd_count { fail Missed { name, peak_count: large_count } }
}

fn time_one_width(axes: [Axis], count: Size, detail: Detail) {
  points = crowds(count, axes.size, crowd_count)
  time("{count} points, {axes.size} axes, {detail}", points, () => {
    meanshift.find_peaks(axes, points, 1.0, Options { detail })
  })
}

fn time_sweep(axes: [Axis], count: Size, detail: Detail) {
  points = crowds(count, axes.size, crowd_count)
  time("{count} points, {axes.size} axes, {detail}, 20 widths", points, () => {
    widths = meanshift.widths_between(0.25, 8.0, 20)
    meanshift.sweep(axes, points, widths, Options { detail }).suggested()
  })
}

// Every peak is slight at first, so the new bars have to move nearly every point.
fn time_new_bars(axes: [Axis], count: Size) {
  points = crowds(count, axes.size, crowd_count)
  options = Options { detail: :rough, bars: Bars { least_weight: count } }
  swept = meanshift.sweep(axes, points, meanshift.widths_between(0.25, 8.0, 20), options)
  time("{count} points, {axes.size} axes, 20 widths, new bars", points, () => {
    swept.with_bars(Bars { least_weight: count / 100 }).suggested()
  })
}

// About one point in 3,000 is this far from the middle of its crowd.
fn time_greatest_distance(axes: [Axis], count: Size) {
  points = crowds(count, axes.size, crowd_count)
  options = Options { detail: :rough, greatest_distance: 4.0 }
  time("{count} points, {axes.size} axes, rough, 20 widths, greatest distance", points, () => {
    meanshift.sweep(axes, points, meanshift.widths_between(0.25, 8.0, 20), options).suggested()
  })
}

fn main() {
  plane = List.filled(2, Axis.straight())
  time_one_width(plane, 20_000, :exact)
  time_one_width(plane, 100_000, :exact)
  time_one_width(List.filled(8, Axis.straight()), 20_000, :exact)
  time_one_width(plane, 1_000_000, :fine)
  time_one_width([Axis.wrapping(0.0, 50.0)], 1_000_000, :fine)
  time_one_width(List.filled(3, Axis.straight()), 1_000_000, :rough)
  time_sweep(plane, 20_000, :exact)
  time_sweep(plane, 1_000_000, :rough)
  time_new_bars(plane, 1_000_000)
  time_greatest_distance(plane, 1_000_000)
}
