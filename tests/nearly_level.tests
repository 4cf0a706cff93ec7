// A crowd has a peak however nearly level its top is, and ground that leads higher never is one.

import meanshift { Axis, Point, find_peaks, sweep }
import ./samples { line, weighted }

const minutes: List<Axis> = [Axis.wrapping(0.0, 1440.0)]

fn shift_with_busiest_minute() -> List<Point> {
  weighted(List.filled_by(240, index => (F64(480 + index), if index == 120 { 1001 } else { 1000 })))
}

test "a crowd whose top is just above level has a peak there" {
  found = find_peaks(each(minutes, line), shift_with_busiest_minute(), 15.0)
  expect found.peaks.map(peak => peak.position[0].round()) == [600.0]
}

test "a crowd whose top is just above level has one life" {
  set_time_limit(120s)
  swept = sweep(minutes, shift_with_busiest_minute(), [5.0, 10.0, 15.0, 20.0, 30.0])
  expect swept.levels.map(level => level.peaks.size) == [1, 1, 1, 1, 1]
  expect swept.lives.map(life => life.fate) == [:survived]
}
