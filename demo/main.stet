// Finds the busy times of a taxi stand without being told how many there are, and draws how the
// peaks merge as the smoothing grows.

import meanshift { Axis, Life, Point, Sweep }
import random

// Each ride is a time of day, weighted by its passengers. The late rush lies across midnight.
fn made_up_rides() -> List<Point> {
  var rng = random.new(3), rides = List<Point>()
  for (hour, spread, count) in [(8.0, 0.6, 90), (17.5, 0.8, 170), (23.9, 0.7, 110)] {
    for _ in 0..count {
      time = (hour + rng.normal() * spread).floor_mod(24.0)
      rides.push(Point { position: [time], weight: 1 + rng.below(3) })
    }
  }

  rides
}

fn clock_time(hour: F64) -> Text {
  minutes = (hour * 60.0).round().to_int() else panic("a peak is within the day")
  "{(minutes / 60 % 24).zero_pad(2)}:{(minutes % 60).zero_pad(2)}"
}

// Each row is a width, and each column is 20 minutes.
fn draw(swept: Sweep) {
  Console.print("width  {[0, 6, 12, 18].map(hour => "{hour}h".pad_end(18)).join("")}  peaks")
  for level in swept.levels {
    var row = List<Str>.filled(72, " ")
    for peak in level.peaks { row[(peak.position[0] * 3.0).to_int_clamped(0, 71)] = "*" }
    note = if level.width == swept.suggested().width { "  <- suggested" } else { "" }
    Console.print(
      "{level.width.to_fixed(2).pad_start(5)} |{row.join("")}| {level.peaks.size}{note}"
    )
  }
}

fn describe(life: Life) -> Text {
  ending = match life.fate {
    :survived => "and never merges"
    :merged_into(id) => "then merges into peak {id}"
    :unsettled => "then fails to settle"
  }

  "lives from width {life.first_width.to_fixed(2)} to {life.last_width.to_fixed(2)}, {ending}"
}

fn main() {
  widths = meanshift.widths_between(0.1, 8.0, 14)
  swept = meanshift.sweep([Axis.wrapping(0.0, 24.0)], made_up_rides(), widths)
  draw(swept)
  Console.print("")
  for peak in swept.suggested().peaks {
    time = clock_time(peak.position[0])
    Console.print(
      "Peak {peak.id} at {time} has {peak.weight} passengers in {peak.members.size} rides."
    )
    Console.print("  It {describe(swept.lives[peak.id])}.")
  }
}
