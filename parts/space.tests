import random
import ./vectors

test "a distance is in the axes' units" {
  axes = [Axis.straight(10.0), Axis.straight(0.5)]
  expect distance(axes, [5.0, 1.0], [35.0, -1.0]) == 5.0
  expect distance(axes, [5.0, 1.0], [5.0, 1.0]) == 0.0 and distance([], [], []) == 0.0
}

test "a distance that's a whole number is exact" {
  axes = List.filled(3, Axis.straight())
  (x, y, z) = (each(0..12), each(0..12), each(0..12))
  squared = x * x + y * y + z * z
  if squared.isqrt().pow(2) == squared {
    expect distance(axes, [0.0, 0.0, 0.0], [F64(x), F64(y), F64(z)]) == F64(squared.isqrt())
  }
}

test "a distance on a wrapping axis is the chord, however the values are written" {
  hours = [Axis.wrapping(0.0, 24.0, 2.0)]
  radius = 12.0 / tau
  expect distance(hours, [each(22.0, -2.0, 46.0)], [each(2.0, 26.0)]).is_near(radius, 1e-12)
  expect distance(hours, [3.0], [15.0]).is_near(2.0 * radius, 1e-12)
  expect distance(hours, [0.0], [24.0]) == 0.0
}

test "a distance whose squares don't fit in a float is still right" {
  scale = each(1e-200, 1e200)
  axes = List.filled(2, Axis.straight())
  expect (distance(axes, [0.0, 0.0], [3.0 * scale, 4.0 * scale]) / scale).is_near(5.0, 1e-12)
  expect distance([Axis.straight(1e308)], [1e308], [-1e308]) == 2.0
}

test "a distance is what a climb measures, times the width" (seed: u32) {
  var rng = random.new(seed)
  axes = [Axis.wrapping(-3.0, 7.0, 1.5), Axis.straight(4.0), Axis.wrapping(0.0, 24.0)]
  a = List.filled_by(3, _ => rng.normal() * 20.0)
  b = List.filled_by(3, _ => rng.normal() * 20.0)
  width = 0.1 + rng.float() * 5.0
  scaled = Space.new(axes, [Point { position: a }, Point { position: b }], width)
  in_widths = vectors.distance(scaled.site_at(a, 1).place, scaled.site_at(b, 1).place)
  expect distance(axes, a, b).is_near(in_widths * width, 1e-9)
}
