// Why an input was refused. Each Size is an index into the points, the axes or the widths.

pub type Problem =
  | bad_axis(Size)
  | bad_width(F64)
  | no_widths
  | widths_not_rising(Size)
  | wrong_dimensions(Size)
  | not_finite(Size)
  | negative_weight(Size)
  | too_heavy
  | out_of_scale(Size)
  | bad_least_weight(Int)
  | bad_least_share(F64)
  | bad_greatest_distance(F64)

pub Problem is Shown {
  fn text(self) -> Text {
    match self {
      :bad_axis(axis) =>
        "axis {axis} needs a finite unit above 0, and if it wraps, a low below its high"
      :bad_width(width) => "a width has to be finite and above 0, which {width} isn't"
      :no_widths => "a sweep needs at least one width"
      :widths_not_rising(index) => "width {index} isn't greater than the one before it"
      :wrong_dimensions(point) => "point {point} doesn't have one number for each axis"
      :not_finite(point) => "point {point} has a number that isn't finite"
      :negative_weight(point) => "point {point} has a negative weight"
      :too_heavy => "the total weight doesn't fit in an Int"
      :out_of_scale(axis) => "axis {axis} is too large or too small to measure in widths"
      :bad_least_weight(weight) => "the least weight has to be 0 or more, which {weight} isn't"
      :bad_least_share(share) => "the least share has to be from 0 to 1, which {share} isn't"
      :bad_greatest_distance(distance) =>
        "the greatest distance has to be finite and above 0, which {distance} isn't"
    }
  }
}
