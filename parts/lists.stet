// A list helper that the steps of an ascent share.

import ./grouping { are_below }

// Returns the items that are present, and the index among them that each one was given.
pub fn compact<T: Owned>(take items: List<T?>) -> (List<T>, List<Size?>) {
  claim result.1.size == old items.size and are_below(result.1, result.0.size)
  claim every value in result.0 {
    any item in old items { item is some(same) and identical(same, value) }
  }

  var present = List<T>(), index_of = List<Size?>()
  for item in take items {
    index_of.push(if item is none { none } else { present.size })
    if take item is some(value) { present.push(value) }
  }

  (present, index_of)
}
