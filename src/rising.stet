// Lists of positions, such as cells or groups, that are kept in rising order.

// No position comes twice in such a list.
pub spec fn is_rising(positions: [Size]) -> Bool {
  every j in 0..positions.size {
    every i in 0..j { positions[i] < positions[j] }
  }
}

// This is `has`, for a proof's number, which may be of any size.
pub spec fn includes(positions: [Size], position: Int) -> Bool {
  any at in positions { at == position }
}

// A change at one position changes a sum just once, and only if the list has that position.
pub proof fn sum_after_change(
  positions: [Size],
  changed: Size,
  before: fn(Size) -> Int,
  after: fn(Size) -> Int,
) {
  require is_rising(positions), every at in positions { at == changed or after(at) == before(at) }
  claim positions.sum(after)
    == positions.sum(before)
      + if positions.has(changed) { after(changed) - before(changed) } else { 0 }
}

pub fn rank(rising: [Size], position: Size) -> Size {
  claim if is_rising(rising) and rising.has(position) { rising.get(result) == position }

  rising.partition_point(other => other < position)
}

pub fn has(rising: [Size], position: Size) -> Bool {
  claim if result or is_rising(rising) { result == rising.has(position) }

  rising.get(rank(rising, position)) == position
}
