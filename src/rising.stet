// Lists of positions, such as cells or groups, that are kept in rising order.

// No position comes twice in such a list.
pub spec fn is_rising(positions: [Size]) -> Bool {
  every j in 0..positions.size {
    every i in 0..j { positions[i] < positions[j] }
  }
}

// This is `has`, for a proof's number, which may be of any size.
pub spec fn includes(positions: [Size], position: Int) -> Bool {
  any at in positions { at == position }
}

// A change at one position changes a sum just once, and only if the list has that position.
pub proof fn sum_after_change(
  positions: [Size],
  changed: Size,
  before: fn(Size) -> Int,
  after: fn(Size) -> Int,
) {
  require is_rising(positions), every at in positions { at == changed or after(at) == before(at) }
  claim positions.sum(after)
    == positions.sum(before)
      + if positions.has(changed) { after(changed) - before(changed) } else { 0 }
}

// A sum only needs the positions where there's something to add, in any order.
pub proof fn sum_over_few(positions: [Size], few: [Size], term: fn(Size) -> Int) {
  require is_rising(positions), few.all_distinct(at => at)
  require every at in positions { term(at) == 0 or few.has(at) }
  claim positions.sum(term) == few.sum(at => if positions.has(at) { term(at) } else { 0 })

  sum_in_common(positions, few, term)
}

proof fn sum_in_common(positions: [Size], few: [Size], term: fn(Size) -> Int) {
  require is_rising(positions), few.all_distinct(at => at)
  claim positions.sum(at => if few.has(at) { term(at) } else { 0 })
    == few.sum(at => if positions.has(at) { term(at) } else { 0 })
  decreases few.size

  if few.last() is some(last) {
    rest = few[..few.size - 1]
    sum_in_common(positions, rest, term)
    sum_after_change(
      positions,
      last,
      at => if rest.has(at) { term(at) } else { 0 },
      at => if few.has(at) { term(at) } else { 0 },
    )
  }
}

pub fn rank(rising: [Size], position: Size) -> Size {
  claim if is_rising(rising) and rising.has(position) { rising.get(result) == position }

  rising.partition_point(other => other < position)
}

pub fn has(rising: [Size], position: Size) -> Bool {
  claim if result or is_rising(rising) { result == rising.has(position) }

  rising.get(rank(rising, position)) == position
}
