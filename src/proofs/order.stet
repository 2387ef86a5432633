// Why changes that the order allows pass each of its checks.
part of order

// `now` is `before`, with these changes made.
spec fn has_changes(now: [Pieces], before: [Pieces], changes: [Change]) -> Bool {
  now.size == before.size
    and (every change in changes {
      change.cell < now.size and now[change.cell] == change.quantity
    })
    and every cell, quantity in now {
      quantity == before[cell] or any change in changes { change.cell == cell }
    }
}

proof fn one_more_change(now: [Pieces], before: [Pieces], changes: [Change], at: Int) {
  require 0 <= at < changes.size,
    changes.all_distinct(change => change.cell),
    changes[at].cell < now.size
  require has_changes(now, before, changes[..at])
  claim has_changes(
    now.with_item_at(changes[at].cell, changes[at].quantity),
    before,
    changes[..at + 1],
  )
}

proof fn sum_grows(cells: [Size], now: [Pieces], before: [Pieces], changes: [Change]) {
  require is_rising(cells),
    changes.all_distinct(change => change.cell),
    has_changes(now, before, changes)
  claim sum_of(cells, now) == sum_of(cells, before) + growth(cells, before, changes)
  decreases changes.size

  if changes.size == 0 {} else {
    last = changes[changes.size - 1]
    earlier = now.with_item_at(last.cell, before[last.cell])
    sum_grows(cells, earlier, before, changes[..changes.size - 1])
  }
}

proof fn hold_is_kept(hold: Hold, now: [Pieces], before: [Pieces], changes: [Change]) {
  require is_rising(hold.cells), every cell in hold.cells { cell < before.size }
  require changes.all_distinct(change => change.cell), has_changes(now, before, changes)
  require match hold.kind {
    :cells => every change in changes { not hold.cells.has(change.cell) }
    :total => growth(hold.cells, before, changes) == 0
  }

  claim match hold.kind {
    :cells => every cell in hold.cells { now[cell] == before[cell] }
    :total => hold.cells.sum(cell => now[cell]) == hold.cells.sum(cell => before[cell])
  }

  sum_grows(hold.cells, now, before, changes)
}

proof fn sum_by_range(cells: [Size], quantities: [Pieces], end: Int) {
  require end >= 0, is_rising(cells), every cell in cells { cell < end }
  claim sum_of(cells, quantities) == range_list(0, end)
    .sum(cell => if includes(cells, cell) { quantities.get(cell) else 0 } else { 0 })
  decreases end

  if end > 0 {
    rest = if cells.last() is some(last) and last == end - 1 {
      cells[..cells.size - 1]
    } else {
      cells
    }

    sum_by_range(rest, quantities, end - 1)
  }
}

// Changes that each move a cell are allowed just when their result keeps every hold and pack.
pub proof fn Order.allows_just_what_could_be(self, changes: [Change], after: [Pieces]) {
  require @has_cells_for(changes), after == changed(@quantities, changes)
  require every change in changes { change.quantity != @quantities[change.cell] }
  claim @allows(changes) == @could_be(after)

  prove every hold in @holds { keeps(changes, hold, @quantities) == is_kept(hold, after) } by {
    sum_grows(hold.cells, after, @quantities, changes)
  }
}
