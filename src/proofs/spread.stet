// Why the changes that are dealt from the lots reach the target and keep every hold.
part of spread

// Each hold that overlaps the area is in play.
spec fn is_followed(area: Selection, holds: [Hold], is_in_play: [Bool]) -> Bool {
  is_in_play.size == holds.size
    and every at, hold in holds { is_in_play[at] or hold.selection.is_apart_from(area) }
}

spec fn only_adds(
  holds: [Hold],
  is_in_play: [Bool],
  reached: [Selection],
  was_in_play: [Bool],
  waiting: [Selection],
) -> Bool {
  is_in_play.size == holds.size
    and was_in_play.size == holds.size
    and (every area in waiting { reached.has(area) })
    and every at, hold in holds {
      if was_in_play[at] {
        is_in_play[at]
      } else {
        not is_in_play[at] or hold.kind is :cells or reached.has(hold.selection)
      }
    }
}

// A hold is left out only if it's apart from the selection, and from each total that's in play.
spec fn are_in_play(in_play: [read Hold], holds: [Hold], selection: Selection) -> Bool {
  (every hold in in_play {
    any other in holds { other == hold }
  })
    and every hold in holds {
      (any other in in_play { other == hold })
        or (hold.selection.is_apart_from(selection) and every other in in_play {
          other.kind is :cells or hold.selection.is_apart_from(other.selection)
        })
    }
}

spec fn is_thawed(free: [Size], cells: [Size], frozen: Set<Size>) -> Bool {
  is_rising(free)
    and every cell: Size { free.has(cell) == (cells.has(cell) and not frozen.has(cell)) }
}

// The cell is among those that the spread works on.
spec fn is_free(cell: Size, free: [Size], held_totals: [List<Size>]) -> Bool {
  free.has(cell) or any cells in held_totals { cells.has(cell) }
}

// As far as the free cells go, `part` is all of `cells`.
spec fn agrees(part: [Size], cells: [Size], free: [Size], held_totals: [List<Size>]) -> Bool {
  every cell: Size {
    if is_free(cell, free, held_totals) { part.has(cell) == cells.has(cell) }
  }
}

// Each hold has none of the free cells, or is a total that the spread knows of.
spec fn is_safe(order: Order, cells: [Size], free: [Size], held_totals: [List<Size>]) -> Bool {
  agrees(free, cells, free, held_totals) and every hold in order.holds {
    (every cell in hold.cells { not is_free(cell, free, held_totals) })
      or (hold.kind is :total
        and any part in held_totals { agrees(part, hold.cells, free, held_totals) })
  }
}

proof fn free_cells_are_safe(
  grid: Grid,
  order: Order,
  selection: Selection,
  cells: [Size],
  holds: [read Hold],
  frozen: Set<Size>,
  free: [Size],
  held_totals: [List<Size>],
) {
  require order.is_on(grid),
    grid.lists(selection, cells),
    are_in_play(holds, order.holds, selection)
  require every cell: Size {
    frozen.has(cell) == any hold in holds { hold.kind is :cells and hold.cells.has(cell) }
  }

  require is_thawed(free, cells, frozen)

  spec totals = holds.filter(hold => hold.kind is :total)

  require held_totals.size == totals.size,
    every at, hold in totals { is_thawed(held_totals[at], hold.cells, frozen) }

  claim is_safe(order, cells, free, held_totals)
  claim every cell: Size {
    if is_free(cell, free, held_totals) { may_move(grid, order, selection, cell) }
  }

  prove every hold in order.holds {
    every cell in hold.cells {
      if not any other in holds { other == hold } { not is_free(cell, free, held_totals) }
    }
  } by {
    grid.apart_share_no_cell(hold.selection, selection, cell)
  }
}

spec fn has_cell(lot: Lot, cell: Size) -> Bool {
  any portion in lot.portions { portion.cell == cell }
}

// Among the lots' cells, `cells` are just those of the lots that are in this sum.
spec fn matches(lots: Lots, sum: Int, cells: [Size]) -> Bool {
  every lot in lots.all {
    every portion in lot.portions { cells.has(portion.cell) == lots.is_in(lot, sum) }
  }
}

// The changes give each of the first `count` lots its size.
spec fn is_deal(order: Order, lots: Lots, sizes: [Int], changes: [Change], count: Int) -> Bool {
  0 <= count <= lots.all.size
    and changes.all_distinct(change => change.cell)
    and (every change in changes {
      change.cell < order.packs.size
        and change.quantity % order.packs[change.cell] == 0
        and any at in 0..count { has_cell(lots.all[at], change.cell) }
    })
    and every sum: Size {
      every cells: List<Size> {
        if matches(lots, sum, cells) {
          growth(cells, order.quantities, changes) == lots.growth(sum, sizes, count)
        }
      }
    }
}

proof fn one_more_lot(
  order: Order,
  lots: Lots,
  sizes: [Int],
  before: [Change],
  more: [Change],
  at: Int,
) {
  require 0 <= at < lots.all.size, sizes.size == lots.all.size, are_distinct(lots.all)

  spec lot = lots.all[at]

  require is_deal(order, lots, sizes, before, at), is_lot(order, lot)
  require more.size == lot.portions.size, more.sum(change => change.quantity) == sizes[at]
  require every index, change in more {
    change.cell == lot.portions[index].cell and change.quantity % lot.pack == 0
  }

  claim is_deal(order, lots, sizes, before + more, at + 1)

  prove every sum: Size {
    every cells: List<Size> {
      if matches(lots, sum, cells) {
        growth(cells, order.quantities, before + more) == lots.growth(sum, sizes, at + 1)
      }
    }
  }
}

proof fn dealing_keeps_rules(
  order: Order,
  cells: List<Size>,
  free: [Size],
  held_totals: [List<Size>],
  lots: Lots,
  target: Int,
  sizes: [Int],
  changes: [Change],
) {
  require is_safe(order, cells, free, held_totals), are_lots(order, lots.all, free, held_totals)
  require lots.held_total_count == held_totals.size, lots.reach(target, sizes)
  require is_deal(order, lots, sizes, changes, sizes.size)
  claim order.allows(changes) and lots.total + growth(cells, order.quantities, changes) == target
  claim every change in changes { is_free(change.cell, free, held_totals) }

  prove every lot in lots.all {
    every portion in lot.portions { is_free(portion.cell, free, held_totals) }
  } by {
    prove lot.is_selected or includes(lot.held_totals, lot.held_totals[0])
  }

  prove every change in changes { is_free(change.cell, free, held_totals) }
  prove matches(lots, lots.held_total_count, cells)
  prove every hold in order.holds {
    every at, part in held_totals {
      if agrees(part, hold.cells, free, held_totals) {
        growth(hold.cells, order.quantities, changes) == 0
      }
    }
  } by {
    prove matches(lots, at, hold.cells)
  }

  prove every hold in order.holds {
    if every cell in hold.cells { not is_free(cell, free, held_totals) } {
      (every change in changes { not hold.cells.has(change.cell) })
        and growth(hold.cells, order.quantities, changes) == 0
    }
  }
}
