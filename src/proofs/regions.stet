// Why no cell is in two lots, and each lot is in just the sums that its cells are in.
part of spread

// A cell is in some sum, and is in just those that these say.
spec fn has_sums(
  cell: Size,
  is_selected: Bool,
  totals: [Size],
  selected: [Size],
  held_totals: [List<Size>],
) -> Bool {
  is_selected == selected.has(cell)
    and (is_selected or totals.size > 0)
    and is_rising(totals)
    and (every total in totals { total < held_totals.size })
    and every total, cells in held_totals { includes(totals, total) == cells.has(cell) }
}

spec fn is_map_into(found: [Region], region_of: Map<Size, Size>) -> Bool {
  found.size > 0
    and not found[0].is_selected
    and found[0].held_totals.size == 0
    and every _, region in region_of { region < found.size }
}

// Each cell of the selection or of a held total has a region, which is in the same sums as it is.
spec fn is_division(
  found: [Region],
  region_of: Map<Size, Size>,
  selected: [Size],
  held_totals: [List<Size>],
) -> Bool {
  is_map_into(found, region_of)
    and (every cell in selected { region_of.has(cell) })
    and (every cells in held_totals {
      every cell in cells { region_of.has(cell) }
    })
    and every cell, at in region_of {
      has_sums(cell, found[at].is_selected, found[at].held_totals, selected, held_totals)
    }
}

spec fn is_part(part: Region, whole: Region, total: Size) -> Bool {
  part.is_selected == whole.is_selected and part.held_totals == whole.held_totals + [total]
}

// Each of `cells` has moved to a part of the region that it was in, and no other cell has moved.
spec fn is_split(
  found: [Region],
  region_of: Map<Size, Size>,
  before: [Region],
  earlier: Map<Size, Size>,
  cells: [Size],
  total: Size,
) -> Bool {
  is_map_into(before, earlier)
    and is_map_into(found, region_of)
    and found.size >= before.size
    and (every at, region in before { found[at] == region })
    and (every cell in cells {
      region_of.get(cell) is some(at)
        and is_part(found[at], before[earlier.get(cell) else 0], total)
    })
    and every cell: Size { cells.has(cell) or region_of.get(cell) == earlier.get(cell) }
}

proof fn splitting_divides(
  found: [Region],
  region_of: Map<Size, Size>,
  before: [Region],
  earlier: Map<Size, Size>,
  selected: [Size],
  held_totals: [List<Size>],
) {
  require 0 < held_totals.size <= 1 << 56

  spec total = held_totals.size - 1

  require is_division(before, earlier, selected, held_totals[..total])
  require is_split(found, region_of, before, earlier, held_totals[total], total)

  claim is_division(found, region_of, selected, held_totals)

  prove every cell, at in region_of {
    has_sums(cell, found[at].is_selected, found[at].held_totals, selected, held_totals)
  } by {
    whole = before[earlier.get(cell) else 0]
    prove every early in 0..total {
      includes(whole.held_totals, early) == held_totals[..total][early].has(cell)
    }
  }
}

spec fn are_regions(found: [Region], selected: [Size], held_totals: [List<Size>]) -> Bool {
  (every region in found {
    is_rising(region.cells) and every cell in region.cells {
      has_sums(cell, region.is_selected, region.held_totals, selected, held_totals)
    }
  })
    and every j in 0..found.size {
      every i in 0..j {
        every cell in found[i].cells { not found[j].cells.has(cell) }
      }
    }
}

spec fn Region.has_lot(self, lot: Lot) -> Bool {
  lot.is_selected == @is_selected
    and lot.held_totals == @held_totals
    and every portion in lot.portions { @cells.has(portion.cell) }
}

// A lot has some different cells of the order, and gives their pack and their pieces.
spec fn is_lot(order: Order, lot: Lot) -> Bool {
  lot.portions.size > 0
    and lot.portions.all_distinct(portion => portion.cell)
    and (every portion in lot.portions {
      portion.weight > 0 and order.packs.get(portion.cell) == lot.pack
    })
    and lot.pieces == lot.portions.sum(portion => order.quantities.get(portion.cell) else 0)
}

spec fn is_placed(lot: Lot, selected: [Size], held_totals: [List<Size>]) -> Bool {
  every portion in lot.portions {
    has_sums(portion.cell, lot.is_selected, lot.held_totals, selected, held_totals)
  }
}

spec fn is_outside(lot: Lot, cells: [Size]) -> Bool {
  every portion in lot.portions { not cells.has(portion.cell) }
}

spec fn are_apart(lot: Lot, other: Lot) -> Bool {
  every portion in lot.portions {
    every theirs in other.portions { portion.cell != theirs.cell }
  }
}

spec fn are_distinct(lots: [Lot]) -> Bool {
  every j in 0..lots.size {
    every i in 0..j { are_apart(lots[i], lots[j]) }
  }
}

spec fn are_lots(order: Order, lots: [Lot], selected: [Size], held_totals: [List<Size>]) -> Bool {
  are_distinct(lots)
    and every lot in lots { is_lot(order, lot) and is_placed(lot, selected, held_totals) }
}

proof fn lots_are_valid(order: Order, lots: Lots, selected: [Size], held_totals: [List<Size>]) {
  require are_lots(order, lots.all, selected, held_totals),
    lots.held_total_count == held_totals.size
  claim lots.is_valid()
}
