// Why a held total that's named in a refusal rules out the target by itself.
part of assignment

proof fn hold_is_in_the_way(
  grid: Grid,
  order: Order,
  selection: Selection,
  target: Int,
  hold: Hold,
) {
  require order.is_on(grid), order.holds.has(hold), hold.kind is :total, hold.figures.size == 1

  spec held = hold.figures[0]

  require (target > held and selection.is_part_of(hold.selection))
    or (target < held and hold.selection.is_part_of(selection))

  claim is_in_the_way(grid, order, selection, target, held, hold.line)

  // Whichever of the two is the part would need more pieces than the whole.
  prove every other: Order {
    other.pieces_in(grid, hold.selection) != held or other.pieces_in(grid, selection) != target
  } by {
    if target > held {
      other.part_has_no_more(grid, selection, hold.selection)
    } else {
      // Here the held total is the part.
      other.part_has_no_more(grid, hold.selection, selection)
    }
  }
}
