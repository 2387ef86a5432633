// Works out which cells an assignment moves, and to what. It changes nothing itself.
import ./curves { Curves }
import ./deal { Dealer, Portion }
import ./grid { Grid, Selection }
import ./order { Change, Order }
import ./refusal { Refusal }

// Follows the proportions of the selected cells that aren't held, or the curves if they're empty.
pub fn propose(
  grid: Grid,
  order: Order,
  curves: Curves,
  selection: Selection,
  target: Int,
) -> List<Change> {
  cells = grid.cells(selection)
  if order.total_of(cells) == target { return [] }

  var frozen = Set<Size>(), lines = List<Int>()
  for hold in order.holds {
    if not hold.selection.overlaps(selection) { continue }
    frozen.extend(hold.cells)
    lines.push(hold.line)
  }

  free = cells.filter(cell => not frozen.has(cell))
  held_pieces = order.total_of(cells) - order.total_of(free)
  if free.is_empty() { fail Refusal.all_held(held_pieces, lines) }
  if target < held_pieces { fail Refusal.below_held(held_pieces, lines) }

  // Selecting only sizes that the curves leave out is a way to ask for them, so they share evenly.
  is_off_curve = cells.all(cell => curves.weights[cell] == 0)
  is_empty = order.total_of(free) == 0
  var portions = free.map(cell => {
    fallback = if is_off_curve { 1 } else { curves.weights[cell] }
    Portion { cell, weight: if is_empty { fallback } else { order.quantities[cell] } }
  })

  portions.retain(portion => portion.weight > 0)
  if portions.is_empty() { fail Refusal.off_curve(lines) }

  var dealer = Dealer(grid)
  dealer.deal(portions, target - held_pieces, 1)
  dealer.changes
}
