// Works out which cells an assignment moves, and to what. It changes nothing itself.
import ./deal { Dealer, Portion }
import ./grid { Grid, Selection }
import ./order { Change, Order }

// Follows the proportions of the selected cells, or spreads evenly if they're all empty.
pub fn propose(grid: Grid, order: Order, selection: Selection, target: Int) -> List<Change> {
  cells = grid.cells(selection)
  var portions = cells.map(cell => Portion { cell, weight: order.quantities[cell] })
  portions.retain(portion => portion.weight > 0)
  if portions.is_empty() { portions = cells.map(cell => Portion { cell, weight: 1 }) }

  var dealer = Dealer(grid)
  dealer.deal(portions, target, 1)
  dealer.changes
}
