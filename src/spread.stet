// Works out which cells an assignment moves, and to what. It changes nothing itself.
import ./curves { Curves }
import ./deal { Dealer, Portion }
import ./grid { Grid, Selection }
import ./order { Change, Order }

// Follows the proportions of the selected cells, or the curves if they're all empty.
pub fn propose(
  grid: Grid,
  order: Order,
  curves: Curves,
  selection: Selection,
  target: Int,
) -> List<Change> {
  cells = grid.cells(selection)
  var portions = cells.map(cell => Portion { cell, weight: order.quantities[cell] })
  portions.retain(portion => portion.weight > 0)
  if portions.is_empty() { portions = by_curve(curves, cells) }

  var dealer = Dealer(grid)
  dealer.deal(portions, target, 1)
  dealer.changes
}

// Selecting only sizes that the curves leave out is a way to ask for them, so they share evenly.
fn by_curve(curves: Curves, cells: [Size]) -> List<Portion> {
  on_curve = cells.filter(cell => curves.weights[cell] > 0)
  if on_curve.is_empty() { return cells.map(cell => Portion { cell, weight: 1 }) }
  on_curve.map(cell => Portion { cell, weight: curves.weights[cell] })
}
