import ../deal { Portion }
import ../fixtures { grid_of }

// With every store or just a few, since a sparse pair of axes is numbered in another way.
test "two cells share a subtotal just if they share its members" {
  names = List.filled_by(12, at => "m{at}").join(" ")
  grid = grid_of(["store {names}", "style {names}", "size S M"])
  everything = grid.everything()
  step = each(1, 23)
  cells = grid.cells(everything).filter(cell => cell % step == 0)
  portions = cells.map(cell => Portion { cell, weight: 1 })
  lot = Lot { portions, pack: 1, pieces: 0, is_empty: true, is_selected: true, held_totals: [] }
  axes = grid.axes_of([everything])
  subtotals = Subtotals(grid, axes, [lot])

  var first = subtotals.buffer(), second = subtotals.buffer()
  for one in cells {
    for other in cells {
      subtotals.find(one, edit first)
      subtotals.find(other, edit second)
      alike = axes.count(axis => axis.place(grid, one) == axis.place(grid, other))
      expect first.count(number => second.has(number)) == alike * (alike + 1) / 2
    }
  }
}
