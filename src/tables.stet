// Prints part of an order as a table, with its subtotals.
import unicode
import ./grid { Grid, Selection }
import ./order { Order }

// Breaks the selected cells down by the dimensions in `by`. If there are several, the last one goes
// across the top, and each row ends with its total.
pub fn render(grid: Grid, order: Order, selection: Selection, by: [Size]) -> Text {
  if by.is_empty() { return "total  {order.total_of(grid.cells(selection))}\n" }

  axes = by.map(dimension => Axis { dimension, members: selection.members(dimension) })
  down = if axes.size > 1 { axes[..axes.size - 1] } else { axes[..] }
  headings = if axes.size > 1 { axes[down.size].names(grid) } else { [] }

  var header = down.map(axis => copy grid.dimensions[axis.dimension].name) + headings
  header.push("total")
  var table = Table { rows: [header], label_count: down.size, column_count: headings.size }
  table.add_block(grid, down, [], figures(grid, order, grid.cells(selection), axes))

  alignments = List.filled_by(table.rows[0].size, at => {
    if at < down.size { unicode.Align.left } else { unicode.Align.right }
  })

  unicode.format_table(table.rows, alignments)
}

// The selected members of one dimension.
data Axis { dimension: Size, members: List<Size> }

fn Axis.names(self, grid: Grid) -> List<Text> {
  @members.map(member => copy grid.dimensions[@dimension].members[member])
}

// Returns a total for each combination of the axes' members, with the last axis changing fastest.
fn figures(grid: Grid, order: Order, cells: [Size], axes: [Axis]) -> List<Int> {
  // No piece is left out or counted twice.
  claim result.sum() == cells.sum(cell => order.quantities[cell])

  var places = List.filled(cells.size, 0), count = 1
  for axis in axes {
    count *= axis.members.size
    for at, cell in cells {
      member = grid.member(cell, axis.dimension)
      places[at] = places[at] * axis.members.size + axis.members.partition_point(m => m < member)
    }
  }

  var totals = List.filled(count, 0)
  for at, cell in cells { totals[places[at]] += order.quantities[cell] }
  totals
}

type Table { rows: List<List<Text>>, label_count: Size, column_count: Size }

// Adds the rows that begin with `labels`. The whole table ends with its total, and so does each
// member of the first dimension.
fn Table.add_block(edit self, grid: Grid, down: [Axis], labels: [Text], totals: [Int]) {
  // Most combinations of several dimensions are empty in a real order, and would bury the rest.
  if not labels.is_empty() and down.size > 1 and totals.sum() == 0 { return }
  if labels.size == down.size { return @add_row(labels, totals) }

  names = down[labels.size].names(grid)
  size = totals.size / names.size
  for at, name in names {
    @add_block(grid, down, copy labels + [name], totals[at * size..(at + 1) * size])
  }

  if labels.size <= 1 { @add_row(copy labels + ["total"], totals) }
}

// Adds a row that sums `totals` by column.
fn Table.add_row(edit self, labels: [Text], totals: [Int]) {
  var row = copy labels
  row.grow_to(@label_count, "")
  for column in 0..@column_count {
    var sum = 0
    for at in column..totals.size by @column_count { sum += totals[at] }
    row.push("{sum}")
  }

  row.push("{totals.sum()}")
  @rows.push(row)
}
