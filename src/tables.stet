// Prints part of an order as a table, with its subtotals.
part proofs/tables

import unicode
import ./grid { Axis, Grid, Selection }
import ./money
import ./order { Order }
import ./prices { Prices }
import ./rising { includes, is_rising }

// What a table's figures count.
pub type Unit = pieces | money

fn Unit.text(self, figure: i128) -> Text {
  claim result == if self is :pieces { "{figure}" } else { money.text(figure) }

  match self {
    :pieces => "{figure}"
    :money => money.text(figure)
  }
}

// Breaks the selected cells down by the dimensions in `by`. If there are several, the last one goes
// across the top, and each row ends with its total.
pub fn render(
  grid: Grid,
  order: Order,
  prices: Prices,
  unit: Unit,
  selection: Selection,
  by: [Size],
) -> Text {
  proved require order.is_on(grid)
  claim if by.is_empty() and unit is :pieces {
    result == "total  {order.total_in(grid, selection)}\n"
  }

  claim if by.is_empty() and unit is :money {
    result == "total  {money.text(prices.value_of(order, grid.cells(selection)))}\n"
  }

  if by.is_empty() {
    return match unit {
      :pieces => "total  {order.total_in(grid, selection)}\n"
      :money => "total  {money.text(prices.value_of(order, grid.cells(selection)))}\n"
    }
  }

  table = Table(grid, order, prices, unit, selection, by)
  var lines: List<List<Text>> = [table.header()]
  for row in take table.rows() { lines.push(table.words(row)) }

  alignments = List.filled_by(lines[0].size, at => {
    if at < table.label_count() { unicode.Align.left } else { unicode.Align.right }
  })

  unicode.format_table(lines, alignments)
}

type Table {
  grid: read Grid,
  order: read Order,
  prices: read Prices,
  unit: Unit,
  cells: List<Size>,
  axes: List<Axis>,
}
  claim @axes.size > 0 and every axis in @axes {
    axis.dimension < @grid.dimensions.size and is_rising(axis.members) and every cell in @cells {
      includes(axis.members, @grid.member_of(cell, axis.dimension))
    }
  }

fn Table.new(
  grid: Grid,
  order: Order,
  prices: Prices,
  unit: Unit,
  selection: Selection,
  by: [Size],
) -> Table {
  require not by.is_empty()
  claim identical(result.grid, grid) and identical(result.order, order)
  claim identical(result.prices, prices) and result.unit == unit
  claim grid.lists(selection, result.cells) and result.axes.map(axis => axis.dimension) == by

  axes = by.map(dimension => Axis { dimension, members: selection.members(dimension) })
  Table { grid, order, prices, unit, cells: grid.cells(selection), axes }
}

fn Table.label_count(self) -> Size { max(@axes.size - 1, 1) }

// The members that go across the top.
fn Table.columns(self) -> [Size] {
  if @axes.size > 1 { @axes[@axes.size - 1].members } else { [] }
}

// `members` are for the first few axes. If they're fewer than the labels, the row is a subtotal.
data Row { members: List<Size>, figures: List<i128>, total: i128 }

spec fn Table.has_member(self, cell: Size, axis: Int, member: Size) -> Bool {
  0 <= axis < @axes.size and @grid.member_of(cell, @axes[axis].dimension) == member
}

spec fn Table.is_under(self, members: [Size], cell: Size) -> Bool {
  every axis, member in members { @has_member(cell, axis, member) }
}

// What a cell counts for: its pieces, or its pieces times its price.
spec fn Table.amount(self, cell: Size) -> Int {
  pieces = @order.quantities.get(cell) else 0
  if @unit is :money { pieces * (@prices.cents.get(cell) else 0) } else { pieces }
}

spec fn Table.amount_where(self, is_counted: fn(Size) -> Bool) -> Int {
  @cells.sum(cell => if is_counted(cell) { @amount(cell) } else { 0 })
}

// Each of the row's numbers is the sum of just the cells that its labels and its heading name.
spec fn Table.is_right(self, row: Row) -> Bool {
  row.members.size <= @label_count()
    and row.total == @amount_where(cell => @is_under(row.members, cell))
    and (@columns().is_empty() or row.total == row.figures.sum())
    and row.figures.size == @columns().size
    and every column, member in @columns() {
      row.figures[column] == @amount_where(
        cell => @is_under(row.members, cell) and @has_member(cell, @axes.size - 1, member)
      )
    }
}

// What the rows add up to, without the subtotals.
spec fn Table.sum_of(self, rows: [Row]) -> Int {
  rows.sum(row => if row.members.size == @label_count() { row.total } else { 0 })
}

fn Table.rows(self) -> List<Row> {
  claim every row in result { @is_right(row) }

  // The last row is the whole table's total, and the rows that aren't subtotals add up to it.
  claim result.last() is some(last) and last.members.is_empty() and last.total == @sum_of(result)

  var rows = List<Row>()
  @add_block(edit rows, [], @figures())
  rows
}

// Returns a total for each combination of the axes' members, with the last axis changing fastest.
fn Table.figures(self) -> List<i128> {
  // No piece is left out or counted twice.
  claim result.sum() == @cells.sum(cell => @amount(cell))
  claim @is_block([], result)

  var places = List.filled(@cells.size, 0), count = 1
  for level, axis in @axes {
    invariant places.size == @cells.size and count * @span(level) == @span(0)

    count *= axis.members.size
    for at, cell in @cells {
      // The cells that are done are placed by one more axis than the rest.
      invariant every other, its in @cells {
        @is_placed(its, if other < at { level + 1 } else { level }, places[other])
      }

      member = @grid.member(cell, axis.dimension)
      rank = axis.members.partition_point(other => other < member)
      proof @places_further(cell, level, places[at], rank)
      places[at] = places[at] * axis.members.size + rank
    }
  }

  var totals = List.filled(count, i128(0))
  for at, cell in @cells { totals[places[at]] += @figure(cell) }

  totals
}

fn Table.figure(self, cell: Size) -> i128 {
  claim result == @amount(cell)

  match @unit {
    :pieces => @order.quantities[cell]
    :money => @prices.value(cell, @order.quantities[cell])
  }
}

// Adds the rows that begin with `members`. The whole table ends with its total, and so does each
// member of the first dimension.
fn Table.add_block(self, edit rows: List<Row>, members: [Size], totals: [i128]) {
  proved require members.size <= @label_count() and @is_block(members, totals)
  proved require every row in rows { @is_right(row) }
  claim every row in rows { @is_right(row) }
  claim @sum_of(rows) == @sum_of(old rows) + totals.sum()
  claim if members.is_empty() {
    rows.last() is some(last) and last.members.is_empty() and last.total == totals.sum()
  }

  // Most combinations of several dimensions are empty in a real order, and would bury the rest.
  if not members.is_empty() and @label_count() > 1 and totals.sum() == 0 { return }
  if members.size == @label_count() { return rows.push(@row(members, totals)) }

  below = @axes[members.size].members
  size = totals.size / below.size
  prove size == @span(members.size + 1)
  for at, member in below {
    invariant at * size <= totals.size
      and @sum_of(rows) == @sum_of(old rows) + totals[..at * size].sum()

    part = totals[at * size..(at + 1) * size]
    proof @part_is_block(members, totals, at, part)
    @add_block(edit rows, copy members + [member], part)
  }

  if members.size <= 1 { rows.push(@row(members, totals)) }
}

// Returns a row that sums `totals` by column.
fn Table.row(self, members: [Size], totals: [i128]) -> Row {
  proved require members.size <= @label_count() and @is_block(members, totals)
  claim @is_right(result) and result.members == members and result.total == totals.sum()

  var figures = List.filled(@columns().size, i128(0))
  if not figures.is_empty() {
    for at, total in totals {
      invariant figures.size == @columns().size and figures.sum() == totals[..at].sum()
      invariant every column, figure in figures { figure == @column_sum(members, column, at) }

      prove every column in 0..figures.size {
        @column_sum(members, column, at + 1)
          == @column_sum(members, column, at) + if at % figures.size == column { total } else { 0 }
      } by {
        @column_grows(members, totals, column, at)
      }

      figures[at % figures.size] += total
    }

    prove every column, member in @columns() {
      figures[column] == @amount_where(
        cell => @is_under(members, cell) and @has_member(cell, @axes.size - 1, member)
      )
    } by {
      @column_is_whole(members, column)
    }
  }

  proof @block_adds_up(members, totals, totals.size)
  Row { members: copy members, figures, total: totals.sum() }
}

fn Table.name(self, axis: Size, member: Size) -> Text {
  @grid.dimensions[@axes[axis].dimension].members[member]
}

fn Table.header(self) -> List<Text> {
  labels = @axes[..@label_count()].map(axis => copy @grid.dimensions[axis.dimension].name)
  labels + @columns().map(member => @name(@axes.size - 1, member)) + ["total"]
}

fn Table.words(self, row: Row) -> List<Text> {
  proved require row.members.size <= @label_count()

  // The labels name the row's members, and each number is written in its own column.
  claim result.size == @label_count() + row.figures.size + 1
  claim every axis, member in row.members { result[axis] == @name(axis, member) }
  claim every column, figure in row.figures {
    result[@label_count() + column] == @unit.text(figure)
  }

  claim result[result.size - 1] == @unit.text(row.total)

  var words = List.filled_by(row.members.size, axis => @name(axis, row.members[axis]))
  if words.size < @label_count() { words.push("total") }
  words.grow_to(@label_count(), "")
  words + row.figures.map(figure => @unit.text(figure)) + [@unit.text(row.total)]
}
