import ./curves { Curves }
import ./fixtures { grid_of, picks_of }
import ./order { Change }
import ./reports { report_of }

// Renders an order whose cells hold 1, 2, 3, 4, 0, 0, 7 and 8.
fn rendered(by: [Size], sizes: [Bool] = [true, true]) -> Text {
  grid = grid_of(["store Milan Zürich", "style Coat Dress", "size S M"])
  var order = Order(8), selection = grid.everything()
  quantities = [1, 2, 3, 4, 0, 0, 7, 8]
  changes = List.filled_by(8, cell => Change { cell, quantity: quantities[cell] })
  order.reach_target(1, grid.cells(selection), 25, changes, Curves(grid.cell_count))
  selection.picked[2] = picks_of(sizes)
  render(grid, order, Prices(8), :pieces, selection, by).trim_end()
}

test "a full table has subtotals, and leaves out empty rows" {
  expect rendered([0, 1, 2]) == """
    store   style   S   M  total
    Milan   Coat    1   2      3
    Milan   Dress   3   4      7
    Milan   total   4   6     10
    Zürich  Dress   7   8     15
    Zürich  total   7   8     15
    total          11  14     25
    """
}

test "the dimensions can come in any order, and the others are summed" {
  expect rendered([2, 0]) == """
    size   Milan  Zürich  total
    S          4       7     11
    M          6       8     14
    total     10      15     25
    """
}

test "a table covers only the selected cells" {
  expect rendered([1], sizes: [false, true])
    == "style  total\nCoat       2\nDress     12\ntotal     14"
  expect rendered([], sizes: [false, true]) == "total  14"
}

test "a member's name may have the word total in it" {
  plan = """
    dimension store: Milan, Paris
    dimension style: "Total look", Dress
    order = 40
    show order["total look"]
    """

  expect report_of(plan).text == """
    line 3: order = 40
      0 -> 40, moving 4 cells
    line 4: show order["total look"]
      total  20

    The order
      store  Total look  Dress  total
      Milan          10     10     20
      Paris          10     10     20
      total          20     20     40

    """
}

// The name is a table's own word for its subtotal, in any mix of capitals. Names are matched
// without the spaces around them, which a table doesn't show either.
test "no member's row or column is headed like a subtotal" {
  subtotal = rendered([0]).lines().last()?.cut(' ').0 else panic("a table has a last row")
  capitals = each(0..(1 << subtotal.size))
  var name = ""
  for at, c in subtotal.char_list() {
    name += if (capitals >> at) & 1 == 1 { "{c}".upper_ascii() } else { "{c}" }
  }

  longer = each("", "s", "-look")
  (left, right) = each(("", ""), ("\"", "\""), ("\" ", "\""), ("\"", "\u{a0}\""))
  written = "{left}{name}{longer}{right}"
  (stores, styles) = each(("{written}, Milan", "Dress"), ("Milan", "Dress, {written}"))
  source = "dimension store: {stores}\ndimension style: {styles}\norder = 4"
  report = report_of(source) catch mistakes {
    expect longer.is_empty()
    expect mistakes.all is [mistake]
      and source.lines()[mistake.line - 1][mistake.column - 1..].starts_with(written)
    return
  }

  // The last row and the last column are the only subtotals.
  printed = report.text.lower_ascii().replace("\u{a0}", " ")
  expect printed.words().list().count(word => word == subtotal) == 2
}
