// What a piece costs in each cell, and so what the cells are worth.
import ./grid { Grid, Selection }
import ./money { Price, max_price }
import ./order { Order, Pieces, Preview }
import ./refusal { Refusal }
import ./rising { includes }

type PriceOrZero = Int where 0 <= it <= max_price

// Each cell's latest price, or 0 if it has none.
pub type Prices { pub readonly cents: List<PriceOrZero> }

// What some cells are worth: the sum of their pieces times their prices.
pub spec fn Prices.worth(self, cells: [Size], quantities: [Pieces]) -> Int {
  cells.sum(cell => (quantities.get(cell) else 0) * (@cents.get(cell) else 0))
}

// What one cell gains in worth, between two lists of quantities.
pub spec fn Prices.gain_at(self, cell: Size, before: [Pieces], after: [Pieces]) -> Int {
  price = @cents.get(cell) else 0
  (after.get(cell) else 0) * price - (before.get(cell) else 0) * price
}

pub spec fn Prices.cover(self, cells: [Size]) -> Bool {
  every cell in cells { cell < @cents.size and @cents[cell] > 0 }
}

pub fn Prices.new(cell_count: Size) -> Prices {
  claim result.cents == List.filled(cell_count, 0)

  Prices { cents: List.filled(cell_count, 0) }
}

// These are the prices `before`, but with a new one for the cells that `scope` names.
pub spec fn Prices.is_repriced(
  self,
  before: Prices,
  grid: Grid,
  scope: Selection,
  price: Int,
) -> Bool {
  @cents.size == before.cents.size and every cell, cents in before.cents {
    @cents[cell] == if grid.names(scope, cell) { price } else { cents }
  }
}

pub fn Prices.set(edit self, grid: Grid, scope: Selection, price: Price) {
  claim @is_repriced(old self, grid, scope, price)

  cells = grid.cells(scope)
  for at, cell in cells {
    invariant @cents.size == old @cents.size and every other, before in old @cents {
      @cents[other] == if includes(cells[..at], other) { price } else { before }
    }

    @cents[cell] = price
  }
}

// Refuses if a cell has no price, and names the first as the plan declared them.
pub fn Prices.check_cover(self, grid: Grid, cells: [Size]) {
  claim succeeds == @cover(cells)

  unpriced = cells.filter(cell => @cents[cell] == 0)
  if unpriced.min_by(cell => grid.declared_rank(cell)) is some(cell) {
    fail Refusal.no_price(grid.name_cell(cell))
  }
}

pub fn Prices.value(self, cell: Size, pieces: Int) -> i128 { i128(pieces) * @cents[cell] }

pub fn Prices.value_of(self, order: Order, cells: [Size]) -> i128 {
  claim result == @worth(cells, order.quantities)

  cells.sum(cell => @value(cell, order.quantities[cell]))
}

pub fn Prices.value_after(self, preview: Preview, cells: [Size]) -> i128 {
  claim result == @worth(cells, preview.quantities())

  cells.sum(cell => @value(cell, preview.quantity(cell)))
}

// What the previewed changes would add to one cell's worth.
pub fn Prices.gain(self, preview: Preview, cell: Size) -> i128 {
  claim result == @gain_at(cell, preview.before, preview.quantities())

  @value(cell, preview.growth(cell) else return 0)
}

// What the cells would gain in worth, if those in `scope` had a new price.
pub fn Prices.gain_if_set(
  self,
  grid: Grid,
  order: Order,
  cells: [Size],
  scope: Selection,
  price: Price,
) -> i128 {
  proved require order.is_on(grid) and @cents.size == grid.cell_count
  claim every next: Prices {
    if next.is_repriced(self, grid, scope, price) {
      @worth(cells, order.quantities) + result == next.worth(cells, order.quantities)
    }
  }

  cells.sum(cell => {
    if grid.contains(scope, cell) {
      i128(order.quantities[cell]) * (price - @cents[cell])
    } else {
      0
    }
  })
}
