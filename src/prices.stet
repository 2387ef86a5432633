// What a piece costs in each cell, and so what the cells are worth.
import ./grid { Grid }
import ./money { Price, max_price }
import ./order { Order }
import ./refusal { Refusal }

type PriceOrZero = Int where 0 <= it <= max_price

// Each cell's latest price, or 0 if it has none.
pub type Prices { pub readonly cents: List<PriceOrZero> }

pub fn Prices.new(cell_count: Size) -> Prices { Prices { cents: List.filled(cell_count, 0) } }

pub fn Prices.set(edit self, cells: [Size], price: Price) {
  for cell in cells { @cents[cell] = price }
}

// Refuses if a cell has no price, and names the first as the plan declared them.
pub fn Prices.check_cover(self, grid: Grid, cells: [Size]) {
  unpriced = cells.filter(cell => @cents[cell] == 0)
  if unpriced.min_by(cell => grid.declared_rank(cell)) is some(cell) {
    fail Refusal.no_price(grid.name_cell(cell))
  }
}

pub fn Prices.value(self, cell: Size, pieces: Int) -> i128 { i128(pieces) * @cents[cell] }

pub fn Prices.value_of(self, order: Order, cells: [Size]) -> i128 {
  cells.sum(cell => @value(cell, order.quantities[cell]))
}
