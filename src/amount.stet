// The right side of an assignment: pieces and shares of totals, added and subtracted.
import ./grid { Grid, Selection }
import ./order { Order, Pieces, max_pieces }
import ./refusal { Refusal }

// Shares are in hundredths of a percent, and this is all of a total.
pub const whole = 10_000

pub type Term = pieces(Int) | share(Int, Selection)

pub fn Term.times(self, sign: Int) -> Term {
  match self {
    :pieces(count) => :pieces(sign * count)
    :share(part, selection) => :share(sign * part, selection)
  }
}

// Adds up the terms exactly, and then rounds once to the nearest piece, with a half going up.
pub fn evaluate(terms: [Term], grid: Grid, order: Order) -> Pieces {
  var sum: i128 = 0
  for term in terms {
    sum += match term {
      :pieces(count) => i128(count) * whole
      :share(part, selection) => i128(part) * order.total_of(grid.cells(selection))
    }
  }

  rounded = (sum + whole / 2).floor_div(whole)
  if rounded < 0 { fail Refusal.below_zero(rounded) }
  if rounded > max_pieces { fail Refusal.too_many_pieces }
  Int(rounded)
}
