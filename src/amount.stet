// The right side of an assignment: pieces and shares of totals, added and subtracted.
import ./grid { Grid, Selection }
import ./order { Order, Pieces, max_pieces }
import ./refusal { Refusal }

// Shares are in hundredths of a percent, and this is all of a total.
pub const whole = 10_000

pub type Term = pieces(Int) | share(Int, Selection)

pub fn Term.times(self, sign: Int) -> Term {
  match self {
    :pieces(count) => :pieces(sign * count)
    :share(part, selection) => :share(sign * part, selection)
  }
}

// What the terms come to, in ten-thousandths of a piece.
pub spec fn exact_sum(terms: [Term], grid: Grid, order: Order) -> Int {
  terms.sum(term => match term {
    :pieces(count) => count * 10_000
    :share(part, selection) => part * order.pieces_in(grid, selection)
  })
}

// `pieces` is the nearest whole number, and a half goes up.
pub spec fn rounds_to(exact: Int, pieces: Int) -> Bool { -5000 <= exact - pieces * 10_000 < 5000 }

// Adds up the terms exactly, and then rounds once to the nearest piece, with a half going up.
pub fn evaluate(terms: [Term], grid: Grid, order: Order) -> Pieces {
  proved require order.is_on(grid)
  spec exact = exact_sum(terms, grid, order)
  claim if succeeds { rounds_to(exact, result) }
  claim succeeds == (-5000 <= exact < max_pieces * 10_000 + 5000)

  var sum: i128 = 0
  for at, term in terms {
    invariant sum == exact_sum(terms[..at], grid, order)

    sum += match term {
      :pieces(count) => i128(count) * whole
      :share(part, selection) => i128(part) * order.total_in(grid, selection)
    }
  }

  rounded = (sum + whole / 2).floor_div(whole)
  if rounded < 0 { fail Refusal.below_zero(rounded) }
  if rounded > max_pieces { fail Refusal.too_many_pieces }
  Int(rounded)
}
