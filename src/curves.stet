// The fallback size curves, which say how to spread pieces where there are none to follow.
import ./grid { Grid, Selection }

pub const max_curve_weight = 1_000_000

// A weight for each member of one dimension.
pub data Curve { dimension: Size, weights: List<Int> }

// Every curve is scaled to this average, so that 1:2:1 for coats and 25:50:25 for dresses give
// both styles the same total. It has many small factors, so that scaling is exact for most curves.
// Where it isn't, the ratios within the curve are still exact.
const average_weight = 16 * 27 * 25 * 7 * 11 * 13 * 17 * 19 * 23

// Each cell's weight, from the latest curve that covers it. One that no curve covers has the
// average.
pub type Curves { pub readonly weights: List<Int>, is_covered: List<Bool> }

pub fn Curves.new(cell_count: Size) -> Curves {
  Curves {
    weights: List.filled(cell_count, average_weight),
    is_covered: List.filled(cell_count, false),
  }
}

pub fn Curves.gives_share(self, cell: Size) -> Bool { @is_covered[cell] and @weights[cell] > 0 }

pub fn Curves.set(edit self, grid: Grid, scope: Selection, curve: Curve) {
  require curve.weights.sum() > 0

  scale = average_weight * curve.weights.size / curve.weights.sum()
  for cell in grid.cells(scope) {
    @weights[cell] = curve.weights[grid.member(cell, curve.dimension)] * scale
    @is_covered[cell] = true
  }
}
