import ./fixtures { grid_of }

type Weight = Int where 0 <= it <= 1000
type Packs = Int where 0 <= it <= 100_000_000_000
type Pack = Int where 1 <= it <= 10

// Deals to the cells that have a weight, and returns every cell's quantity.
fn dealt(grid: Grid, weights: [Int], packs: Int, pack: Int = 1) -> List<Int> {
  portions = List.filled_by(weights.size, cell => Portion { cell, weight: weights[cell] })
  var dealer = Dealer(grid), quantities = List.filled(weights.size, 0)
  dealer.deal(portions.filter(portion => portion.weight > 0), packs, pack)
  for change in dealer.changes { quantities[change.cell] = change.quantity }
  quantities
}

fn totals_by(grid: Grid, dimension: Size, quantities: [Int]) -> List<Int> {
  var totals = List.filled(grid.dimensions[dimension].members.size, 0)
  for cell, quantity in quantities { totals[grid.member(cell, dimension)] += quantity }
  totals
}

test "along one dimension, the largest remainders get the spare packs, and ties go to the first" {
  sizes = grid_of(["size S M L"])
  expect dealt(sizes, [20, 35, 45], 1) == [0, 0, 1]
  expect dealt(sizes, [1, 1, 1], 5, pack: 6) == [12, 12, 6]
}

test "spare packs go to the cells that are chosen, but never past a cell's share rounded up" {
  portions = List.filled_by(4, cell => Portion { cell, weight: [1, 1, 2, 4][cell] })
  var dealer = Dealer(grid_of(["size XS S M L"]))
  dealer.deal(portions, 4, 6, [false, true, true, true].list())
  expect dealer.changes.map(change => change.quantity) == [0, 6, 6, 12]
}

test "a thin order is even across stores and styles, and keeps its size curve" {
  grid = grid_of(["store a b c d e", "style a b c d", "size S M L"])
  weights = List.filled_by(60, cell => if grid.member(cell, 2) == 1 { 2 } else { 1 })
  quantities = dealt(grid, weights, 20)
  expect totals_by(grid, 0, quantities) == [4, 4, 4, 4, 4]
  expect totals_by(grid, 1, quantities) == [5, 5, 5, 5]
  expect totals_by(grid, 2, quantities) == [5, 10, 5]
}

test "all the packs are dealt, and each cell is less than a pack from its share" (
  drawn: [Weight; 12],
  packs: Packs,
  pack: Pack,
) {
  weights = drawn.map(weight => Int(weight))
  if weights.sum() == 0 { return }
  quantities = dealt(grid_of(["store a b", "size S M L", "style a b"]), weights, packs, pack)
  expect quantities.sum() == packs * pack
  for cell, quantity in quantities {
    expect quantity % pack == 0
    expect (quantity / pack * weights.sum() - packs * weights[cell]).abs() < weights.sum()
  }
}
