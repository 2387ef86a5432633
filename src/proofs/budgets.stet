// Why a budget's worth can be brought up to date from just the cells that change.
part of budgets

proof fn changes_have_all_the_gain(
  prices: Prices,
  cells: [Size],
  before: [Pieces],
  after: [Pieces],
  changes: [Change],
) {
  require is_rising(cells), changes.all_distinct(change => change.cell)
  require after == changed(before, changes)
  claim prices.worth(cells, after)
    == prices.worth(cells, before) + changes.sum(change => {
      if cells.has(change.cell) { prices.gain_at(change.cell, before, after) } else { 0 }
    })

  rising.sum_over_few(
    cells,
    changes.map(change => change.cell),
    cell => prices.gain_at(cell, before, after),
  )
}

proof fn gains_add_up(prices: Prices, cells: [Size], before: [Pieces], after: [Pieces]) {
  claim prices.worth(cells, after)
    == prices.worth(cells, before) + cells.sum(cell => prices.gain_at(cell, before, after))
}

proof fn scope_has_all_the_gain(
  before: Prices,
  after: Prices,
  cells: [Size],
  scope: [Size],
  repriced: [Size],
  quantities: [Pieces],
) {
  require is_rising(cells), is_rising(scope), repriced == scope.filter(cell => cells.has(cell))
  require every cell in cells {
    after.cents.get(cell) == before.cents.get(cell) or scope.has(cell)
  }

  claim after.worth(cells, quantities) - before.worth(cells, quantities)
    == after.worth(repriced, quantities) - before.worth(repriced, quantities)

  rises_add_up(before, after, cells, quantities)
  rising.sum_over_few(cells, scope, cell => rise_at(cell, before, after, quantities))
}

spec fn rise_at(cell: Size, before: Prices, after: Prices, quantities: [Pieces]) -> Int {
  pieces = quantities.get(cell) else 0
  pieces * (after.cents.get(cell) else 0) - pieces * (before.cents.get(cell) else 0)
}

proof fn rises_add_up(before: Prices, after: Prices, cells: [Size], quantities: [Pieces]) {
  claim after.worth(cells, quantities) - before.worth(cells, quantities)
    == cells.sum(cell => rise_at(cell, before, after, quantities))
}
