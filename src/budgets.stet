// Limits on what some cells may be worth. A budget only refuses, and never reshapes a spread.
part proofs/budgets

import ./grid { Grid, Selection }
import ./money { Price }
import ./order { Change, Order, Pieces, Preview, changed }
import ./prices { Prices }
import ./refusal { Refusal }
import ./rising { is_rising }

// `limit` and `worth` are in cents. What its cells are worth is kept up to date, so that a line on
// a few cells needn't go through them all.
pub data Budget { line: Int, selection: Selection, cells: List<Size>, limit: Int, worth: i128 }

// It has the worth that its cells have at these prices and quantities, and isn't exceeded.
pub spec fn Budget.is_up_to_date(self, prices: Prices, quantities: [Pieces]) -> Bool {
  is_rising(@cells) and @worth == prices.worth(@cells, quantities) and @worth <= @limit
}

spec fn Budget.revalued(self, worth: i128?) -> Budget {
  Budget { ..self, worth: worth else @worth }
}

// Refuses if `worth`, which is what its cells would be worth, exceeds the budget.
pub fn Budget.check(self, worth: i128) {
  claim fails == (worth > @limit)

  if worth > @limit { fail Refusal.over_budget(@line, @limit, worth) }
}

// A line's cells are searched for among a budget's, if the budget has this many times more.
// Otherwise it's quicker to go through the budget's.
const min_ratio_to_search = 32

// What its cells would gain in worth from some changes, which `after` previews.
fn Budget.gain(self, prices: Prices, changes: [Change], after: Preview) -> i128 {
  proved require @is_up_to_date(prices, after.before)
  proved require changes.all_distinct(change => change.cell)
  proved require after.quantities() == changed(after.before, changes)
  claim @worth + result == prices.worth(@cells, after.quantities())

  proof gains_add_up(prices, @cells, after.before, after.quantities())
  proof changes_have_all_the_gain(prices, @cells, after.before, after.quantities(), changes)
  if @cells.size < min_ratio_to_search * changes.size {
    return @cells.sum(cell => prices.gain(after, cell))
  }

  changes.sum(change => {
    if rising.has(@cells, change.cell) { prices.gain(after, change.cell) } else { 0 }
  })
}

// What its cells would gain in worth, if those in `scope` had a new price.
fn Budget.gain_if_set(
  self,
  grid: Grid,
  order: Order,
  prices: Prices,
  scope: Selection,
  price: Price,
) -> i128 {
  proved require order.is_on(grid) and prices.cents.size == grid.cell_count
  proved require @is_up_to_date(prices, order.quantities)
  claim every next: Prices {
    if next.is_repriced(prices, grid, scope, price) {
      @worth + result == next.worth(@cells, order.quantities)
    }
  }

  // The first test saves counting the price's cells for each of many small budgets.
  if @cells.size < min_ratio_to_search or @cells.size < min_ratio_to_search * scope.cell_count() {
    return prices.gain_if_set(grid, order, @cells, scope, price)
  }

  cells = grid.cells(scope)
  repriced = cells.filter(cell => rising.has(@cells, cell))
  prove every next: Prices {
    if next.is_repriced(prices, grid, scope, price) {
      next.worth(@cells, order.quantities) - @worth
        == next.worth(repriced, order.quantities) - prices.worth(repriced, order.quantities)
    }
  } by {
    scope_has_all_the_gain(prices, next, @cells, cells, repriced, order.quantities)
  }

  prices.gain_if_set(grid, order, repriced, scope, price)
}

// The budgets in force, from the earliest line to the latest.
pub type Budgets { pub readonly all: List<Budget> = [] }

pub fn Budgets.new() -> Budgets { Budgets {} }

pub spec fn Budgets.are_up_to_date(self, prices: Prices, quantities: [Pieces]) -> Bool {
  every budget in @all { budget.is_up_to_date(prices, quantities) }
}

// This budget is in force, whatever its cells are worth by now.
pub spec fn Budgets.has(self, budget: Budget) -> Bool {
  any other in @all { other == budget.revalued(other.worth) }
}

// The new worth of each budget that a statement would change, by its position in `Budgets.all`.
pub type Worths = Map<Size, i128>

// These worths would bring just these budgets up to date.
spec fn would_update(
  worths: Worths,
  budgets: [Budget],
  prices: Prices,
  quantities: [Pieces],
) -> Bool {
  (every at, _ in worths { at < budgets.size }) and every at, budget in budgets {
    (worths.get(at) else budget.worth) == prices.worth(budget.cells, quantities) <= budget.limit
  }
}

// Refuses changes that would exceed a budget, and names the earliest.
pub fn Budgets.check_changes(self, order: Order, prices: Prices, changes: [Change]) -> Worths {
  proved require order.allows(changes) and @are_up_to_date(prices, order.quantities)
  claim succeeds == every budget in @all {
    prices.worth(budget.cells, changed(order.quantities, changes)) <= budget.limit
  }

  claim if succeeds {
    would_update(result, @all, prices, changed(order.quantities, changes))
  }

  if @all.is_empty() { return Map() }

  after = Preview(order, changes)
  var worths: Worths = Map()
  for at, budget in @all {
    invariant would_update(worths, @all[..at], prices, after.quantities())

    gain = budget.gain(prices, changes, after)
    if gain == 0 { continue }
    budget.check(budget.worth + gain)
    worths[at] = budget.worth + gain
  }

  worths
}

// Does the same for a new price.
pub fn Budgets.check_price(
  self,
  grid: Grid,
  order: Order,
  prices: Prices,
  scope: Selection,
  price: Price,
) -> Worths {
  proved require order.is_on(grid) and prices.cents.size == grid.cell_count
  proved require @are_up_to_date(prices, order.quantities)
  claim every next: Prices {
    if succeeds and next.is_repriced(prices, grid, scope, price) {
      would_update(result, @all, next, order.quantities)
    }
  }

  var worths: Worths = Map()
  for at, budget in @all {
    gain = budget.gain_if_set(grid, order, prices, scope, price)
    if gain == 0 { continue }
    budget.check(budget.worth + gain)
    worths[at] = budget.worth + gain
  }

  worths
}

// Takes on the worths that a check returned, once its change has been made.
pub fn Budgets.revalue(edit self, worths: Worths) {
  claim @all.size == old @all.size
    and every at, budget in old @all { @all[at] == budget.revalued(worths.get(at)) }

  for at, worth in worths { @all[at].worth = worth }
}

// Replaces any budget on the same cells.
pub fn Budgets.set(edit self, take budget: Budget) {
  claim @all == (old @all).filter(other => other.selection != budget.selection) + [budget]

  _ = @release(budget.selection)
  @all.push(budget)
}

// Ends the budget on exactly this selection, and returns whether there was one.
pub fn Budgets.release(edit self, selection: Selection) -> Bool {
  claim @all == (old @all).filter(budget => budget.selection != selection)
  claim if not result { identical(self, old self) }

  count = @all.size
  @all.retain(budget => budget.selection != selection)
  @all.size < count
}
