// Limits on what some cells may be worth. A budget only refuses, and never reshapes a spread.
import ./grid { Selection }
import ./order { Change, Order, Preview, changed }
import ./prices { Prices }
import ./refusal { Refusal }

// `limit` is in cents.
pub data Budget { line: Int, selection: Selection, cells: List<Size>, limit: Int }

// Refuses if `worth`, which is what its cells would be worth, exceeds the budget.
pub fn Budget.check(self, worth: i128) {
  claim fails == (worth > @limit)

  if worth > @limit { fail Refusal.over_budget(@line, @limit, worth) }
}

// The budgets in force, from the earliest line to the latest.
pub type Budgets { pub readonly all: List<Budget> = [] }

pub fn Budgets.new() -> Budgets { Budgets {} }

// Refuses changes that would exceed a budget, and names the earliest.
pub fn Budgets.check_changes(self, order: Order, prices: Prices, changes: [Change]) {
  proved require order.allows(changes)
  claim succeeds == every budget in @all {
    prices.worth(budget.cells, changed(order.quantities, changes)) <= budget.limit
  }

  if @all.is_empty() { return }

  after = Preview(order, changes)
  for budget in @all { budget.check(prices.value_after(after, budget.cells)) }
}

// Replaces any budget on the same cells.
pub fn Budgets.set(edit self, take budget: Budget) {
  claim @all == (old @all).filter(other => other.selection != budget.selection) + [budget]

  _ = @release(budget.selection)
  @all.push(budget)
}

// Ends the budget on exactly this selection, and returns whether there was one.
pub fn Budgets.release(edit self, selection: Selection) -> Bool {
  claim @all == (old @all).filter(budget => budget.selection != selection)
  claim if not result { identical(self, old self) }

  count = @all.size
  @all.retain(budget => budget.selection != selection)
  @all.size < count
}
