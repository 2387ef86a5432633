// Limits on what some cells may be worth. A budget only refuses, and never reshapes a spread.
import ./grid { Selection }
import ./refusal { Refusal }

// `limit` is in cents.
pub data Budget { line: Int, selection: Selection, cells: List<Size>, limit: Int }

// Refuses if the budget would be exceeded, were each cell worth what `value` says.
pub fn Budget.check(self, value: fn(Size) -> i128) {
  worth = @cells.sum(cell => value(cell))
  if worth > @limit { fail Refusal.over_budget(@line, @limit, worth) }
}

// The budgets in force, from the earliest line to the latest.
pub type Budgets { pub readonly all: List<Budget> = [] }

pub fn Budgets.new() -> Budgets { Budgets {} }

// Replaces any budget on the same cells.
pub fn Budgets.set(edit self, take budget: Budget) {
  _ = @release(budget.selection)
  @all.push(budget)
}

// Ends the budget on exactly this selection, and returns whether there was one.
pub fn Budgets.release(edit self, selection: Selection) -> Bool {
  count = @all.size
  @all.retain(budget => budget.selection != selection)
  @all.size < count
}
