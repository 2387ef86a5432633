// Runs a few statements on a shop of eight cells, for short tests. Semicolons separate the
// statements, and the first is on line 4.
import ./plans { shop_of }
import ./reports { Report, refusal_in, report_of }

const shop = shop_of(["store Milan Paris", "style Coat Dress", "size S M"])

fn run(statements: Str) -> Report {
  report_of(shop.declarations() + statements.replace("; ", "\n"))
}

// Runs statements that all succeed. The cells go from Milan's small coats to Paris's medium
// dresses.
pub fn cells_after(statements: Str) -> List<Int> {
  report = run(statements)
  expect report.refused_count == 0
  shop.cells_in(report.order())
}

// What's printed below the last statement.
pub fn outcome(statements: Str) -> Text { run(statements).last_outcome() }

// Why the last statement was refused.
pub fn refusal(statements: Str) -> Text { refusal_in(outcome(statements)) else "it wasn't refused" }
