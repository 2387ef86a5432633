// Plans with a long list of articles, and a line for each.
import tasks
import ./plans { numbered_shop, numbers }
import ./reports { report_of }
import ./script

// Runs a plan within some memory, and returns the order's total.
fn total_within(megabytes: Int, plan: Str) -> Int? {
  tasks.isolated(limits: tasks.Limits { cpu: :total(30s), memory: megabytes << 20 }, () => {
    report = report_of(plan)
    report.text.trim_end().cut_last(' ').1?.to_int()
  })
}

test "100,000 articles, or 20,000 in 5 stores, are entered within 500 MB" {
  set_time_limit(120s)
  lines = numbers(100_000).map(at => "order[sku{at + 1}] = 2\n").join("")
  expect total_within(500, numbered_shop([("sku", 100_000)]).declarations() + lines) == 200_000

  shop = numbered_shop([("store", 5), ("sku", 20_000)])
  by_store = numbers(100_000).map(at => "order[store{at % 5 + 1}, sku{at / 5 + 1}] = 2\n").join("")
  expect total_within(500, shop.declarations() + by_store) == 200_000
}

// Each `*` is a selection.
const statements = [
  "* = 2",
  "* += 10% of * + *",
  "curve size for *: size1 = 1",
  "pack 6 for *",
  "price 9 for *",
  "budget 9 for *",
  "release budget for *",
  "spend 9 on *",
  "hold *",
  "release total of *",
  "show * by sku",
  "explain *",
]

const selections = ["order", "order[store1]", "order[sku7 or sku9]", "order[store1, not sku7]"]

// A byte for each article on each line would be 100 MB.
test "a statement takes memory for what it says, however long the dimensions are" {
  set_time_limit(120s)
  line = each(statements).replace("*", each(selections))
  shop = numbered_shop([("store", 5), ("sku", 20_000), ("size", 3)])
  plan = shop.declarations() + "{line}\n".repeat(5000)
  limits = tasks.Limits { cpu: :total(30s), memory: 20 << 20 }
  expect tasks.isolated(limits: limits, () => script.parse(plan).statements.size) == 5000
}
