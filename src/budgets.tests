import random
import tasks
import ./plans { numbered_shop, numbers }
import ./reports { report_of }
import ./small_shop { outcome, refusal }

test "a budget may be met to the cent, by pieces or by a price" {
  start = "price 10; order = 16; budget 100 for order[Paris]"
  expect outcome(start) == "worth 80.00, with 20.00 left"
  expect outcome("{start}; order[Paris] = 10") == "8 -> 10, moving 2 cells"
  expect outcome("{start}; price 15 for order[Coat]") == ""
  expect refusal("{start}; order[Paris] = 11")
    == "line 6's budget is 100.00, and its cells would be worth 110.00"

  expect refusal("{start}; price 15.01 for order[Coat]")
    == "line 6's budget is 100.00, and its cells would be worth 100.04"
}

test "a budget that replaces another takes its own place among the lines" {
  start = "price 1; budget 10 for order[Paris]; budget 30; budget 12 for order[not Milan]"
  expect refusal("{start}; order = 40").starts_with("line 6's")
  expect refusal("{start}; order = 26").starts_with("line 7's")
  expect outcome("{start}; order = 24") == "0 -> 24, moving 8 cells"
}

test "a budget is released only by its very cells" {
  start = "price 1; budget 0 for order[Paris]"
  expect outcome("{start}; release budget for order[not Milan]; order = 8").starts_with("0 -> 8")
  expect refusal("{start}; release budget")
    == "there's no budget on exactly that; name the cells that its `budget` named"
}

test "the limit on pieces is reported before a budget" {
  expect refusal(
    "price 1; order[Milan] = 1000000000000; budget 0 for order[Paris]; order[Paris] = 1"
  ).starts_with("the order would have more")
}

test "budgets overlap, are replaced and released, and refuse what would exceed them" {
  plan = """
    dimension store: Milan, Paris
    dimension style: Coat, Dress
    price 100
    price 300 for order[Coat]
    order = 80
    budget 20000
    budget 9000 for order[Paris]
    order[Paris, Dress] += 10
    order[Paris, Dress] += 1
    order = 200
    price 300.01 for order[Coat]
    budget 8000 for order[not Milan]
    order[Paris, Coat] += 1
    budget 9300 for order[not Milan]
    order[Paris, Coat] += 1
    release budget for order[Paris]
    release budget
    order += 100%
    show value of order by store
    """

  expect report_of(plan).text == """
    line 3: price 100
    line 4: price 300 for order[Coat]
    line 5: order = 80
      0 -> 80, moving 4 cells
    line 6: budget 20000
      worth 16000.00, with 4000.00 left
    line 7: budget 9000 for order[Paris]
      worth 8000.00, with 1000.00 left
    line 8: order[Paris, Dress] += 10
      20 -> 30, moving 1 cell
    line 9: order[Paris, Dress] += 1
      REFUSED, and nothing changed: line 7's budget is 9000.00, and its cells would be worth 9100.00
    line 10: order = 200
      REFUSED, and nothing changed: line 6's budget is 20000.00, and its cells would be worth 37800.00
    line 11: price 300.01 for order[Coat]
      REFUSED, and nothing changed: line 7's budget is 9000.00, and its cells would be worth 9000.20
    line 12: budget 8000 for order[not Milan]
      REFUSED, and nothing changed: line 12's budget is 8000.00, and its cells would be worth 9000.00
    line 13: order[Paris, Coat] += 1
      REFUSED, and nothing changed: line 7's budget is 9000.00, and its cells would be worth 9300.00
    line 14: budget 9300 for order[not Milan]
      worth 9000.00, with 300.00 left
    line 15: order[Paris, Coat] += 1
      20 -> 21, moving 1 cell
    line 16: release budget for order[Paris]
    line 17: release budget
    line 18: order += 100%
      91 -> 182, moving 4 cells
    line 19: show value of order by store
      store     total
      Milan  16000.00
      Paris  18600.00
      total  34600.00

    The order
      store  Coat  Dress  total
      Milan    40     40     80
      Paris    42     60    102
      total    82    100    182

    """
}

test "a budget refuses advice, pieces that keep a held total, and a spend" {
  plan = """
    dimension store: Milan, Paris
    dimension style: Coat, Dress
    pack 6
    price 50
    order = 96
    budget 2700 for order[Paris]
    order[Paris] = 50
    order[Paris] = 56
    order[Paris] = 70
    hold total of order
    order[Milan] = 36
    spend 1800 on order[Milan]
    spend 2100 on order[Milan]
    explain order[Paris]
    """

  expect report_of(plan).text == """
    line 3: pack 6
    line 4: price 50
    line 5: order = 96
      0 -> 96, moving 4 cells
    line 6: budget 2700 for order[Paris]
      worth 2400.00, with 300.00 left
    line 7: order[Paris] = 50
      REFUSED, and nothing changed: the cells that can move come in packs of 6, which can't make 50; try 48 or 54
    line 8: order[Paris] = 56
      REFUSED, and nothing changed: the cells that can move come in packs of 6, which can't make 56; try 54
    line 9: order[Paris] = 70
      REFUSED, and nothing changed: the cells that can move come in packs of 6, which can't make 70
    line 10: hold total of order
      held at 96
    line 11: order[Milan] = 36
      REFUSED, and nothing changed: line 6's budget is 2700.00, and its cells would be worth 3000.00
    line 12: spend 1800 on order[Milan]
      REFUSED, and nothing changed: line 6's budget is 2700.00, and its cells would be worth 3000.00
    line 13: spend 2100 on order[Milan]
      48 -> 42, moving 2 cells, worth 2100.00
    line 14: explain order[Paris]
      line  change  result  statement                   how
         5     +48      48  order = 96                  evenly
        13      +6      54  spend 2100 on order[Milan]  to keep a held total
      still in force, from line 10: hold total of order

    The order
      store  Coat  Dress  total
      Milan    24     18     42
      Paris    24     30     54
      total    48     48     96

    """
}

test "a budget that's full refuses one more cent, until a line makes room" {
  plan = """
    dimension store: Milan, Paris
    dimension style: Coat, Dress
    price 100 for order[Coat]
    price 0.01 for order[Dress]
    budget 1000
    order[Milan, Coat] = 6
    order[Paris, Coat] = 4
    order[Paris, Dress] = 1
    order[Milan, Coat] = 5
    order[Paris, Dress] = 1
    """

  expect report_of(plan).text == """
    line 3: price 100 for order[Coat]
    line 4: price 0.01 for order[Dress]
    line 5: budget 1000
      worth 0.00, with 1000.00 left
    line 6: order[Milan, Coat] = 6
      0 -> 6, moving 1 cell
    line 7: order[Paris, Coat] = 4
      0 -> 4, moving 1 cell
    line 8: order[Paris, Dress] = 1
      REFUSED, and nothing changed: line 5's budget is 1000.00, and its cells would be worth 1000.01
    line 9: order[Milan, Coat] = 5
      6 -> 5, moving 1 cell
    line 10: order[Paris, Dress] = 1
      0 -> 1, moving 1 cell

    The order
      store  Coat  Dress  total
      Milan     5      0      5
      Paris     4      1      5
      total     9      1     10

    """
}

test "a line is judged at the prices that came after its budget" {
  plan = """
    dimension store: Milan, Paris
    dimension style: Coat, Dress
    price 10
    order = 40
    budget 500
    price 15 for order[Coat]
    order[Milan, Dress] = 11
    price 16 for order[Coat]
    price 5 for order[Dress]
    order[Milan, Dress] = 30
    order[Paris, Dress] = 11
    """

  expect report_of(plan).text == """
    line 3: price 10
    line 4: order = 40
      0 -> 40, moving 4 cells
    line 5: budget 500
      worth 400.00, with 100.00 left
    line 6: price 15 for order[Coat]
    line 7: order[Milan, Dress] = 11
      REFUSED, and nothing changed: line 5's budget is 500.00, and its cells would be worth 510.00
    line 8: price 16 for order[Coat]
      REFUSED, and nothing changed: line 5's budget is 500.00, and its cells would be worth 520.00
    line 9: price 5 for order[Dress]
    line 10: order[Milan, Dress] = 30
      10 -> 30, moving 1 cell
    line 11: order[Paris, Dress] = 11
      REFUSED, and nothing changed: line 5's budget is 500.00, and its cells would be worth 505.00

    The order
      store  Coat  Dress  total
      Milan    10     30     40
      Paris    10     10     20
      total    20     40     60

    """
}

test "a budget counts the cells that move to keep a held total" {
  plan = """
    dimension store: Milan, Paris
    dimension style: Coat, Dress
    price 10
    order = 40
    budget 230 for order[Paris]
    hold total of order[Coat]
    order[Milan, Coat] = 6
    order[Milan, Coat] = 7
    order[Paris, Dress] = 11
    order[Milan, Dress] = 50
    """

  expect report_of(plan).text == """
    line 3: price 10
    line 4: order = 40
      0 -> 40, moving 4 cells
    line 5: budget 230 for order[Paris]
      worth 200.00, with 30.00 left
    line 6: hold total of order[Coat]
      held at 20
    line 7: order[Milan, Coat] = 6
      REFUSED, and nothing changed: line 5's budget is 230.00, and its cells would be worth 240.00
    line 8: order[Milan, Coat] = 7
      10 -> 7, moving 2 cells
    line 9: order[Paris, Dress] = 11
      REFUSED, and nothing changed: line 5's budget is 230.00, and its cells would be worth 240.00
    line 10: order[Milan, Dress] = 50
      10 -> 50, moving 1 cell

    The order
      store  Coat  Dress  total
      Milan     7     50     57
      Paris    13     10     23
      total    20     60     80

    """
}

test "an undo gives a budget its room back" {
  plan = """
    dimension store: Milan, Paris
    dimension style: Coat, Dress
    price 10
    order = 40
    budget 450
    order[Milan, Coat] = 15
    order[Paris, Dress] = 15
    undo
    order[Paris, Dress] = 15
    order[Paris, Dress] = 16
    """

  expect report_of(plan).text == """
    line 3: price 10
    line 4: order = 40
      0 -> 40, moving 4 cells
    line 5: budget 450
      worth 400.00, with 50.00 left
    line 6: order[Milan, Coat] = 15
      10 -> 15, moving 1 cell
    line 7: order[Paris, Dress] = 15
      REFUSED, and nothing changed: line 5's budget is 450.00, and its cells would be worth 500.00
    line 8: undo
      took back line 6: 15 -> 10, moving 1 cell
    line 9: order[Paris, Dress] = 15
      10 -> 15, moving 1 cell
    line 10: order[Paris, Dress] = 16
      REFUSED, and nothing changed: line 5's budget is 450.00, and its cells would be worth 460.00

    The order
      store  Coat  Dress  total
      Milan    10     10     20
      Paris    10     15     25
      total    20     25     45

    """
}

test "a line is judged by the budgets that are left, after one is replaced or released" {
  plan = """
    dimension store: Milan, Paris
    dimension style: Coat, Dress
    price 10
    order = 40
    budget 450
    budget 220 for order[Coat]
    order[Milan, Coat] = 16
    budget 600
    order[Milan, Coat] = 40
    release budget for order[Coat]
    order[Milan, Coat] = 31
    order[Milan, Coat] = 30
    """

  expect report_of(plan).text == """
    line 3: price 10
    line 4: order = 40
      0 -> 40, moving 4 cells
    line 5: budget 450
      worth 400.00, with 50.00 left
    line 6: budget 220 for order[Coat]
      worth 200.00, with 20.00 left
    line 7: order[Milan, Coat] = 16
      REFUSED, and nothing changed: line 5's budget is 450.00, and its cells would be worth 460.00
    line 8: budget 600
      worth 400.00, with 200.00 left
    line 9: order[Milan, Coat] = 40
      REFUSED, and nothing changed: line 6's budget is 220.00, and its cells would be worth 500.00
    line 10: release budget for order[Coat]
    line 11: order[Milan, Coat] = 31
      REFUSED, and nothing changed: line 8's budget is 600.00, and its cells would be worth 610.00
    line 12: order[Milan, Coat] = 30
      10 -> 30, moving 1 cell

    The order
      store  Coat  Dress  total
      Milan    30     10     40
      Paris    10     10     20
      total    40     20     60

    """
}

// The model's shops are mostly too small for a line's cells to be searched for in a budget's.
test "a large budget keeps count through lines on few cells and on many, in it or not" {
  lines = """
    price 1
    order = 3000
    budget 5000 for order[not store1]  # worth 2000
    order[sku1] = 60                   # 20 more
    price 2 for order[sku1]            # 40 more
    order[store1, sku2] = 500
    price 9 for order[store1, sku3]
    order[store2] += 100
    undo
    price 3 for order[store3]          # 2000 more
    order[store2, sku3] += 941
    """

  report = report_of(numbered_shop([("store", 3), ("sku", 100)]).declarations() + lines)
  expect report.refused_count == 1
  expect report.last_outcome().ends_with("5000.00, and its cells would be worth 5001.00")
}

// Every kind of line that a budget has to judge, and whether it's refused. Each `*` is a few cells.
const small_changes = [
  ("* += 4", false),
  ("* += 4\nundo", false),
  ("spend 8 on *", false),
  ("price 2 for *", false),
  ("* = 2000000", true),
  ("* = 4\nprice 10000000 for *", true),
  ("* = 5", true),  // The budgets judge the advice, which is 4 or 6.
]

const large_budgets = [
  "budget 1000000",
  "budget 900000 for order[not store1]\nbudget 900000 for order[not size2]\nbudget 1000000",
]

// To go through a million cells for each line would be ten billion steps.
test "a line takes time for the cells that it changes, however many its budgets have" {
  set_time_limit(120s)
  var rng = random.new(1)
  (change, is_refused) = each(small_changes)
  lines = numbers(10_000).map(_ => {
    sizes = if rng.chance(0.5) { "size1" } else { "size2 or size3" }
    change.replace("*", "order[store{rng.between(1, 100)}, style{rng.between(1, 100)}, {sizes}]")
  })

  shop = numbered_shop([("store", 100), ("style", 100), ("size", 100)])
  plan = "{shop.declarations()}pack 2\nprice 1\n{each(large_budgets)}\n{lines.join("\n")}"
  limits = tasks.Limits { cpu: :total(10s) }
  expect tasks.isolated(limits: limits, () => report_of(plan).refused_count)
    == if is_refused { lines.size } else { 0 }
}
