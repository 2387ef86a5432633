import ./reports { report_of }
import ./small_shop { cells_after, outcome }

test "the latest price that covers a cell applies to all its pieces, even held ones" {
  start = "price 10; order = 16; hold order[Paris]; price 0.25 for order[Coat]"
  expect outcome(start) == "" and cells_after(start) == [2, 2, 2, 2, 2, 2, 2, 2]
  expect outcome("{start}; show value of order[Paris]") == "total  41.00"
  expect outcome("{start}; show value of order[S] by store, style") == """
    store  Coat  Dress  total
    Milan  0.50  20.00  20.50
    Paris  0.50  20.00  20.50
    total  1.00  40.00  41.00
    """
}

test "a value is exact at the limits" {
  start = "order = 1000000000000; price 10000000; price 9999999.99 for order[Milan, Coat, S]"
  expect outcome("{start}; order[Milan, Coat, S] -= 1; show value of order")
    == "total  9999999998740000000.01"
}

// The cells are numbered with the sizes changing fastest, wherever those are declared.
test "a value needs a price for every cell, and the first without one goes by the declarations" {
  source = """
    dimension size: S, M
    dimension store: Paris, Milan
    price 5 for order[S, Paris]
    show value of order
    """

  expect report_of(source).text.contains("changed: order[S, Milan] has no price\n")
}

test "a value needs a price for every cell, and uses the latest" {
  plan = """
    dimension store: Milan, Paris
    dimension style: Coat, Dress
    dimension size: S, M
    curve size: S = 1, M = 2
    price 185.5 for order[Dress]
    price 420 for order[Paris, Coat]
    order = 36
    show value of order[Dress]
    show value of order by style
    budget 9000 for order[Milan]
    spend 9000 on order[Coat]
    price 399.99 for order[Milan, Coat]
    hold order[Paris]
    price 0.01 for order[Paris, Dress, S]
    show value of order by store, style, size
    show value of order[M] by style, store
    """

  expect report_of(plan).text == """
    line 4: curve size: S = 1, M = 2
    line 5: price 185.5 for order[Dress]
    line 6: price 420 for order[Paris, Coat]
    line 7: order = 36
      0 -> 36, moving 8 cells
    line 8: show value of order[Dress]
      total  3339.00
    line 9: show value of order by style
      REFUSED, and nothing changed: order[Milan, Coat, S] has no price
    line 10: budget 9000 for order[Milan]
      REFUSED, and nothing changed: order[Milan, Coat, S] has no price
    line 11: spend 9000 on order[Coat]
      REFUSED, and nothing changed: order[Milan, Coat, S] has no price
    line 12: price 399.99 for order[Milan, Coat]
    line 13: hold order[Paris]
      held at 18
    line 14: price 0.01 for order[Paris, Dress, S]
    line 15: show value of order by store, style, size
      store  style        S        M     total
      Milan  Coat   1199.97  2399.94   3599.91
      Milan  Dress   556.50  1113.00   1669.50
      Milan  total  1756.47  3512.94   5269.41
      Paris  Coat   1260.00  2520.00   3780.00
      Paris  Dress     0.03  1113.00   1113.03
      Paris  total  1260.03  3633.00   4893.03
      total         3016.50  7145.94  10162.44
    line 16: show value of order[M] by style, store
      style    Milan    Paris    total
      Coat   2399.94  2520.00  4919.94
      Dress  1113.00  1113.00  2226.00
      total  3512.94  3633.00  7145.94

    The order
      store  style   S   M  total
      Milan  Coat    3   6      9
      Milan  Dress   3   6      9
      Milan  total   6  12     18
      Paris  Coat    3   6      9
      Paris  Dress   3   6      9
      Paris  total   6  12     18
      total         12  24     36

    """
}

test "a value is exact at the limits, and members may be named like the words for money" {
  plan = """
    dimension tier: price, value, budget
    order[price] = 999999999990
    order[value or budget] = 10
    price 9999999.99
    price 0.01 for order[value]
    show value of order by tier
    spend 0.07 on order[value]
    """

  expect report_of(plan).text == """
    line 2: order[price] = 999999999990
      0 -> 999999999990, moving 1 cell
    line 3: order[value or budget] = 10
      0 -> 10, moving 2 cells
    line 4: price 9999999.99
    line 5: price 0.01 for order[value]
    line 6: show value of order by tier
      tier                     total
      price   9999999989900000000.10
      value                     0.05
      budget             49999999.95
      total   9999999989950000000.10
    line 7: spend 0.07 on order[value]
      5 -> 5, moving 0 cells, worth 0.05

    The order
      tier            total
      price    999999999990
      value               5
      budget              5
      total   1000000000000

    """
}
