import random
import ./assignment
import ./budgets { Budgets }
import ./fixtures { grid_of, picks_of }
import ./grid { Selection }
import ./order { Order }
import ./reports { report_of }
import ./small_shop { outcome, refusal }

test "a spend gets across the gaps that large packs leave" {
  start = "pack 120 for order[Coat]; pack 121 for order[Dress]; price 1; price 900 for order[Coat]"
  expect outcome("{start}; spend 1000 on order").starts_with("0 -> 968,")
}

test "a spend gets across the gaps that a held total's packs leave" {
  start = "order[Coat] = 1007; pack 500 for order[Dress]; order[Dress] = 2000; hold total of order"
  expect outcome("{start}; price 1; spend 506 on order[Coat]").starts_with("1007 -> 7,")
  expect outcome("{start}; price 1; spend 2999 on order[Coat]").starts_with("1007 -> 2507,")
  expect refusal("{start}; price 1; spend 6.99 on order[Coat]")
    == "what's held by line 7 can't be kept within 6.99"
}

test "a spend goes just as far as held totals allow, at any size" {
  figure = each(1000, 100_000_007)
  start = "order[Milan, Coat] = 7; order[Paris] = 40; order[Milan, Dress] = {figure}; "
    + "order[Paris, Dress] = {figure}; hold total of order[Milan]; hold total of order[Coat]; price 1"

  // At the least, Milan has all the coats.
  expect outcome("{start}; spend {figure + 7} on order").contains(" -> {figure + 7},")
  expect refusal("{start}; spend {figure + 6} on order")
    == "what's held by lines 8 and 9 can't be kept within {figure + 6}.00"

  expect outcome("{start}; hold total of order[Paris]; spend 1000000000000 on order[S]")
    .contains(" -> {2 * figure + 27},")
}

test "a spend stops at the limit on pieces" {
  expect outcome("price 0.01; order[Milan] = 4; spend 1000000000000 on order[Paris]")
    == "0 -> 999999999996, moving 4 cells, worth 9999999999.96"
}

test "a budget plays no part in choosing what a spend buys, and a spend sets none" {
  expect refusal("price 10; budget 100; spend 205 on order")
    == "line 5's budget is 100.00, and its cells would be worth 200.00"

  expect outcome("price 10; spend 80 on order; order = 16") == "8 -> 16, moving 8 cells"
}

// A number that isn't in whole packs of dresses takes a coat, which costs more than the sum.
test "a spend gets to the end of a long stretch where few numbers fit" {
  start = "pack 50 for order[Dress]; order[Coat] = 1; order[Dress] = 100000000000; "
    + "price 0.01; price 10000000 for order[Coat]"

  expect outcome("{start}; spend 5000000.07 on order").contains(" -> 500000000,")
}

test "a spend buys more or fewer, around held cells, and is explained as an assignment" {
  plan = """
    dimension store: Milan, Paris
    dimension style: Coat, Dress
    dimension size: S, M, L
    curve size: S = 1, M = 2, L = 1
    price 420 for order[Coat]
    price 180 for order[Dress]
    spend 24000 on order
    hold order[Paris]
    spend 36100 on order
    spend 11999.99 on order
    spend 12000 on order[Paris]
    spend 6000 on order[Milan, Coat]
    order[Milan, Coat] += 2
    explain order[Milan, Coat]
    show value of order by store, style
    """

  expect report_of(plan).text == """
    line 4: curve size: S = 1, M = 2, L = 1
    line 5: price 420 for order[Coat]
    line 6: price 180 for order[Dress]
    line 7: spend 24000 on order
      0 -> 80, moving 12 cells, worth 24000.00
    line 8: hold order[Paris]
      held at 40
    line 9: spend 36100 on order
      80 -> 120, moving 6 cells, worth 36000.00
    line 10: spend 11999.99 on order
      REFUSED, and nothing changed: what's held by line 8 can't be kept within 11999.99
    line 11: spend 12000 on order[Paris]
      40 -> 40, moving 0 cells, worth 12000.00
    line 12: spend 6000 on order[Milan, Coat]
      40 -> 14, moving 3 cells, worth 5880.00
    line 13: order[Milan, Coat] += 2
      14 -> 16, moving 2 cells
    line 14: explain order[Milan, Coat]
      line  change  result  statement                         how
         7     +20      20  spend 24000 on order              by the fallback curve
         9     +20      40  spend 36100 on order              in proportion
        12     -26      14  spend 6000 on order[Milan, Coat]  assigned directly
        13      +2      16  order[Milan, Coat] += 2           assigned directly
    line 15: show value of order by store, style
      store      Coat     Dress     total
      Milan   6720.00   7200.00  13920.00
      Paris   8400.00   3600.00  12000.00
      total  15120.00  10800.00  25920.00

    The order
      store  style   S   M   L  total
      Milan  Coat    5   8   3     16
      Milan  Dress  10  20  10     40
      Milan  total  15  28  13     56
      Paris  Coat    5  10   5     20
      Paris  Dress   5  10   5     20
      Paris  total  10  20  10     40
      total         25  48  23     96

    """
}

test "a spend looks past a number that costs too much" {
  plan = """
    dimension store: Milan, Paris, Tokyo
    dimension style: Coat, Dress, T-shirt
    dimension color: Black, Camel
    dimension size: S, M, L
    curve size: S = 1, M = 2, L = 1
    pack 2 for order[Coat]
    pack 6 for order[T-shirt]
    order = 480
    price 420 for order[Coat]
    price 185.50 for order[Dress]
    price 39.90 for order[T-shirt]
    spend 90000 on order
    show value of order by style
    """

  expect report_of(plan).text == """
    line 5: curve size: S = 1, M = 2, L = 1
    line 6: pack 2 for order[Coat]
    line 7: pack 6 for order[T-shirt]
    line 8: order = 480
      0 -> 480, moving 54 cells
    line 9: price 420 for order[Coat]
    line 10: price 185.50 for order[Dress]
    line 11: price 39.90 for order[T-shirt]
    line 12: spend 90000 on order
      480 -> 421, moving 29 cells, worth 89959.10
    line 13: show value of order by style
      style       total
      Coat     58800.00
      Dress    25413.50
      T-shirt   5745.60
      total    89959.10

    The order
      store  style    color    S    M    L  total
      Milan  Coat     Black    6   12    6     24
      Milan  Coat     Camel    4   12    6     22
      Milan  Dress    Black    6   11    6     23
      Milan  Dress    Camel    6   11    6     23
      Milan  T-shirt  Black    6   12    6     24
      Milan  T-shirt  Camel    6   12    6     24
      Milan  total            34   70   36    140
      Paris  Coat     Black    6   12    6     24
      Paris  Coat     Camel    6   12    6     24
      Paris  Dress    Black    6   11    5     22
      Paris  Dress    Camel    5   12    5     22
      Paris  T-shirt  Black    6   12    6     24
      Paris  T-shirt  Camel    6   12    6     24
      Paris  total            35   71   34    140
      Tokyo  Coat     Black    6   12    4     22
      Tokyo  Coat     Camel    6   10    8     24
      Tokyo  Dress    Black    6   12    6     24
      Tokyo  Dress    Camel    6   11    6     23
      Tokyo  T-shirt  Black    6   12    6     24
      Tokyo  T-shirt  Camel    6   12    6     24
      Tokyo  total            36   69   36    141
      total                  105  210  106    421

    """
}

test "a spend keeps held totals" {
  plan = """
    dimension store: Milan, Paris
    dimension style: Coat, Dress
    price 300 for order[Coat]
    price 100 for order[Dress]
    order = 80
    hold total of order[Paris]
    spend 7999 on order
    spend 50000 on order[Paris]
    spend 50000 on order[Paris, Coat]
    spend 0 on order[Paris, Coat]
    spend 4000 on order
    show value of order by store, style
    """

  expect report_of(plan).text == """
    line 3: price 300 for order[Coat]
    line 4: price 100 for order[Dress]
    line 5: order = 80
      0 -> 80, moving 4 cells
    line 6: hold total of order[Paris]
      held at 40
    line 7: spend 7999 on order
      REFUSED, and nothing changed: what's held by line 6 can't be kept within 7999.00
    line 8: spend 50000 on order[Paris]
      40 -> 40, moving 0 cells, worth 8000.00
    line 9: spend 50000 on order[Paris, Coat]
      20 -> 40, moving 2 cells, worth 12000.00
    line 10: spend 0 on order[Paris, Coat]
      40 -> 0, moving 2 cells, worth 0.00
    line 11: spend 4000 on order
      80 -> 40, moving 2 cells, worth 4000.00
    line 12: show value of order by store, style
      store  Coat    Dress    total
      Milan  0.00     0.00     0.00
      Paris  0.00  4000.00  4000.00
      total  0.00  4000.00  4000.00

    The order
      store  Coat  Dress  total
      Milan     0      0      0
      Paris     0     40     40
      total     0     40     40

    """
}

// Assigning 10356 or 10360 runs out of steps, and 10364 costs too much.
test "a spend says so if it can't tell what the fewest pieces are" {
  set_time_limit(120s)
  plan = """
    dimension store: store0, store1, store2
    dimension style: style0, style1, style2
    dimension size: size0, size1, size2
    pack 12 for order[style0]
    order[store0,style0] = 2784
    order[store1,style0] = 492
    pack 4 for order[style1]
    order[store0,style1] = 312
    order[store1,style1] = 248
    order[store2,style1] = 228
    pack 12 for order[style2]
    order[store0,style2] = 768
    order[store1,style2] = 3540
    order[store2,style2] = 2460
    hold total of order[style0 or style1, size2 or size1]
    hold total of order[store1 or store2, style0 or style2]
    hold total of order[store1]
    hold total of order[store0]
    price 9999
    price 1 for order[style1 or style0]
    price 420 for order[store0 or store1]
    price 39.9 for order[store0, style1 or style0, size1]
    spend 13813752.60 on order
    """

  expect report_of(plan).text.contains("ran out of steps; there may be a way")
}

// Milan can have up to 151,960 belts beside each million coats.
test "a spend gets to the end of a long stretch between two gaps" {
  set_time_limit(120s)
  plan = """
    dimension store: Milan, Paris
    dimension style: Belt, Coat
    pack 1000000 for order[Coat]
    order[Paris, Belt] = 151960
    order[Coat] = 100000000000
    hold total of order[Belt]
    hold total of order[Coat]
    price 1
    spend 7000999999 on order[Milan]
    """

  expect report_of(plan).text.contains(" -> 7000151960,")
}

// An assignment may take seconds, so what counts is how many a spend works out. At one price, or
// with more money than the held totals can use, the most that can be reached is the answer.
test "a spend works out no smaller number, when the mix of pieces can't matter" (seed: u64) {
  set_time_limit(120s)
  var rng = random.new(seed)
  grid = grid_of(["store a b c", "style a b c", "size S M"])
  var order = Order(grid.cell_count), prices = Prices(grid.cell_count)
  curves = Curves(grid.cell_count)
  all = grid.everything()
  is_one_price = rng.chance(0.5)
  for style in 0..3 {
    area = all.narrowed(1, style)
    pack = [6, 10, 12][rng.below(3)]
    order.set_pack(grid.cells(area), pack)
    target = pack * rng.between(30, 300)
    order.reach_target(
      1,
      grid.cells(area),
      target,
      assignment.propose(grid, order, curves, prices, Budgets(), area, target),
      curves,
    )
    prices.set(grid, area, if is_one_price { 100 } else { rng.between(100, 900) })
  }

  for dimension in 0..rng.between(1, 2) {
    for member in 0..3 { order.hold(grid, 2, :total, all.narrowed(dimension, member)) }
  }

  selection = each(all.narrowed(2, 0), all.narrowed(0, 0).narrowed(1, 0))
  around = Spread(grid, order, selection)
  lots = around.lots(curves)
  sum = if is_one_price { rng.between(0, 200 * order.total) } else { 1000 * order.total }
  var buyer = Buyer { spread: around, lots, prices, sum }
  buyer.run(range_of(around, lots, prices, sum) else panic("the cells can move"))

  // A store may hold more than the other styles can take, so 0 doesn't always fit. Then none may.
  bought = buyer.best?.pieces else {
    expect target_up_to(lots, sum / 100) fails :impossible
    return
  }

  expect buyer.verdicts.keys().min() == bought
}

fn Selection.narrowed(self, dimension: Size, member: Size) -> Selection {
  var part = copy self
  part.picked[dimension] =
    picks_of(List.filled_by(@picked[dimension].member_count, at => at == member))
  part
}
