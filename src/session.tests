// Each test runs a few statements on a small shop, and looks at the cells or at what's printed.
import ./reports { refusal_in, report_of }
import ./script

const shop = """
  dimension store: Milan, Paris
  dimension style: Coat, Dress
  dimension size: S, M
  """

// In these helpers, semicolons separate the statements, and the first is on line 4.
fn plan(statements: Str) -> Text { "{shop}\n{statements.replace("; ", "\n")}" }

// Runs statements that all succeed. The cells go from Milan's small coats to Paris's medium
// dresses.
fn cells_after(statements: Str) -> List<Int> {
  parsed = script.parse(plan(statements))
  var session = Session(parsed)
  for statement in parsed.statements { _ = session.perform(statement) }
  session.order.quantities.map(quantity => Int(quantity))
}

// What's printed below the last statement.
fn outcome(statements: Str) -> Text { report_of(plan(statements)).last_outcome() }

// Why the last statement was refused.
fn refusal(statements: Str) -> Text { refusal_in(outcome(statements)) else "it wasn't refused" }

test "an empty total is spread evenly" {
  expect cells_after("order[Paris] = 12") == [0, 0, 0, 0, 3, 3, 3, 3]
  expect outcome("order[Paris] = 12") == "0 -> 12, moving 4 cells"
}

test "a total follows the proportions of its parts, and empty cells stay empty" {
  start = "order[Milan, Coat, S] = 1; order[Paris, Dress] = 6"
  expect cells_after("{start}; order = 70") == [10, 0, 0, 0, 0, 0, 30, 30]
  expect cells_after("{start}; order[S] = 8") == [2, 0, 0, 0, 0, 0, 6, 3]
  expect outcome("{start}; order = 7") == "7 -> 7, moving 0 cells"
}

test "the whole order has a limit" {
  expect refusal("order[Milan] = 1000000000000; order[Paris] = 1")
    == "the order would have more than 1000000000000 pieces"
}

test "an empty total follows the curve, but existing proportions come first" {
  expect cells_after("curve size: S = 1, M = 3; order[Coat] = 16") == [2, 6, 0, 0, 2, 6, 0, 0]
  expect cells_after("order[Coat] = 4; curve size: S = 1, M = 3; order[Coat] = 16")
    == [4, 4, 0, 0, 4, 4, 0, 0]
}

test "the latest curve for a cell applies, and its scale doesn't favor a style" {
  curves = "curve size: S = 1, M = 2; curve size for order[Dress]: S = 75, M = 25"
  expect cells_after("{curves}; order[Milan] = 24") == [4, 8, 9, 3, 0, 0, 0, 0]
}

test "a size that the curve leaves out gets pieces only when nothing else is selected" {
  curve = "curve size for order[Coat]: M = 1"
  expect cells_after("{curve}; order[S] = 4") == [0, 0, 2, 0, 0, 0, 2, 0]
  expect cells_after("{curve}; order[Coat, S] = 4") == [2, 0, 0, 0, 2, 0, 0, 0]
}

test "held cells stay as they are, and the others make up the total" {
  start = "order = 16; hold order[Paris]"
  expect outcome(start) == "held at 8"
  expect cells_after("{start}; order = 28") == [5, 5, 5, 5, 2, 2, 2, 2]
  expect cells_after("{start}; order[Coat] = 4") == [0, 0, 2, 2, 2, 2, 2, 2]
  expect cells_after("{start}; order[Paris] = 8") == cells_after(start)
}

test "if only held cells have pieces, the rest follows the curve" {
  start = "curve size: S = 1, M = 2; order[Paris] = 6; hold order[Paris]"
  expect cells_after("{start}; order = 18") == [2, 4, 2, 4, 1, 2, 1, 2]
}

test "a refusal names the holds that are in the way" {
  start = "order = 16; hold order[Paris]; hold order[Coat]; hold order[Milan, Dress, M]"
  expect refusal("{start}; order[Paris, Dress] = 9") == "all of it is held, at 4, by line 5"
  expect refusal("{start}; order = 13") == "it includes 14 pieces held by lines 5, 6 and 7"
}

test "a size that the curve leaves out doesn't make up for held ones" {
  expect refusal("curve size: M = 1; hold order[M]; order = 5")
    == "the cells that aren't held by line 5 are empty, and the curve gives them no share"
}

test "a release ends one hold, and leaves those that overlap it" {
  start = "order = 8; hold order[Paris]; hold order[Coat]"
  expect cells_after("{start}; release order[Paris]; order = 12") == [1, 1, 2, 2, 1, 1, 2, 2]
  expect refusal("{start}; release order[Paris, Coat]")
    == "there's no hold on exactly that; write it as it was written after `hold`"
}

test "quantities come in their own packs" {
  expect cells_after("pack 6; order[Milan] = 30") == [12, 6, 6, 6, 0, 0, 0, 0]
  expect cells_after("pack 6; pack 4 for order[Coat]; order[Milan] = 22")
    == [8, 8, 6, 0, 0, 0, 0, 0]
}

test "a target between packs is refused, with the nearest ones that aren't" {
  start = "pack 6; pack 4 for order[Coat]"
  expect refusal("{start}; order[Dress] = 20")
    == "the cells that can move come in packs of 6, which can't make 20; try 18 or 24"

  expect refusal("{start}; order = 2")
    == "the cells that can move come in packs of 4 and 6, which can't make 2; try 0 or 4"

  expect refusal("order[Paris] = 1; hold order[Paris]; pack 5 for order[Milan]; order = 10")
    == "the cells that can move come in packs of 5, which can't make 10; try 6 or 11"
}

test "a refusal doesn't suggest a target that would take the order past its limit" {
  start = "order[Milan] = 999999999990; pack 6 for order[Paris]"
  expect refusal("{start}; order[Paris] = 8").ends_with("can't make 8; try 6")
  expect refusal("{start}; order[Milan] -= 2; order[Paris] = 8")
    .ends_with("can't make 8; try 6 or 12")
}

test "a style that wasn't ordered isn't used to fill out a pack" {
  expect refusal("pack 4 for order[Coat]; order[Coat] = 40; order = 41")
    == "the cells that can move come in packs of 4, which can't make 41; try 40 or 44"
}

test "a pack that doesn't fit the quantities is refused, for every cell" {
  start = "order[Milan] = 16; order[Paris, Dress, M] = 7; pack 2"
  expect refusal(start) == "order[Paris, Dress, M] is 7, which isn't a multiple of 2"
  expect outcome("{start}; order[Milan, Coat, S] = 1") == "4 -> 1, moving 1 cell"
}

test "the other parts of a held total make up for an assignment" {
  start = "order = 40; hold total of order[Paris]"
  expect cells_after("{start}; order[Paris, Coat] = 4") == [5, 5, 5, 5, 2, 2, 8, 8]
  expect cells_after("{start}; order = 60") == [10, 10, 10, 10, 5, 5, 5, 5]
  expect cells_after("{start}; order[Milan, Coat] = 4") == [2, 2, 5, 5, 5, 5, 5, 5]
}

test "held totals may cross" {
  start = "order = 40; hold total of order; hold total of order[Paris]; hold total of order[Coat]"
  expect cells_after("{start}; order[Paris, Coat] = 4") == [8, 8, 2, 2, 2, 2, 8, 8]
}

test "a held total spills into empty cells, by the curve, only if it has to" {
  start = "curve size: S = 1, M = 2; order[Coat] = 24; hold total of order[Paris]"
  expect cells_after("{start}; order[Paris, Coat] = 6") == [4, 8, 0, 0, 2, 4, 2, 4]
  expect cells_after("{start}; order[Coat] = 18") == [2, 4, 0, 0, 4, 8, 0, 0]
}

test "a size that the curve leaves out is spread as any other, around held totals" {
  holds = "order[Milan, M] = 1000; hold total of order[Milan]; hold total of order[Coat]"
  expect cells_after("curve size: M = 1; {holds}; order[S] = 400")
    == cells_after("curve size: M = 1; {holds}; curve size: S = 1, M = 1; order[S] = 400")
}

test "the parts that make up for a size that the curve leaves out still follow the curve" {
  start = "curve size: M = 1; order[Milan, Coat, S] = 8; hold total of order[Milan]"
  expect cells_after("{start}; order[Milan, Coat, S] = 2") == [2, 3, 0, 3, 0, 0, 0, 0]
}

test "an assignment that contradicts held totals is refused" {
  start = "order = 40; hold total of order[Paris]"
  expect refusal("{start}; order[Paris] = 21") == "its total is held at 20 by line 5"

  expect refusal("{start}; hold order[Paris, Dress]; order[Paris, Coat, S] = 11")
    == "no spread reaches 11 and keeps what's held by lines 5 and 6"
}

test "the parts that make up for an assignment need whole packs too" {
  start = "pack 6 for order[Dress]; order = 48; hold total of order"
  expect refusal("{start}; order[Coat] = 20")
    == "the cells that can move come in packs of 1 and 6, "
      + "which can't make 20 and keep what's held by line 6; try 18 or 24"

  expect refusal("{start}; order[Dress] = 20")
    == "the cells that can move come in packs of 6, which can't make 20; try 18 or 24"
}

test "a total is released apart from its cells" {
  start = "order = 8; hold total of order"
  expect refusal("{start}; release order").starts_with("there's no hold")
  expect outcome("{start}; release total of order; order = 16") == "8 -> 16, moving 8 cells"
}

fn target_of(statement: Str) -> Text {
  (_, rest) = outcome("order[Milan] = 200; order[Paris] = 45; {statement}").cut_text(" -> ")
  (rest else "refused").cut(',').0
}

test "a target can be worked out from other totals" {
  expect target_of("order[Paris] += 5") == "50"
  expect target_of("order-=10 - 4") == "239"
  expect target_of("order[Milan] -= 12.5%") == "175"
  expect target_of("order[Paris] = 80% of order[Milan] + 1") == "161"
  expect target_of("order[Paris] = 600 - order[not Paris]") == "400"
}

test "a target is rounded once, with a half going up" {
  expect target_of("order[Paris] = 10%") == "5"
  expect target_of("order[Paris] -= 10%") == "41"
  expect target_of("order[Paris] = 10% + 10%") == "9"
}

test "a target outside the limits is refused" {
  expect refusal("order = 5; order -= 8") == "that comes to -3, and a quantity can't be below 0"
  expect refusal("order = 1000000000000; order = 90000000000000000%").contains("more than")
}

test "show prints the order as it stands at that line" {
  expect outcome("order = 16; show order[Paris]") == "total  8"
  expect outcome("order = 16; show order[Paris] by size")
    == "size   total\nS          4\nM          4\ntotal      8"
}

const history = """
  order = 16; order[Paris] = 16; order[Milan] = 0; order[Paris, Coat] = 6
  hold total of order[Paris]; order[Paris, Dress, M] = 7; order[Paris] = 1
  """

test "explain lists each statement that moved a quantity, and how" {
  expect outcome("{history}; explain order[Coat, Paris]") == """
    line  change  result  statement                   how
       4      +4       4  order = 16                  evenly
       5      +4       8  order[Paris] = 16           in proportion
       7      -2       6  order[Paris, Coat] = 6      assigned directly
       9      -2       4  order[Paris, Dress, M] = 7  to keep a held total
    still in force, from line 8: hold total of order[Paris]
    """
}

test "explain tells a total that stood still from one that nothing touched" {
  expect outcome("{history}; explain order[Paris]").contains(
    "9       0      14  order[Paris, Dress, M] = 7  "
      + "only its parts moved: a part was assigned, to keep a held total"
  )

  expect outcome("order[Milan] = 4; explain order[Paris]") == "0, and no statement has moved it"
}

test "a refusal names only the first few of many holds" {
  expect refusal("{"hold order; ".repeat(10)}order = 1")
    == "all of it is held, at 0, by lines 4, 5, 6, 7, 8, 9, 10, 11 and 2 more"
}

test "the latest price that covers a cell applies to all its pieces, even held ones" {
  start = "price 10; order = 16; hold order[Paris]; price 0.25 for order[Coat]"
  expect outcome(start) == "" and cells_after(start) == [2, 2, 2, 2, 2, 2, 2, 2]
  expect outcome("{start}; show value of order[Paris]") == "total  41.00"
  expect outcome("{start}; show value of order[S] by store, style") == """
    store  Coat  Dress  total
    Milan  0.50  20.00  20.50
    Paris  0.50  20.00  20.50
    total  1.00  40.00  41.00
    """
}

test "a value is exact at the limits" {
  start = "order = 1000000000000; price 10000000; price 9999999.99 for order[Milan, Coat, S]"
  expect outcome("{start}; order[Milan, Coat, S] -= 1; show value of order")
    == "total  9999999998740000000.01"
}

// The cells are numbered with the sizes changing fastest, wherever those are declared.
test "a value needs a price for every cell, and the first without one goes by the declarations" {
  source = """
    dimension size: S, M
    dimension store: Paris, Milan
    price 5 for order[S, Paris]
    show value of order
    """

  expect report_of(source).text.contains("changed: order[S, Milan] has no price\n")
}

test "a budget may be met to the cent, by pieces or by a price" {
  start = "price 10; order = 16; budget 100 for order[Paris]"
  expect outcome(start) == "worth 80.00, with 20.00 left"
  expect outcome("{start}; order[Paris] = 10") == "8 -> 10, moving 2 cells"
  expect outcome("{start}; price 15 for order[Coat]") == ""
  expect refusal("{start}; order[Paris] = 11")
    == "line 6's budget is 100.00, and its cells would be worth 110.00"

  expect refusal("{start}; price 15.01 for order[Coat]")
    == "line 6's budget is 100.00, and its cells would be worth 100.04"
}

test "a budget that replaces another takes its own place among the lines" {
  start = "price 1; budget 10 for order[Paris]; budget 30; budget 12 for order[not Milan]"
  expect refusal("{start}; order = 40").starts_with("line 6's")
  expect refusal("{start}; order = 26").starts_with("line 7's")
  expect outcome("{start}; order = 24") == "0 -> 24, moving 8 cells"
}

test "a budget is released only by its very cells" {
  start = "price 1; budget 0 for order[Paris]"
  expect outcome("{start}; release budget for order[not Milan]; order = 8").starts_with("0 -> 8")
  expect refusal("{start}; release budget")
    == "there's no budget on exactly that; name the cells that its `budget` named"
}

test "the limit on pieces is reported before a budget" {
  expect refusal(
    "price 1; order[Milan] = 1000000000000; budget 0 for order[Paris]; order[Paris] = 1"
  ).starts_with("the order would have more")
}

test "a spend gets across the gaps that large packs leave" {
  start = "pack 120 for order[Coat]; pack 121 for order[Dress]; price 1; price 900 for order[Coat]"
  expect outcome("{start}; spend 1000 on order").starts_with("0 -> 968,")
}

test "a spend gets across the gaps that a held total's packs leave" {
  start = "order[Coat] = 1007; pack 500 for order[Dress]; order[Dress] = 2000; hold total of order"
  expect outcome("{start}; price 1; spend 506 on order[Coat]").starts_with("1007 -> 7,")
  expect outcome("{start}; price 1; spend 2999 on order[Coat]").starts_with("1007 -> 2507,")
  expect refusal("{start}; price 1; spend 6.99 on order[Coat]")
    == "what's held by line 7 can't be kept within 6.99"
}

test "a spend goes just as far as held totals allow, at any size" {
  figure = each(1000, 100_000_007)
  start = "order[Milan, Coat] = 7; order[Paris] = 40; order[Milan, Dress] = {figure}; "
    + "order[Paris, Dress] = {figure}; hold total of order[Milan]; hold total of order[Coat]; price 1"

  // At the least, Milan has all the coats.
  expect outcome("{start}; spend {figure + 7} on order").contains(" -> {figure + 7},")
  expect refusal("{start}; spend {figure + 6} on order")
    == "what's held by lines 8 and 9 can't be kept within {figure + 6}.00"

  expect outcome("{start}; hold total of order[Paris]; spend 1000000000000 on order[S]")
    .contains(" -> {2 * figure + 27},")
}

test "a spend stops at the limit on pieces" {
  expect outcome("price 0.01; order[Milan] = 4; spend 1000000000000 on order[Paris]")
    == "0 -> 999999999996, moving 4 cells, worth 9999999999.96"
}

test "a budget plays no part in choosing what a spend buys, and a spend sets none" {
  expect refusal("price 10; budget 100; spend 205 on order")
    == "line 5's budget is 100.00, and its cells would be worth 200.00"

  expect outcome("price 10; spend 80 on order; order = 16") == "8 -> 16, moving 8 cells"
}

// A number that isn't in whole packs of dresses takes a coat, which costs more than the sum.
test "a spend gets to the end of a long stretch where few numbers fit" {
  start = "pack 50 for order[Dress]; order[Coat] = 1; order[Dress] = 100000000000; "
    + "price 0.01; price 10000000 for order[Coat]"

  expect outcome("{start}; spend 5000000.07 on order").contains(" -> 500000000,")
}

// With no weight at all for the empty dresses, the coats would get 140 and 0, and the dresses 9.
test "when a held total's part grows many times over, an empty region may get a piece more" {
  start = "order[Milan, Coat] = 3; order[Paris, Coat] = 137; hold total of order[Coat]"
  expect cells_after("{start}; order[Milan] = 149") == [93, 46, 5, 5, 0, 1, 0, 0]
}

test "an undo brings back a cell that was cut to zero" {
  start = "order[Milan, Coat, S] = 1; order[Milan, Coat, M] = 9; order[Coat] = 2"
  expect cells_after(start) == [0, 2, 0, 0, 0, 0, 0, 0]
  expect cells_after("{start}; undo") == [1, 9, 0, 0, 0, 0, 0, 0]
  expect outcome("{start}; undo") == "took back line 6: 2 -> 10, moving 2 cells"
  expect refusal("{start}; undo; undo; undo; undo") == "there's nothing to undo"
}

test "an undo is explained by the line that it took back" {
  expect outcome("order = 8; undo; explain order").lines().last()
    == "   5      -8       0  undo       took back line 4"
}

test "an undo never moves a held cell, and can be tried again after a release" {
  start = "order = 8; order[Coat] = 8; hold order[Paris]; hold order[Dress]; hold order[Milan, S]"
  reason = "taking back line 5 would move what's held by lines 6 and 8"
  expect refusal("{start}; undo") == reason and refusal("{start}; undo; undo") == reason
  expect outcome("{start}; undo; release order[Paris]; release order[Milan, S]; undo")
    == "took back line 5: 8 -> 4, moving 4 cells"
}

test "an undo may move the parts of a held total, but not the total" {
  start = "order = 16; hold total of order[Milan]; order[Milan, Coat] = 6"
  expect cells_after("{start}; hold total of order; undo") == [2, 2, 2, 2, 2, 2, 2, 2]
  expect refusal("{start}; undo; undo") == "taking back line 4 would move what's held by line 5"

  // The dresses weren't in line 6's selection.
  expect refusal("{start}; hold total of order[Dress]; undo")
    == "taking back line 6 would move what's held by line 7"
}

test "an undo that moves nothing is accepted under any hold" {
  expect outcome("order = 8; order = 8; hold order; undo")
    == "took back line 5: 8 -> 8, moving 0 cells"
}

test "an undo never leaves a cell outside its packs" {
  start = "order = 24; order = 48"
  expect refusal("{start}; pack 2 for order[Dress]; undo")
    == "taking back line 5 would leave order[Milan, Dress, S] at 3, which isn't a multiple of 2"
  expect cells_after("{start}; pack 3; undo") == [3, 3, 3, 3, 3, 3, 3, 3]
}

test "an undo never exceeds a budget, at the prices that apply now" {
  start = "price 10; order = 16; budget 160; spend 80 on order"
  expect outcome("{start}; undo") == "took back line 7: 8 -> 16, moving 8 cells"
  expect refusal("{start}; price 10.01 for order[Coat]; undo")
    == "line 6's budget is 160.00, and its cells would be worth 160.08"
  expect refusal("{start}; budget 79.99 for order[Paris]; undo")
    == "line 8's budget is 79.99, and its cells would be worth 80.00"
}

test "an undo passes over a statement that a budget refused" {
  expect outcome("price 10; budget 80; order = 8; order = 9; undo")
    == "took back line 6: 8 -> 0, moving 8 cells"
}

test "an undo is refused for holds first, then for packs, and last for a budget" {
  start = "price 1; order = 24; order = 16; budget 16; pack 2"
  expect refusal("{start}; hold order; undo").ends_with("held by line 9")
  expect refusal("{start}; undo").ends_with("isn't a multiple of 2")
  expect refusal("{start}; pack 1; undo").starts_with("line 7's budget")
}
