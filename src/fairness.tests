// Rounding to packs mustn't pile up on one store or size.
import random
import ./plans { Shop, numbered_shop, numbers }
import ./reports { Report, report_of }

// The positions of the dimensions. Only a generated shop has them all.
const store = 0
const style = 1
const color = 2
const size = 3

const sizes = "dimension size: S, M, L\ncurve size: S = 1, M = 2, L = 1\n"

test "a style keeps its size curve beside other styles' packs, and as the order grows" {
  plan = numbered_shop([("store", 50), ("style", 10)]).declarations() + sizes + """
    pack 24 for order[not style10]
    order = 560
    show order[style10] by size
    order = 5600
    show order[style10] by size
    undo
    undo
    """

  expect report_of(plan).text == """
    line 4: curve size: S = 1, M = 2, L = 1
    line 5: pack 24 for order[not style10]
    line 6: order = 560
      0 -> 560, moving 77 cells
    line 7: show order[style10] by size
      size   total
      S         14
      M         28
      L         14
      total     56
    line 8: order = 5600
      560 -> 5600, moving 77 cells
    line 9: show order[style10] by size
      size   total
      S        140
      M        280
      L        140
      total    560
    line 10: undo
      took back line 8: 5600 -> 560, moving 77 cells
    line 11: undo
      took back line 6: 560 -> 0, moving 77 cells

    The order
      store  style  S  M  L  total
      total         0  0  0      0

    """
}

test "a style keeps its size curve in two colors" {
  plan = numbered_shop([("store", 100), ("style", 10), ("color", 2)]).declarations()
    + sizes
    + "pack 12 for order[not style10]\norder = 600\nshow order[style10] by size"

  expect report_of(plan).text.contains("""
      0 -> 600, moving 105 cells
    line 8: show order[style10] by size
      size   total
      S         15
      M         30
      L         15
      total     60
    """)
}

// After `start`, the totals of the members of the `held` dimensions are held, and one size grows.
fn sizes_by_store(styles: Int, start: Str, held: [Int]) -> Text {
  shop = numbered_shop([("store", 2), ("style", styles), ("size", 5)])
  plan = shop.declarations() + start + held.map(at => shop.holds(at)).join("")
  report_of("{plan}order[size3] += 25%\nshow order by store, size").text
}

test "under held totals, stores that are alike share a size's increase" {
  text = sizes_by_store(40, "order = 800\n", held: each([style].list(), [store, style].list()))
  expect text.contains("  160 -> 200, moving 80 cells\n")
  expect text.contains("""
      store   size1  size2  size3  size4  size5  total
      store1     75     75    100     75     75    400
      store2     75     75    100     75     75    400
      total     150    150    200    150    150    800
    """)
}

test "under held totals, stores that are alike share a size's increase in packs" {
  text = sizes_by_store(16, "pack 6\norder = 1920\n", held: [style])
  expect text.contains("  384 -> 480, moving 32 cells\n")
  expect text.contains("""
      store   size1  size2  size3  size4  size5  total
      store1    180    180    240    180    180    960
      store2    180    180    240    180    180    960
      total     360    360    480    360    360   1920
    """)
}

test "under held totals, singles and packs of 6 share a size's increase" {
  plan = """
    dimension store: Milan, Paris
    dimension style: style1, style2, style3, style4, style5, style6
    dimension size: S, M, L
    pack 1
    pack 6 for order[style2 or style4 or style6]
    order = 432
    hold total of order[Milan]
    hold total of order[Paris]
    hold total of order[style1]
    hold total of order[style2]
    hold total of order[style3]
    hold total of order[style4]
    hold total of order[style5]
    hold total of order[style6]
    order[M] += 12
    show order by store, size
    """

  text = """
    line 4: pack 1
    line 5: pack 6 for order[style2 or style4 or style6]
    line 6: order = 432
      0 -> 432, moving 36 cells
    line 7: hold total of order[Milan]
      held at 216
    line 8: hold total of order[Paris]
      held at 216
    line 9: hold total of order[style1]
      held at 72
    line 10: hold total of order[style2]
      held at 72
    line 11: hold total of order[style3]
      held at 72
    line 12: hold total of order[style4]
      held at 72
    line 13: hold total of order[style5]
      held at 72
    line 14: hold total of order[style6]
      held at 72
    line 15: order[M] += 12
      144 -> 156, moving 14 cells
    line 16: show order by store, size
      store    S    M    L  total
      Milan   72   75   69    216
      Paris   69   81   66    216
      total  141  156  135    432

    The order
      store  style     S    M    L  total
      Milan  style1   12   13   11     36
      Milan  style2   12   12   12     36
      Milan  style3   12   13   11     36
      Milan  style4   12   12   12     36
      Milan  style5   12   13   11     36
      Milan  style6   12   12   12     36
      Milan  total    72   75   69    216
      Paris  style1   11   13   12     36
      Paris  style2   12   18    6     36
      Paris  style3   11   13   12     36
      Paris  style4   12   12   12     36
      Paris  style5   11   13   12     36
      Paris  style6   12   12   12     36
      Paris  total    69   81   66    216
      total          141  156  135    432

    """

  expect report_of(plan) == Report { text, refused_count: 0 }
}

// A generated shop, and the `opening` of its plan, which sets its curve and each style's pack. The
// test goes on to hold the total of every member of the `held` dimensions.
data Trial { shop: Shop, packs: List<Int>, curve: List<Int>, opening: Text, held: List<Int> }

fn generated(edit rng: random.Rng, held: [Int], is_alike: Bool) -> Trial {
  var counts = [rng.between(2, 24), rng.between(2, 16), rng.between(1, 2), rng.between(3, 4)].list()
  if rng.chance(0.3) { swap(edit counts[store], edit counts[style]) }
  names = ["store", "style", "color", "size"]
  shop = numbered_shop(numbers(4).map(at => (names[at], counts[at])))

  choices: List<List<Int>> = if is_alike { [[1], [6]] } else { [[1, 24], [1, 12, 12], [6, 10, 12]] }
  kinds = choices[rng.below(choices.size)]
  packs = numbers(counts[style]).map(_ => kinds[rng.below(kinds.size)])
  curve = numbers(counts[size]).map(_ => rng.between(1, 4))

  var opening = shop.declarations()
  opening += "curve size: {numbers(curve.size).map(at => "size{at + 1} = {curve[at]}").join(", ")}\n"
  for at, pack in packs { opening += "pack {pack} for order[style{at + 1}]\n" }
  Trial { shop, packs, curve, opening, held: copy held }
}

fn Trial.cells(self) -> List<Int> { @shop.cells(@shop.whole()) }

fn Trial.count(self, dimension: Int) -> Int { @shop.dimensions[dimension].members.size }

// The cells of each subtotal by these dimensions.
fn Trial.subtotals(self, by: [Int]) -> List<List<Int>> {
  @cells().group_by(cell => by.map(at => @shop.member_of(cell, at))).values()
}

// Returns the cells after some statements, or none if one was refused.
fn Trial.after(self, statements: Str) -> List<Int>? {
  report = report_of(@opening + statements)
  if report.refused_count > 0 { none } else { @shop.cells_in(report.order()) }
}

fn total(shares: [F64], cells: [Int]) -> F64 {
  var sum = 0.0
  for cell in cells { sum += shares[cell] }
  sum
}

// Scales the shares of some cells to what they got between them.
fn scale(edit shares: [F64], cells: [Int], after: [Int]) {
  sum = total(shares, cells)
  pieces = F64(cells.sum(cell => after[cell]))
  if sum > 0.0 {
    for cell in cells { shares[cell] *= pieces / sum }
  }
}

// `weights` are the proportions to follow. The assigned cells and each held total have just what
// they should, so `after` has the figures that the shares must add up to.
fn Trial.check_subtotals(self, weights: [Int], assigned: [Int], after: [Int]) {
  var shares = weights.map(weight => F64(weight))
  sums = @held.flat_map(at => @subtotals([at])) + [copy assigned]
  for _ in 0..100 {
    for cells in sums { scale(edit shares, cells, after) }
  }

  // Where packs are unlike, a style's parts share whatever that style got.
  is_alike = @packs.min() == @packs.max()
  var style_shares = copy shares
  if not is_alike {
    for cells in @subtotals([style]) { scale(edit style_shares, cells, after) }
  }

  for first in 0..4 {
    for second in first..4 {
      by = [first, second]
      for cells in @subtotals(by) {
        // Under held totals, single pieces have to make up for the rounding of large packs.
        own = if @held.is_empty() or not @packs.has(1) {
          cells.map(cell => @packs[@shop.member_of(cell, style)])
        } else {
          @packs
        }

        share = total(if by.has(style) { style_shares } else { shares }, cells)
        pieces = cells.sum(cell => after[cell])
        expect (F64(pieces) - share).abs() <= F64(3 * (own.max() else panic("there's a cell")))
      }
    }
  }
}

// The order has from a twentieth of a piece to 40 pieces for each cell.
test "a new order's subtotals are within three packs of their shares" (seed: u64) {
  set_time_limit(120s)
  var rng = random.new(seed)
  trial = generated(edit rng, [], is_alike: rng.chance(0.3))
  target = (trial.cells().size * [1, 5, 20, 800][rng.below(4)] / 20 + rng.below(240)).round_up(120)
  after = trial.after("order = {target}") else panic("120 is whole packs of any kind")
  trial.check_subtotals(
    trial.cells().map(cell => trial.curve[trial.shop.member_of(cell, size)]),
    trial.cells(),
    after,
  )
}

// Half of the shops have stores that are alike, where every rounding is a tie or leans the same
// way.
test "under held totals, subtotals are within three packs of their shares" (seed: u64) {
  set_time_limit(120s)
  var rng = random.new(seed)
  choices: List<List<Int>> = [[store], [style], [store, style], [store, style, color]]
  trial = generated(edit rng, choices[rng.below(4)], is_alike: rng.chance(0.6))
  var start = ""
  (fewest, spread) = (rng.between(1, 4), rng.below(2) * 3)
  for position in 0..trial.count(store) {
    times = fewest + rng.between(0, spread)
    for at, pack in trial.packs {
      pieces = times * pack * trial.count(color) * trial.curve.sum()
      start += "order[store{position + 1}, style{at + 1}] = {pieces}\n"
    }
  }

  for at in trial.held { start += trial.shop.holds(at) }
  before = trial.after(start) else panic("the draft is in whole packs")

  // The change is about a share of each style, in that style's packs, so there's a way to it.
  assigned = trial.subtotals([size])[0]
  percent = rng.between(-60, 40)
  change = assigned.group_by(cell => trial.shop.member_of(cell, style)).map((at, cells) => {
    cells.sum(cell => before[cell]) * percent / 100 / trial.packs[at] * trial.packs[at]
  })

  target = assigned.sum(cell => before[cell]) + change.sum()
  after = trial.after("{start}order[size1] = {target}") else panic("there's a way")
  trial.check_subtotals(before, assigned, after)
}
