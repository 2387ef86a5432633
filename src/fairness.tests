// Rounding to packs mustn't pile up on one store or size.
import random
import ./plans { numbers }
import ./reports { report_of }

fn dimension(name: Str, count: Int) -> Text {
  "dimension {name}: {numbers(count).map(at => "{name}{at + 1}").join(", ")}\n"
}

fn printed(plan: Str) -> Text { report_of(plan).text }

const sizes = "dimension size: S, M, L\ncurve size: S = 1, M = 2, L = 1\n"

test "a style keeps its size curve beside other styles' packs, and as the order grows" {
  plan = dimension("store", 50) + dimension("style", 10) + sizes + """
    pack 24 for order[not style10]
    order = 560
    show order[style10] by size
    order = 5600
    show order[style10] by size
    undo
    undo
    """

  expect printed(plan) == """
    line 4: curve size: S = 1, M = 2, L = 1
    line 5: pack 24 for order[not style10]
    line 6: order = 560
      0 -> 560, moving 77 cells
    line 7: show order[style10] by size
      size   total
      S         14
      M         28
      L         14
      total     56
    line 8: order = 5600
      560 -> 5600, moving 77 cells
    line 9: show order[style10] by size
      size   total
      S        140
      M        280
      L        140
      total    560
    line 10: undo
      took back line 8: 5600 -> 560, moving 77 cells
    line 11: undo
      took back line 6: 560 -> 0, moving 77 cells

    The order
      store  style  S  M  L  total
      total         0  0  0      0

    """
}

test "a style keeps its size curve in two colors" {
  plan = dimension("store", 100)
    + dimension("style", 10)
    + dimension("color", 2)
    + sizes
    + "pack 12 for order[not style10]\norder = 600\nshow order[style10] by size"

  expect printed(plan).contains("""
      0 -> 600, moving 105 cells
    line 8: show order[style10] by size
      size   total
      S         15
      M         30
      L         15
      total     60
    """)
}

fn holds(name: Str, count: Int) -> Text {
  numbers(count).map(at => "hold total of order[{name}{at + 1}]\n").join("")
}

fn sizes_by_store(styles: Int, start: Str) -> Text {
  plan = dimension("store", 2) + dimension("style", styles) + dimension("size", 5) + start
  printed("{plan}{holds("style", styles)}order[size3] += 25%\nshow order by store, size")
}

test "under held totals, stores that are alike share a size's increase" {
  text = sizes_by_store(40, "order = 800\n" + each("", holds("store", 2)))
  expect text.contains("  160 -> 200, moving 80 cells\n")
  expect text.contains("""
      store   size1  size2  size3  size4  size5  total
      store1     75     75    100     75     75    400
      store2     75     75    100     75     75    400
      total     150    150    200    150    150    800
    """)
}

test "under held totals, stores that are alike share a size's increase in packs" {
  text = sizes_by_store(16, "pack 6\norder = 1920\n")
  expect text.contains("  384 -> 480, moving 32 cells\n")
  expect text.contains("""
      store   size1  size2  size3  size4  size5  total
      store1    180    180    240    180    180    960
      store2    180    180    240    180    180    960
      total     360    360    480    360    360   1920
    """)
}

// The dimensions of a generated shop. In the cells' numbers the last changes fastest.
const names = ["store", "style", "color", "size"]
const style = 1

// A generated shop has a draft, and then holds the total of every member of some dimensions.
// `packs` are by style.
data Shop { counts: List<Int>, packs: List<Int>, curve: List<Int>, draft: Text, held: List<Int> }

fn generated(edit rng: random.Rng, held: [Int], is_alike: Bool) -> Shop {
  var counts = [rng.between(2, 24), rng.between(2, 16), rng.between(1, 2), rng.between(3, 4)].list()
  if rng.chance(0.3) { swap(edit counts[0], edit counts[1]) }
  choices: List<List<Int>> = if is_alike { [[1], [6]] } else { [[1, 24], [1, 12, 12], [6, 10, 12]] }
  kinds = choices[rng.below(choices.size)]
  packs = numbers(counts[style]).map(_ => kinds[rng.below(kinds.size)])
  curve = numbers(counts[3]).map(_ => rng.between(1, 4))

  var draft = numbers(4).map(at => dimension(names[at], counts[at])).join("")
  draft += "curve size: {numbers(curve.size).map(at => "size{at + 1} = {curve[at]}").join(", ")}\n"
  for at, pack in packs { draft += "pack {pack} for order[style{at + 1}]\n" }
  Shop { counts, packs, curve, draft, held: copy held }
}

fn Shop.cells(self) -> List<Int> { numbers(@counts[0] * @counts[1] * @counts[2] * @counts[3]) }

fn Shop.member(self, cell: Int, dimension: Int) -> Int {
  var rest = cell
  for count in reverse @counts[dimension + 1..] { rest /= count }
  rest % @counts[dimension]
}

// The cells of each subtotal by these dimensions.
fn Shop.subtotals(self, by: [Int]) -> List<List<Int>> {
  @cells().group_by(cell => by.map(at => @member(cell, at))).values()
}

// Returns the cells after some statements, or none if one was refused.
fn Shop.after(self, statements: Str) -> List<Int>? {
  report = report_of(@draft + statements)
  if report.refused_count > 0 { return none }

  var cells = @cells().map(_ => 0)
  for row in report.order()[1..].filter(row => not row.contains("total")) {
    figures = row.words().map(word => word.trim_chars(letters).to_int() else panic("a number"))
    first =
      (((figures[0] - 1) * @counts[1] + figures[1] - 1) * @counts[2] + figures[2] - 1) * @counts[3]
    for size in 0..@counts[3] { cells[first + size] = figures[3 + size] }
  }

  cells
}

const letters = ascii_set_where(c => c.is_letter())

fn total(shares: [F64], cells: [Int]) -> F64 {
  var sum = 0.0
  for cell in cells { sum += shares[cell] }
  sum
}

// Scales the shares of some cells to what they got between them.
fn scale(edit shares: [F64], cells: [Int], after: [Int]) {
  sum = total(shares, cells)
  pieces = F64(cells.sum(cell => after[cell]))
  if sum > 0.0 {
    for cell in cells { shares[cell] *= pieces / sum }
  }
}

// `weights` are the proportions to follow. The assigned cells and each held total have just what
// they should, so `after` has the figures that the shares must add up to.
fn Shop.check_subtotals(self, weights: [Int], assigned: [Int], after: [Int]) {
  var shares = weights.map(weight => F64(weight))
  sums = @held.flat_map(at => @subtotals([at])) + [copy assigned]
  for _ in 0..100 {
    for cells in sums { scale(edit shares, cells, after) }
  }

  // Where packs are unlike, a style's parts share whatever that style got.
  is_alike = @packs.min() == @packs.max()
  var style_shares = copy shares
  if not is_alike {
    for cells in @subtotals([style]) { scale(edit style_shares, cells, after) }
  }

  for first in 0..4 {
    for second in first..4 {
      by = [first, second]
      for cells in @subtotals(by) {
        // Under held totals, single pieces have to make up for the rounding of large packs.
        own = if @held.is_empty() or not @packs.has(1) {
          cells.map(cell => @packs[@member(cell, style)])
        } else {
          @packs
        }

        share = total(if by.has(style) { style_shares } else { shares }, cells)
        pieces = cells.sum(cell => after[cell])
        expect (F64(pieces) - share).abs() <= F64(3 * (own.max() else panic("there's a cell")))
      }
    }
  }
}

// The order has from a twentieth of a piece to 40 pieces for each cell.
test "a new order's subtotals are within three packs of their shares" (seed: u64) {
  set_time_limit(120s)
  var rng = random.new(seed)
  shop = generated(edit rng, [], is_alike: rng.chance(0.3))
  target = (shop.cells().size * [1, 5, 20, 800][rng.below(4)] / 20 + rng.below(240)).round_up(120)
  after = shop.after("order = {target}") else panic("120 is whole packs of any kind")
  shop.check_subtotals(
    shop.cells().map(cell => shop.curve[shop.member(cell, 3)]),
    shop.cells(),
    after,
  )
}

// Half of the shops have stores that are alike, where every rounding is a tie or leans the same
// way.
test "under held totals, subtotals are within three packs of their shares" (seed: u64) {
  set_time_limit(120s)
  var rng = random.new(seed)
  choices: List<List<Int>> = [[0], [1], [0, 1], [0, 1, 2]]
  shop = generated(edit rng, choices[rng.below(4)], is_alike: rng.chance(0.6))
  var start = ""
  (fewest, spread) = (rng.between(1, 4), rng.below(2) * 3)
  for store in 0..shop.counts[0] {
    times = fewest + rng.between(0, spread)
    for at, pack in shop.packs {
      pieces = times * pack * shop.counts[2] * shop.curve.sum()
      start += "order[store{store + 1}, style{at + 1}] = {pieces}\n"
    }
  }

  for at in shop.held { start += holds(names[at], shop.counts[at]) }
  before = shop.after(start) else panic("the draft is in whole packs")

  // The change is about a share of each style, in that style's packs, so there's a way to it.
  assigned = shop.subtotals([3])[0]
  percent = rng.between(-60, 40)
  change = assigned.group_by(cell => shop.member(cell, style)).map((at, cells) => {
    cells.sum(cell => before[cell]) * percent / 100 / shop.packs[at] * shop.packs[at]
  })

  target = assigned.sum(cell => before[cell]) + change.sum()
  after = shop.after("{start}order[size1] = {target}") else panic("there's a way")
  shop.check_subtotals(before, assigned, after)
}
