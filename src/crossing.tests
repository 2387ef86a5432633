// Plans for a chain of stores, where many totals are held and they cross.
import random
import ./model { Hold, Model }
import ./plans { Area, Crossing, numbered_shop, numbers, total }
import ./reports { refusal_in, report_of }

// Each of 20 stores has `pieces` of each of 20 styles in each size, and the total of every store
// and of every style is held. Returns the different quantities of size2, after 10% more of it.
fn quantities_after_rise(pieces: Int) -> List<Int> {
  shop = numbered_shop([("store", 20), ("style", 20), ("size", 3)])
  start = "{shop.declarations()}order = {20 * 20 * 3 * pieces}\n{shop.holds(0)}{shop.holds(1)}"
  after = shop.cells_in(report_of("{start}order[size2] += 10%").order())
  Set.of(shop.cells(shop.member(2, 1)).map(cell => after[cell])).keys().sorted()
}

test "10% more of 3 pieces is 3 or 4, in the last store as in the first" {
  expect quantities_after_rise(3) == [3, 4]
}

test "10% more of a single piece is 1 or 2, and isn't refused" {
  expect quantities_after_rise(1) == [1, 2]
}

test "a refusal says that it's the packs, when each store's T-shirts have to make up for its coats" {
  stores = ["Milan", "Paris", "Tokyo", "Rome", "Oslo"]
  plan = """
    dimension store: {stores.join(", ")}
    dimension style: Coat, T-shirt
    pack 6 for order[T-shirt]
    order = 1200
    {stores.map(store => "hold total of order[{store}]").join("\n")}
    order[Coat] = 500
    """

  expect report_of(plan).text.contains(
    "the cells that can move come in packs of 1 and 6, which can't make 500 "
      + "and keep what's held by lines 5, 6, 7, 8 and 9; try 498 or 504"
  )
}

test "giving Milan its first coats doesn't give Paris dresses, where it had none" {
  plan = """
    dimension store: Milan, Paris, Tokyo
    dimension style: Coat, Dress, Skirt
    pack 2 for order[Skirt]
    order[Milan, Dress] = 2
    order[Milan, Skirt] = 4
    order[Paris, Coat] = 5
    order[Paris, Skirt] = 6
    order[Tokyo] = 6
    order[Tokyo, Dress] = 4
    hold total of order[Milan]
    hold total of order[Paris]
    hold total of order[Tokyo]
    hold total of order[Coat]
    hold total of order[Dress]
    order[Milan, Coat] = 4
    show order[Paris, Dress]
    """

  report = report_of(plan)
  expect report.refused_count == 0
  expect report.text.contains("show order[Paris, Dress]\n  total  0\n")
}

test "when the holds leave a style just one total, a refusal names them, even for a small change" {
  plan = """
    dimension store: Milan, Paris, Tokyo
    dimension style: Coat, Dress, Skirt
    order[Milan, Coat or Skirt] = 600
    order[Paris, Skirt] = 700
    order[Tokyo, Dress] = 400
    hold total of order[Milan]
    hold total of order[Paris]
    hold total of order[Tokyo]
    hold total of order[Coat]
    hold total of order[Skirt]
    """

  (change, target) = each(("+= 5", 405), ("-= 1", 399), ("+= 50", 450))
  expect report_of("{plan}\norder[Dress] {change}").text.contains(
    "line 11: order[Dress] {change}\n  REFUSED, and nothing changed: "
      + "no spread reaches {target} and keeps what's held by lines 6, 7, 8, 9 and 10\n"
  )
}

// A half-empty table of up to 100 cells has the totals of some rows and columns held, and then the
// first column's total changes. An empty cell is filled if need be, so the totals alone say how far
// that can go. The targets are at and around those limits.
test "with no packs, a store's or a style's total is reached, or else the holds are named" (
  seed: u64,
) {
  set_time_limit(120s)
  var rng = random.new(seed)
  (row, column) = if rng.chance(0.5) { ("store", "style") } else { ("style", "store") }
  shop = numbered_shop([(row, rng.between(2, 10)), (column, rng.between(2, 10))])
  (rows, columns) = (shop.dimensions[0].members, shop.dimensions[1].members)
  var plan = shop.declarations()
  most = [9, 900, 9_000_000_000][rng.below(3)]
  cells = rows.map(_ => columns.map(_ => rng.below(2) * rng.below(most)))
  for at, line in cells {
    for other, pieces in line { plan += "order[{rows[at]}, {columns[other]}] = {pieces}\n" }
  }

  held_rows = numbers(rows.size)[rng.below(2)..].list()
  held_columns = numbers(columns.size)[rng.between(1, 2)..].list()
  for at in held_rows { plan += "hold total of order[{rows[at]}]\n" }
  for at in held_columns { plan += "hold total of order[{columns[at]}]\n" }

  // What the held rows have beyond the held columns has to go in the other columns.
  left = held_rows.sum(at => cells[at].sum()) - held_columns.sum(at => cells.sum(line => line[at]))
  for near in [left, cells.sum(line => line[0])] {
    target = max(near + rng.between(-3, 3), 0)
    is_too_few = held_columns.size == columns.size - 1 and target < left
    is_too_many = held_rows.size == rows.size and target > left
    outcome = report_of("{plan}order[{columns[0]}] = {target}").last_outcome()
    if is_too_few or is_too_many {
      expect outcome.contains("no spread reaches {target} and keeps what's held by line")
    } else {
      expect outcome.contains(" -> {target},")
    }
  }
}

// Returns what the last statement printed, and the cells after it.
fn run_crossing(crossing: Crossing, target: Int) -> (Text, List<Int>) {
  report = report_of(crossing.written(target))
  (report.last_outcome(), crossing.shop.cells_in(report.order()))
}

fn check_is_reached(crossing: Crossing) {
  assigned = crossing.shop.cells(crossing.area)
  target = total(crossing.way, assigned)
  (outcome, after) = run_crossing(crossing, target)
  expect outcome.starts_with("{total(crossing.before, assigned)} -> {target},")
  expect total(after, assigned) == target
  for area in crossing.held {
    cells = crossing.shop.cells(area)
    expect total(crossing.way, cells) == total(crossing.before, cells)
    expect total(after, cells) == total(crossing.before, cells)
  }
}

// A very long run can still find a plan with six packs that the search gives up on. See README.md.
test "however many held totals cross, a target is reached if there's a way" (seed: u64) {
  set_time_limit(120s)
  packs: List<List<Int>> = [[1], [1, 2, 6], [4, 6, 12], [3, 4, 5, 6, 10, 12]]
  check_is_reached(plans.crossing(seed, packs[Int(seed % 4)]))
}

test "a target is reached through a long chain of trades between unlike packs" {
  set_time_limit(120s)
  check_is_reached(plans.crossing(429496729647, [3, 4, 5, 6, 10, 12]))
}

test "however many held totals cross, no lot is 2 packs from its exact share" (seed: u64) {
  set_time_limit(120s)
  pack = [1, 6][Int(seed % 2)]
  crossing = plans.crossing(seed, [pack])
  assigned = crossing.shop.cells(crossing.area)
  target = total(crossing.way, assigned)
  (_, after) = run_crossing(crossing, target)
  judge = Model { ..Model(crossing.shop), cells: crossing.before, packs: crossing.packs }
  spread = judge.spread(assigned, crossing.held.map(area => {
    Hold { line: 0, text: "", is_total: true, cells: crossing.shop.cells(area) }
  }))

  for at, share in spread.exact_shares(target) {
    expect (F64(total(after, spread.lots[at].cells)) - share).abs() < F64(2 * pack)
  }
}

// Each store's other cells make up for the assigned ones, so these can only move by whole packs of
// those. One pack more is always possible.
test "however many held totals cross, a refusal blames the packs that are at fault" (seed: u64) {
  set_time_limit(120s)
  (small, large) = [(1, 2), (1, 6), (2, 4), (3, 12), (4, 12)][Int(seed % 5)]
  var crossing = plans.crossing(seed, [large])
  crossing.area.picks[0] = crossing.shop.whole().picks[0]
  crossing.held.retain(area => area.picks[2].size > 1)
  assigned = crossing.shop.cells(crossing.area)
  for cell in assigned { crossing.packs[cell] = small }

  now = total(crossing.before, assigned)
  (outcome, after) = run_crossing(crossing, now + small)
  expect after == crossing.before
  expect outcome.contains("come in packs of {small} and {large}, which can't make {now + small} ")
  expect outcome.ends_with("; try {now} or {now + large}")
}

// It assigns to a held total's own cells, to just one of them, or to the whole order.
test "however many held totals cross, one that rules out a target is named alone" (seed: u64) {
  set_time_limit(120s)
  var crossing = plans.crossing(seed, [3, 4, 5, 6, 10, 12])
  var rng = random.new(seed)
  held = crossing.held[rng.below(crossing.held.size)]
  figure = total(crossing.before, crossing.shop.cells(held))
  (area, target) = match rng.below(3) {
    0 => (held, figure + 1)
    1 => (Area { picks: held.picks.map(picks => copy picks[..1]) }, figure + 1)
    else => (crossing.shop.whole(), figure - 1)
  }

  crossing.area = area
  first_line = crossing.written(target).lines().size - crossing.held.size
  judge = Model { ..Model(crossing.shop), cells: crossing.before }
  objections = numbers(crossing.held.size).filter_map(at => {
    cells = crossing.shop.cells(crossing.held[at])
    hold = Hold { line: first_line + at, text: "", is_total: true, cells }
    judge.objection(hold, crossing.shop.cells(area), target)
  })

  (outcome, after) = run_crossing(crossing, target)
  expect refusal_in(outcome) == objections[0] and after == crossing.before
}
