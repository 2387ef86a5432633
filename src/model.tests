// A slow, plain model of the rules, which judges generated plans by what they print. It shares no
// code with the program.
import random
import ./plans { Amount, Area, Assignment, Crossing, Held, Shop, Step, in_money, numbers }
import ./reports { report_of }

// What a plan printed below one of its steps, and the table of the whole order after that step.
data Printed { line: Int, text: Text, outcome: List<Text>, order: List<Text> }

// Runs the steps, with a `show` of every cell after each.
fn printed_by(shop: Shop, steps: [Step], layout: [Int]) -> List<Printed> {
  show: Step = :show(shop.whole(), numbers(layout.size))
  lines = plans.written(shop, steps.flat_map(step => [copy step, show]), layout)
  report = report_of(lines.join("\n"))
  blocks = report.blocks()
  for index, block in blocks {
    at = layout.size + index
    expect block.heading == "line {at + 1}: {lines[at]}"
  }

  expect report.refused_count == blocks.count(block => refusal_in(block.outcome) is not none)
  numbers(steps.size).map(step => {
    at = layout.size + 2 * step
    Printed {
      line: at + 1,
      text: lines[at],
      outcome: blocks[2 * step].outcome,
      order: blocks[2 * step + 1].outcome,
    }
  })
}

fn refusal_in(outcome: [Text]) -> Str? { reports.refusal_in(try outcome.first()) }

fn words_in(lines: [Text]) -> List<List<Text>> {
  lines.map(line => line.words().map(word => copy word))
}

data Hold { line: Int, text: Text, is_total: Bool, cells: List<Int> }

data Budget { line: Int, cells: List<Int>, cents: Int }

// What an assignment or an undo did. `by_curve` and `evenly` are the cells that had no proportions
// to follow.
data Event {
  line: Int,
  text: Text,
  assigned: List<Int>,
  by_curve: List<Int>,
  evenly: List<Int>,
  before: List<Int>,
  after: List<Int>,
  took_back: Int? = none,  // a line, if it's an undo
}

type Model {
  shop: Shop,
  cells: List<Int>,
  packs: List<Int>,
  curve: List<Int>,
  covered: List<Int> = [],  // the cells that the plan has written a curve for
  holds: List<Hold> = [],
  history: List<Event> = [],
  prices: Map<Int, Int> = Map(),  // in cents, by cell
  budgets: List<Budget> = [],
  plain: List<Step> = [],  // the accepted steps so far, without any money
}

// Every curve has this average weight, which any generated curve's sum divides.
const average_weight = 2520

fn Model.new(shop: Shop) -> Model {
  count = shop.cells(shop.whole()).size
  Model {
    shop,
    cells: List.filled(count, 0),
    packs: List.filled(count, 1),
    curve: List.filled(count, average_weight),
  }
}

fn total(quantities: [Int], cells: [Int]) -> Int { cells.sum(cell => quantities[cell]) }

fn Model.total(self, area: Area) -> Int { total(@cells, @shop.cells(area)) }

fn Model.value(self, quantities: [Int], cells: [Int]) -> Int {
  cells.sum(cell => quantities[cell] * (@prices.get(cell) else panic("the cell has a price")))
}

fn Model.figure(self, area: Area, is_money: Bool) -> Text {
  if is_money { in_money(@value(@cells, @shop.cells(area))) } else { "{@total(area)}" }
}

fn narrowed(area: Area, dimension: Int, member: Int) -> Area {
  var part = copy area
  part.picks[dimension] = [member]
  part
}

// The words of each row of a table. Every figure is added up afresh from the cells that it names.
fn Model.table(self, area: Area, by: [Int], is_money: Bool = false) -> List<List<Text>> {
  if by.is_empty() { return [["total", @figure(area, is_money)]] }

  across = if by.size > 1 { by.last() } else { none }
  down = by[..max(by.size - 1, 1)]
  var header = down.map(at => copy @shop.dimensions[at].name)
  if across is some(at) {
    header += area.picks[at].map(pick => copy @shop.dimensions[at].members[pick])
  }

  header.push("total")

  var rows: List<List<Text>> = [header]
  for first in area.picks[down[0]] {
    block = narrowed(area, down[0], first)
    name = @shop.dimensions[down[0]].members[first]
    var parts: List<(List<Text>, Area)> = [([name], block)]
    for at in down[1..] {
      parts = parts.flat_map(((labels, part)) => area.picks[at].map(pick => {
        (copy labels + [@shop.dimensions[at].members[pick]], narrowed(part, at, pick))
      }))
    }

    if down.size > 1 { parts.push(([name, "total"], block)) }
    for (labels, part) in parts {
      if down.size == 1 or @total(part) > 0 { rows.push(@row(labels, part, across, is_money)) }
    }
  }

  rows.push(@row(["total"], area, across, is_money))
  rows
}

fn Model.row(self, labels: [Text], area: Area, across: Int?, is_money: Bool) -> List<Text> {
  var row = copy labels
  if across is some(at) {
    row += area.picks[at].map(pick => @figure(narrowed(area, at, pick), is_money))
  }

  row + [@figure(area, is_money)]
}

// In ten-thousandths of a piece.
fn Model.worth(self, amount: Amount, left: Area) -> Int {
  match amount {
    :pieces(count) => count * 10_000
    :total(area) => @total(area) * 10_000
    :percent(part, area) => part * @total(area else left)
  }
}

fn Model.target(self, assignment: Assignment) -> Int {
  area = assignment.area
  right = @worth(assignment.first, area)
    + assignment.rest.sum(((sign, amount)) => sign * @worth(amount, area))
  exact = match assignment.operator {
    :set => right
    :add => @total(area) * 10_000 + right
    :subtract => @total(area) * 10_000 - right
  }

  exact.floor_div(10_000) + if exact.floor_mod(10_000) >= 5000 { 1 } else { 0 }
}

// Cells that may move, have one pack size, and are in the same sums. Sum 0 is the assigned one.
data Lot { cells: List<Int>, weights: List<Int>, pack: Int, sums: List<Int>, is_empty: Bool }

// The lots of an assignment, and the pieces that each sum has outside them and inside them.
data Spread { lots: List<Lot>, held_pieces: Int, sums: List<Int> }

fn Model.spread(self, assigned: [Int], holds: [Hold]) -> Spread {
  var sums: List<List<Int>> = [copy assigned]
  sums += holds.filter(hold => hold.is_total).map(hold => hold.cells)
  free = numbers(@cells.size).filter(cell => {
    not holds.any(hold => not hold.is_total and hold.cells.has(cell))
  })

  is_off_curve = assigned.all(cell => @curve[cell] == 0)
  var lots = List<Lot>()
  for is_in, region in free.group_by(cell => numbers(sums.size).filter(at => sums[at].has(cell))) {
    if is_in.is_empty() { continue }
    is_empty = total(@cells, region) == 0
    weights = if not is_empty {
      @cells
    } else if is_off_curve and is_in.has(0) {
      List.filled(@cells.size, 1)
    } else {
      @curve
    }

    for pack, cells in region.filter(cell => weights[cell] > 0).group_by(cell => @packs[cell]) {
      lots.push(Lot {
        cells,
        weights: cells.map(cell => weights[cell]),
        pack,
        sums: is_in,
        is_empty,
      })
    }
  }

  inside = numbers(sums.size).map(at => {
    lots.sum(lot => if lot.sums.has(at) { total(@cells, lot.cells) } else { 0 })
  })

  Spread { lots, held_pieces: total(@cells, assigned) - inside[0], sums: inside }
}

fn Spread.wanted(self, target: Int) -> List<Int> { [target - @held_pieces].list() + @sums[1..] }

// Whether there's a way to the target whose lots cost less than `limit` in all.
fn Spread.has_way(self, target: Int, limit: F64, cost: fn(Int, Int) -> F64) -> Bool {
  not @ways(target, limit, is_listed: false, cost).is_empty()
}

// It tries every quantity in every lot, keeping the least cost for each list of what the sums still
// lack. If `is_listed`, it keeps the ways apart, and returns each one's lots with its cost.
fn Spread.ways(
  self,
  target: Int,
  limit: F64,
  is_listed: Bool,
  cost: fn(Int, Int) -> F64,
) -> List<(List<Int>, F64)> {
  var waiting = numbers(@lots.size).sorted_by(at => @lots[at].sums)
  start = @wanted(target) + List.filled(if is_listed { @lots.size } else { 0 }, 0)
  var states = Map.of_pairs([(start, 0.0)])
  while waiting.pop() is some(at) {
    lot = @lots[at]
    ending = lot.sums.filter(sum => not waiting.any(later => @lots[later].sums.has(sum)))
    var next = Map<List<Int>, F64>()
    for lacking, so_far in states {
      var left = copy lacking, pieces = 0
      while lot.sums.all(sum => left[sum] >= 0) {
        spent = so_far + cost(at, pieces)
        if is_listed { left[@sums.size + at] = pieces }
        if ending.all(sum => left[sum] == 0) and spent < (next.get(left) else limit) {
          next[left] = spent
        }

        for sum in lot.sums { left[sum] -= lot.pack }
        pieces += lot.pack
      }
    }

    states = next
  }

  states.filter_map((state, spent) => {
    if state[..@sums.size].any(lacking => lacking != 0) { return none }
    (copy state[@sums.size..], spent)
  })
}

fn Spread.can_reach(self, target: Int) -> Bool { @has_way(target, 1.0, (_, _) => 0.0) }

// What each lot would get if pieces could be cut: its weight, times a factor for each of its sums.
// Beside a lot that has pieces, an empty one weighs next to nothing.
fn Spread.exact_shares(self, target: Int) -> List<F64> {
  var shares = @lots.map(lot => F64(lot.weights.sum()) * if lot.is_empty { 1e-9 } else { 1.0 })
  for _ in 0..2000 {
    var is_settled = true
    for sum, pieces in @wanted(target) {
      members = numbers(@lots.size).filter(at => @lots[at].sums.has(sum))
      var now = 0.0
      for at in members { now += shares[at] }
      if (now - F64(pieces)).abs() < 1e-7 { continue }
      for at in members { shares[at] *= F64(pieces) / now }
      is_settled = false
    }

    if is_settled { break }
  }

  shares
}

// Exact shares are found by repeated scaling, which is slow to get to a share of 0. So they're only
// known to within this many pieces.
const share_error = 0.1

// Empty lots stay empty if they all can, apart from the assigned ones if those are all empty. No
// other way is nearer to the lots' exact shares, unless the nearest would be lopsided under held
// totals. Even then, no lot is further out than the largest pack, or than one of the nearest way's.
fn Spread.check_proportions(self, shop: Shop, target: Int, after: [Int]) {
  is_new = @lots.all(lot => lot.is_empty or not lot.sums.has(0))
  lots = @lots.filter(lot => not lot.is_empty or (is_new and lot.sums.has(0)))
  stocked = Spread { ..self, lots }
  if stocked.lots.size < @lots.size and stocked.can_reach(target) {
    expect @lots.all(lot => lots.has(lot) or total(after, lot.cells) == 0)
    return stocked.check_proportions(shop, target, after)
  }

  shares = @exact_shares(target)
  var squares = 0.0
  for at, lot in @lots {
    squares += (F64(total(after, lot.cells)) - shares[at]).powi(2)
  }

  distance = squares.sqrt() - share_error
  if distance <= 0.0 { return }

  limit = distance.powi(2)
  if not @has_way(target, limit, (at, pieces) => (F64(pieces) - shares[at]).powi(2)) { return }

  expect @sums.size > 1
  nearer = @ways(target, limit, is_listed: true, (at, pieces) => (F64(pieces) - shares[at]).powi(2))
  least = nearer.min_by(((_, cost)) => cost)?.1 else panic("there's a way")
  largest = F64(@lots.map(lot => lot.pack).max() else panic("there's a lot"))
  reached = furthest(@lots.map(lot => total(after, lot.cells)), shares)
  expect nearer.any(((way, cost)) => {
    cost.sqrt() <= least.sqrt() + share_error
      and @is_lopsided(shop, way, shares)
      and reached <= max(largest, furthest(way, shares)) + share_error
  })
}

fn furthest(way: [Int], shares: [F64]) -> F64 {
  var most = 0.0
  for at, pieces in way { most = max(most, (F64(pieces) - shares[at]).abs()) }
  most
}

// Whether the lots' sizes alone take a subtotal by one or two dimensions 1.5 packs from its share.
fn Spread.is_lopsided(self, shop: Shop, way: [Int], shares: [F64]) -> Bool {
  whole = shop.whole()
  members = numbers(whole.picks.size)
    .flat_map(at => whole.picks[at].map(pick => shop.cells(narrowed(whole, at, pick))))
  members.any(first => members.any(second => {
    var excess = 0.0, pack = 1
    for at, lot in @lots {
      off = F64(way[at]) - shares[at]
      for place, cell in lot.cells {
        if off.abs() < 1e-6 or not (first.has(cell) and second.has(cell)) { continue }
        excess += off * F64(lot.weights[place]) / F64(lot.weights.sum())
        pack = max(pack, lot.pack)
      }
    }

    excess.abs() >= 1.5 * F64(pack) - share_error
  }))
}

fn overlap(first: [Int], second: [Int]) -> Bool { first.any(cell => second.has(cell)) }

// The holds on the assigned cells, or on the cells of a total that's among these holds.
fn Model.linked_holds(self, assigned: [Int]) -> List<Hold> {
  var reached = copy assigned
  for _ in @holds {
    for hold in @holds {
      if hold.is_total and overlap(hold.cells, reached) {
        reached = Set.of(reached + hold.cells).keys()
      }
    }
  }

  @holds.filter(hold => overlap(hold.cells, reached))
}

fn listed(items: [Int], last_word: Str = "and") -> Text {
  var text = ""
  for at, item in items {
    text += if at == 0 {
      "{item}"
    } else if at == items.size - 1 {
      " {last_word} {item}"
    } else {
      ", {item}"
    }
  }

  text
}

fn lines_of(holds: [Hold]) -> Text {
  lines = holds.map(hold => hold.line)
  match lines.size {
    1 => "line {lines[0]}"
    2..=8 => "lines {listed(lines)}"
    else => "lines {lines[..8].map(line => "{line}").join(", ")} and {lines.size - 8} more"
  }
}

// What to say of a held total, if it rules out the target whatever the other cells and rules are.
fn Model.objection(self, hold: Hold, assigned: [Int], target: Int) -> Text? {
  figure = total(@cells, hold.cells)
  has_more = hold.cells.any(cell => not assigned.has(cell))
  has_fewer = assigned.any(cell => not hold.cells.has(cell))
  if not hold.is_total or target == figure { return none }
  match (has_more, has_fewer) {
    (false, false) => "its total is held at {figure} by line {hold.line}"
    (true, false) if target > figure =>
      "it's part of a total that's held at {figure} by line {hold.line}"
    (false, true) if target < figure =>
      "it includes a total that's held at {figure} by line {hold.line}"
    else => none
  }
}

// What has to be said of a target that can't be reached. Each reason is given only if it's true.
fn Model.reason(self, area: Area, target: Int) -> Text {
  assigned = @shop.cells(area)
  if target < 0 {
    return "that comes to {target}, and a quantity can't be below 0"
  }

  freezing = @holds.filter(hold => not hold.is_total and overlap(hold.cells, assigned))
  frozen = assigned.filter(cell => freezing.any(hold => hold.cells.has(cell)))
  held = total(@cells, frozen)
  if frozen == assigned {
    return "all of it is held, at {held}, by {lines_of(freezing)}"
  }

  if target < held {
    return "it includes {held} pieces held by {lines_of(freezing)}"
  }

  if assigned.all(cell => frozen.has(cell) or (@cells[cell] == 0 and @curve[cell] == 0)) {
    if assigned.any(cell => @curve[cell] > 0) {
      return "the cells that aren't held by {lines_of(freezing)} are empty, and the curve gives them no share"
    }
  }

  // The holds that are named have to be in the way by themselves.
  for hold in @holds {
    objection = @objection(hold, assigned, target) else continue
    expect not @spread(assigned, [hold]).can_reach(target)
    return objection
  }

  linked = @linked_holds(assigned)
  spread = @spread(assigned, linked)
  expect not spread.can_reach(target)
  in_singles = Spread { ..spread, lots: spread.lots.map(lot => Lot { ..lot, pack: 1 }) }
  if not in_singles.can_reach(target) {
    return "no spread reaches {target} and keeps what's held by {lines_of(linked)}"
  }

  selected = spread.lots.filter(lot => lot.sums.has(0)).map(lot => Lot { ..lot, sums: [0] })
  is_blocked = Spread { ..spread, lots: selected }.without_totals().can_reach(target)
  packs = (if is_blocked { spread.lots } else { selected }).map(lot => lot.pack)
  "the cells that can move come in packs of {listed(Set.of(packs).keys().sorted())}, "
    + "which can't make {target}"
    + (if is_blocked { " and keep what's held by {lines_of(linked)}" } else { "" })
    + @advice(area, target)
}

fn Spread.without_totals(self) -> Spread { Spread { ..self, sums: [@sums[0]] } }

// Names the nearest targets on each side that can be reached, among the next 100 that the assigned
// cells' packs allow. It leaves out any that a budget would refuse.
fn Model.advice(self, area: Area, target: Int) -> Text {
  spread = @spread(@shop.cells(area), @holds)
  var step = 0, nearest = List<Int>()
  for lot in spread.lots {
    if lot.sums.has(0) { step = step.gcd(lot.pack) }
  }

  for direction in [-1, 1] {
    others = numbers(100 * step).map(distance => target + direction * (distance + 1))
    if others.first_where(other => spread.can_reach(other)) is some(other) { nearest.push(other) }
  }

  nearest.retain(other => @budget_against(area, other) is none)
  if nearest.is_empty() { "" } else { "; try {listed(nearest, "or")}" }
}

// The cells after an assignment, if the program would accept it in a plan that had no money. The
// model allows several spreads, so only the program can say which one it makes.
fn Model.trial(self, area: Area, target: Int) -> List<Int>? {
  steps = @plain + [plans.assigning(area, target)]
  lines = plans.written(@shop, steps, numbers(@shop.dimensions.size))
  report = report_of(lines.join("\n"))
  if report.refused_count > 0 { none } else { @shop.cells_in(report.order()) }
}

// What to say of the earliest budget that these quantities exceed.
fn Model.excess(self, quantities: [Int]) -> Text? {
  exceeded = @budgets.filter(budget => @value(quantities, budget.cells) > budget.cents)
  budget = try exceeded.min_by(budget => budget.line)
  "line {budget.line}'s budget is {in_money(budget.cents)}, "
    + "and its cells would be worth {in_money(@value(quantities, budget.cells))}"
}

fn Model.budget_against(self, area: Area, target: Int) -> Text? {
  if @budgets.is_empty() { return none }
  @excess(@trial(area, target) else panic("the target can be reached"))
}

fn Model.assign(edit self, assignment: Assignment, printed: Printed) {
  assigned = @shop.cells(assignment.area)
  target = @target(assignment)
  spread = @spread(assigned, @holds)
  if not spread.can_reach(target) {
    expect refusal_in(printed.outcome) == @reason(assignment.area, target)
    return
  }

  if @budget_against(assignment.area, target) is some(reason) {
    expect refusal_in(printed.outcome) == reason
    return
  }

  // Money has no part in how an assignment is spread.
  after = @shop.cells_in(printed.order)
  if not @prices.is_empty() { expect @trial(assignment.area, target) == after }
  moved = numbers(after.size).filter(cell => after[cell] != @cells[cell])
  expect printed.outcome
    == ["{total(@cells, assigned)} -> {target}, moving {moved.size.with_noun("cell")}"]
  expect total(after, assigned) == target
  if target == total(@cells, assigned) { expect moved.is_empty() }
  for hold in @holds { expect total(after, hold.cells) == total(@cells, hold.cells) }
  for cell in moved {
    expect after[cell] >= 0 and after[cell] % @packs[cell] == 0
    expect spread.lots.any(lot => lot.cells.has(cell))
  }

  spread.check_proportions(@shop, target, after)

  // Each cell is less than a pack from its exact share of its lot.
  for lot in spread.lots {
    weight = lot.weights.sum()
    for at, cell in lot.cells {
      expect (after[cell] * weight - total(after, lot.cells) * lot.weights[at]).abs()
        < lot.pack * weight
    }
  }

  empty = spread.lots.filter(lot => lot.is_empty).flat_map(lot => copy lot.cells)
  by_curve = empty.filter(cell => @covered.has(cell) and @curve[cell] > 0)
  @history.push(Event {
    line: printed.line,
    text: printed.text,
    assigned,
    by_curve,
    evenly: empty.filter(cell => not by_curve.has(cell)),
    before: @cells,
    after,
  })

  @cells = after
}

// The whole order goes back to how it was, unless that breaks a hold, a pack or a budget.
fn Model.undo(edit self, printed: Printed) {
  latest = @history.last_where(event => {
    event.took_back is none and not @history.any(other => other.took_back == event.line)
  }) else {
    expect refusal_in(printed.outcome) == "there's nothing to undo"
    return
  }

  if @reason_to_keep(latest) is some(reason) {
    expect refusal_in(printed.outcome) == reason
    return
  }

  after = latest.before
  moved = numbers(after.size).count(cell => after[cell] != @cells[cell])
  figures = "{total(@cells, latest.assigned)} -> {total(after, latest.assigned)}"
  expect printed.outcome
    == ["took back line {latest.line}: {figures}, moving {moved.with_noun("cell")}"]
  @history.push(Event {
    line: printed.line,
    text: printed.text,
    assigned: [],
    by_curve: [],
    evenly: [],
    before: @cells,
    after,
    took_back: latest.line,
  })

  @cells = after
}

// Why an assignment can't be taken back.
fn Model.reason_to_keep(self, event: Event) -> Text? {
  broken = @holds.filter(hold => {
    if hold.is_total {
      return total(event.before, hold.cells) != total(@cells, hold.cells)
    }

    hold.cells.any(cell => event.before[cell] != @cells[cell])
  })

  if not broken.is_empty() {
    return "taking back line {event.line} would move what's held by {lines_of(broken)}"
  }

  for cell, pieces in event.before {
    if pieces % @packs[cell] != 0 {
      return "taking back line {event.line} would leave {@shop.name_of(cell)} at {pieces}, "
        + "which isn't a multiple of {@packs[cell]}"
    }
  }

  @excess(event.before)
}

fn Model.release(edit self, held: Held, printed: Printed) {
  cells = @shop.cells(held.area)
  kept = @holds.filter(hold => hold.is_total != held.is_total or hold.cells != cells)
  if kept.size < @holds.size {
    expect printed.outcome.is_empty()
  } else {
    expect refusal_in(printed.outcome)
      == "there's no hold on exactly that; write it as it was written after `hold`"
  }

  @holds = kept
}

fn Model.pack(edit self, cells: [Int], pack: Int, printed: Printed) {
  misfits = cells.filter(cell => @cells[cell] % pack != 0)
  if misfits.is_empty() {
    expect printed.outcome.is_empty()
    for cell in cells { @packs[cell] = pack }
  } else {
    expect misfits.any(cell => {
      refusal_in(printed.outcome)
        == "{@shop.name_of(cell)} is {@cells[cell]}, which isn't a multiple of {pack}"
    })
  }
}

// How a statement came to move some of `cells`.
fn Event.how(self, cells: [Int]) -> Text {
  if @took_back is some(line) { return "took back line {line}" }
  if @assigned == cells { return "assigned directly" }

  moved = cells.filter(cell => @after[cell] != @before[cell])
  inside = moved.filter(cell => @assigned.has(cell))
  var causes = List<Str>()
  if @assigned.all(cell => cells.has(cell)) {
    if not inside.is_empty() { causes.push("a part was assigned") }
  } else {
    if inside.any(cell => not (@by_curve + @evenly).has(cell)) { causes.push("in proportion") }
    if inside.any(cell => @by_curve.has(cell)) { causes.push("by the fallback curve") }
    if inside.any(cell => @evenly.has(cell)) { causes.push("evenly") }
  }

  if inside != moved { causes.push("to keep a held total") }
  causes.join(", ")
}

// An explanation has a row for each line that changed one of the cells, and no others. Then it
// lists the holds on any of them.
fn Model.explanation(self, cells: [Int]) -> List<Text> {
  var rows: List<Text> = ["line change result statement how"]
  for event in @history {
    if cells.all(cell => event.after[cell] == event.before[cell]) { continue }
    result = total(event.after, cells)
    change = result - total(event.before, cells)
    sign = if change > 0 { "+" } else { "" }
    note = if change == 0 { "only its parts moved: " } else { "" }
    rows.push("{event.line} {sign}{change} {result} {event.text} {note}{event.how(cells)}")
  }

  if rows.size == 1 { rows = ["0, and no statement has moved it"] }
  for hold in @holds {
    if overlap(hold.cells, cells) {
      rows.push("still in force, from line {hold.line}: {hold.text}")
    }
  }

  rows
}

// If a cell has no price, the step has to be refused for the first such cell.
fn Model.is_priced(self, area: Area, printed: Printed) -> Bool {
  cell = @shop.cells(area).first_where(cell => not @prices.has(cell)) else return true
  expect refusal_in(printed.outcome) == "{@shop.name_of(cell)} has no price"
  false
}

fn Model.price(edit self, cells: [Int], cents: Int, printed: Printed) {
  var next = copy self
  for cell in cells { next.prices[cell] = cents }
  expect refusal_in(printed.outcome) == next.excess(@cells)
  if printed.outcome.is_empty() { self = next }
}

fn Model.budget(edit self, cells: [Int], cents: Int, printed: Printed) {
  var next = copy self
  next.budgets.retain(budget => budget.cells != cells)
  next.budgets.push(Budget { line: printed.line, cells, cents })
  if next.excess(@cells) is some(reason) {
    expect refusal_in(printed.outcome) == reason
    return
  }

  worth = @value(@cells, cells)
  expect printed.outcome == ["worth {in_money(worth)}, with {in_money(cents - worth)} left"]
  self = next
}

fn Model.release_budget(edit self, cells: [Int], printed: Printed) {
  if @budgets.any(budget => budget.cells == cells) {
    expect printed.outcome.is_empty()
  } else {
    expect refusal_in(printed.outcome)
      == "there's no budget on exactly that; name the cells that its `budget` named"
  }

  @budgets.retain(budget => budget.cells != cells)
}

fn Model.fits(self, area: Area, pieces: Int, cents: Int) -> Bool {
  @trial(area, pieces) is some(after) and @value(after, @shop.cells(area)) <= cents
}

// Whether a number fits, and none of the next 100 that the packs allow does.
fn Model.is_most(self, area: Area, pieces: Int, cents: Int) -> Bool {
  spread = @spread(@shop.cells(area), @holds)
  var made = Set.of([spread.held_pieces]), next = List<Int>()
  packs = spread.lots.filter(lot => lot.sums.has(0)).map(lot => lot.pack)
  for other in spread.held_pieces..=pieces + 100 * (packs.min() else 0) {
    if not packs.any(pack => made.has(other - pack)) { continue }
    made.add(other)
    if other > pieces and other <= @affordable(area, cents) { next.push(other) }
  }

  @fits(area, pieces, cents) and not next.first_items(100).any(other => @fits(area, other, cents))
}

// No more pieces than this can be within the sum.
fn Model.affordable(self, area: Area, cents: Int) -> Int {
  cents / (@shop.cells(area).filter_map(cell => @prices.get(cell)).min() else panic("it's priced"))
}

// A spend that finds a number has to do all that assigning it would.
fn Model.spend(edit self, area: Area, cents: Int, printed: Printed) {
  cells = @shop.cells(area)
  if refusal_in(printed.outcome) is some(reason) {
    if reason.starts_with("line ") {
      expect numbers(@affordable(area, cents) + 1).any(pieces => {
        @is_most(area, pieces, cents) and @budget_against(area, pieces) == reason
      })

      return
    }

    holds = @linked_holds(cells)
    expect reason == "what's held by {lines_of(holds)} can't be kept within {in_money(cents)}"
    spread = @spread(cells, holds)
    fewest = numbers(total(@cells, cells) + 1).first_where(pieces => spread.can_reach(pieces))
    expect fewest is some(pieces) and not @fits(area, pieces, cents)
    return
  }

  after = @shop.cells_in(printed.order)
  pieces = total(after, cells)
  expect @is_most(area, pieces, cents)

  (movement, worth) = printed.outcome[0].cut_text(", worth ")
  expect printed.outcome.size == 1 and worth == in_money(@value(after, cells))
  @take_step(plans.assigning(area, pieces), Printed { ..printed, outcome: [movement] })
}

fn Model.take_step(edit self, step: Step, printed: Printed) {
  match step {
    :assign(assignment) => @assign(assignment, printed)
    :hold(held) => {
      expect printed.outcome == ["held at {@total(held.area)}"]
      cells = @shop.cells(held.area)
      @holds.push(Hold { line: printed.line, text: printed.text, is_total: held.is_total, cells })
    }
    :release(held) => @release(held, printed)
    :pack(area, pack) => @pack(@shop.cells(area), pack, printed)
    :curve(area, weights) => {
      expect printed.outcome.is_empty()
      for cell in @shop.cells(area) {
        @covered.push_unique(cell)
        @curve[cell] = weights[cell % weights.size] * weights.size * average_weight / weights.sum()
      }
    }
    :show(area, by) => expect words_in(printed.outcome) == @table(area, by)
    :explain(area) => expect words_in(printed.outcome) == words_in(@explanation(@shop.cells(area)))
    :price(area, cents) => @price(@shop.cells(area), cents, printed)
    :show_value(area, by) => if @is_priced(area, printed) {
      expect words_in(printed.outcome) == @table(area, by, is_money: true)
    }
    :budget(area, cents) => if @is_priced(area, printed) {
      @budget(@shop.cells(area), cents, printed)
    }
    :release_budget(area) => @release_budget(@shop.cells(area), printed)
    :spend(area, cents) => if @is_priced(area, printed) { @spend(area, cents, printed) }
    :undo => @undo(printed)
  }

  if step is :assign(_) | :hold(_) | :release(_) | :pack(_, _) | :curve(_, _) | :undo {
    if refusal_in(printed.outcome) is none { @plain.push(step) }
  }

  expect @excess(@cells) is none
  expect words_in(printed.order) == @table(@shop.whole(), numbers(@shop.dimensions.size))
}

// Checks every step of a generated plan, and returns what the steps printed.
fn judged(plan: (Shop, List<Step>)) -> List<Text> {
  (shop, steps) = plan
  var model = Model(shop), outcomes = List<Text>()
  for at, printed in printed_by(shop, steps, numbers(shop.dimensions.size)) {
    // A failing test shows its log.
    Log.line("{printed.text}  # {printed.outcome.first() else ""}")
    model.take_step(steps[at], printed)
    outcomes.extend(printed.outcome)
  }

  outcomes
}

test "a generated plan keeps every rule" (seed: u64) {
  set_time_limit(120s)
  _ = judged(plans.generated(seed))
}

test "a plan whose nearest spread would be lopsided keeps every rule" {
  set_time_limit(120s)
  _ = judged(plans.generated(each(2484, 22875, 47760)))
}

test "a generated plan with money keeps every rule" (seed: u64) {
  set_time_limit(120s)
  _ = judged(plans.with_money(seed))
}

test "a generated plan with undos keeps every rule" (seed: u64) {
  set_time_limit(120s)
  _ = judged(plans.with_undos(seed))
}

test "a plan that fills gaps among held totals keeps every rule" (seed: u64) {
  set_time_limit(120s)
  _ = judged(plans.with_gaps(seed))
}

test "the generated plans meet each reason for a refusal, and each cause of a move" {
  set_time_limit(120s)
  outcomes = numbers(500).flat_map(seed => judged(plans.generated(u64(seed))))
  for phrase in [
    "can't be below 0",
    "all of it is held",
    "pieces held by lines",
    "gives them no share",
    "its total is held at",
    "it's part of a total",
    "it includes a total",
    "no spread reaches",
    "and keep what's held",
    "; try ",
    "isn't a multiple",
    "there's no hold",
    "assigned directly",
    "a part was assigned",
    "in proportion, by the fallback curve",
    "in proportion, evenly",
    "by the fallback curve, evenly",
    "evenly, to keep a held total",
    "to keep a held total",
    "only its parts moved",
    "no statement has moved it",
    "still in force",
  ] {
    expect outcomes.any(line => line.contains(phrase))
  }
}

test "the generated plans with money meet each of its outcomes" {
  set_time_limit(120s)
  outcomes = numbers(60).flat_map(seed => judged(plans.with_money(u64(seed))))
  for phrase in [
    "has no price",
    " left",
    "'s budget is",
    "there's no budget",
    ", worth ",
    "can't be kept within",
    "  spend ",
  ] {
    expect outcomes.any(line => line.contains(phrase))
  }
}

test "the generated plans with undos meet each of its outcomes" {
  set_time_limit(120s)
  outcomes = numbers(100).flat_map(seed => {
    (shop, steps) = plans.with_undos(u64(seed))
    printed_by(shop, steps, numbers(shop.dimensions.size))
      .filter(printed => printed.text == "undo" or printed.text.starts_with("explain"))
      .flat_map(printed => copy printed.outcome)
  })

  for phrase in [
    "nothing to undo",
    "moving 0 cells",
    "moving 4 cells",
    "would move what's held by line ",
    "would move what's held by lines",
    "isn't a multiple",
    "'s budget is",
    "  took back line",
    "only its parts moved: took back line",
  ] {
    expect outcomes.any(line => line.contains(phrase))
  }
}

fn layouts(dimensions: [Int]) -> List<List<Int>> {
  if dimensions.is_empty() { return [[]] }
  dimensions.flat_map(first => {
    layouts(dimensions.filter(other => other != first)).map(rest => rest + [first])
  })
}

// An explanation quotes statements, and a refusal names a cell, in the order that the plan has.
fn layout_free(step: Step, printed: Printed) -> List<Text> {
  has_name = step is :explain(_) | :pack(_, _)
    or printed.outcome.any(line => line.ends_with("price") or line.contains("would leave"))
  if has_name { printed.order } else { printed.outcome + printed.order }
}

test "a generated plan gives the same order, however its dimensions are arranged" (seed: u64) {
  set_time_limit(120s)
  (shop, steps) = each(plans.generated(seed), plans.with_money(seed), plans.with_undos(seed))
  runs = layouts(numbers(shop.dimensions.size)).map(layout => {
    printed = printed_by(shop, steps, layout)
    numbers(steps.size).map(at => layout_free(steps[at], printed[at]))
  })

  for run in runs { expect run == runs[0] }
}

// Returns what the last statement printed, and the cells after it.
fn run_crossing(crossing: Crossing, target: Int) -> (Text, List<Int>) {
  report = report_of(crossing.written(target))
  (report.last_outcome(), crossing.shop.cells_in(report.order()))
}

fn check_is_reached(crossing: Crossing) {
  assigned = crossing.shop.cells(crossing.area)
  target = total(crossing.way, assigned)
  (outcome, after) = run_crossing(crossing, target)
  expect outcome.starts_with("{total(crossing.before, assigned)} -> {target},")
  expect total(after, assigned) == target
  for area in crossing.held {
    cells = crossing.shop.cells(area)
    expect total(crossing.way, cells) == total(crossing.before, cells)
    expect total(after, cells) == total(crossing.before, cells)
  }
}

// A very long run can still find a plan with six packs that the search gives up on. See README.md.
test "however many held totals cross, a target is reached if there's a way" (seed: u64) {
  set_time_limit(120s)
  packs: List<List<Int>> = [[1], [1, 2, 6], [4, 6, 12], [3, 4, 5, 6, 10, 12]]
  check_is_reached(plans.crossing(seed, packs[Int(seed % 4)]))
}

test "a target is reached through a long chain of trades between unlike packs" {
  set_time_limit(120s)
  check_is_reached(plans.crossing(429496729647, [3, 4, 5, 6, 10, 12]))
}

test "however many held totals cross, no lot is 2 packs from its exact share" (seed: u64) {
  set_time_limit(120s)
  pack = [1, 6][Int(seed % 2)]
  crossing = plans.crossing(seed, [pack])
  assigned = crossing.shop.cells(crossing.area)
  target = total(crossing.way, assigned)
  (_, after) = run_crossing(crossing, target)
  model = Model { ..Model(crossing.shop), cells: crossing.before, packs: crossing.packs }
  spread = model.spread(assigned, crossing.held.map(area => {
    Hold { line: 0, text: "", is_total: true, cells: crossing.shop.cells(area) }
  }))

  for at, share in spread.exact_shares(target) {
    expect (F64(total(after, spread.lots[at].cells)) - share).abs() < F64(2 * pack)
  }
}

// Each store's other cells make up for the assigned ones, so these can only move by whole packs of
// those. One pack more is always possible.
test "however many held totals cross, a refusal blames the packs that are at fault" (seed: u64) {
  set_time_limit(120s)
  (small, large) = [(1, 2), (1, 6), (2, 4), (3, 12), (4, 12)][Int(seed % 5)]
  var crossing = plans.crossing(seed, [large])
  crossing.area.picks[0] = crossing.shop.whole().picks[0]
  crossing.held.retain(area => area.picks[2].size > 1)
  assigned = crossing.shop.cells(crossing.area)
  for cell in assigned { crossing.packs[cell] = small }

  now = total(crossing.before, assigned)
  (outcome, after) = run_crossing(crossing, now + small)
  expect after == crossing.before
  expect outcome.contains("come in packs of {small} and {large}, which can't make {now + small} ")
  expect outcome.ends_with("; try {now} or {now + large}")
}

// It assigns to a held total's own cells, to just one of them, or to the whole order.
test "however many held totals cross, one that rules out a target is named alone" (seed: u64) {
  set_time_limit(120s)
  var crossing = plans.crossing(seed, [3, 4, 5, 6, 10, 12])
  var rng = random.new(seed)
  held = crossing.held[rng.below(crossing.held.size)]
  figure = total(crossing.before, crossing.shop.cells(held))
  (area, target) = match rng.below(3) {
    0 => (held, figure + 1)
    1 => (Area { picks: held.picks.map(picks => copy picks[..1]) }, figure + 1)
    else => (crossing.shop.whole(), figure - 1)
  }

  crossing.area = area
  first_line = crossing.written(target).lines().size - crossing.held.size
  model = Model { ..Model(crossing.shop), cells: crossing.before }
  objections = numbers(crossing.held.size).filter_map(at => {
    cells = crossing.shop.cells(crossing.held[at])
    hold = Hold { line: first_line + at, text: "", is_total: true, cells }
    model.objection(hold, crossing.shop.cells(area), target)
  })

  (outcome, after) = run_crossing(crossing, target)
  expect refusal_in([outcome]) == objections[0] and after == crossing.before
}
