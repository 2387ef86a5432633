// A slow, plain model of the rules, which judges a plan's steps by what they print. It shares no
// code with the program. generated.tests runs it, and ways.tests has its search.
import ./plans { Amount, Area, Assignment, Held, Shop, Step, in_money, numbers, total }
import ./reports { report_of }
import ./ways { Lot, Spread }

// What a plan printed below one of its steps, and the table of the whole order after that step.
pub data Printed { line: Int, text: Text, outcome: List<Text>, order: List<Text> }

fn refusal_in(outcome: [Text]) -> Str? { reports.refusal_in(try outcome.first()) }

fn words_in(lines: [Text]) -> List<List<Text>> {
  lines.map(line => line.words().map(word => copy word))
}

pub data Hold { line: Int, text: Text, is_total: Bool, cells: List<Int> }

pub data Budget { line: Int, cells: List<Int>, cents: Int }

// What an assignment or an undo did. `by_curve` and `evenly` are the cells that had no proportions
// to follow.
pub data Event {
  line: Int,
  text: Text,
  assigned: List<Int>,
  by_curve: List<Int>,
  evenly: List<Int>,
  before: List<Int>,
  after: List<Int>,
  took_back: Int? = none,  // a line, if it's an undo
}

pub data Model {
  shop: Shop,
  cells: List<Int>,
  packs: List<Int>,
  curve: List<Int>,
  covered: List<Int> = [],  // the cells that the plan has written a curve for
  holds: List<Hold> = [],
  history: List<Event> = [],
  prices: Map<Int, Int> = Map(),  // in cents, by cell
  budgets: List<Budget> = [],
  plain: List<Step> = [],  // the accepted steps so far, without any money
}

// Every curve has this average weight, which any generated curve's sum divides.
const average_weight = 2520

pub fn Model.new(shop: Shop) -> Model {
  count = shop.cells(shop.whole()).size
  Model {
    shop,
    cells: List.filled(count, 0),
    packs: List.filled(count, 1),
    curve: List.filled(count, average_weight),
  }
}

fn Model.total(self, area: Area) -> Int { total(@cells, @shop.cells(area)) }

fn Model.value(self, quantities: [Int], cells: [Int]) -> Int {
  cells.sum(cell => quantities[cell] * (@prices.get(cell) else panic("the cell has a price")))
}

fn Model.figure(self, area: Area, is_money: Bool) -> Text {
  if is_money { in_money(@value(@cells, @shop.cells(area))) } else { "{@total(area)}" }
}

// The words of each row of a table. Every figure is added up afresh from the cells that it names.
fn Model.table(self, area: Area, by: [Int], is_money: Bool = false) -> List<List<Text>> {
  if by.is_empty() { return [["total", @figure(area, is_money)]] }

  across = if by.size > 1 { by.last() } else { none }
  down = by[..max(by.size - 1, 1)]
  var header = down.map(at => copy @shop.dimensions[at].name)
  if across is some(at) {
    header += area.picks[at].map(pick => copy @shop.dimensions[at].members[pick])
  }

  header.push("total")

  var rows: List<List<Text>> = [header]
  for first in area.picks[down[0]] {
    block = area.narrowed(down[0], first)
    name = @shop.dimensions[down[0]].members[first]
    var parts: List<(List<Text>, Area)> = [([name], block)]
    for at in down[1..] {
      parts = parts.flat_map(((labels, part)) => area.picks[at].map(pick => {
        (copy labels + [@shop.dimensions[at].members[pick]], part.narrowed(at, pick))
      }))
    }

    if down.size > 1 { parts.push(([name, "total"], block)) }
    for (labels, part) in parts {
      if down.size == 1 or @total(part) > 0 { rows.push(@row(labels, part, across, is_money)) }
    }
  }

  rows.push(@row(["total"], area, across, is_money))
  rows
}

fn Model.row(self, labels: [Text], area: Area, across: Int?, is_money: Bool) -> List<Text> {
  var row = copy labels
  if across is some(at) {
    row += area.picks[at].map(pick => @figure(area.narrowed(at, pick), is_money))
  }

  row + [@figure(area, is_money)]
}

// In ten-thousandths of a piece.
fn Model.worth(self, amount: Amount, left: Area) -> Int {
  match amount {
    :pieces(count) => count * 10_000
    :total(area) => @total(area) * 10_000
    :percent(part, area) => part * @total(area else left)
  }
}

fn Model.target(self, assignment: Assignment) -> Int {
  area = assignment.area
  right = @worth(assignment.first, area)
    + assignment.rest.sum(((sign, amount)) => sign * @worth(amount, area))
  exact = match assignment.operator {
    :set => right
    :add => @total(area) * 10_000 + right
    :subtract => @total(area) * 10_000 - right
  }

  exact.floor_div(10_000) + if exact.floor_mod(10_000) >= 5000 { 1 } else { 0 }
}

pub fn Model.spread(self, assigned: [Int], holds: [Hold]) -> Spread {
  var sums: List<List<Int>> = [copy assigned]
  sums += holds.filter(hold => hold.is_total).map(hold => hold.cells)
  free = numbers(@cells.size).filter(cell => {
    not holds.any(hold => not hold.is_total and hold.cells.has(cell))
  })

  is_off_curve = assigned.all(cell => @curve[cell] == 0)
  var lots = List<Lot>()
  for is_in, region in free.group_by(cell => numbers(sums.size).filter(at => sums[at].has(cell))) {
    if is_in.is_empty() { continue }
    is_empty = total(@cells, region) == 0
    weights = if not is_empty {
      @cells
    } else if is_off_curve and is_in.has(0) {
      List.filled(@cells.size, 1)
    } else {
      @curve
    }

    for pack, cells in region.filter(cell => weights[cell] > 0).group_by(cell => @packs[cell]) {
      lots.push(Lot {
        cells,
        weights: cells.map(cell => weights[cell]),
        pack,
        sums: is_in,
        is_empty,
      })
    }
  }

  inside = numbers(sums.size).map(at => {
    lots.sum(lot => if lot.sums.has(at) { total(@cells, lot.cells) } else { 0 })
  })

  Spread { lots, held_pieces: total(@cells, assigned) - inside[0], sums: inside }
}

fn overlap(first: [Int], second: [Int]) -> Bool { first.any(cell => second.has(cell)) }

// The holds on the assigned cells, or on the cells of a total that's among these holds.
fn Model.linked_holds(self, assigned: [Int]) -> List<Hold> {
  var reached = copy assigned
  for _ in @holds {
    for hold in @holds {
      if hold.is_total and overlap(hold.cells, reached) {
        reached = Set.of(reached + hold.cells).keys()
      }
    }
  }

  @holds.filter(hold => overlap(hold.cells, reached))
}

fn listed(items: [Int], last_word: Str = "and") -> Text {
  var text = ""
  for at, item in items {
    text += if at == 0 {
      "{item}"
    } else if at == items.size - 1 {
      " {last_word} {item}"
    } else {
      ", {item}"
    }
  }

  text
}

fn lines_of(holds: [Hold]) -> Text {
  lines = holds.map(hold => hold.line)
  match lines.size {
    1 => "line {lines[0]}"
    2..=8 => "lines {listed(lines)}"
    else => "lines {lines[..8].map(line => "{line}").join(", ")} and {lines.size - 8} more"
  }
}

// What to say of a held total, if it rules out the target whatever the other cells and rules are.
pub fn Model.objection(self, hold: Hold, assigned: [Int], target: Int) -> Text? {
  figure = total(@cells, hold.cells)
  has_more = hold.cells.any(cell => not assigned.has(cell))
  has_fewer = assigned.any(cell => not hold.cells.has(cell))
  if not hold.is_total or target == figure { return none }
  match (has_more, has_fewer) {
    (false, false) => "its total is held at {figure} by line {hold.line}"
    (true, false) if target > figure =>
      "it's part of a total that's held at {figure} by line {hold.line}"
    (false, true) if target < figure =>
      "it includes a total that's held at {figure} by line {hold.line}"
    else => none
  }
}

// What has to be said of a target that can't be reached. Each reason is given only if it's true.
fn Model.reason(self, area: Area, target: Int) -> Text {
  assigned = @shop.cells(area)
  if target < 0 {
    return "that comes to {target}, and a quantity can't be below 0"
  }

  freezing = @holds.filter(hold => not hold.is_total and overlap(hold.cells, assigned))
  frozen = assigned.filter(cell => freezing.any(hold => hold.cells.has(cell)))
  held = total(@cells, frozen)
  if frozen == assigned {
    return "all of it is held, at {held}, by {lines_of(freezing)}"
  }

  if target < held {
    return "it includes {held} pieces held by {lines_of(freezing)}"
  }

  if assigned.all(cell => frozen.has(cell) or (@cells[cell] == 0 and @curve[cell] == 0)) {
    if assigned.any(cell => @curve[cell] > 0) {
      return "the cells that aren't held by {lines_of(freezing)} are empty, and the curve gives them no share"
    }
  }

  // The holds that are named have to be in the way by themselves.
  for hold in @holds {
    objection = @objection(hold, assigned, target) else continue
    expect not @spread(assigned, [hold]).can_reach(target)
    return objection
  }

  linked = @linked_holds(assigned)
  spread = @spread(assigned, linked)
  expect not spread.can_reach(target)
  in_singles = Spread { ..spread, lots: spread.lots.map(lot => Lot { ..lot, pack: 1 }) }
  if not in_singles.can_reach(target) {
    return "no spread reaches {target} and keeps what's held by {lines_of(linked)}"
  }

  selected = spread.lots.filter(lot => lot.sums.has(0)).map(lot => Lot { ..lot, sums: [0] })
  is_blocked = Spread { ..spread, lots: selected, sums: [spread.sums[0]] }.can_reach(target)
  packs = (if is_blocked { spread.lots } else { selected }).map(lot => lot.pack)
  "the cells that can move come in packs of {listed(Set.of(packs).keys().sorted())}, "
    + "which can't make {target}"
    + (if is_blocked { " and keep what's held by {lines_of(linked)}" } else { "" })
    + @advice(area, target)
}

// Names the nearest targets on each side that can be reached, among the next 100 that the assigned
// cells' packs allow. It leaves out any that a budget would refuse.
fn Model.advice(self, area: Area, target: Int) -> Text {
  spread = @spread(@shop.cells(area), @holds)
  var step = 0, nearest = List<Int>()
  for lot in spread.lots {
    if lot.sums.has(0) { step = step.gcd(lot.pack) }
  }

  for direction in [-1, 1] {
    others = numbers(100 * step).map(distance => target + direction * (distance + 1))
    if others.first_where(other => spread.can_reach(other)) is some(other) { nearest.push(other) }
  }

  nearest.retain(other => @budget_against(area, other) is none)
  if nearest.is_empty() { "" } else { "; try {listed(nearest, "or")}" }
}

// The cells after an assignment, if the program would accept it in a plan that had no money. The
// model allows several spreads, so only the program can say which one it makes.
fn Model.trial(self, area: Area, target: Int) -> List<Int>? {
  steps = @plain + [plans.assigning(area, target)]
  lines = plans.written(@shop, steps, numbers(@shop.dimensions.size))
  report = report_of(lines.join("\n"))
  if report.refused_count > 0 { none } else { @shop.cells_in(report.order()) }
}

// What to say of the earliest budget that these quantities exceed.
fn Model.excess(self, quantities: [Int]) -> Text? {
  exceeded = @budgets.filter(budget => @value(quantities, budget.cells) > budget.cents)
  budget = try exceeded.min_by(budget => budget.line)
  "line {budget.line}'s budget is {in_money(budget.cents)}, "
    + "and its cells would be worth {in_money(@value(quantities, budget.cells))}"
}

fn Model.budget_against(self, area: Area, target: Int) -> Text? {
  if @budgets.is_empty() { return none }
  @excess(@trial(area, target) else panic("the target can be reached"))
}

fn Model.assign(edit self, assignment: Assignment, printed: Printed) {
  assigned = @shop.cells(assignment.area)
  target = @target(assignment)
  spread = @spread(assigned, @holds)
  if not spread.can_reach(target) {
    expect refusal_in(printed.outcome) == @reason(assignment.area, target)
    return
  }

  if @budget_against(assignment.area, target) is some(reason) {
    expect refusal_in(printed.outcome) == reason
    return
  }

  // Money has no part in how an assignment is spread.
  after = @shop.cells_in(printed.order)
  if not @prices.is_empty() { expect @trial(assignment.area, target) == after }
  moved = numbers(after.size).filter(cell => after[cell] != @cells[cell])
  expect printed.outcome
    == ["{total(@cells, assigned)} -> {target}, moving {moved.size.with_noun("cell")}"]
  expect total(after, assigned) == target
  if target == total(@cells, assigned) { expect moved.is_empty() }
  for hold in @holds { expect total(after, hold.cells) == total(@cells, hold.cells) }
  for cell in moved {
    expect after[cell] >= 0 and after[cell] % @packs[cell] == 0
    expect spread.lots.any(lot => lot.cells.has(cell))
  }

  spread.check_proportions(@shop, target, after)

  // Each cell is less than a pack from its exact share of its lot.
  for lot in spread.lots {
    weight = lot.weights.sum()
    for at, cell in lot.cells {
      expect (after[cell] * weight - total(after, lot.cells) * lot.weights[at]).abs()
        < lot.pack * weight
    }
  }

  empty = spread.lots.filter(lot => lot.is_empty).flat_map(lot => copy lot.cells)
  by_curve = empty.filter(cell => @covered.has(cell) and @curve[cell] > 0)
  @history.push(Event {
    line: printed.line,
    text: printed.text,
    assigned,
    by_curve,
    evenly: empty.filter(cell => not by_curve.has(cell)),
    before: @cells,
    after,
  })

  @cells = after
}

// The whole order goes back to how it was, unless that breaks a hold, a pack or a budget.
fn Model.undo(edit self, printed: Printed) {
  latest = @history.last_where(event => {
    event.took_back is none and not @history.any(other => other.took_back == event.line)
  }) else {
    expect refusal_in(printed.outcome) == "there's nothing to undo"
    return
  }

  if @reason_to_keep(latest) is some(reason) {
    expect refusal_in(printed.outcome) == reason
    return
  }

  after = latest.before
  moved = numbers(after.size).count(cell => after[cell] != @cells[cell])
  figures = "{total(@cells, latest.assigned)} -> {total(after, latest.assigned)}"
  expect printed.outcome
    == ["took back line {latest.line}: {figures}, moving {moved.with_noun("cell")}"]
  @history.push(Event {
    line: printed.line,
    text: printed.text,
    assigned: [],
    by_curve: [],
    evenly: [],
    before: @cells,
    after,
    took_back: latest.line,
  })

  @cells = after
}

// Why an assignment can't be taken back.
fn Model.reason_to_keep(self, event: Event) -> Text? {
  broken = @holds.filter(hold => {
    if hold.is_total {
      return total(event.before, hold.cells) != total(@cells, hold.cells)
    }

    hold.cells.any(cell => event.before[cell] != @cells[cell])
  })

  if not broken.is_empty() {
    return "taking back line {event.line} would move what's held by {lines_of(broken)}"
  }

  for cell, pieces in event.before {
    if pieces % @packs[cell] != 0 {
      return "taking back line {event.line} would leave {@shop.name_of(cell)} at {pieces}, "
        + "which isn't a multiple of {@packs[cell]}"
    }
  }

  @excess(event.before)
}

fn Model.release(edit self, held: Held, printed: Printed) {
  cells = @shop.cells(held.area)
  kept = @holds.filter(hold => hold.is_total != held.is_total or hold.cells != cells)
  if kept.size < @holds.size {
    expect printed.outcome.is_empty()
  } else {
    expect refusal_in(printed.outcome)
      == "there's no hold on exactly that; write it as it was written after `hold`"
  }

  @holds = kept
}

fn Model.pack(edit self, cells: [Int], pack: Int, printed: Printed) {
  misfits = cells.filter(cell => @cells[cell] % pack != 0)
  if misfits.is_empty() {
    expect printed.outcome.is_empty()
    for cell in cells { @packs[cell] = pack }
  } else {
    expect misfits.any(cell => {
      refusal_in(printed.outcome)
        == "{@shop.name_of(cell)} is {@cells[cell]}, which isn't a multiple of {pack}"
    })
  }
}

// How a statement came to move some of `cells`.
fn Event.how(self, cells: [Int]) -> Text {
  if @took_back is some(line) { return "took back line {line}" }
  if @assigned == cells { return "assigned directly" }

  moved = cells.filter(cell => @after[cell] != @before[cell])
  inside = moved.filter(cell => @assigned.has(cell))
  var causes = List<Str>()
  if @assigned.all(cell => cells.has(cell)) {
    if not inside.is_empty() { causes.push("a part was assigned") }
  } else {
    if inside.any(cell => not (@by_curve + @evenly).has(cell)) { causes.push("in proportion") }
    if inside.any(cell => @by_curve.has(cell)) { causes.push("by the fallback curve") }
    if inside.any(cell => @evenly.has(cell)) { causes.push("evenly") }
  }

  if inside != moved { causes.push("to keep a held total") }
  causes.join(", ")
}

// An explanation has a row for each line that changed one of the cells, and no others. Then it
// lists the holds on any of them.
fn Model.explanation(self, cells: [Int]) -> List<Text> {
  var rows: List<Text> = ["line change result statement how"]
  for event in @history {
    if cells.all(cell => event.after[cell] == event.before[cell]) { continue }
    result = total(event.after, cells)
    change = result - total(event.before, cells)
    sign = if change > 0 { "+" } else { "" }
    note = if change == 0 { "only its parts moved: " } else { "" }
    rows.push("{event.line} {sign}{change} {result} {event.text} {note}{event.how(cells)}")
  }

  if rows.size == 1 { rows = ["0, and no statement has moved it"] }
  for hold in @holds {
    if overlap(hold.cells, cells) {
      rows.push("still in force, from line {hold.line}: {hold.text}")
    }
  }

  rows
}

// If a cell has no price, the step has to be refused for the first such cell.
fn Model.is_priced(self, area: Area, printed: Printed) -> Bool {
  cell = @shop.cells(area).first_where(cell => not @prices.has(cell)) else return true
  expect refusal_in(printed.outcome) == "{@shop.name_of(cell)} has no price"
  false
}

fn Model.price(edit self, cells: [Int], cents: Int, printed: Printed) {
  var next = copy self
  for cell in cells { next.prices[cell] = cents }
  expect refusal_in(printed.outcome) == next.excess(@cells)
  if printed.outcome.is_empty() { self = next }
}

fn Model.budget(edit self, cells: [Int], cents: Int, printed: Printed) {
  var next = copy self
  next.budgets.retain(budget => budget.cells != cells)
  next.budgets.push(Budget { line: printed.line, cells, cents })
  if next.excess(@cells) is some(reason) {
    expect refusal_in(printed.outcome) == reason
    return
  }

  worth = @value(@cells, cells)
  expect printed.outcome == ["worth {in_money(worth)}, with {in_money(cents - worth)} left"]
  self = next
}

fn Model.release_budget(edit self, cells: [Int], printed: Printed) {
  if @budgets.any(budget => budget.cells == cells) {
    expect printed.outcome.is_empty()
  } else {
    expect refusal_in(printed.outcome)
      == "there's no budget on exactly that; name the cells that its `budget` named"
  }

  @budgets.retain(budget => budget.cells != cells)
}

fn Model.fits(self, area: Area, pieces: Int, cents: Int) -> Bool {
  @trial(area, pieces) is some(after) and @value(after, @shop.cells(area)) <= cents
}

// Whether a number fits, and none of the next 100 that the packs allow does.
fn Model.is_most(self, area: Area, pieces: Int, cents: Int) -> Bool {
  spread = @spread(@shop.cells(area), @holds)
  var made = Set.of([spread.held_pieces]), next = List<Int>()
  packs = spread.lots.filter(lot => lot.sums.has(0)).map(lot => lot.pack)
  for other in spread.held_pieces..=pieces + 100 * (packs.min() else 0) {
    if not packs.any(pack => made.has(other - pack)) { continue }
    made.add(other)
    if other > pieces and other <= @affordable(area, cents) { next.push(other) }
  }

  @fits(area, pieces, cents) and not next.first_items(100).any(other => @fits(area, other, cents))
}

// No more pieces than this can be within the sum.
fn Model.affordable(self, area: Area, cents: Int) -> Int {
  cents / (@shop.cells(area).filter_map(cell => @prices.get(cell)).min() else panic("it's priced"))
}

// A spend that finds a number has to do all that assigning it would.
fn Model.spend(edit self, area: Area, cents: Int, printed: Printed) {
  cells = @shop.cells(area)
  if refusal_in(printed.outcome) is some(reason) {
    if reason.starts_with("line ") {
      expect numbers(@affordable(area, cents) + 1).any(pieces => {
        @is_most(area, pieces, cents) and @budget_against(area, pieces) == reason
      })

      return
    }

    holds = @linked_holds(cells)
    expect reason == "what's held by {lines_of(holds)} can't be kept within {in_money(cents)}"
    spread = @spread(cells, holds)
    fewest = numbers(total(@cells, cells) + 1).first_where(pieces => spread.can_reach(pieces))
    expect fewest is some(pieces) and not @fits(area, pieces, cents)
    return
  }

  after = @shop.cells_in(printed.order)
  pieces = total(after, cells)
  expect @is_most(area, pieces, cents)

  (movement, worth) = printed.outcome[0].cut_text(", worth ")
  expect printed.outcome.size == 1 and worth == in_money(@value(after, cells))
  @take_step(plans.assigning(area, pieces), Printed { ..printed, outcome: [movement] })
}

pub fn Model.take_step(edit self, step: Step, printed: Printed) {
  match step {
    :assign(assignment) => @assign(assignment, printed)
    :hold(held) => {
      expect printed.outcome == ["held at {@total(held.area)}"]
      cells = @shop.cells(held.area)
      @holds.push(Hold { line: printed.line, text: printed.text, is_total: held.is_total, cells })
    }
    :release(held) => @release(held, printed)
    :pack(area, pack) => @pack(@shop.cells(area), pack, printed)
    :curve(area, weights) => {
      expect printed.outcome.is_empty()
      for cell in @shop.cells(area) {
        @covered.push_unique(cell)
        @curve[cell] = weights[cell % weights.size] * weights.size * average_weight / weights.sum()
      }
    }
    :show(area, by) => expect words_in(printed.outcome) == @table(area, by)
    :explain(area) => expect words_in(printed.outcome) == words_in(@explanation(@shop.cells(area)))
    :price(area, cents) => @price(@shop.cells(area), cents, printed)
    :show_value(area, by) => if @is_priced(area, printed) {
      expect words_in(printed.outcome) == @table(area, by, is_money: true)
    }
    :budget(area, cents) => if @is_priced(area, printed) {
      @budget(@shop.cells(area), cents, printed)
    }
    :release_budget(area) => @release_budget(@shop.cells(area), printed)
    :spend(area, cents) => if @is_priced(area, printed) { @spend(area, cents, printed) }
    :undo => @undo(printed)
  }

  if step is :assign(_) | :hold(_) | :release(_) | :pack(_, _) | :curve(_, _) | :undo {
    if refusal_in(printed.outcome) is none { @plain.push(step) }
  }

  expect @excess(@cells) is none
  expect words_in(printed.order) == @table(@shop.whole(), numbers(@shop.dimensions.size))
}
