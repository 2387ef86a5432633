// Runs a plan's statements in turn, and writes what each one did.
import ./amount
import ./assignment
import ./budgets { Budget, Budgets }
import ./curves { Curves }
import ./explain
import ./grid { Selection }
import ./money { Price }
import ./order { Change, Order, Pieces, max_pieces, sum_of }
import ./prices { Prices }
import ./refusal { Refusal }
import ./script { Script, Statement }
import ./spend
import ./spread { Spread }
import ./tables
import ./undo { Entry, History }

// Returns how many statements were refused. Each outcome goes to `print` before the next statement
// starts, so a run that's stopped keeps what it has reported so far.
pub fn run<E>(script: Script, print: fn(Str) fails E) -> Int {
  var session = Session(script), refused_count = 0
  for statement in script.statements {
    outcome = session.perform(statement) catch refusal {
      refused_count += 1
      "REFUSED, and nothing changed: {refusal.reason()}"
    }

    print("line {statement.line}: {statement.text}\n{indented(outcome)}")
  }

  if not script.statements.is_empty() { print("\n") }
  print("The order\n{indented(session.whole_order())}")
  refused_count
}

fn indented(text: Str) -> Text { text.lines().map(line => "  {line}\n").join("") }

type Session {
  script: read Script,
  order: Order,
  curves: Curves,
  prices: Prices,
  budgets: Budgets,
  history: History,
}
  claim @order.is_on(@script.grid) and @prices.cents.size == @script.grid.cell_count
  claim @history.leads_to(@order.journal, @order.quantities)
  claim @budgets.are_up_to_date(@prices, @order.quantities)
  // No budget in force is ever exceeded, and none counts on a cell that has no price.
  claim every budget in @budgets.all {
    @script.grid.lists(budget.selection, budget.cells)
      and @prices.cover(budget.cells)
      and @prices.worth(budget.cells, @order.quantities) <= budget.limit
  }

// These quantities keep every hold, pack and budget in force.
spec fn Session.could_be(self, quantities: [Pieces]) -> Bool {
  @order.could_be(quantities)
    and every budget in @budgets.all { @prices.worth(budget.cells, quantities) <= budget.limit }
}

fn Session.new(script: Script) -> Session {
  count = script.grid.cell_count
  Session {
    script,
    order: Order(count),
    curves: Curves(count),
    prices: Prices(count),
    budgets: Budgets(),
    history: History(),
  }
}

// Returns what to print below the statement.
fn Session.perform(edit self, statement: Statement) -> Text {
  // A statement that's refused changes nothing.
  claim if fails { identical(self, old self) }

  // Only an assignment, a spend or an undo moves a quantity. An assignment that's accepted reaches
  // the target that it gives.
  claim statement.action is :assign(_, _) | :spend(_, _) | :undo
    or @order.quantities == old @order.quantities
  claim if succeeds and statement.action is :assign(selection, terms) {
    amount.rounds_to(
      amount.exact_sum(terms, @script.grid, old @order),
      @order.pieces_in(@script.grid, selection),
    )
  }

  // An assignment or a spend moves only its own cells, and those of held totals.
  claim if statement.action is :assign(selection, _) | :spend(selection, _) {
    every cell, quantity in old @order.quantities {
      @order.quantities[cell] == quantity
        or spread.may_move(@script.grid, old @order, selection, cell)
    }
  }

  // A spend that's accepted leaves its cells worth no more than its sum.
  claim if succeeds and statement.action is :spend(selection, sum) {
    @prices.worth(@script.grid.cells(selection), @order.quantities) <= sum
  }

  // Each assignment or spend that's accepted joins the history, with the order as it found it. An
  // undo takes the latest one off, and every cell gets back just what it had then.
  claim if succeeds and statement.action is :assign(_, _) | :spend(_, _) {
    @history.is_after(old @history, statement.line, old @order.quantities)
  } else if succeeds and statement.action is :undo {
    (old @history).entries.last() is some(latest)
      and @order.quantities == latest.before
      and identical(@history.entries + [latest], old @history.entries)
  } else {
    identical(@history, old @history)
  }

  // An undo is refused only if there's nothing left, or the old order would break a rule now.
  claim if statement.action is :undo {
    succeeds
      == ((old @history).entries.last() is some(latest) and (old self).could_be(latest.before))
  }

  // No statement takes a cell that has no price to be worth nothing.
  claim if succeeds
      and statement.action is :show(:money, selection, _)
        | :budget(selection, _)
        | :spend(selection, _) {
    @prices.cover(@script.grid.cells(selection))
  }

  // Only a `price` changes a price, and only for the cells that it names.
  claim every cell, before in old @prices.cents {
    if succeeds and statement.action is :price(scope, price) and @script.grid.names(scope, cell) {
      @prices.cents[cell] == price
    } else {
      @prices.cents[cell] == before
    }
  }

  // A budget is in force from its statement until one that replaces or releases it.
  claim if succeeds and statement.action is :budget(scope, limit) {
    any budget in @budgets.all {
      budget.line == statement.line and budget.selection == scope and budget.limit == limit
    }
  }

  claim every budget in old @budgets.all {
    @budgets.has(budget)
      or (succeeds
        and statement.action is :budget(scope, _) | :release_budget(scope)
        and budget.selection == scope)
  }

  // Only a `pack` changes which packs a cell comes in, and only for the cells that it names.
  claim every cell, before in old @order.packs {
    if succeeds and statement.action is :pack(scope, pack) and @script.grid.names(scope, cell) {
      @order.packs[cell] == pack
    } else {
      @order.packs[cell] == before
    }
  }

  // A hold is in force from its statement until one that releases it.
  claim if statement.action is :hold(kind, selection) {
    succeeds and any hold in @order.holds {
      hold.line == statement.line and hold.kind == kind and hold.selection == selection
    }
  }

  claim every hold in old @order.holds {
    @order.holds.has(hold)
      != (statement.action is :release(kind, selection)
        and hold.kind == kind
        and hold.selection == selection)
  }

  // No statement moves a figure that's held.
  claim every hold in old @order.holds {
    match hold.kind {
      :cells => every cell, quantity in old @order.quantities {
        if @script.grid.names(hold.selection, cell) { @order.quantities[cell] == quantity }
      }
      :total => @order.pieces_in(@script.grid, hold.selection)
        == (old @order).pieces_in(@script.grid, hold.selection)
    }
  }

  grid = @script.grid
  match statement.action {
    :assign(selection, terms) => {
      target = amount.evaluate(terms, grid, @order)
      start = @mark(selection)
      @assign(statement.line, selection, target)
      return @movement(start, target)
    }
    :spend(selection, sum) => {
      start = @mark(selection)
      @spend(statement.line, selection, sum)
      worth = @prices.value_of(@order, grid.cells(selection))
      return "{@movement(start, @order.total_in(grid, selection))}, worth {money.text(worth)}"
    }
    :undo => {
      latest = @history.entries.last() else fail Refusal.nothing_to_undo
      selection = @script.statement_on(latest.line).assigned()
      start = @mark(selection)
      @undo(statement.line, latest)
      return "took back line {latest.line}: {@movement(start, @order.total_in(grid, selection))}"
    }
    :curve(scope, curve) => @curves.set(grid, scope, curve)
    :pack(scope, pack) => @order.set_pack(grid.cells(scope), pack) catch misfit {
      fail Refusal.misfit(grid.name_cell(misfit.cell), @order.quantities[misfit.cell], pack)
    }
    :price(scope, price) => @set_price(scope, price)
    :budget(scope, limit) => {
      worth = @set_budget(statement.line, scope, limit)
      return "worth {money.text(worth)}, with {money.text(limit - worth)} left"
    }
    :release_budget(scope) => if not @budgets.release(scope) { fail Refusal.no_budget }
    :hold(kind, selection) => {
      @order.hold(grid, statement.line, kind, selection)
      return "held at {@order.total_in(grid, selection)}"
    }
    :release(kind, selection) => if not @order.release(kind, selection) { fail Refusal.not_held }
    :show(unit, selection, by) => {
      if unit is :money { @prices.check_cover(grid, grid.cells(selection)) }
      return tables.render(grid, @order, @prices, unit, selection, by)
    }
    :explain(selection) => return explain.render(@script, @order, @history, selection)
  }

  ""
}

// A selection's pieces and the length of the journal, before a statement that may move some.
data Mark { pieces: Int, move_count: Size }

fn Session.mark(self, selection: Selection) -> Mark {
  Mark { pieces: @order.total_in(@script.grid, selection), move_count: @order.journal.size }
}

// Reports that the selection went to `pieces`, and how many cells have moved since the mark.
fn Session.movement(self, start: Mark, pieces: Int) -> Text {
  cell_count = @order.journal.size - start.move_count
  "{start.pieces} -> {pieces}, moving {cell_count.with_noun("cell")}"
}

fn Session.assign(edit self, line: Int, selection: Selection, target: Int) {
  // An assignment reaches its target, or changes nothing.
  claim if succeeds { @order.pieces_in(@script.grid, selection) == target }

  claim if fails { identical(self, old self) }

  claim if succeeds { @history.is_after(old @history, line, old @order.quantities) }

  // It leaves alone each cell that's in neither its selection nor a held total.
  claim every cell, quantity in old @order.quantities {
    @order.quantities[cell] == quantity
      or spread.may_move(@script.grid, old @order, selection, cell)
  }

  // A held total that's named alone is in force at that figure, and rules out the target by itself.
  claim if fails :ruled_out(_, pieces, line) {
    assignment.is_in_the_way(@script.grid, old @order, selection, target, pieces, line)
  }

  grid = @script.grid
  changes = assignment.propose(grid, @order, @curves, @prices, @budgets, selection, target)
  cells = grid.cells(selection)
  @commit(line, cells, target, changes)

  // `commit` brings the list of cells to the target, and their sum is the selection's total.
  proof @order.list_has_pieces(grid, selection, cells)
}

fn Session.spend(edit self, line: Int, selection: Selection, sum: Int) {
  claim if fails { identical(self, old self) }
  claim if succeeds { @history.is_after(old @history, line, old @order.quantities) }
  claim if succeeds {
    @prices.cover(@script.grid.cells(selection))
      and @prices.worth(@script.grid.cells(selection), @order.quantities) <= sum
  }

  claim every cell, quantity in old @order.quantities {
    @order.quantities[cell] == quantity
      or spread.may_move(@script.grid, old @order, selection, cell)
  }

  grid = @script.grid
  cells = grid.cells(selection)
  @prices.check_cover(grid, cells)
  purchase = spend.most_for(Spread(grid, @order, selection), @curves, @prices, sum)
  @commit(line, cells, purchase.pieces, purchase.changes)
}

// Makes an assignment's or a spend's changes and adds them to the history, unless they'd overfill
// the order or exceed a budget.
fn Session.commit(edit self, line: Int, cells: [Size], target: Int, changes: [Change]) {
  proved require @order.allows(changes) and @order.would_reach(cells, target, changes)
  claim if succeeds { sum_of(cells, @order.quantities) == target }
  claim if succeeds { @history.is_after(old @history, line, old @order.quantities) }
  claim if fails { fails :too_many_pieces | :over_budget(_, _, _) }

  growth = changes.sum(change => change.quantity - @order.quantities[change.cell])
  if @order.total + growth > max_pieces { fail Refusal.too_many_pieces }
  worths = @budgets.check_changes(@order, @prices, changes)
  start = @order.journal.size
  before: ProofOnly<List<Pieces>> = proof_only(@order.quantities)
  @order.reach_target(line, cells, target, changes, @curves)
  @budgets.revalue(worths)
  @history.record(Entry { line, start, end: @order.journal.size, before })
}

// Takes back the latest entry in the history, unless that would break a hold, a pack or a budget.
fn Session.undo(edit self, line: Int, latest: Entry) {
  proved require identical(@history.entries.last(), some(latest))
  claim succeeds == (old self).could_be(latest.before)
  claim if fails { identical(self, old self) }
  claim if succeeds {
    @order.quantities == latest.before
      and identical(@history.entries + [latest], old @history.entries)
  }

  // It moves no cell that's held, even by a hold that came after the statement that it takes back.
  claim every hold in old @order.holds {
    if hold.kind is :cells {
      every cell, quantity in old @order.quantities {
        if @script.grid.names(hold.selection, cell) { @order.quantities[cell] == quantity }
      }
    }
  }

  changes = latest.reversal(@script.grid, @order)
  worths = @budgets.check_changes(@order, @prices, changes)
  @order.apply(line, changes, @curves)
  @budgets.revalue(worths)
  @history.take_back(line)
}

fn Session.set_price(edit self, scope: Selection, price: Price) {
  grid = @script.grid
  worths = @budgets.check_price(grid, @order, @prices, scope, price)
  @prices.set(grid, scope, price)
  @budgets.revalue(worths)
}

// Returns what the budget's cells are worth.
fn Session.set_budget(edit self, line: Int, selection: Selection, limit: Int) -> i128 {
  cells = @script.grid.cells(selection)
  @prices.check_cover(@script.grid, cells)
  worth = @prices.value_of(@order, cells)
  budget = Budget { line, selection, cells, limit, worth }
  budget.check(worth)
  @budgets.set(budget)
  worth
}

fn Session.whole_order(self) -> Text {
  grid = @script.grid
  by: List<Size> = List.filled_by(grid.dimensions.size, at => at)
  tables.render(grid, @order, @prices, :pieces, grid.everything(), by)
}
