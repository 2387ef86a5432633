// The order's quantities, and the rules that hold of them whatever the statements are.
//
// Other modules only propose changes. `Order.apply` is the one place where a quantity moves.
part proofs/order

import ./curves { Curves }
import ./grid { Grid, Selection }
import ./rising { includes, is_rising }

// The most pieces in a whole order. It keeps every sum exact, as an Int and as an F64.
pub const max_pieces = 1_000_000_000_000

pub const max_pack = 1_000_000

pub type Pieces = Int where 0 <= it <= max_pieces
pub type Pack = Int where 1 <= it <= max_pack

// A new quantity for one cell.
pub data Change { cell: Size, quantity: Pieces }

// What the statement on a line did to one cell, and whether a curve gave that cell a share then.
pub data Move { line: Int, cell: Size, before: Pieces, after: Pieces, had_share: Bool }

// There's one move for each cell that differs between `before` and `after`, and for no other.
pub spec fn is_record(moves: [Move], before: [Pieces], after: [Pieces]) -> Bool {
  before.size == after.size
    and moves.all_distinct(move => move.cell)
    and (every move in moves {
      move.cell < before.size
        and move.before == before[move.cell]
        and move.before != after[move.cell]
    })
    and every cell, quantity in after {
      quantity == before[cell] or any move in moves { move.cell == cell }
    }
}

// The quantities as some changes would leave them.
pub spec fn changed(quantities: [Pieces], changes: [Change]) -> [Pieces] {
  range_list(0, quantities.size).map(cell => {
    changes.first_where(change => change.cell == cell)?.quantity else (quantities.get(cell) else 0)
  })
}

// Looks up those quantities, without copying the ones that stay.
pub type Preview { pub readonly before: [Pieces], moved: Map<Size, Pieces> }

pub spec fn Preview.quantities(self) -> [Pieces] {
  range_list(0, @before.size).map(cell => @moved.get(cell) else (@before.get(cell) else 0))
}

pub fn Preview.new(order: Order, changes: [Change]) -> Preview {
  proved require order.has_cells_for(changes)
  claim result.quantities() == changed(order.quantities, changes)
  claim result.before == order.quantities

  moved = Map.of(changes, change => (change.cell, change.quantity))
  Preview { before: order.quantities, moved }
}

pub fn Preview.quantity(self, cell: Size) -> Pieces {
  claim @quantities().get(cell) == result

  before = @before[cell]
  @moved.get(cell) else before
}

// The pieces that the cell would gain, or none if there's no change to it.
pub fn Preview.growth(self, cell: Size) -> Int? { (try @moved.get(cell)) - @before[cell] }

// A hold is on each of some cells, or only on their total.
pub type HoldKind = cells | total

// `figures` are what the statement on `line` holds, as they were then.
pub data Hold {
  line: Int,
  kind: HoldKind,
  selection: Selection,
  cells: List<Size>,
  figures: List<Int>,
}

pub type Order {
  pub readonly quantities: List<Pieces>,
  pub readonly packs: List<Pack>,
  pub readonly total: Int = 0,
  pub readonly journal: List<Move> = [],
  pub readonly holds: List<Hold> = [],
}
  claim every hold in @holds { is_kept(hold, @quantities) }
  claim every hold in @holds {
    is_rising(hold.cells) and every cell in hold.cells { cell < @quantities.size }
  }
  claim every method except [release] {
    every hold in old @holds { @holds.has(hold) }
  }
  claim every method except [reach_target, apply] { @quantities == old @quantities }
  claim every method except [reach_target, apply] { @journal == old @journal }
  claim every method except [set_pack] { @packs == old @packs }
  claim @total == @quantities.sum()
  claim @packs.size == @quantities.size
  claim every cell, quantity in @quantities { quantity % @packs[cell] == 0 }
  // The journal accounts for every piece in every cell.
  claim every cell in 0..@quantities.size { @quantities[cell] == moved_into(cell, @journal) }

// The figures that are held are what they were when the hold was made.
spec fn is_kept(hold: Hold, quantities: [Pieces]) -> Bool {
  hold.figures == match hold.kind {
    :cells => hold.cells.map(cell => Int(quantities.get(cell) else 0))
    :total => [sum_of(hold.cells, quantities)]
  }
}

spec fn moved_into(cell: Int, journal: [Move]) -> Int {
  journal.sum(move => if move.cell == cell { move.after - move.before } else { 0 })
}

fn figures_of(kind: HoldKind, cells: [Size], quantities: [Pieces]) -> List<Int> {
  match kind {
    :cells => cells.map(cell => Int(quantities[cell]))
    :total => [cells.sum(cell => quantities[cell])]
  }
}

// The order has a quantity for each of the grid's cells, and each hold is on the cells that it
// names.
pub spec fn Order.is_on(self, grid: Grid) -> Bool {
  @quantities.size == grid.cell_count
    and every hold in @holds { grid.lists(hold.selection, hold.cells) }
}

// A total: the pieces in all the cells that a selection names.
pub spec fn Order.pieces_in(self, grid: Grid, selection: Selection) -> Int {
  range_list(0, @quantities.size)
    .sum(cell => if grid.names(selection, cell) { @quantities.get(cell) else 0 } else { 0 })
}

// Adding up a selection's list of cells gives its total.
pub proof fn Order.list_has_pieces(self, grid: Grid, selection: Selection, cells: [Size]) {
  about grid.lists(selection, cells), @pieces_in(grid, selection)

  require @quantities.size == grid.cell_count, grid.lists(selection, cells)

  claim sum_of(cells, @quantities) == @pieces_in(grid, selection)

  sum_by_range(cells, @quantities, @quantities.size)
  sum_same(
    range_list(0, @quantities.size),
    cell => if includes(cells, cell) { @quantities.get(cell) else 0 } else { 0 },
    cell => if grid.names(selection, cell) { @quantities.get(cell) else 0 } else { 0 },
  )
}

// A part never has more pieces than the whole.
pub proof fn Order.part_has_no_more(self, grid: Grid, part: Selection, whole: Selection) {
  require part.is_part_of(whole)
  claim @pieces_in(grid, part) <= @pieces_in(grid, whole)
}

pub fn Order.new(cell_count: Size) -> Order {
  claim result.quantities.size == cell_count and result.holds.is_empty()

  Order { quantities: List.filled(cell_count, 0), packs: List.filled(cell_count, 1) }
}

pub fn Order.total_in(self, grid: Grid, selection: Selection) -> Int {
  proved require @is_on(grid)
  claim result == @pieces_in(grid, selection)

  @total_of(grid.cells(selection))
}

// Subtotals aren't stored, so they can't drift from their parts.
pub fn Order.total_of(self, cells: [Size]) -> Int { cells.sum(cell => @quantities[cell]) }

pub spec fn sum_of(cells: [Size], quantities: [Pieces]) -> Int {
  cells.sum(cell => quantities.get(cell) else 0)
}

// The pieces that some changes would add to some cells.
pub spec fn growth(cells: [Size], quantities: [Pieces], changes: [Change]) -> Int {
  changes.sum(change => {
    if cells.has(change.cell) { change.quantity - (quantities.get(change.cell) else 0) } else { 0 }
  })
}

// The changes are to different cells of the order.
pub spec fn Order.has_cells_for(self, changes: [Change]) -> Bool {
  changes.all_distinct(change => change.cell)
    and every change in changes { change.cell < @quantities.size }
}

// The changes are to different cells, are in whole packs, and keep every hold.
pub spec fn Order.allows(self, changes: [Change]) -> Bool {
  changes.all_distinct(change => change.cell)
    and (every change in changes {
      change.cell < @packs.size and change.quantity % @packs[change.cell] == 0
    })
    and every hold in @holds { keeps(changes, hold, @quantities) }
}

pub spec fn keeps(changes: [Change], hold: Hold, quantities: [Pieces]) -> Bool {
  match hold.kind {
    :cells => every change in changes { not hold.cells.has(change.cell) }
    :total => growth(hold.cells, quantities, changes) == 0
  }
}

// These quantities are in whole packs, and have every held figure.
pub spec fn Order.could_be(self, quantities: [Pieces]) -> Bool {
  quantities.size == @packs.size
    and (every cell, quantity in quantities { quantity % @packs[cell] == 0 })
    and every hold in @holds { is_kept(hold, quantities) }
}

// Returns the lines of the holds that these changes would break.
pub fn Order.holds_against(self, changes: [Change]) -> List<Int> {
  proved require @has_cells_for(changes)
  claim result.is_empty() == every hold in @holds { keeps(changes, hold, @quantities) }

  if @holds.is_empty() { return [] }

  after = Preview(self, changes)
  var lines = List<Int>()
  for at, hold in @holds {
    invariant lines.is_empty() == every done in 0..at { keeps(changes, @holds[done], @quantities) }

    proof sum_grows(hold.cells, after.quantities(), @quantities, changes)
    is_broken = match hold.kind {
      :cells => hold.cells.any(cell => after.moved.has(cell))
      :total => hold.cells.sum(cell => after.quantity(cell)) != hold.figures[0]
    }

    if is_broken { lines.push(hold.line) }
  }

  lines
}

pub spec fn Order.would_reach(self, cells: [Size], target: Int, changes: [Change]) -> Bool {
  is_rising(cells)
    and (every cell in cells { cell < @quantities.size })
    and sum_of(cells, @quantities) + growth(cells, @quantities, changes) == target
}

// Makes the changes that were proposed for bringing `cells` to `target`, and checks that they did.
pub fn Order.reach_target(
  edit self,
  line: Int,
  cells: [Size],
  target: Int,
  changes: [Change],
  curves: Curves,
) {
  proved require @allows(changes) and @would_reach(cells, target, changes)

  // None of the checks ever fails.
  claim stop never called

  claim cells.sum(cell => @quantities[cell]) == target
  claim @quantities == changed(old @quantities, changes)
  claim @holds == old @holds
  claim @journal.size >= old @journal.size and @journal[..old @journal.size] == old @journal
  claim is_record(@journal[old @journal.size..], old @quantities, @quantities)

  @apply(line, changes, curves)
  proof sum_grows(cells, @quantities, old @quantities, changes)
  if @total_of(cells) != target { stop(:target) }
}

// Makes changes, and records them in the journal. The proposer has to prove that they keep the
// rules. They're checked here too, so that even a build which skipped the proofs can't print a
// wrong order.
pub fn Order.apply(edit self, line: Int, changes: [Change], curves: Curves) {
  proved require @allows(changes)

  // None of the checks ever fails.
  claim stop never called

  claim @quantities == changed(old @quantities, changes)
  claim @holds == old @holds
  claim @journal.size >= old @journal.size and @journal[..old @journal.size] == old @journal
  claim is_record(@journal[old @journal.size..], old @quantities, @quantities)
  claim every cell, quantity in @quantities {
    quantity == (old @quantities)[cell] or any change in changes { change.cell == cell }
  }

  // Nothing that's held has moved.
  claim every hold in old @holds {
    match hold.kind {
      :cells => every cell in hold.cells { @quantities[cell] == (old @quantities)[cell] }
      :total =>
        hold.cells.sum(cell => @quantities[cell]) == hold.cells.sum(cell => (old @quantities)[cell])
    }
  }

  for at, change in changes {
    invariant has_changes(@quantities, old @quantities, changes[..at])
    invariant @total == @quantities.sum()
    invariant every cell, quantity in @quantities { quantity % @packs[cell] == 0 }
    invariant every cell in 0..@quantities.size { @quantities[cell] == moved_into(cell, @journal) }
    invariant @journal.size >= old @journal.size and @journal[..old @journal.size] == old @journal
    invariant is_record(@journal[old @journal.size..], old @quantities, @quantities)

    proof one_more_change(@quantities, old @quantities, changes, at)
    before = @quantities[change.cell]
    if change.quantity == before { continue }
    if change.quantity % @packs[change.cell] != 0 { stop(:pack) }
    @quantities[change.cell] = change.quantity
    @total += change.quantity - before
    had_share = curves.gives_share(change.cell)
    @journal.push(Move { line, cell: change.cell, before, after: change.quantity, had_share })
  }

  prove has_changes(@quantities, old @quantities, changes)
  prove every hold in @holds { is_kept(hold, @quantities) } by {
    hold_is_kept(hold, @quantities, old @quantities, changes)
  }

  for hold in @holds {
    if hold.figures != figures_of(hold.kind, hold.cells, @quantities) { stop(:hold) }
  }
}

type Check = pack | hold | target

fn stop(failed_check: Check) -> never {
  match failed_check {
    :pack => panic("a spread broke a pack")
    :hold => panic("a spread moved a held figure")
    :target => panic("a spread missed its target")
  }
}

// A cell whose quantity isn't a whole number of the packs that were asked for.
pub data Misfit { cell: Size }

// Quantities aren't rounded to fit, since that would move figures that nobody assigned to.
pub fn Order.set_pack(edit self, cells: [Size], pack: Pack) {
  claim if succeeds {
    every cell in cells { @packs[cell] == pack }
  }

  claim every cell, before in old @packs { @packs[cell] == before or includes(cells, cell) }

  claim if fails { identical(self, old self) }

  if cells.first_where(cell => @quantities[cell] % pack != 0) is some(cell) { fail Misfit { cell } }
  for cell in cells { @packs[cell] = pack }
}

pub fn Order.hold(edit self, grid: Grid, line: Int, kind: HoldKind, selection: Selection) {
  proved require @is_on(grid)
  claim @is_on(grid)
  claim @holds.last() is some(hold) and hold.kind == kind and hold.cells == grid.cells(selection)

  cells = grid.cells(selection)
  @holds.push(Hold { line, kind, selection, figures: figures_of(kind, cells, @quantities), cells })
}

// Ends the holds of this kind on exactly this selection, and returns whether there were any.
pub fn Order.release(edit self, kind: HoldKind, selection: Selection) -> Bool {
  claim every hold in old @holds {
    @holds.has(hold) == (hold.kind != kind or hold.selection != selection)
  }

  count = @holds.size
  @holds.retain(hold => hold.kind != kind or hold.selection != selection)
  @holds.size < count
}
