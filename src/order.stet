// The order's quantities, and the rules that hold of them whatever the statements are.
//
// Other modules only propose changes. `Order.assign` is the one place where a quantity moves.
import ./grid { Grid, Selection }

// The most pieces in a whole order. It keeps every sum exact, as an Int and as an F64.
pub const max_pieces = 1_000_000_000_000

pub const max_pack = 1_000_000

pub type Pieces = Int where 0 <= it <= max_pieces
pub type Pack = Int where 1 <= it <= max_pack

// A new quantity for one cell.
pub data Change { cell: Size, quantity: Pieces }

// What the statement on a line did to one cell.
pub data Move { line: Int, cell: Size, before: Pieces, after: Pieces }

// A hold is on each of some cells, or only on their total.
pub type HoldKind = cells | total

// `figures` are what the statement on `line` holds, as they were then.
pub data Hold {
  line: Int,
  kind: HoldKind,
  selection: Selection,
  cells: List<Size>,
  figures: List<Int>,
}

pub type Order {
  pub readonly quantities: List<Pieces>,
  pub readonly packs: List<Pack>,
  pub readonly total: Int = 0,
  pub readonly journal: List<Move> = [],
  pub readonly holds: List<Hold> = [],
}
  claim every hold in @holds {
    hold.figures == figures_of(hold.kind, hold.cells, @quantities)
  }
  claim every method except [release] {
    every hold in old @holds { @holds.has(hold) }
  }
  claim every method except [assign] { @quantities == old @quantities }
  claim @total == @quantities.sum()
  claim @packs.size == @quantities.size
  claim every cell, quantity in @quantities { quantity % @packs[cell] == 0 }
  // The journal accounts for every piece in every cell.
  claim every cell in 0..@quantities.size { @quantities[cell] == moved_into(cell, @journal) }

spec fn moved_into(cell: Int, journal: [Move]) -> Int {
  journal.sum(move => if move.cell == cell { move.after - move.before } else { 0 })
}

fn figures_of(kind: HoldKind, cells: [Size], quantities: [Pieces]) -> List<Int> {
  match kind {
    :cells => cells.map(cell => Int(quantities[cell]))
    :total => [cells.sum(cell => quantities[cell])]
  }
}

pub fn Order.new(cell_count: Size) -> Order {
  Order { quantities: List.filled(cell_count, 0), packs: List.filled(cell_count, 1) }
}

// Subtotals aren't stored, so they can't drift from their parts.
pub fn Order.total_of(self, cells: [Size]) -> Int { cells.sum(cell => @quantities[cell]) }

// Makes the changes that were proposed for bringing `cells` to `target`. Changes that break a rule
// are a bug in the proposer, and stop the program before it can print a wrong order.
pub fn Order.assign(edit self, line: Int, cells: [Size], target: Int, changes: [Change]) {
  claim cells.sum(cell => @quantities[cell]) == target

  // Nothing that's held has moved.
  claim every hold in old @holds {
    match hold.kind {
      :cells => every cell in hold.cells { @quantities[cell] == (old @quantities)[cell] }
      :total =>
        hold.cells.sum(cell => @quantities[cell]) == hold.cells.sum(cell => (old @quantities)[cell])
    }
  }

  for change in changes {
    before = @quantities[change.cell]
    if change.quantity == before { continue }
    if change.quantity % @packs[change.cell] != 0 { panic("a spread broke a pack") }
    @quantities[change.cell] = change.quantity
    @total += change.quantity - before
    @journal.push(Move { line, cell: change.cell, before, after: change.quantity })
  }

  if not @holds.all(hold => hold.figures == figures_of(hold.kind, hold.cells, @quantities)) {
    panic("a spread moved a held figure")
  }

  if @total_of(cells) != target { panic("a spread missed its target") }
}

// A cell whose quantity isn't a whole number of the packs that were asked for.
pub data Misfit { cell: Size }

// Quantities aren't rounded to fit, since that would move figures that nobody assigned to.
pub fn Order.set_pack(edit self, cells: [Size], pack: Pack) {
  claim if succeeds {
    every cell in cells { @packs[cell] == pack }
  }

  claim if fails { identical(self, old self) }

  if cells.first_where(cell => @quantities[cell] % pack != 0) is some(cell) { fail Misfit { cell } }
  for cell in cells { @packs[cell] = pack }
}

pub fn Order.hold(edit self, grid: Grid, line: Int, kind: HoldKind, selection: Selection) {
  claim @holds.last() is some(hold) and hold.kind == kind and hold.cells == grid.cells(selection)

  cells = grid.cells(selection)
  @holds.push(Hold { line, kind, selection, figures: figures_of(kind, cells, @quantities), cells })
}

// Ends the holds of this kind on exactly this selection, and returns whether there were any.
pub fn Order.release(edit self, kind: HoldKind, selection: Selection) -> Bool {
  claim every hold in old @holds {
    @holds.has(hold) == (hold.kind != kind or hold.selection != selection)
  }

  count = @holds.size
  @holds.retain(hold => hold.kind != kind or hold.selection != selection)
  @holds.size < count
}
