// Works out what an `undo` takes back, and whether the order's holds and packs allow it.
import ./grid { Grid }
import ./order { Change, Order }
import ./refusal { Refusal }

// An accepted assignment or spend. Its moves, if it has any, are `journal[start..end]`.
pub data Entry { line: Int, start: Size, end: Size }

pub type History {
  pub readonly entries: List<Entry> = [],          // those not taken back yet, with the latest last
  pub readonly taken_back: Map<Int, Int> = Map(),  // for an undo's line, the line that it took back
}

pub fn History.new() -> History { History {} }

pub fn History.record(edit self, take entry: Entry) { @entries.push(entry) }

// Notes that the undo on `line` took back the latest entry.
pub fn History.take_back(edit self, line: Int) {
  latest = @entries.pop() else panic("there's something to undo")
  @taken_back[line] = latest.line
}

// The changes that give each cell that it moved the pieces that it had. Holds and packs may have
// come since, and it refuses if they rule those out.
pub fn Entry.reversal(self, grid: Grid, order: Order) -> List<Change> {
  moves = order.journal[@start..@end]
  changes = moves.map(move => Change { cell: move.cell, quantity: move.before })

  lines = order.holds_against(changes)
  if not lines.is_empty() { fail Refusal.undo_moves_held(@line, lines) }

  misfits = changes.filter(change => change.quantity % order.packs[change.cell] != 0)
  if misfits.min_by(change => grid.declared_rank(change.cell)) is some(first) {
    name = grid.name_cell(first.cell)
    fail Refusal.undo_misfit(@line, name, first.quantity, order.packs[first.cell])
  }

  changes
}
