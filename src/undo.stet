// Works out what an `undo` takes back, and whether the order's holds and packs allow it.
import ./grid { Grid }
import ./order { Change, Move, Order, Pieces, changed, is_record }
import ./refusal { Refusal }

// An accepted assignment or spend. Its moves, if it has any, are `journal[start..end]`. `before`
// is the whole order as the statement found it.
pub data Entry { line: Int, start: Size, end: Size, before: ProofOnly<List<Pieces>> }

// Its moves are all that lies between `before` and these quantities.
pub spec fn Entry.leads_to(self, journal: [Move], quantities: [Pieces]) -> Bool {
  @start <= @end <= journal.size and is_record(journal[@start..@end], @before, quantities)
}

pub type History {
  pub readonly entries: List<Entry> = [],          // those not taken back yet, with the latest last
  pub readonly taken_back: Map<Int, Int> = Map(),  // for an undo's line, the line that it took back
}

// Each entry leads to the order that the next one found, and the last to these quantities.
pub spec fn History.leads_to(self, journal: [Move], quantities: [Pieces]) -> Bool {
  (every at in 1..@entries.size { @entries[at - 1].leads_to(journal, @entries[at].before) })
    and if @entries.last() is some(latest) { latest.leads_to(journal, quantities) }
}

// It's the `earlier` history and one more entry, for a line that found these quantities.
pub spec fn History.is_after(self, earlier: History, line: Int, quantities: [Pieces]) -> Bool {
  @entries.last() is some(latest)
    and latest.line == line
    and latest.before == quantities
    and identical(@entries, earlier.entries + [latest])
}

pub fn History.new() -> History { History {} }

pub fn History.record(edit self, take entry: Entry) { @entries.push(entry) }

// Notes that the undo on `line` took back the latest entry.
pub fn History.take_back(edit self, line: Int) {
  latest = @entries.pop() else panic("there's something to undo")
  @taken_back[line] = latest.line
}

// The changes that give each cell that it moved the pieces that it had. Holds and packs may have
// come since, and it refuses if they rule those out.
pub fn Entry.reversal(self, grid: Grid, order: Order) -> List<Change> {
  proved require @leads_to(order.journal, order.quantities)
  claim if succeeds {
    order.allows(result) and changed(order.quantities, result) == @before
  }

  claim succeeds == order.could_be(@before)

  moves = order.journal[@start..@end]
  changes = moves.map(move => Change { cell: move.cell, quantity: move.before })

  proof order.allows_just_what_could_be(changes, @before)
  lines = order.holds_against(changes)
  if not lines.is_empty() { fail Refusal.undo_moves_held(@line, lines) }

  misfits = changes.filter(change => change.quantity % order.packs[change.cell] != 0)
  if misfits.min_by(change => grid.declared_rank(change.cell)) is some(first) {
    name = grid.name_cell(first.cell)
    fail Refusal.undo_misfit(@line, name, first.quantity, order.packs[first.cell])
  }

  changes
}
