// Tells which statements moved a quantity, by how much, and how they came to reach it.
import unicode
import ./grid { Grid, Selection }
import ./order { Move, Order }
import ./script { Script }
import ./undo { History }

table Cause  | words: Str {
  direct     | "assigned directly"
  part       | "a part was assigned"
  proportion | "in proportion"
  curve      | "by the fallback curve"
  even       | "evenly"
  held_total | "to keep a held total"
}

pub fn render(script: Script, order: Order, history: History, selection: Selection) -> Text {
  grid = script.grid
  var rows: List<List<Text>> = [["line", "change", "result", "statement", "how"]], running = 0
  for all_moves in order.journal.chunks_by(move => move.line) {
    moves = all_moves.filter(move => grid.contains(selection, move.cell))
    if moves.is_empty() { continue }

    statement = script.statement_on(moves[0].line)
    change = moves.sum(move => move.after - move.before)
    running += change
    words = if history.taken_back.get(statement.line) is some(line) {
      "took back line {line}"
    } else {
      causes(grid, statement.assigned(), selection, moves).map(cause => cause.words).join(", ")
    }

    rows.push([
      "{statement.line}",
      if change > 0 { "+{change}" } else { "{change}" },
      "{running}",
      statement.text,
      if change == 0 { "only its parts moved: {words}" } else { words },
    ])
  }

  var text = unicode.format_table(rows, [:right, :right, :right])
  if rows.size == 1 { text = "0, and no statement has moved it\n" }
  for hold in order.holds {
    if hold.selection.overlaps(selection) {
      text += "still in force, from line {hold.line}: {script.statement_on(hold.line).text}\n"
    }
  }

  text
}

fn causes(grid: Grid, assigned: Selection, explained: Selection, moves: [Move]) -> List<Cause> {
  if assigned == explained { return [:direct] }

  is_part = assigned.is_within(explained)
  var found = Set<Cause>()
  for move in moves {
    found.add(cause_of(grid.contains(assigned, move.cell), is_part, move.before, move.had_share))
  }

  Cause.all.filter(cause => found.has(cause))
}

table cause_of(is_assigned: Bool, is_part: Bool, before: Int, had_share: Bool) -> Cause {
  false | _    | _ | _     => :held_total
  _     | true | _ | _     => :part
  _     | _    | 0 | true  => :curve
  _     | _    | 0 | false => :even
  _     | _    | _ | _     => :proportion
}
