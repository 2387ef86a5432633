// Runs a plan as a user would, and finds the parts of what it prints.
import ./script
import ./session

pub data Report { text: Text, refused_count: Int }

// Fails if the plan has a mistake.
pub fn report_of(plan: Str) -> Report {
  var text = ""
  refused_count = session.run(script.parse(plan), piece => text.add(piece))
  Report { text, refused_count }
}

// The plan has to have a statement.
fn Report.parts(self) -> (Str, Str) {
  (log, some(table)) = @text.cut_text("\n\nThe order\n") else panic("an order is printed")
  (log, table)
}

// What was printed for one statement: its heading, and the lines below that without their indent.
pub data Block { heading: Text, outcome: List<Text> }

pub fn Report.blocks(self) -> List<Block> {
  var blocks = List<Block>()
  for line in @parts().0.lines() {
    if line.strip_prefix("  ") is some(rest) {
      blocks[blocks.size - 1].outcome.push(rest)
    } else {
      blocks.push(Block { heading: line, outcome: [] })
    }
  }

  blocks
}

// What was printed below the last statement.
pub fn Report.last_outcome(self) -> Text {
  blocks = @blocks()
  blocks[blocks.size - 1].outcome.join("\n")
}

// The lines of the final table.
pub fn Report.order(self) -> List<Text> { @parts().1.lines().map(line => copy line) }

// The reason that an outcome gives, if it's a refusal.
pub fn refusal_in(outcome: Str) -> Str? { outcome.strip_prefix("REFUSED, and nothing changed: ") }
