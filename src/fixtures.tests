// Helpers that several modules' tests share.
import ./grid { Dimension, Grid }
import ./picks { Picks }
import ./script { Script }
import ./session

// Makes a dimension from its name and its members, as in "size S M L".
pub fn dimension(words: Str) -> Dimension {
  names = words.words().list()
  var made = Dimension(names[0])
  for member in names[1..] { expect made.add(member) }
  made
}

pub fn grid_of(dimensions: [Str]) -> Grid {
  var made = Grid()
  for words in dimensions { made.add(dimension(words)) }
  made
}

pub fn picks_of(is_picked: [Bool]) -> Picks {
  Picks(is_picked.size, List.filled_by(is_picked.size, at => Size(at)).filter(at => is_picked[at]))
}

pub data Report { text: Text, refused_count: Int }

// Runs a plan, and keeps all that it prints.
pub fn report_of(plan: Script) -> Report {
  var text = ""
  refused_count = session.run(plan, piece => text.add(piece))
  Report { text, refused_count }
}
