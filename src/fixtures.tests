// Builds the program's own grids and picks, for the tests of its modules.
import ./grid { Dimension, Grid }
import ./picks { Picks }

// Makes a dimension from its name and its members, as in "size S M L".
pub fn dimension_of(words: Str) -> Dimension {
  names = words.words().list()
  var made = Dimension(names[0])
  for member in names[1..] { expect made.add(member) }
  made
}

pub fn grid_of(dimensions: [Str]) -> Grid {
  var made = Grid()
  for words in dimensions { made.add(dimension_of(words)) }
  made
}

pub fn picks_of(is_picked: [Bool]) -> Picks {
  Picks(is_picked.size, List.filled_by(is_picked.size, at => Size(at)).filter(at => is_picked[at]))
}
