// Helpers that several modules' tests share.
import ./grid { Dimension, Grid }

// Makes a dimension from its name and its members, as in "size S M L".
pub fn dimension(words: Str) -> Dimension {
  names = words.words().list()
  var made = Dimension(names[0])
  for member in names[1..] { expect made.add(member) }
  made
}

pub fn grid_of(dimensions: [Str]) -> Grid {
  var made = Grid()
  for words in dimensions { made.add(dimension(words)) }
  made
}
