// The shape of an order: its named dimensions, and the selections that pick cells from it.
//
// A cell is one combination of members, and is known by its number. The numbering depends on the
// dimensions' names and not on the order they were declared in, so nothing that's worked out from
// cell numbers can depend on that order either.
import unicode

// An order keeps every cell in memory, so a few long dimensions could otherwise exhaust it.
pub const max_cells = 10_000_000

pub type Dimension {
  pub readonly name: Text,
  pub readonly members: List<Text> = [],
  key: Text,
  positions: Map<Text, Size> = Map(),
}

pub fn Dimension.new(name: Str) -> Dimension { Dimension { name, key: unicode.name_key(name) } }

// Returns false if the dimension already has a member of that name.
pub fn Dimension.add(edit self, member: Str) -> Bool {
  if @find(member) is not none { return false }
  @positions[unicode.name_key(member)] = @members.size
  @members.push(member)
  true
}

pub fn Dimension.find(self, member: Str) -> Size? { @positions.get(unicode.name_key(member)) }

// For each dimension, whether each of its members is picked. A cell is in the selection if all of
// its members are.
pub data Selection { picked: List<List<Bool>> }

pub fn Selection.members(self, dimension: Size) -> List<Size> {
  var members = List<Size>()
  for member, is_picked in @picked[dimension] {
    if is_picked { members.push(member) }
  }

  members
}

// Whether the two selections have a cell in common.
pub fn Selection.overlaps(self, other: Selection) -> Bool {
  for dimension in 0..@picked.size {
    if not @members(dimension).any(member => other.picked[dimension][member]) { return false }
  }

  true
}

pub fn Selection.is_within(self, other: Selection) -> Bool {
  for dimension in 0..@picked.size {
    if not @members(dimension).all(member => other.picked[dimension][member]) { return false }
  }

  true
}

pub type Grid {
  pub readonly dimensions: List<Dimension> = [],  // in the order they were declared
  // The dimensions' positions, from the one that changes slowest in the cell numbers to the
  // fastest. They go by name, with "size" last so that a size run's cells are neighbors.
  pub readonly nesting: List<Size> = [],
  // For each dimension, how far apart the cell numbers of two neighboring members are.
  strides: List<Int> = [],
  pub readonly cell_count: Size = 1,
}

pub fn Grid.new() -> Grid { Grid {} }

pub type GridError = same_name | too_many_cells

pub fn Grid.add(edit self, take dimension: Dimension) {
  require not dimension.members.is_empty()

  if @find(dimension.name) is not none { fail GridError.same_name }
  if dimension.members.size > max_cells / @cell_count { fail GridError.too_many_cells }

  @nesting.push(@dimensions.size)
  @strides.push(1)
  @dimensions.push(dimension)
  @nesting = @nesting.sorted_by(at => (@dimensions[at].key == "size", @dimensions[at].key[..]))
  @cell_count = 1
  for at in @nesting.reversed() {
    @strides[at] = @cell_count
    @cell_count *= @dimensions[at].members.size
  }
}

pub fn Grid.find(self, name: Str) -> Size? {
  key = unicode.name_key(name)
  @dimensions.find_where(dimension => dimension.key == key)
}

pub fn Grid.everything(self) -> Selection {
  Selection { picked: @dimensions.map(dimension => List.filled(dimension.members.size, true)) }
}

// Returns the position of the cell's member in one dimension.
pub fn Grid.member(self, cell: Size, dimension: Size) -> Size {
  cell / @strides[dimension] % @dimensions[dimension].members.size
}

pub fn Grid.contains(self, selection: Selection, cell: Size) -> Bool {
  @nesting.all(dimension => selection.picked[dimension][@member(cell, dimension)])
}

// Returns the selection's cells, in rising order.
pub fn Grid.cells(self, selection: Selection) -> List<Size> {
  var cells: List<Size> = [0]
  for dimension in @nesting {
    members = selection.members(dimension)
    var longer = List<Size>()
    for cell in cells {
      for member in members { longer.push(cell + member * @strides[dimension]) }
    }

    cells = longer
  }

  cells
}

// Names a cell as a plan would, as in "order[Milan, Coat, M]", but without any quotes.
pub fn Grid.name_cell(self, cell: Size) -> Text {
  if @dimensions.is_empty() { return "order" }
  names = List.filled_by(@dimensions.size, at => copy @dimensions[at].members[@member(cell, at)])
  "order[{names.join(", ")}]"
}
