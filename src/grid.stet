// The shape of an order: its named dimensions, and the selections that pick cells from it.
//
// A cell is one combination of members, and is known by its number. The numbering depends on the
// dimensions' names and not on the order they were declared in, so nothing that's worked out from
// cell numbers can depend on that order either.
part proofs/grid

import unicode
import ./picks { Picks }
import ./rising { is_rising }

// An order keeps every cell in memory, so a few long dimensions could otherwise exhaust it.
pub const max_cells = 10_000_000

pub type Dimension {
  pub readonly name: Text,
  pub readonly members: List<Text> = [],
  key: Text,
  positions: Map<Text, Size> = Map(),
}

pub fn Dimension.new(name: Str) -> Dimension { Dimension { name, key: unicode.name_key(name) } }

// Returns false if the dimension already has a member of that name.
pub fn Dimension.add(edit self, member: Str) -> Bool {
  if @find(member) is not none { return false }
  @positions[unicode.name_key(member)] = @members.size
  @members.push(member)
  true
}

pub fn Dimension.find(self, member: Str) -> Size? { @positions.get(unicode.name_key(member)) }

// For each dimension, the members that are picked. A cell is in the selection if all of its
// members are.
pub data Selection { picked: List<Picks> }

pub spec fn Selection.picks(self, dimension: Int, member: Int) -> Bool {
  0 <= dimension < @picked.size
    and 0 <= member < @picked[dimension].member_count
    and @picked[dimension].has(member)
}

pub fn Selection.members(self, dimension: Size) -> List<Size> {
  claim dimension < @picked.size and is_rising(result)
  claim if @picked[dimension].is_any() { not result.is_empty() }
  claim every member: Size { result.has(member) == @picks(dimension, member) }

  @picked[dimension].members()
}

pub fn Selection.cell_count(self) -> Int {
  var count = 1
  for picks in @picked { count *= picks.count() }
  count
}

// In some dimension, no member is picked by both.
pub spec fn Selection.is_apart_from(self, other: Selection) -> Bool {
  any dimension in 0..@picked.size {
    every member: Size {
      not (@picks(dimension, member) and other.picks(dimension, member))
    }
  }
}

// Whether the two selections have a cell in common.
pub fn Selection.overlaps(self, other: Selection) -> Bool {
  claim result or @is_apart_from(other)

  for dimension in 0..@picked.size {
    if not @members(dimension).any(member => other.picked[dimension].has(member)) { return false }
  }

  true
}

// Every member that it picks is picked by the other too.
pub spec fn Selection.is_part_of(self, other: Selection) -> Bool {
  every dimension: Size {
    every member: Size {
      not @picks(dimension, member) or other.picks(dimension, member)
    }
  }
}

pub fn Selection.is_within(self, other: Selection) -> Bool {
  claim if result { @is_part_of(other) }

  for dimension in 0..@picked.size {
    if not @members(dimension).all(member => other.picked[dimension].has(member)) { return false }
  }

  true
}

// Some members of one dimension, in rising order.
pub data Axis { dimension: Size, members: List<Size> }

// The position of the cell's member among them.
pub fn Axis.place(self, grid: Grid, cell: Size) -> Size {
  member = grid.member(cell, @dimension)
  if @members.get(member) == member { member } else { rising.rank(@members, member) }
}

pub type Grid {
  pub readonly dimensions: List<Dimension> = [],  // in the order they were declared
  // The dimensions' positions, from the one that changes slowest in the cell numbers to the
  // fastest. They go by name, with "size" last so that a size run's cells are neighbors.
  pub readonly nesting: List<Size> = [],
  // For each dimension, how far apart the cell numbers of two neighboring members are.
  strides: List<Int> = [],
  pub readonly cell_count: Size = 1,
}
  claim is_numbered(@dimensions, @nesting, @strides, @cell_count)

// The position of a cell's member in one dimension.
pub spec fn Grid.member_of(self, cell: Int, dimension: Int) -> Int {
  require 0 <= dimension < @dimensions.size

  cell / @strides[dimension] % @dimensions[dimension].members.size
}

// No two cells have the same members.
pub proof fn Grid.members_identify_cell(self, first: Int, second: Int) {
  require 0 <= first < @cell_count, 0 <= second < @cell_count
  require every dimension in 0..@dimensions.size {
    @member_of(first, dimension) == @member_of(second, dimension)
  }

  claim first == second

  @same_starts(first, second, @nesting.size)
}

// What a selection means: it names a cell if it picks each of that cell's members.
pub spec fn Grid.names(self, selection: Selection, cell: Int) -> Bool {
  0 <= cell < @cell_count and every dimension in 0..@dimensions.size {
    selection.picks(dimension, @member_of(cell, dimension))
  }
}

// `cells` are just those that the selection names, each once.
pub spec fn Grid.lists(self, selection: Selection, cells: [Size]) -> Bool {
  selection.picked.size == @dimensions.size
    and is_rising(cells)
    and every cell: Size { cells.has(cell) == @names(selection, cell) }
}

pub fn Grid.new() -> Grid { Grid {} }

pub proof fn Grid.apart_share_no_cell(self, first: Selection, second: Selection, cell: Size) {
  require first.picked.size == @dimensions.size, first.is_apart_from(second)
  claim not (@names(first, cell) and @names(second, cell))
}

pub type GridError = same_name | too_many_cells

pub fn Grid.add(edit self, take dimension: Dimension) {
  require not dimension.members.is_empty()

  if @find(dimension.name) is not none { fail GridError.same_name }
  if dimension.members.size > max_cells / @cell_count { fail GridError.too_many_cells }

  @nesting.push(@dimensions.size)
  @strides.push(1)
  @dimensions.push(dimension)
  prove is_nesting(@nesting, @dimensions.size)
  @nesting = @nesting.sorted_by(at => (@dimensions[at].key == "size", @dimensions[at].key[..]))
  prove is_nesting(@nesting, @dimensions.size)
  @cell_count = 1
  for level in reverse 0..@nesting.size {
    invariant @strides.size == @dimensions.size and every stride in @strides { stride > 0 }
    invariant is_numbered_from(level, @dimensions, @nesting, @strides, @cell_count)

    at = @nesting[level]
    @strides[at] = @cell_count
    @cell_count *= @dimensions[at].members.size
  }
}

pub fn Grid.find(self, name: Str) -> Size? {
  key = unicode.name_key(name)
  @dimensions.find_where(dimension => dimension.key == key)
}

pub fn Grid.everything(self) -> Selection {
  Selection { picked: @dimensions.map(dimension => Picks.all(dimension.members.size)) }
}

// Returns the position of the cell's member in one dimension.
pub fn Grid.member(self, cell: Size, dimension: Size) -> Size {
  claim dimension < @dimensions.size and result == @member_of(cell, dimension)

  cell / @strides[dimension] % @dimensions[dimension].members.size
}

// The cell that has this member in one dimension, and is like `cell` in the others.
pub fn Grid.with_member(self, cell: Size, dimension: Size, member: Size) -> Size {
  cell + (member - @member(cell, dimension)) * @strides[dimension]
}

pub fn Grid.contains(self, selection: Selection, cell: Size) -> Bool {
  claim if cell < @cell_count { result == @names(selection, cell) }

  @nesting.all(dimension => selection.picked[dimension].has(@member(cell, dimension)))
}

// Whether the selection says of each of this grid's members whether it's picked.
fn Grid.fits(self, selection: Selection) -> Bool {
  selection.picked.size == @dimensions.size and every at, dimension in @dimensions {
    selection.picked[at].member_count == dimension.members.size
  }
}

pub fn Grid.cells(self, selection: Selection) -> List<Size> {
  require @fits(selection)
  claim @lists(selection, result)

  // Every combination of members has a cell.
  claim if every picked in selection.picked { picked.is_any() } { not result.is_empty() }

  var cells: List<Size> = [0]
  for level, dimension in @nesting {
    invariant @starts_blocks(selection, level, cells)

    members = selection.members(dimension)
    proof @blocks_have_room(selection, level, cells, members)
    longer = combinations(cells, members, @strides[dimension])
    proof @splits_blocks(selection, level, cells, members, longer)
    cells = longer
  }

  cells
}

// The members that any of the areas picks, for each dimension where that's more than one.
pub fn Grid.axes_of(self, areas: [read Selection]) -> List<Axis> {
  axes = @nesting.map(dimension => {
    var members = Set<Size>()
    for area in areas { members.extend(area.members(dimension)) }
    Axis { dimension, members: members.keys().sorted() }
  })

  axes.filter(axis => axis.members.size > 1)
}

// Returns each start plus each number of strides.
fn combinations(starts: [Size], counts: [Size], stride: Int) -> List<Size> {
  proved require stride > 0 and is_rising(counts) and leaves_room(starts, counts, stride)
  claim combines(starts, counts, stride, result) and is_rising(result)
  claim result.size == starts.size * counts.size

  var all = List<Size>()
  for row, start in starts {
    invariant is_rising(all) and every x in all { row == starts.size or x < starts[row] }

    for count in counts { all.push(start + count * stride) }
  }

  all
}

// A cell's position if the cells were listed by the dimensions as they were declared.
pub fn Grid.declared_rank(self, cell: Size) -> Int {
  var rank = 0
  for at, dimension in @dimensions { rank = rank * dimension.members.size + @member(cell, at) }
  rank
}

// Names a cell as a plan would, as in "order[Milan, Coat, M]", but without any quotes.
pub fn Grid.name_cell(self, cell: Size) -> Text {
  if @dimensions.is_empty() { return "order" }
  names = List.filled_by(@dimensions.size, at => copy @dimensions[at].members[@member(cell, at)])
  "order[{names.join(", ")}]"
}
