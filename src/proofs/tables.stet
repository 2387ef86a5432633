// Why slicing and adding up a table's figures gives each row the pieces of just its own cells.
//
// A block is the figures of the cells that have the same members on the first few axes.
part of tables

// How many figures a block has, if it's divided by the axes from `level` on.
spec fn Table.span(self, level: Int) -> Int {
  decreases @axes.size - level
  claim result >= 0

  if 0 <= level < @axes.size { @axes[level].members.size * @span(level + 1) } else { 1 }
}

// The position of a cell's member on an axis.
spec fn Table.rank(self, cell: Size, level: Int) -> Int {
  if not (0 <= level < @axes.size) { return 0 }
  @axes[level].members.find_where(member => @has_member(cell, level, member)) else 0
}

spec fn Table.member_at(self, level: Int, rank: Int) -> Size {
  if 0 <= level < @axes.size { @axes[level].members.get(rank) else 0 } else { 0 }
}

// The position of a cell's figure in such a block.
spec fn Table.place(self, cell: Size, level: Int) -> Int {
  decreases @axes.size - level

  if 0 <= level < @axes.size {
    @rank(cell, level) * @span(level + 1) + @place(cell, level + 1)
  } else {
    0
  }
}

spec fn Table.is_placed(self, cell: Size, level: Int, block: Int) -> Bool {
  block * @span(level) + @place(cell, level) == @place(cell, 0)
}

spec fn Table.is_block(self, members: [Size], totals: [i128]) -> Bool {
  totals.size == @span(members.size) and every place, total in totals {
    total == @amount_where(cell => @is_under(members, cell) and @place(cell, members.size) == place)
  }
}

proof fn Table.place_is_inside(self, cell: Size, level: Int) {
  require @cells.has(cell), 0 <= level
  claim 0 <= @place(cell, level) < @span(level)
  decreases @axes.size - level

  if level < @axes.size { @place_is_inside(cell, level + 1) }
}

proof fn Table.places_further(self, cell: Size, level: Int, block: Int, rank: Int) {
  require @cells.has(cell), 0 <= level < @axes.size, @is_placed(cell, level, block)
  require 0 <= rank < @axes[level].members.size,
    @has_member(cell, level, @axes[level].members[rank])
  claim @is_placed(cell, level + 1, block * @axes[level].members.size + rank)
}

proof fn Table.place_splits(self, cell: Size, level: Int, at: Int, place: Int) {
  require @cells.has(cell),
    0 <= level < @axes.size,
    0 <= at < @axes[level].members.size,
    0 <= place < @span(level + 1)
  claim (@place(cell, level) == at * @span(level + 1) + place)
    == (@has_member(cell, level, @axes[level].members[at]) and @place(cell, level + 1) == place)

  @place_is_inside(cell, level + 1)
}

proof fn Table.part_is_block(self, members: [Size], totals: [i128], at: Int, part: [i128]) {
  spec level = members.size

  require level < @axes.size, 0 <= at < @axes[level].members.size, @is_block(members, totals)

  spec size = @span(level + 1)

  require (at + 1) * size <= totals.size, part == totals[at * size..(at + 1) * size]

  spec longer = members + [@member_at(level, at)]
  claim @is_block(longer, part)

  prove every cell in @cells {
    @is_under(longer, cell)
      == (@is_under(members, cell) and @has_member(cell, level, longer[level]))
  }

  prove every place, total in part {
    total == @amount_where(cell => @is_under(longer, cell) and @place(cell, level + 1) == place)
  } by {
    prove every cell in @cells {
      (@place(cell, level) == at * size + place)
        == (@has_member(cell, level, longer[level]) and @place(cell, level + 1) == place)
    } by {
      @place_splits(cell, level, at, place)
    }
  }
}

proof fn Table.block_adds_up(self, members: [Size], totals: [i128], count: Int) {
  require @is_block(members, totals), 0 <= count <= totals.size
  claim totals[..count].sum()
    == @amount_where(cell => @is_under(members, cell) and @place(cell, members.size) < count)
  claim if count == totals.size {
    totals.sum() == @amount_where(cell => @is_under(members, cell))
  }

  prove every cell in @cells { 0 <= @place(cell, members.size) < totals.size } by {
    @place_is_inside(cell, members.size)
  }

  if count > 0 { @block_adds_up(members, totals, count - 1) }
}

// What the first `count` figures of a block put in a column.
spec fn Table.column_sum(self, members: [Size], column: Int, count: Int) -> Int {
  @amount_where(cell => {
    @is_under(members, cell)
      and 0 <= @place(cell, members.size) < count
      and @rank(cell, @axes.size - 1) == column
  })
}

proof fn Table.place_ends_in_column(self, cell: Size, level: Int) {
  require @cells.has(cell), 0 <= level < @axes.size

  spec width = @axes[@axes.size - 1].members.size
  claim width > 0
    and @span(level) % width == 0
    and @place(cell, level) % width == @rank(cell, @axes.size - 1)

  decreases @axes.size - level

  if level < @axes.size - 1 { @place_ends_in_column(cell, level + 1) }
}

proof fn Table.column_grows(self, members: [Size], totals: [i128], column: Int, at: Int) {
  spec width = @axes[@axes.size - 1].members.size

  require members.size < @axes.size, width > 0, @is_block(members, totals), 0 <= at < totals.size

  claim @column_sum(members, column, at + 1)
    == @column_sum(members, column, at) + if at % width == column { totals[at] } else { 0 }

  prove every cell in @cells {
    @place(cell, members.size) % width == @rank(cell, @axes.size - 1)
  } by {
    @place_ends_in_column(cell, members.size)
  }
}

proof fn Table.column_is_whole(self, members: [Size], column: Int) {
  spec last = @axes.size - 1

  require 0 <= column < @axes[last].members.size

  claim @column_sum(members, column, @span(members.size)) == @amount_where(
    cell => @is_under(members, cell) and @has_member(cell, last, @axes[last].members[column])
  )

  prove every cell in @cells {
    0 <= @place(cell, members.size) < @span(members.size)
      and (@rank(cell, last) == column) == @has_member(cell, last, @axes[last].members[column])
  } by {
    @place_is_inside(cell, members.size)
  }
}
