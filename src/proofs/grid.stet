// Why the cells' numbers and their members match up.
//
// The cells that have the same members in the first few levels of the nesting are neighbors, and
// are called a block. Each further level splits a block into one part for each of its members.
part of grid

spec fn is_numbered(
  dimensions: [Dimension],
  nesting: [Size],
  strides: [Int],
  cell_count: Int,
) -> Bool {
  is_nesting(nesting, dimensions.size)
    and strides.size == dimensions.size
    and (every dimension in dimensions { dimension.members.size > 0 })
    and (every stride in strides { stride > 0 })
    and is_numbered_from(0, dimensions, nesting, strides, cell_count)
}

// It has each of the dimensions once.
spec fn is_nesting(nesting: [Size], count: Int) -> Bool {
  nesting.size == count
    and (every at in nesting { at < count })
    and nesting.all_distinct(at => at)
    and every at in 0..count { nesting.has(at) }
}

// The levels from `first` on have their strides, and make blocks of `block` cells.
spec fn is_numbered_from(
  first: Int,
  dimensions: [Dimension],
  nesting: [Size],
  strides: [Int],
  block: Int,
) -> Bool {
  require 0 <= first <= nesting.size, strides.size == dimensions.size
  require every at in nesting { at < dimensions.size }

  block > 0
    and (every level in first..nesting.size {
      strides[nesting[level]] > 0
        and strides[nesting[level]] * dimensions[nesting[level]].members.size
          == if level == first { block } else { strides[nesting[level - 1]] }
    })
    and 1 == if first == nesting.size { block } else { strides[nesting[nesting.size - 1]] }
}

// How many cells there are in a block of this many levels.
spec fn Grid.block(self, levels: Int) -> Int {
  require 0 <= levels <= @nesting.size
  claim result > 0

  if levels == 0 { @cell_count } else { @strides[@nesting[levels - 1]] }
}

// The first cell of the block that a cell is in.
spec fn Grid.start_of(self, cell: Int, levels: Int) -> Int {
  require 0 <= levels <= @nesting.size

  cell / @block(levels) * @block(levels)
}

proof fn digit_of(cell: Int, stride: Int, count: Int) {
  require cell >= 0, stride > 0, count > 0
  claim cell / stride * stride
    == cell / (stride * count) * (stride * count) + cell / stride % count * stride
}

proof fn Grid.next_start(self, cell: Int, level: Int) {
  require cell >= 0, 0 <= level < @nesting.size
  claim @start_of(cell, level + 1)
    == @start_of(cell, level) + @member_of(cell, @nesting[level]) * @block(level + 1)

  digit_of(cell, @block(level + 1), @dimensions[@nesting[level]].members.size)
}

// `cells` are the first cells of the blocks whose members are picked in each of these levels.
spec fn Grid.starts_blocks(self, selection: Selection, levels: Int, cells: [Size]) -> Bool {
  require 0 <= levels <= @nesting.size

  is_rising(cells)
    and (every start in cells {
      start % @block(levels) == 0 and start + @block(levels) <= @cell_count
    })
    and every cell in 0..@cell_count {
      (any start in cells { start == @start_of(cell, levels) })
        == @is_picked_to(selection, cell, levels)
    }
}

spec fn Grid.is_picked_to(self, selection: Selection, cell: Int, levels: Int) -> Bool {
  require 0 <= levels <= @nesting.size

  every level in 0..levels {
    selection.picks(@nesting[level], @member_of(cell, @nesting[level]))
  }
}

spec fn leaves_room(starts: [Size], counts: [Size], stride: Int) -> Bool {
  every row in 1..starts.size {
    starts[row - 1] < starts[row]
      and every count in counts { starts[row - 1] + count * stride < starts[row] }
  }
}

proof fn Grid.blocks_have_room(
  self,
  selection: Selection,
  level: Int,
  cells: [Size],
  members: [Size],
) {
  require 0 <= level < @nesting.size
  require @starts_blocks(selection, level, cells)
  require every member in members { member < @dimensions[@nesting[level]].members.size }
  claim leaves_room(cells, members, @block(level + 1))
}

spec fn combines(starts: [Size], counts: [Size], stride: Int, all: [Size]) -> Bool {
  (every x in all {
    any start in starts {
      any count in counts { x == start + count * stride }
    }
  })
    and (every start in starts {
      every count in counts {
        any x in all { x == start + count * stride }
      }
    })
}

proof fn Grid.splits_blocks(
  self,
  selection: Selection,
  level: Int,
  cells: [Size],
  members: [Size],
  longer: [Size],
) {
  require 0 <= level < @nesting.size
  require @starts_blocks(selection, level, cells)
  require every member: Size {
    members.has(member) == selection.picks(@nesting[level], member)
  }

  require every member in members { member < @dimensions[@nesting[level]].members.size }
  require combines(cells, members, @block(level + 1), longer)
  require is_rising(longer)
  claim @starts_blocks(selection, level + 1, longer)

  stride = @block(level + 1)
  count = @dimensions[@nesting[level]].members.size

  // A block has one part for each member.
  prove @block(level) == stride * count
  prove every cell in 0..@cell_count {
    if any start in longer { start == @start_of(cell, level + 1) } {
      @is_picked_to(selection, cell, level + 1)
    }
  } by {
    prove every start in cells {
      every member in members {
        if start + member * stride == @start_of(cell, level + 1) {
          start == @start_of(cell, level) and member == @member_of(cell, @nesting[level])
        }
      }
    } by {
      digit_is_unique(cell, stride, count, start, member)
    }
  }

  prove every cell in 0..@cell_count {
    if @is_picked_to(selection, cell, level + 1) {
      any start in longer { start == @start_of(cell, level + 1) }
    }
  } by {
    @next_start(cell, level)
  }
}

proof fn digit_is_unique(cell: Int, stride: Int, count: Int, start: Int, digit: Int) {
  require cell >= 0, stride > 0, 0 <= digit < count, start >= 0, start % (stride * count) == 0
  require start + digit * stride == cell / stride * stride
  claim start == cell / (stride * count) * (stride * count) and digit == cell / stride % count
}

proof fn Grid.same_starts(self, first: Int, second: Int, levels: Int) {
  require 0 <= first < @cell_count, 0 <= second < @cell_count, 0 <= levels <= @nesting.size
  require every dimension in 0..@dimensions.size {
    @member_of(first, dimension) == @member_of(second, dimension)
  }

  claim @start_of(first, levels) == @start_of(second, levels)

  if levels > 0 {
    @same_starts(first, second, levels - 1)
    @next_start(first, levels - 1)
  }
}
