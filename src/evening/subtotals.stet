// Keeps count of how far rounding has taken each subtotal, by one or two dimensions, from its
// share. It says what a trade would cost, and the stages of evening out choose the trades.
import ../grid { Axis, Grid }
import ../lots { Lot }
import ../order { Change }

// A spread is left as it is unless some subtotal is this many packs from its share.
pub const lopsided = 2.0

// Under held totals, the lots' sizes are then brought within this, and so are their cells. That's
// three packs in all. Otherwise only the cells are rounded, and just mustn't be lopsided.
pub const tolerable = 1.5

// If it's quick, both are brought to under a pack. Shares are inexact, so this is a bit less.
pub const even = 0.99

// `excess` is the pieces that it has beyond its share, and `pack` the largest among its cells. A
// trade is a gain if it lowers the sum of each excess squared, times its `weight`.
data Subtotal { excess: F64 = 0.0, pack: F64 = 1.0, weight: F64 = 1.0 }

fn Subtotal.is_out_by(self, packs: F64) -> Bool { @excess.abs() >= (packs - 1e-6) * @pack }

// The subtotals by two axes are numbered from `start`, with the second axis changing fastest. Where
// one store and one style cross, few of them have any cells, so `in_use` numbers just those.
data Pair { first: Size, second: Size, start: Int, in_use: Map<Int, Int>? = none }

// The subtotals by one axis come first, and then those by two.
pub type Subtotals {
  pub readonly grid: read Grid,
  pub readonly axes: [Axis],
  starts: List<Int>,  // for each axis
  pairs: List<Pair>,
  all: List<Subtotal>,
}

pub fn Subtotals.new(grid: Grid, axes: [Axis], lots: [Lot]) -> Subtotals {
  var starts = List<Int>(), pairs = List<Pair>(), count = 0
  for axis in axes {
    starts.push(count)
    count += axis.members.size
  }

  cell_count = lots.sum(lot => lot.portions.size)
  for second, across in axes {
    for first, down in axes[..second] {
      var pair = Pair { first, second, start: count }
      size = down.members.size * across.members.size
      if size > 4 * cell_count { pair.in_use = places_in_use(grid, down, across, lots) }
      count += pair.in_use?.size else size
      pairs.push(pair)
    }
  }

  Subtotals { grid, axes, starts, pairs, all: List.filled(count, Subtotal {}) }
}

fn places_in_use(grid: Grid, down: Axis, across: Axis, lots: [Lot]) -> Map<Int, Int> {
  var in_use = Map<Int, Int>()
  for lot in lots {
    for portion in lot.portions {
      place =
        down.place(grid, portion.cell) * across.members.size + across.place(grid, portion.cell)
      if not in_use.has(place) { in_use[place] = in_use.size }
    }
  }

  in_use
}

// Room for the numbers of one cell's subtotals.
pub fn Subtotals.buffer(self) -> List<Int> { List.filled(@axes.size + @pairs.size, 0) }

// Finds the subtotals that a cell is in.
pub fn Subtotals.find(self, cell: Size, edit numbers: [Int]) {
  for at, axis in @axes { numbers[at] = axis.place(@grid, cell) }
  for at, pair in @pairs {
    place = numbers[pair.first] * @axes[pair.second].members.size + numbers[pair.second]
    numbers[@axes.size + at] = pair.start
      + if pair.in_use is some(in_use) { in_use[place] } else { place }
  }

  for at, start in @starts { numbers[at] += start }
}

// Counts some cells of a subtotal, which have `excess` pieces beyond their share.
pub fn Subtotals.count(edit self, number: Int, pack: Int, excess: F64) {
  edit subtotal = @all[number]
  subtotal.excess += excess
  if subtotal.pack < F64(pack) {
    subtotal.pack = F64(pack)
    subtotal.weight = 1.0 / F64(pack)
  }
}

// Counts the cells of a lot that's due `share` pieces. `deal` begins with a change for each of
// them, and `numbers` is a buffer.
pub fn Subtotals.count_lot(edit self, lot: Lot, share: F64, deal: [Change], edit numbers: [Int]) {
  rate = share / lot.weight()
  for at, portion in lot.portions {
    excess = F64(deal[at].quantity) - rate * F64(portion.weight)
    @find(portion.cell, edit numbers)
    for number in numbers { @count(number, lot.pack, excess) }
  }
}

pub fn Subtotals.size(self) -> Size { @all.size }

pub fn Subtotals.any_out_by(self, packs: F64) -> Bool {
  @all.any(subtotal => subtotal.is_out_by(packs))
}

// Whether a subtotal is out by `goal` packs, and these pieces go the right way for it.
pub fn Subtotals.wants(self, number: Int, pieces: F64, goal: F64) -> Bool {
  @all[number].excess * pieces < 0.0 and @all[number].is_out_by(goal)
}

// What adding pieces to a subtotal would cost. A gain is below 0.
pub fn Subtotals.cost(self, number: Int, pieces: F64) -> F64 {
  subtotal = @all[number]
  subtotal.weight * pieces * (2.0 * subtotal.excess + pieces)
}

// What the first small part of a piece would cost, for each piece.
pub fn Subtotals.slope(self, number: Int) -> F64 { @all[number].weight * @all[number].excess }

pub fn Subtotals.add(edit self, number: Int, pieces: F64) { @all[number].excess += pieces }

// Makes each subtotal that's out by this many packs count for more.
pub fn Subtotals.stress(edit self, packs: F64) {
  for edit subtotal in @all {
    if subtotal.is_out_by(packs) { subtotal.weight *= 1.5 }
  }
}

// How bad they are as a whole. It goes mostly by the worst subtotals.
pub fn Subtotals.unfairness(self) -> F64 {
  var sum = 0.0
  for subtotal in @all {
    if subtotal.is_out_by(even) { sum += (subtotal.excess.powi(2) / subtotal.pack).powi(3) }
  }

  sum
}
