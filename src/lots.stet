// Poses the sizes of an assignment's lots as a problem in whole numbers, and solves it.
part proofs/lots

import ./deal { Portion }
import ./problem { Group, Problem, Sum, pieces_in }
import ./rising { includes, is_rising }
import ./search { Steps }
import ./untangle

// Cells that can trade packs with each other without changing any sum.
pub data Lot {
  portions: List<Portion>,
  pack: Int,
  pieces: Int,     // what its cells have now
  is_empty: Bool,  // its region has no pieces, so its weights come from the curves
  is_selected: Bool,
  held_totals: List<Size>,
}

pub fn Lot.weight(self) -> F64 { F64(@portions.sum(portion => portion.weight)) }

pub data Lots {
  all: List<Lot>,
  total: Int,  // what the selection has now, including its held cells
  held_total_count: Size,
  room: Int,  // how many more pieces the whole order may have
}

pub spec fn Lots.is_valid(self) -> Bool {
  every lot in @all {
    lot.pack > 0
      and is_rising(lot.held_totals)
      and every total in lot.held_totals { total < @held_total_count }
  }
}

// The sums that have to come out right are the held totals, by number, and then the selection.
pub spec fn Lots.is_in(self, lot: Lot, sum: Int) -> Bool {
  if sum == @held_total_count { lot.is_selected } else { includes(lot.held_totals, sum) }
}

// What a sum gains if the first `count` lots get these sizes.
pub spec fn Lots.growth(self, sum: Int, sizes: [Int], count: Int) -> Int {
  decreases count

  if not (0 < count <= min(@all.size, sizes.size)) { return 0 }
  lot = @all[count - 1]
  @growth(sum, sizes, count - 1) + if @is_in(lot, sum) { sizes[count - 1] - lot.pieces } else { 0 }
}

// The sizes are whole packs, keep each held total and bring the selection to the target.
pub spec fn Lots.reach(self, target: Int, sizes: [Int]) -> Bool {
  sizes.size == @all.size
    and (every at, lot in @all {
      lot.pack > 0 and sizes[at] >= 0 and sizes[at] % lot.pack == 0
    })
    and (every total in 0..@held_total_count { @growth(total, sizes, sizes.size) == 0 })
    and @total + @growth(@held_total_count, sizes, sizes.size) == target
}

// Whether each lot is empty, and may be able to stay so. A selection that's all empty can't.
fn Lots.may_stay_empty(self) -> List<Bool> {
  has_pieces = @all.any(lot => lot.is_selected and not lot.is_empty)
  @all.map(lot => lot.is_empty and (has_pieces or not lot.is_selected))
}

// Returns the pieces for each lot. Empty regions stay empty if the others can do without them.
pub fn Lots.solve(self, target: Int, edit steps: Steps) -> List<Int> {
  proved require @is_valid()
  claim if succeeds { @reach(target, result) }

  if @may_stay_empty().has(true) {
    var first_half = Steps { left: steps.left / 2 }
    steps.left -= first_half.left
    {
      return @solve_once(target, edit first_half, fills_empty: false)
    } catch _ {}

    steps.left += first_half.left
  }

  @solve_once(target, edit steps, fills_empty: true)
}

fn Lots.solve_once(self, target: Int, edit steps: Steps, fills_empty: Bool) -> List<Int> {
  proved require @is_valid()
  claim if succeeds { @reach(target, result) }

  untangle.solve(@problem(target, fills_empty), edit steps)
}

// The problem that these sizes are an answer to.
pub fn Lots.problem_met_by(self, target: Int, sizes: [Int]) -> Problem {
  proved require @is_valid()
  claim @is_posed_by(result, target)

  may_stay_empty = @may_stay_empty()
  @problem(
    target,
    fills_empty: List.filled_by(sizes.size, at => may_stay_empty[at] and sizes[at] > 0).has(true),
  )
}

// The weight of all the empty lots together. It's well below one piece, so that they get only what
// the others can't take.
const empty_weight = 0.001

pub fn Lots.problem(self, target: Int, fills_empty: Bool) -> Problem {
  proved require @is_valid()
  claim @is_posed_by(result, target)

  var curve_weight = 0.0
  for lot in @all {
    if lot.is_empty { curve_weight += lot.weight() }
  }

  groups = @all.map(lot => {
    scale = if lot.is_empty { empty_weight / curve_weight } else { 1.0 }
    Group { pack: lot.pack, weight: lot.weight() * scale }
  })

  var sums = List.filled(@held_total_count, Sum { groups: [], pieces: 0 })
  var selected = Sum { groups: [], pieces: target - @total }
  var unfilled = Sum { groups: [], pieces: 0 }
  may_stay_empty = @may_stay_empty()
  for at, lot in @all {
    invariant sums.size == @held_total_count
      and every total, sum in sums { @is_sum(sum, total, at, 0) }
    invariant @is_sum(selected, @held_total_count, at, target - @total)
    invariant is_rising(unfilled.groups) and every group in unfilled.groups { group < at }

    add_to_each(edit sums, lot.held_totals, at, lot.pieces)

    if lot.is_selected { add_to(edit selected, at, lot.pieces) }
    if may_stay_empty[at] and not fills_empty { unfilled.groups.push(at) }
  }

  Problem { groups, sums: sums + [selected, unfilled] }
}

fn add_to(edit sum: Sum, group: Size, pieces: Int) {
  claim is_added(sum, old sum, group, pieces)

  sum.groups.push(group)
  sum.pieces += pieces
}

fn add_to_each(edit sums: [Sum], totals: [Size], group: Size, pieces: Int) {
  proved require is_rising(totals)
  claim every at, sum in sums {
    if totals.has(at) {
      is_added(sum, (old sums)[at], group, pieces)
    } else {
      sum == (old sums)[at]
    }
  }

  for total in totals { add_to(edit sums[total], group, pieces) }
}

pub fn Lots.has_room_for(self, sizes: [Int]) -> Bool {
  sizes.sum() - @all.sum(lot => lot.pieces) <= @room
}
