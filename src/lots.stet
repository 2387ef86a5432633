// Settles how many pieces each lot of an assignment gets, or finds out why there's no way.
import ./deal { Portion }
import ./order { max_pieces }
import ./problem { Group, Problem, Sum }
import ./refusal { Refusal }
import ./search { Budget }
import ./untangle

// Cells that can trade packs with each other without changing any sum.
pub data Lot {
  portions: List<Portion>,
  pack: Int,
  is_empty: Bool,  // its region has no pieces, so its weights come from the curves
  is_selected: Bool,
  held_totals: List<Size>,
}

fn Lot.weight(self) -> F64 { F64(@portions.sum(portion => portion.weight)) }

pub data Lots {
  all: List<Lot>,
  held_pieces: Int,        // the part of the target that's in held cells, and so in no lot
  held_totals: List<Int>,  // what the lots in each held total have to add up to
}

// Returns the pieces for each lot. `lines` are the holds to name if held totals are in the way.
pub fn Lots.sizes(self, target: Int, lines: [Int]) -> List<Int> {
  var budget = Budget {}
  @solve(target, edit budget) catch e {
    if e is :gave_up { fail Refusal.gave_up }
    if not @is_possible_unpacked(target) { fail Refusal.against_held_totals(target, lines) }
    fail @pack_refusal(target, lines)
  }
}

// Names the held totals only if the selected cells could have reached the target without them.
fn Lots.pack_refusal(self, target: Int, lines: [Int]) -> Refusal {
  selected = @all.filter(lot => lot.is_selected).map(lot => Lot { ..lot, held_totals: [] })
  alone = Lots { all: selected, held_pieces: @held_pieces, held_totals: [] }
  var budget = Budget {}
  _ = alone.solve(target, edit budget) catch e {
    if e is :impossible {
      return :not_in_packs(target, alone.packs(), [], @nearest(target))
    }

    []
  }

  :not_in_packs(target, @packs(), lines, @nearest(target))
}

// Empty regions stay empty if the others can do without them.
fn Lots.solve(self, target: Int, edit budget: Budget) -> List<Int> {
  if @all.any(lot => lot.is_empty) {
    var first_budget = Budget { steps: budget.steps / 2 }
    budget.steps -= first_budget.steps
    {
      return untangle.solve(@problem(target, fills_empty: false), edit first_budget)
    } catch _ {}

    budget.steps += first_budget.steps
  }

  untangle.solve(@problem(target, fills_empty: true), edit budget)
}

// The weight of all the empty lots together. It's well below one piece, so that they get only what
// the others can't take.
const empty_weight = 0.001

fn Lots.problem(self, target: Int, fills_empty: Bool) -> Problem {
  var curve_weight = 0.0
  for lot in @all {
    if lot.is_empty { curve_weight += lot.weight() }
  }

  var groups = List<Group>(), sums = @held_totals.map(pieces => Sum { groups: [], pieces })
  var selected = Sum { groups: [], pieces: target - @held_pieces }
  var unfilled = Sum { groups: [], pieces: 0 }
  for at, lot in @all {
    scale = if lot.is_empty { empty_weight / curve_weight } else { 1.0 }
    groups.push(Group { pack: lot.pack, weight: lot.weight() * scale })
    for total in lot.held_totals { sums[total].groups.push(at) }
    if lot.is_selected { selected.groups.push(at) }
    if lot.is_empty and not fills_empty { unfilled.groups.push(at) }
  }

  Problem { groups, sums: sums + [selected, unfilled] }
}

// Whether the target could be reached in single pieces, in which case the packs are to blame.
fn Lots.is_possible_unpacked(self, target: Int) -> Bool {
  var problem = @problem(target, fills_empty: true), budget = Budget {}
  for edit group in problem.groups { group.pack = 1 }
  _ = untangle.solve(problem, edit budget) catch _ { return false }
  true
}

fn Lots.packs(self) -> List<Int> { Set.of(@all.map(lot => lot.pack)).keys().sorted() }

// How many targets to try in each direction, for the advice in a refusal.
const max_targets_tried = 100

// Returns the nearest targets below and above that can be reached, if they're quick to find.
fn Lots.nearest(self, target: Int) -> List<Int> {
  var step = 0, nearest = List<Int>(), budget = Budget {}
  for lot in @all {
    if lot.is_selected { step = step.gcd(lot.pack) }
  }

  below = @held_pieces + (target - @held_pieces - 1).floor_div(step) * step
  above = @held_pieces + ((target - @held_pieces).floor_div(step) + 1) * step
  for (first, stride) in [(below, -step), (above, step)] {
    for tried in 0..max_targets_tried {
      other = first + tried * stride
      if other < @held_pieces or other > max_pieces or budget.steps <= 0 { break }
      _ = @solve(other, edit budget) catch _ { continue }
      nearest.push(other)
      break
    }
  }

  nearest
}
