// Works out which cells an assignment moves, and to what. It changes nothing itself.
import ./curves { Curves }
import ./deal { Dealer, Portion }
import ./grid { Grid, Selection }
import ./order { Change, Order, max_pieces }
import ./problem { Group, Problem, Sum }
import ./refusal { Refusal }
import ./search { Budget }

// Follows the proportions of the selected cells that aren't held, or the curves if they're empty.
pub fn propose(
  grid: Grid,
  order: Order,
  curves: Curves,
  selection: Selection,
  target: Int,
) -> List<Change> {
  cells = grid.cells(selection)
  if order.total_of(cells) == target { return [] }

  var frozen = Set<Size>(), lines = List<Int>()
  for hold in order.holds {
    if not hold.selection.overlaps(selection) { continue }
    frozen.extend(hold.cells)
    lines.push(hold.line)
  }

  free = cells.filter(cell => not frozen.has(cell))
  held_pieces = order.total_of(cells) - order.total_of(free)
  if free.is_empty() { fail Refusal.all_held(held_pieces, lines) }
  if target < held_pieces { fail Refusal.below_held(held_pieces, lines) }

  // Selecting only sizes that the curves leave out is a way to ask for them, so they share evenly.
  is_off_curve = cells.all(cell => curves.weights[cell] == 0)
  is_empty = order.total_of(free) == 0
  var portions = free.map(cell => {
    fallback = if is_off_curve { 1 } else { curves.weights[cell] }
    Portion { cell, weight: if is_empty { fallback } else { order.quantities[cell] } }
  })

  portions.retain(portion => portion.weight > 0)
  if portions.is_empty() { fail Refusal.off_curve(lines) }

  var spread = Spread { lots: [], held_pieces }, budget = Budget {}
  for pack, alike in portions.group_by(portion => Int(order.packs[portion.cell])) {
    spread.lots.push(Lot { portions: alike, pack })
  }

  pieces = spread.solve(target, edit budget) catch e {
    fail match e {
      :impossible => Refusal.not_in_packs(target, spread.packs(), spread.nearest(target))
      :gave_up => Refusal.gave_up
    }
  }

  var dealer = Dealer(grid)
  for at, lot in spread.lots { dealer.deal(lot.portions, pieces[at] / lot.pack, lot.pack) }
  dealer.changes
}

// Cells that can trade packs with each other without breaking any rule.
data Lot { portions: List<Portion>, pack: Int }

type Spread { lots: List<Lot>, held_pieces: Int }

// Returns the pieces for each lot.
fn Spread.solve(self, target: Int, edit budget: Budget) -> List<Int> {
  groups = @lots.map(lot => {
    Group { pack: lot.pack, weight: F64(lot.portions.sum(portion => portion.weight)) }
  })

  all = Sum { groups: List.filled_by(groups.size, at => at), pieces: target - @held_pieces }
  search.solve(Problem { groups, sums: [all] }, edit budget)
}

fn Spread.packs(self) -> List<Int> { Set.of(@lots.map(lot => lot.pack)).keys().sorted() }

// How many targets to try in each direction, for the advice in a refusal.
const max_targets_tried = 100

// Returns the nearest targets below and above that can be reached, if they're quick to find.
fn Spread.nearest(self, target: Int) -> List<Int> {
  var step = 0, nearest = List<Int>(), budget = Budget {}
  for pack in @packs() { step = step.gcd(pack) }
  below = @held_pieces + (target - @held_pieces - 1).floor_div(step) * step
  above = @held_pieces + ((target - @held_pieces).floor_div(step) + 1) * step
  for (first, stride) in [(below, -step), (above, step)] {
    for tried in 0..max_targets_tried {
      other = first + tried * stride
      if other < @held_pieces or other > max_pieces or budget.steps <= 0 { break }
      _ = @solve(other, edit budget) catch _ { continue }
      nearest.push(other)
      break
    }
  }

  nearest
}
