// Proposes the changes that an assignment makes, or chooses its refusal and any advice.
part proofs/assignment

import ./budgets { Budgets }
import ./curves { Curves }
import ./evening
import ./grid { Grid, Selection }
import ./lots { Lot, Lots }
import ./order { Change, Hold, Order, max_pieces }
import ./prices { Prices }
import ./problem { Group, Problem }
import ./refusal { Containment, Refusal }
import ./search { Steps }
import ./spread { Spread, may_move }
import ./untangle

// The line holds a total at `pieces`, and no order at all has both that total and the target.
pub spec fn is_in_the_way(
  grid: Grid,
  order: Order,
  selection: Selection,
  target: Int,
  pieces: Int,
  line: Int,
) -> Bool {
  any hold in order.holds {
    hold.line == line
      and hold.kind is :total
      and order.pieces_in(grid, hold.selection) == pieces
      and every other: Order {
        other.pieces_in(grid, hold.selection) != pieces
          or other.pieces_in(grid, selection) != target
      }
  }
}

// Where there are several reasons to refuse, the first one here is given. The prices and the
// budgets only go into the advice, and it's for the caller to check the changes against them.
pub fn propose(
  grid: Grid,
  order: Order,
  curves: Curves,
  prices: Prices,
  budgets: Budgets,
  selection: Selection,
  target: Int,
) -> List<Change> {
  proved require order.is_on(grid) and budgets.are_up_to_date(prices, order.quantities)
  claim if succeeds {
    order.allows(result) and order.would_reach(grid.cells(selection), target, result)
  }

  claim if succeeds {
    every change in result { may_move(grid, order, selection, change.cell) }
  }

  claim if fails :ruled_out(_, pieces, line) {
    is_in_the_way(grid, order, selection, target, pieces, line)
  }

  if order.total_in(grid, selection) == target { return [] }

  spread = Spread(grid, order, selection)
  lines = spread.holds
    .filter(hold => hold.kind is :cells and hold.selection.overlaps(selection))
    .map(hold => hold.line)

  if spread.free.is_empty() { fail Refusal.all_held(spread.held_pieces, lines) }
  if target < spread.held_pieces { fail Refusal.below_held(spread.held_pieces, lines) }

  lots = spread.lots(curves)
  if not lots.all.any(lot => lot.is_selected) { fail Refusal.off_curve(lines) }
  for hold in spread.holds {
    containment = rules_out(hold, selection, target) else continue
    proof hold_is_in_the_way(grid, order, selection, target, hold)
    fail Refusal.ruled_out(containment, hold.figures[0], hold.line)
  }

  var steps = Steps {}
  sizes = lots.solve(target, edit steps) catch e {
    if e is :gave_up { fail Refusal.gave_up }
    if not is_possible_unpacked(lots, target) {
      fail Refusal.against_held_totals(target, spread.lines())
    }

    (packs, holds) = packs_at_fault(spread, lots, target)
    advice = nearest_targets(spread, lots, target)
      .filter(other => not is_over_budget(spread, lots, prices, budgets, other))
    fail Refusal.not_in_packs(target, packs, holds, advice)
  }

  evening.fair_deal(spread, lots, target, sizes)
}

// Whether a held total rules out the target by itself, and if so how. That takes no search.
fn rules_out(hold: Hold, selection: Selection, target: Int) -> Containment? {
  if hold.kind is :cells { return none }

  held = hold.figures[0]
  match (selection.is_within(hold.selection), hold.selection.is_within(selection)) {
    (true, true) if target != held => :same
    (true, false) if target > held => :inside
    (false, true) if target < held => :around
    else => none
  }
}

// Whether the target could be reached in single pieces, in which case the packs are to blame.
fn is_possible_unpacked(lots: Lots, target: Int) -> Bool {
  proved require lots.is_valid()

  var steps = Steps {}
  packed = lots.problem(target, fills_empty: true)
  unpacked = Problem { ..packed, groups: packed.groups.map(group => Group { ..group, pack: 1 }) }
  _ = untangle.solve(unpacked, edit steps) catch _ { return false }
  true
}

// Returns the pack sizes to name, and the lines of the holds. It names the holds only if the
// selected cells might have reached the target without the held totals.
fn packs_at_fault(spread: Spread, lots: Lots, target: Int) -> (List<Int>, List<Int>) {
  proved require lots.is_valid()

  selected = lots.all.filter(lot => lot.is_selected).map(lot => Lot { ..lot, held_totals: [] })
  alone = Lots { ..lots, all: selected, held_total_count: 0 }
  var steps = Steps {}
  _ = alone.solve(target, edit steps) catch e {
    if e is :impossible { return (packs_of(alone), []) }
    []
  }

  (packs_of(lots), spread.lines())
}

fn packs_of(lots: Lots) -> List<Int> { Set.of(lots.all.map(lot => lot.pack)).keys().sorted() }

// How many targets to try in each direction, for the advice in a refusal.
const max_targets_tried = 100

// Returns the nearest targets below and above that can be reached, if they're quick to find.
//
// It tries the held pieces plus each multiple of the packs' common divisor. So with packs of 4 and
// 6 it spends a try on 2, which a spend's `Range.allowed_from` would skip.
fn nearest_targets(spread: Spread, lots: Lots, target: Int) -> List<Int> {
  proved require lots.is_valid()

  var divisor = 0, nearest = List<Int>()
  for lot in lots.all {
    if lot.is_selected { divisor = divisor.gcd(lot.pack) }
  }

  held = spread.held_pieces
  below = held + (target - held - 1).floor_div(divisor) * divisor
  above = held + ((target - held).floor_div(divisor) + 1) * divisor
  for (first, stride) in [(below, -divisor), (above, divisor)] {
    var steps = Steps {}
    for tried in 0..max_targets_tried {
      other = first + tried * stride
      if other < held or other > max_pieces or steps.left <= 0 { break }
      sizes = lots.solve(other, edit steps) catch _ { continue }
      if not lots.has_room_for(sizes) { continue }
      nearest.push(other)
      break
    }
  }

  nearest
}

// Whether a budget would refuse this target. It's solved afresh, as assigning it would be, since a
// search with fewer steps left may settle on other sizes.
fn is_over_budget(
  spread: Spread,
  lots: Lots,
  prices: Prices,
  budgets: Budgets,
  target: Int,
) -> Bool {
  proved require spread.is_cut_into(lots)
  proved require budgets.are_up_to_date(prices, spread.order.quantities)

  if budgets.all.is_empty() or target == spread.total { return false }

  var steps = Steps {}
  sizes = lots.solve(target, edit steps) catch _ { return false }
  changes = evening.fair_deal(spread, lots, target, sizes)
  _ = budgets.check_changes(spread.order, prices, changes) catch _ { return true }
  false
}
