// Evens out a spread, so that rounding to packs doesn't pile up on one store or size.
//
// The search and the dealer keep each lot and each cell near its share, but thousands of small
// roundings can all lean the same way. `fair_deal` has the stages that mend this, in order. None of
// them changes the target, a held total or a pack. Their workings are in evening/:
//
// - subtotals.stet keeps count of how far each subtotal is from its share.
// - balance.stet trades packs between lots, for stage 2.
// - spares.stet moves packs within a lot, for stage 3.
// - rounds.stet repeats either of those, and limits its work.
import ./evening/balance
import ./lots { Lots }
import ./order { Change }
import ./evening/spares
import ./spread { Spread }
import ./evening/subtotals { Subtotals, lopsided }
import ./untangle

// Returns the changes for a target, given sizes for the lots that reach it.
pub fn fair_deal(spread: Spread, lots: Lots, target: Int, sizes: [Int]) -> List<Change> {
  proved require spread.is_cut_into(lots) and lots.reach(target, sizes)
  claim spread.is_met_by(target, result)

  // 1. Deal the sizes as they are, which is mostly fair enough.
  first = spread.deal(lots, proof_only(target), sizes, none)
  if not is_lopsided(spread, lots, shares(lots, target, sizes), first) { return first }

  // 2. Trade packs between the lots, and deal their new sizes.
  balanced = balanced_sizes(spread, lots, target, sizes)
  second = if balanced == sizes {
    first
  } else {
    spread.deal(lots, proof_only(target), balanced, none)
  }

  // 3. Within each lot, choose which cells get the spare packs.
  chosen = spares.chosen(uncounted(spread, lots), lots.all, balanced, second)

  // 4. Deal once more with that choice, so that the changes still come from the proved dealer.
  spread.deal(lots, proof_only(target), balanced, chosen)
}

fn uncounted(spread: Spread, lots: Lots) -> Subtotals {
  Subtotals(spread.grid, spread.axes, lots.all)
}

// The pieces that each lot is due. With no held totals there's a lot for each pack size or so, and
// no rounding to pile up, so each is due whatever it got.
fn shares(lots: Lots, target: Int, sizes: [Int]) -> List<F64> {
  proved require lots.is_valid()

  if lots.held_total_count == 0 { return sizes.map(size => F64(size)) }
  untangle.simplest(lots.problem_met_by(target, sizes)).1
}

// Whether a deal, which has a change for each of the lots' cells in turn, leaves a subtotal far
// from its share. `due` are the pieces that each lot's cells should have between them.
fn is_lopsided(spread: Spread, lots: Lots, due: [F64], deal: [Change]) -> Bool {
  var tally = uncounted(spread, lots), numbers = tally.buffer(), done = 0
  for at, lot in lots.all {
    tally.count_lot(lot, due[at], deal[done..], edit numbers)
    done += lot.portions.size
  }

  tally.any_out_by(lopsided)
}

// Returns other sizes for the same target, if these leave a subtotal far from its share. The trades
// aren't proved, so their answer is checked.
fn balanced_sizes(spread: Spread, lots: Lots, target: Int, sizes: [Int]) -> List<Int> {
  proved require lots.is_valid() and lots.reach(target, sizes)
  claim lots.reach(target, result)

  if lots.held_total_count == 0 { return copy sizes }

  problem = lots.problem_met_by(target, sizes)
  (simple, ideal) = untangle.simplest(problem)
  traded = balance.trade_between_lots(uncounted(spread, lots), lots.all, simple, ideal, sizes)
  if not problem.accepts(traded) { panic("a chain of trades broke a sum or a pack") }
  if lots.has_room_for(traded) { traded } else { copy sizes }
}
