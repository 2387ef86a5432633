// Moves spare packs between the cells of a lot, so that they don't pile up on one store or size.
//
// A cell has a spare pack if its share of its lot was rounded up. Passing that to a cell that was
// rounded down changes no sum, and leaves both as near to their shares as they have to be.
import random
import ../lots { Lot }
import ../order { Change }
import ./rounds { Effort }
import ./subtotals { Subtotals }

type Rounding = down | exact | up

fn roundings_of(lot: Lot, size: Int, deal: [Change]) -> List<Rounding> {
  weight = lot.portions.sum(portion => portion.weight)
  List.filled_by(lot.portions.size, at => {
    excess = i128(deal[at].quantity) * weight - i128(size) * lot.portions[at].weight
    if excess < 0 { Rounding.down } else if excess > 0 { :up } else { :exact }
  })
}

const steps_per_cell = 300

// Returns which of each lot's cells should have its spare packs. `deal` has a change for each of
// the lots' cells in turn.
pub fn chosen(
  take subtotals: Subtotals,
  lots: [Lot],
  sizes: [Int],
  deal: [Change],
) -> List<List<Bool>> {
  goal = rounds.goal_for(lots)
  var mover = Mover { own: subtotals.buffer(), other: subtotals.buffer() }
  var draft = List<List<Rounding>>(), done = 0

  // Mending each lot as it's counted keeps the errors from growing, and large ones are slow to
  // mend.
  for at, lot in lots {
    subtotals.count_lot(lot, F64(sizes[at]), deal[done..], edit mover.own)
    draft.push(roundings_of(lot, sizes[at], deal[done..]))
    var effort = Effort(goal, steps_per_cell * lot.portions.size)
    mover.go_through(edit subtotals, lot, edit draft[at], edit effort)
    done += lot.portions.size
  }

  steps = steps_per_cell * deal.size
  best = rounds.fairest(edit subtotals, draft, goal, steps, (edit tally, edit all, edit effort) => {
    for at, lot in lots { mover.go_through(edit tally, lot, edit all[at], edit effort) }
  })

  best.map(roundings => roundings.map(rounding => rounding is :up))
}

// `own` and `other` are the subtotals of a cell and of its partner. The seed is fixed, so a plan
// always gives the same order.
type Mover { own: List<Int>, other: List<Int>, rng: random.Rng = random.new(0) }

// Finds a partner for each cell that could help a subtotal that's out.
fn Mover.go_through(
  edit self,
  edit subtotals: Subtotals,
  lot: Lot,
  edit roundings: [Rounding],
  edit effort: Effort,
) {
  for at, portion in lot.portions {
    if effort.is_used_up() { return }
    if roundings[at] is :exact { continue }

    pieces = F64(if roundings[at] is :up { -lot.pack } else { lot.pack })
    subtotals.find(portion.cell, edit @own)
    effort.use_steps(@own.size)
    if not @own.any(number => subtotals.wants(number, pieces, effort.goal)) { continue }

    effort.use_steps(@own.size * min(partners_tried, roundings.size))
    partner = @best_partner(subtotals, lot, roundings, at, pieces) else continue
    subtotals.find(lot.portions[partner].cell, edit @other)
    for number in @own { subtotals.add(number, pieces) }
    for number in @other { subtotals.add(number, -pieces) }
    roundings.swap(at, partner)
  }
}

const partners_tried = 16

// The cell that's best to take `pieces` from, for the one at `at`, if any is a gain.
fn Mover.best_partner(
  edit self,
  subtotals: Subtotals,
  lot: Lot,
  roundings: [Rounding],
  at: Size,
  pieces: F64,
) -> Size? {
  var best: Size? = none, least = -1e-9
  for turn in 0..min(partners_tried, roundings.size) {
    partner = if roundings.size <= partners_tried {
      turn
    } else {
      @draw_partner(subtotals, lot, at)
    }

    if roundings[partner] is :exact or roundings[partner] == roundings[at] { continue }

    subtotals.find(lot.portions[partner].cell, edit @other)
    var cost = 0.0
    for place, number in @own {
      if number == @other[place] { continue }
      cost += subtotals.cost(number, pieces) + subtotals.cost(@other[place], -pieces)
    }

    if cost < least {
      least = cost
      best = partner
    }
  }

  best
}

// A cell that differs in just one dimension upsets the fewest subtotals, so most draws are for one.
fn Mover.draw_partner(edit self, subtotals: Subtotals, lot: Lot, at: Size) -> Size {
  if @rng.below(4) > 0 {
    axis = subtotals.axes[@rng.below(subtotals.axes.size)]
    member = axis.members[@rng.below(axis.members.size)]
    cell = subtotals.grid.with_member(lot.portions[at].cell, axis.dimension, member)
    place = lot.portions.partition_point(portion => portion.cell < cell)
    if place < lot.portions.size { return place }
  }

  @rng.below(lot.portions.size)
}
