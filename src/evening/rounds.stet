// Runs a stage of evening out in rounds, until the subtotals are fair or it's no use going on.
import ../lots { Lot }
import ./subtotals { Subtotals, even, lopsided, tolerable }

// How hard to try. A subtotal is worth mending if it's `goal` packs from its share. The steps limit
// how much may be looked at, so that the time grows no faster than the order.
pub type Effort { pub readonly goal: F64, steps_left: Int }

pub fn Effort.new(goal: F64, steps: Int) -> Effort { Effort { goal, steps_left: steps } }

pub fn Effort.is_used_up(self) -> Bool { @steps_left <= 0 }

pub fn Effort.use_steps(edit self, steps: Int) { @steps_left -= steps }

// Under held totals there are two stages to add up, so each has to get nearer.
pub fn goal_for(lots: [Lot]) -> F64 {
  if lots.all(lot => lot.held_totals.is_empty()) { lopsided } else { tolerable }
}

// It stops when this many rounds in a row have gained next to nothing.
const patience = 20

// With more subtotals than this, they're seldom all made even, and a `spend` would be slow to try.
const max_made_even = 5000

const base_steps = 1_000_000

// Has `round` go over a draft again and again, and returns the fairest that it has been. It works
// toward `first_goal` with `steps` to spare, and then briefly toward making every subtotal even.
pub fn fairest<T: Copy>(
  edit subtotals: Subtotals,
  take draft: T,
  first_goal: F64,
  steps: Int,
  round: fn(edit Subtotals, edit T, edit Effort),
) -> T {
  var best = copy draft, least = subtotals.unfairness()
  for (goal, more) in [(first_goal, steps), (even, 0)] {
    if goal == even and subtotals.size() > max_made_even { break }

    var effort = Effort(goal, more + base_steps), idle_rounds = 0
    while idle_rounds < patience and not effort.is_used_up() and subtotals.any_out_by(goal) {
      round(edit subtotals, edit draft, edit effort)
      unfairness = subtotals.unfairness()
      idle_rounds = if unfairness < 0.95 * least { 0 } else { idle_rounds + 1 }
      if unfairness < least {
        least = unfairness
        best = draft
      }

      // What's still out counts for more, so that in time it's mended even if that puts others out.
      // Otherwise a subtotal that takes two trades to mend would stay as it is.
      subtotals.stress(goal)
      effort.use_steps(subtotals.size())
    }
  }

  best
}
