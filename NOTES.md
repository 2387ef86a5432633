# Notes

## Rules that must always hold
1. Every total is the sum of its parts, and every part is a whole number of pieces, zero or more.
2. A figure that I hold never moves until I release it.
3. An assignment gives me exactly the number that I asked for, or changes nothing and tells me why.
4. Every quantity comes in whole packs.
5. A change keeps the proportions that I had, and follows the size curve where I had nothing.
6. The order in which I name dimensions never changes a quantity.
7. The explanation of a quantity accounts for every piece of it.
8. An assignment moves nothing outside its own cells, except to keep a total that I hold.
9. When a refusal names one held total as the reason, that hold is in force at that figure, and rules
   out my number by itself.
10. An explanation says "by the fallback curve" only where a curve gave those cells a share when that
    statement ran. Other cells that were filled from empty are "evenly", which comes second in a row
    that has both.
11. The value of any total is exactly the sum of its cells' pieces times their prices.
12. No budget in force is ever exceeded.
13. A `spend` that's accepted leaves its cells worth no more than its sum. It does just what assigning
    its number would do, so it keeps every rule that an assignment keeps.
14. After an accepted `undo`, every cell has exactly the pieces that it had before the statement that
    was taken back.
15. An `undo` never overrides a later hold, pack or budget. If it would move a held cell or a held
    total, leave a cell outside its present packs, or exceed a budget at the present prices, it's
    refused and takes nothing back.
16. Neither held totals nor other styles' packs pile the rounding onto one store or size, however large
    the order. But fairer subtotals never cost me a target, a hold or a pack, and each cell stays near
    its share. With unlike packs under held totals, README.md's looser bound applies.

## Other rules
Held totals divide the cells that an assignment may move into *regions*, whose cells are in the same
totals. The cells of a region that have the same pack size are a *lot*.

### Spreading
- **Rounding.** Each lot gets as near to its share as the search finds, with every held total kept. So
  a total can rise by 2 through a pack of 6 more and a pack of 4 fewer. Each cell then gets its exact
  share of its lot, rounded up or down to a pack. Spare packs go evenly across members, and a tie goes
  to the first declared. Only if that leaves a subtotal by one or two dimensions two packs or more from
  its share are packs moved to even it out. A lot may then be rounded the other way, but ends no more
  than the largest pack from its share, unless the search had left one as far. A tie may then go to any
  member, but always the same one for the same plan.
- **Empty cells.** A region that has pieces keeps its zeros, and a target that only such a zero could
  reach is refused. Empty regions are filled, by the curve, only if no way is found without them.
  Assigning to cells that are all empty fills those, and is no reason to fill any others. Once one
  empty region is needed, any of them may get pieces, where that's nearer the proportions. They weigh a
  thousandth of a piece between them, so they may get a piece more than they must when the rest grows
  many times over.
- Assigning the number that a total already has succeeds and moves nothing, even if it's held.
- A target is never rounded to a pack.
- The latest `curve` or `pack` that covers a cell applies to it. A `pack` that an existing quantity
  doesn't fit is refused.
- All of a plan's curves are over one dimension. A member that a curve doesn't list gets no share,
  unless the assignment selects only such cells, which then share evenly.
- For a `spend`, the numbers "that the packs allow" are the held pieces plus any whole packs of its
  cells that can move. A number whose own search runs out of steps doesn't fit, since assigning it
  would be refused.

### Holds and budgets
- Holds and budgets go by their cells, however those are written. A `release` is refused unless it
  names the very cells of a hold of the same kind, or of a budget. Others that overlap it stay. The
  refusal says "there's no hold on exactly that", or "no budget".
- A budget that replaces another has its own line.

### Which reason a refusal gives
- A cell with no price is the first reason to be reported, and a budget is the last. The cell that's
  named is the first by the dimensions and members as they were declared, and the budget is the one on
  the earliest line.
- A refusal names one held total alone, with its figure, if I assign another number to exactly its
  cells, more than its figure to some of them, or less than its figure to cells that include them all.
  The earliest such hold is named. A target outside the limits, held cells, and a curve that gives the
  rest no share are reported before it.
- A refusal over packs suggests the nearest target on each side that can be reached, if it finds one in
  100 tries. The tries are as far apart as the largest number that divides all the assigned cells'
  packs. A number that a budget would refuse is left out, and no other is looked for.
- A `spend` that's refused for its holds names every hold on its cells, and those that are linked to
  them through held totals.
- Of an `undo`'s reasons, holds come first, and each one that's in the way is named. Then comes the
  first cell, as they were declared, that wouldn't fit its pack.

### Reading and printing
- Lines end with LF or CR LF. Any other line break is a mistake, even inside a comment.
- Spaces at the ends of a quoted name don't count, so `" total "` can't be a member either.
- `not` covers every member after it, so `order[not Paris or Milan]` leaves out both.
- In a percentage or in money, `.5` and `5.` are 0.50 and 5.00.
- The final table has the last declared dimension across the top. A table with three or more
  dimensions leaves out its empty rows.
