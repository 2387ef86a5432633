# Notes

## Open questions about the spec
- Under held totals with unlike packs, what should a subtotal be counted in? The ticket says the
  largest pack among its own cells, but that can't always be met. If one style comes in singles and
  the rest in 24s, each with its total held, a size's target can leave that style to make up 12 pieces
  alone. The target and the holds win, and README.md gives a looser bound there.

## Rules that must always hold
1. Every total is the sum of its parts, and every part is a whole number of pieces, zero or more.
2. A figure that I hold never moves until I release it.
3. An assignment gives me exactly the number that I asked for, or changes nothing and tells me why.
4. Every quantity comes in whole packs.
5. A change keeps the proportions that I had, and follows the size curve where I had nothing.
6. The order in which I name dimensions never changes a quantity.
7. The explanation of a quantity accounts for every piece of it.
8. An assignment moves nothing outside its own cells, except to keep a total that I hold.
9. When a refusal names one held total as the reason, that hold is in force at that figure, and rules
   out my number by itself.
10. An explanation says "by the fallback curve" only where a curve gave those cells a share.
11. The value of any total is exactly the sum of its cells' pieces times their prices.
12. No budget in force is ever exceeded.
13. A `spend` that's accepted leaves its cells worth no more than its sum. It does just what assigning
    its number would do, so it keeps every rule that an assignment keeps.
14. After an accepted `undo`, every cell has exactly the pieces that it had before the statement that
    was taken back.
15. An `undo` never overrides a later hold, pack or budget.
16. Neither held totals nor other styles' packs pile the rounding onto one store or size, however
    large the order.
17. Fairer subtotals never cost me a target, a hold or a pack, and each cell stays near its share.

## Other rules
- There are two kinds of hold: `hold` freezes each of its cells, and `hold total of` only their sum.
- A zero beside pieces stays zero, since it's one of the existing proportions. A target that only
  such a cell could reach is refused.
- A pack is a number of pieces of one cell, so that the cell is a multiple of it. There are no
  assorted packs that mix sizes.
- Cells that share a pack size, and are in the same totals, each get their exact share rounded up or
  down to a pack. Spare packs are evened out across members, and a tie goes to the first declared.
- If that would leave a subtotal by one or two dimensions two packs or more from its share, packs are
  moved between cells to even it out. A tie may then go to any member, but always the same one for the
  same plan. A spread that's nearer than that is left as it is.
- With unlike packs, each pack size gets as near to its share as the search finds. So a total can
  rise by 2 through a pack of 6 more and a pack of 4 fewer.
- Held totals divide the cells into regions that are in the same totals. A region that has pieces
  keeps its zeros. Empty ones are filled, by the curve, only if no way is found without that.
  Assigning to cells that are all empty fills those, and is no reason to fill any others.
- When a held total has to spill, the empty regions are tried all together. Once one is needed, any
  of them may get pieces, where that's nearer the proportions. They weigh a thousandth of a piece
  between them, so they may get a piece more than they must when the rest grows many times over.
- Held totals that cross are all kept, with the proportions changed as little as the search finds.
  Where that's lopsided, a region may get its share rounded the other way. Evening out takes none more
  than the largest pack from its share, unless the search had left one as far.
- Assigning the number that a total already has succeeds and moves nothing, even if it's held.
- A target is worked out exactly, and rounded once to a whole piece, with a half going up. It's never
  rounded to a pack. A percentage has at most two decimal places.
- The latest `curve` or `pack` that covers a cell applies to it, and neither moves a quantity. A
  `pack` that an existing quantity doesn't fit is refused.
- All of a plan's curves are over one dimension. A member that a curve doesn't list gets no share,
  unless the assignment selects only such cells, which then share evenly.
- Of a spread into empty cells, `explain` says "by the fallback curve" for those that a curve gave a
  share when that statement ran, and "evenly" for the rest. A row may have both, in that order.
- `release` has to name the same cells, and the same kind of hold, as a `hold`, or it's refused.
  Other holds that overlap it stay.
- The final table has the last declared dimension across the top. A table with three or more
  dimensions leaves out its empty rows.
- A refusal names one held total alone, with its figure, if I assign another number to exactly its
  cells, more than its figure to some of them, or less than its figure to cells that include them all.
  That goes by the cells, however they're written, and the earliest such hold is named. A target
  outside the limits, held cells, and a curve that gives the rest no share are reported first.
- A refusal over packs suggests the nearest target on each side that would be accepted, if it finds
  one among the next 100 that the packs allow.
- Spaces at the ends of a quoted name don't count, so `" total "` can't be a member either. A
  dimension may be named "total".
- `not` covers every member after it, so `order[not Paris or Milan]` leaves out both.
- Lines end with LF or CR LF. Any other line break is a mistake, even inside a comment.
- Each statement's outcome is printed before the next one runs.
- A pack and a curve's weight are each at most 1,000,000, which keeps the arithmetic exact.
- Money may be written as a percentage's number is, so `.5` and `5.` are 0.50 and 5.00.
- The cell that's named for having no price is the first by the dimensions and members as they were
  declared. It's reported before any other reason.
- A budget is on its cells, however they're written. One that replaces another has its own line, and
  one that's refused leaves the old one in force. `explain` doesn't list budgets.
- `release budget` that names no budget's very cells says "there's no budget on exactly that".
- A budget is the last reason to be reported, and of several the one on the earliest line is named.
  A "try" number that a budget would refuse is left out, and no other is looked for.
- For a `spend`, the numbers "that the packs allow" are the held pieces plus any whole packs of its
  cells that can move. A number whose own search runs out of steps doesn't fit, since assigning it
  would be refused.
- A `spend` is refused for its holds only if the fewest pieces that they allow don't fit. It names
  every hold on its cells, and those that are linked to them through held totals. If the search
  for those fewest pieces runs out of steps, and no number is found, it says that instead.
- An `undo` is refused if it would move a held cell or a held total, leave a cell outside its present
  packs, or exceed a budget at the present prices. It's never done in part.
- A refused `undo` takes nothing back, so the next one tries the same statement and never skips it.
- Of an `undo`'s reasons, holds come first, and each one that's in the way is named. Then comes the
  first cell, as they were declared, that wouldn't fit its pack, and then the earliest budget.
