# Totals You Can Write To

`totals` is a command for working out a wholesale order. A buyer asks for 600 pieces overall, fewer
coats and no change to the Paris store. You write those wishes as a short *plan*, and `totals` works
out how many pieces each store gets of each style, color and size. It keeps the proportions that the
order had, uses whole packs, and leaves alone the figures that you hold. If it can't do just what a
statement asks, it changes nothing and says why.

## Running a plan
Build the command, and give it a plan. With no file, it reads the plan from standard input.

    stet release -o out/totals
    out/totals examples/showroom.plan

This is examples/showroom.plan:

    # A buyer in Milan wants 600 pieces overall, fewer coats, and no change to the Paris store.
    dimension store: Milan, Paris, Tokyo
    dimension style: Coat, Dress, T-shirt
    dimension color: Black, Camel
    dimension size: S, M, L

    curve size: S = 1, M = 2, L = 1
    pack 2 for order[Coat]
    pack 6 for order[T-shirt]
    order = 480                   # the first draft, spread by the curve

    hold order[Paris]             # no change to Paris
    order[Coat] -= 25%            # fewer coats...
    hold total of order[Coat]     # ...and it stays that way
    order = 600
    order[Tokyo, T-shirt] = 100   # not in packs of 6

    show order by store, style
    explain order[Milan, Coat]

It prints what each statement did, and then the whole order. This is part of what it prints:

    line 15: order = 600
      440 -> 600, moving 24 cells
    line 16: order[Tokyo, T-shirt] = 100
      REFUSED, and nothing changed: the cells that can move come in packs of 6, which can't make 100; try 96 or 102
    line 18: show order by store, style
      store  Coat  Dress  T-shirt  total
      Milan    34     92       90    216
      Paris    54     52       54    160
      Tokyo    32     96       96    224
      total   120    240      240    600
    line 19: explain order[Milan, Coat]
      line  change  result  statement           how
        10     +54      54  order = 480         by the fallback curve
        13     -20      34  order[Coat] -= 25%  in proportion
      still in force, from line 14: hold total of order[Coat]

The exit code is 0 if every statement ran, and 1 if any was refused, as line 16 is here. It's 2 if the
plan can't be read or has a mistake, and then none of it runs. It's 3 if output was lost.

## The words that this page uses
- A *dimension* is a way to divide the order, such as by store. Its *members* are Milan, Paris and so on.
- A *cell* has one member of every dimension, such as Milan's black coats in size M, and holds a number
  of pieces. A *selection*, such as `order[Milan, Coat]`, names some cells, and their sum is its *total*.
- An *assignment* gives a selection a new total, which is its *target*. To *spread* the target is to
  share it among the cells, and a cell's *share* is what it would get if pieces could be cut.
- A *curve* gives the proportions, usually of sizes, to follow where there are no pieces yet.
- A *pack* is a number of pieces of one cell that can only be ordered together. No pack mixes sizes.
  Packs are *unlike* if they hold different numbers, as with coats in twos and T-shirts in sixes.
- A *hold* freezes some cells, or only their total. Held totals *cross* if they have some cells in
  common but neither includes the other, as Paris's total and the coats' total do.
- To find whole packs that meet every total, the program tries many combinations. This *search* may
  only do a fixed amount of work, which is counted in *steps*. If it runs out of steps, the statement
  is refused with a message that says so, though there may be a way.

## The language
There's one statement on each line, and `#` starts a comment. The dimensions come first. Names may be
in any case, and one with a space needs double quotes, as in `"New York"`.

`order` selects everything, and `order[Paris, Coat]` selects a part. Members go in any order, and a
dimension that you leave out is summed over. You can also write `order[Coat or Dress, not Paris]`, and
`order[store: Milan]` if two dimensions have a Milan.

| Statement | What it does |
|-|-|
| `dimension size: S, M, L` | Declares a dimension and its members. |
| `order[Paris, Coat] = 40` | Assigns to a cell or a total. There are also `+=` and `-=`. |
| `order[Tokyo] = 80% of order[Milan] + 6` | Adds and subtracts numbers, totals and percentages. A bare `20%` is of the left side. |
| `curve size for order[Coat]: M = 2, L = 1` | Says how to spread where there are no pieces yet. Without `for`, it's for the whole order. |
| `pack 6 for order[T-shirt]` | Makes each of those cells a multiple of 6. `for` is optional here too. |
| `hold order[Paris]` | Freezes each of those cells. |
| `hold total of order[Coat]` | Freezes only their sum. If you then assign to some of them, the others make up for it. |
| `release order[Paris]`, `release total of order[Coat]` | Ends that hold. |
| `show order[Coat] by store, size` | Prints a table, or without `by`, one total. |
| `explain order[Paris, M]` | Lists the statements that have moved that quantity, and the holds on it, but not the budgets. |
| `price 129.50 for order[Coat]` | Prices a piece in each of those cells. The latest price applies, and `for` is optional. |
| `show value of order[Paris] by style` | Prints what `show` would, in money. |
| `budget 9000 for order[Paris]` | Limits what those cells may be worth, and replaces any budget on the same cells. `for` is optional. |
| `release budget for order[Paris]` | Ends that budget. |
| `spend 6000 on order[Milan, Coat]` | Assigns the number of pieces that the sum buys, whether more or fewer than now. It sets no budget. |
| `undo` | Takes back the latest assignment or `spend` that still stands. Only quantities go back. |

### How a change is spread
A change follows the proportions of the cells that may move, so an empty cell stays empty. If they're
all empty, it follows the curve, and is even across the other dimensions. Where there's no curve it's
even across them all, and `explain` says "evenly".

Shares have to be rounded to whole packs, and the program evens that rounding out so that it doesn't
pile up on one store or size. After an assignment, a subtotal by one or two dimensions, such as a size
or one store's part of a size, is within three packs of its share, and mostly within two. That's counted
in the largest pack among its own cells. Where packs are unlike, a style's total has to be what the
packs allow, and its sizes and stores share whatever that style got. [Limits](#limits) says where this
bound stops holding, and NOTES.md has the finer rules.

### Money
Give the cells prices, and you can see the order's value, limit it, and write to it. This is
examples/money.plan:

    # A buyer has 24,000 to spend, and Paris may not go over 12,500.
    dimension store: Milan, Paris
    dimension style: Coat, Dress
    dimension size: S, M, L

    curve size: S = 1, M = 2, L = 1
    price 420 for order[Coat]
    price 179.50 for order[Dress]
    spend 24000 on order
    budget 12500 for order[Paris]
    order[Paris, Coat] += 2
    spend 6000 on order[Milan, Coat]
    show value of order by store, style

This is part of what it prints:

    line 9: spend 24000 on order
      0 -> 80, moving 12 cells, worth 23980.00
    line 10: budget 12500 for order[Paris]
      worth 11990.00, with 510.00 left
    line 11: order[Paris, Coat] += 2
      REFUSED, and nothing changed: line 10's budget is 12500.00, and its cells would be worth 12830.00
    line 12: spend 6000 on order[Milan, Coat]
      20 -> 14, moving 3 cells, worth 5880.00
    line 13: show value of order by store, style
      store      Coat    Dress     total
      Milan   5880.00  3590.00   9470.00
      Paris   8400.00  3590.00  11990.00
      total  14280.00  7180.00  21460.00

Money has no currency sign, and is never rounded. `show value`, `budget` and `spend` are refused if one
of their cells has no price, even an empty one.

A budget never reshapes a spread. It only refuses a statement that would exceed it, even a new price.

A number of pieces *fits* a `spend` if, budgets aside, assigning it would be accepted and leave those
cells worth no more than the sum. With unlike packs one more piece can cost less. So `spend` takes a
number that fits, where none of the next 100 numbers that the packs allow does.

### Taking a change back
`undo` takes back the latest accepted assignment or `spend` that hasn't been taken back yet. Every cell
that it moved gets back the pieces that it had, even one that was cut to zero. This is
examples/undo.plan:

    dimension style: Coat, Dress
    dimension size: XS, S, M, L

    curve size: XS = 1, S = 3, M = 4, L = 2
    order = 40
    order[Coat] = 3   # far fewer coats, and none in XS
    undo              # as they were
    explain order[Coat, XS]

This is part of what it prints:

    line 7: undo
      took back line 6: 3 -> 20, moving 4 cells
    line 8: explain order[Coat, XS]
      line  change  result  statement        how
         5      +2       2  order = 40       by the fallback curve
         6      -2       0  order[Coat] = 3  in proportion
         7      +2       2  undo             took back line 6

The 3 and the 20 are the pieces in line 6's selection, and the count is of all the cells that moved.
Another `undo` goes one further back, and an `undo` is never itself taken back.

Only quantities go back. Later prices, curves, packs, holds and budgets stay, and may refuse an `undo`.
Release or change what's in the way, and the next `undo` tries the same statement again.

## What is proved, and what is only tested
A rule that's proved holds for every plan, and `stet prove --thorough` checks the proofs. A rule that's
only tested has held for the plans that `stet test --thorough --scripts` tries.

The proofs cover what a statement does to the order, once the plan has been read. They leave three
gaps:
- What's printed is only tested, unless a rule below says otherwise. That includes each statement's
  report, such as "440 -> 600", and all of `explain`.
- No proof says that an assignment, a `spend` or a `budget` is accepted when it should be.
- They don't rule out a very long wait, running out of memory, or every other kind of crash. In
  particular, the code that shifts pieces between parts of the order, to finish a very large spread or
  to even one out, isn't proved. Its answer is checked on every call, and a wrong one would stop the
  program.

### Proved
- Each combination of members has exactly one cell. A selection names just the cells whose members it
  picks, and a total counts each of those once.
- An assignment that's accepted meets its target exactly. The target is its right side, worked out
  exactly and then rounded once to a whole piece, with a half going up.
- A refused statement changes nothing: no quantity, pack, curve, hold, price or budget.
- When a refusal says that a total is "held at 18 by line 14", that hold is in force at that figure,
  and no order could have both it and the target. That the earliest such hold is always named is only
  tested.
- Only an assignment, a `spend` or an `undo` moves quantities. An assignment or a `spend` moves only
  its own cells and cells in held totals.
- After an accepted `undo`, every cell has exactly the pieces that it had before the latest accepted
  assignment or `spend` that hadn't been taken back. An `undo` is refused just when there's none left,
  or those pieces would break a hold, a pack or a budget in force.
- A hold is in force from its statement until it's released, and no statement moves what it holds. A
  release ends no hold on anything else.
- Every quantity is a whole number of its cell's packs, and never below 0. Only a `pack` that names
  a cell changes its pack.
- The program also checks the target, the holds and the packs on every assignment, and no plan can
  make one of those checks fail.
- Each number in a table, including a subtotal, is the sum of just the selected cells that its row
  and its column stand for. The rows that aren't subtotals add up to the last one. The headings, the
  order of the rows and lining them up are only tested.
- In a table of value, those numbers are exactly the cells' pieces times their prices, in cents.
  Writing cents with a decimal point is only tested.
- Only a `price` that names a cell changes its price. No `show value`, `budget` or `spend` is accepted
  if one of its cells has none.
- No budget in force is ever exceeded. One that's accepted stays in force until a `budget` or a
  `release budget` for the same cells is accepted.
- A `spend` that's accepted leaves its cells worth no more than its sum. The rules above for holds and
  packs cover it too. That it buys as much as it should is only tested.
- A spread gives some packs to each set of cells that have the same pack size and are in the same
  totals. Each cell then ends less than a pack from its share of those. Choosing the sets, their
  proportions and how many packs each gets is only tested. Nothing is proved about how near a subtotal
  is to its share.
- The moves that are recorded for `explain` add up to each cell's quantity.

### Only tested
Most of these are tested by making up plans, and having a second, much simpler program judge what they
print. Those plans have up to four dimensions and 36 cells, and small quantities. Held totals that cross
are also tried with up to 20 stores and 20 styles, and subtotals on up to 3,000 cells and on one order
of 500,000.
- A plan is read correctly. That covers finding members by name, `or` and `not`, and what `+=`, `-=`
  and `%` mean.
- An assignment is refused only when the rules leave no way to reach its target, or when the search
  runs out of steps. With no packs, and only stores' and styles' totals held, a change to a store's or
  a style's total never runs out.
- Any other refusal's reason and lines are true, and its "try" numbers are the nearest that would work.
- A budget refuses only what would exceed it, and the figures that it reports are true.
- A line on a few cells stays quick under a budget on very many.
- A `spend` does just what assigning its number would, and none of the next 100 numbers fits. It's
  refused for its holds only if the fewest pieces that they allow don't fit.
- A spread follows the proportions or the curve, and its subtotals are within three packs of their
  shares, apart from the limits below. A held total that the assignment doesn't reach keeps its parts
  as they are.
- Every order of the dimensions gives the same quantities.
- The rows of an explanation are true, as are their "how" and the holds that it lists. It says "by the
  fallback curve" only where a curve gave those cells a share.
- Each statement's outcome is printed before the next one runs, so a run that's stopped has already
  printed what its earlier statements did.

## Limits
### What a plan may say
- An order may have 10 million cells and a trillion pieces.
- A pack and a curve's weight are each at most 1,000,000.
- Money and percentages have at most two decimal places. A price is from 0.01 to 10 million, and a
  budget or a sum to spend is from 0 to a trillion.
- A member can't be named "total", which is what tables call their subtotals. `"Total look"` is fine,
  and so is a dimension named "total".
- `#` starts a comment even in a list of members, unless it's in quotes. `Coat #101, Dress #102`
  declares only Coat, so write `"Coat #101"`.
- `explain` and tables print the replacement character, U+FFFD, for a tab.

### Where a spread may be far from its shares
- Unlike packs can force an order far from its proportions, with no warning. From 120 coats in packs
  of 12 and 300 T-shirts in packs of 25, `order -= 5%` gives 24 and 375, the only way to make 399.
- With unlike packs under held totals, the target and the holds win, and the small packs have to make
  up for the large ones. So count the three packs in the largest pack that can move: a style in single
  pieces may be 24 or more out beside packs of 24. Of 2,000 such made-up orders, a few were past three
  of those packs too, and the worst was under five.
- Where many held totals cross, a spread is near the proportions, but may not be the nearest way.
- The bound of three packs is about one statement. The next starts from the rounded figures, so errors
  can add up or be scaled up with the order.
- Subtotals by three or more dimensions aren't evened out.
- Evening out may only do a limited amount of work, and says nothing if it has to stop early. It's been
  tried on orders of up to four dimensions, and may fall short with many more.

### Where an answer may be missed
- The search can run out of steps. That has been seen with huge unlike packs, and with ordinary unlike
  packs under held totals that cross, where it's common for a very large change.
- A `spend` only looks 100 numbers ahead, so a still larger number may fit. That's mostly seen with
  packs in the hundreds.
- Under several held totals that cross, a `spend` can run out of steps as it looks for the fewest pieces
  that they allow. Its refusal then says so.

### Time and memory
On the largest order, an assignment to the whole order takes a few seconds, as does taking it back, and
a short plan needs about 2 GB. With the totals of 200 stores and 500 styles all held, an assignment can
take 10 seconds, or 30 with unlike packs or 10 million cells. A plan with a line for each of 100,000
articles takes a second and under 100 MB. With a budget on a million cells, 20,000 one-cell lines take
about a second too.

These things make a long plan slow:
- Every line that moves pieces or sets a price looks at every budget. With a budget for each of 20,000
  articles, a line for each takes up to 5 seconds in all. With one for each of 100 stores on a million
  cells, so do 300 lines that each price a whole style.
- Assigning to 20,000 cells and holding each one in turn takes about 5 seconds, and the time grows with
  the square of their number.
- On a million cells, 10,000 one-cell lines after one large hold take up to 16 seconds, and 500
  `explain`s take up to 30.

A `spend` mostly takes little more than one assignment if its cells have one price, or if its sum is
more than the held totals can use. With 25,000 cells in packs of 6, 10 and 12, and every store's,
style's and size's total held, that's 1 to 20 seconds. But each number that runs out of steps adds
about 5 seconds there, and a `spend` that met a run of them took over a minute.

Any other `spend` works out over a hundred assignments, and its time grows in proportion to the cells
that may move:

| The order | Time |
|-|-|
| 100,000 cells with ordinary packs | 3 to 15 seconds |
| The same, with many held totals and unlike packs | 10 to 30 seconds |
| A million cells | about a minute |
| The order of 25,000 cells above, with several prices among the cells spent on | 3 to 10 minutes |

Even a small `spend` is slow if many of its assignments run out of steps. Under held totals that
cross, that has taken 20 seconds with packs of 500, and a few minutes with packs of a million.

## Finding your way in the code
src/script.stet reads a plan, and src/session.stet runs its statements and has most of the claims behind
the proved rules. src/assignment.stet and src/spend.stet propose changes or refuse, in the way that's
laid out at the top of src/spread.stet. Only src/order.stet moves a quantity. The simpler program that
judges the made-up plans is src/model.tests.
