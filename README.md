# Totals You Can Write To

`totals` runs a plan for an order. You assign to a cell or to any subtotal, and it spreads the change
down to styles and sizes, in whole packs and around the figures that you hold. It prints what each
statement did, and then the order.

    stet release -o out/totals            # builds it
    out/totals examples/showroom.plan     # with no file, it reads standard input

That plan asks for 600 pieces, fewer coats and no change to Paris:

    dimension store: Milan, Paris, Tokyo
    dimension style: Coat, Dress, T-shirt
    dimension color: Black, Camel
    dimension size: S, M, L

    curve size: S = 1, M = 2, L = 1
    pack 2 for order[Coat]
    pack 6 for order[T-shirt]
    order = 480                   # the first draft, spread by the curve

    hold order[Paris]             # no change to Paris
    order[Coat] -= 25%            # fewer coats...
    hold total of order[Coat]     # ...and it stays that way
    order = 600
    order[Tokyo, T-shirt] = 100   # not in packs of 6

    show order by store, style
    explain order[Milan, Coat]

Part of what it prints:

    line 15: order = 600
      440 -> 600, moving 24 cells
    line 16: order[Tokyo, T-shirt] = 100
      REFUSED, and nothing changed: the cells that can move come in packs of 6, which can't make 100; try 96 or 102
    line 18: show order by store, style
      store  Coat  Dress  T-shirt  total
      Milan    34     92       90    216
      Paris    54     52       54    160
      Tokyo    32     96       96    224
      total   120    240      240    600
    line 19: explain order[Milan, Coat]
      line  change  result  statement           how
        10     +54      54  order = 480         by the fallback curve
        13     -20      34  order[Coat] -= 25%  in proportion
      still in force, from line 14: hold total of order[Coat]

The exit code is 0 if every statement ran, and 1 if any was refused, as here. It's 2 if the plan
can't be read or has a mistake, and then none of it runs. It's 3 if output was lost.

## The language
There's one statement on each line, and `#` starts a comment. Dimensions come first. Names may be in
any case, and one with a space needs double quotes, as in `"New York"`.

`order` selects everything, and `order[Paris, Coat]` a part. Members go in any order, and a dimension
that you leave out is summed over. You can also write `order[Coat or Dress, not Paris]`, and
`order[store: Milan]` if two dimensions have a Milan.

| Statement | What it does |
|-|-|
| `dimension size: S, M, L` | Declares a dimension and its members. |
| `order[Paris, Coat] = 40` | Assigns to a cell or a total. There are also `+=` and `-=`. |
| `order[Tokyo] = 80% of order[Milan] + 6` | Adds and subtracts numbers, totals and percentages. A bare `20%` is of the left side. |
| `curve size for order[Coat]: M = 2, L = 1` | Says how to spread where there are no pieces yet. Without `for`, it's for the whole order. |
| `pack 6 for order[T-shirt]` | Makes each of those cells a multiple of 6. `for` is optional here too. |
| `hold order[Paris]` | Freezes each of those cells. |
| `hold total of order[Coat]` | Freezes only their sum. If you then assign to some of them, the others make up for it. |
| `release order[Paris]`, `release total of order[Coat]` | Ends that hold. |
| `show order[Coat] by store, size` | Prints a table, or without `by`, one total. |
| `explain order[Paris, M]` | Lists the statements that have moved that quantity. |

A change follows the proportions of the cells that may move, so an empty cell stays empty. If they're
all empty, it follows the curve, and is even across the other dimensions. NOTES.md has the finer rules.

## How sure it is
**Proved**
- A refused statement changes nothing: no quantity, pack, curve or hold.
- Quantities are whole numbers, never below 0, and a table's breakdown adds up to the cells that it
  covers. Which row a piece lands in, and the printed subtotals, are only tested.
- The recorded moves of a cell add up to its quantity. What `explain` prints from them is only tested.
- A hold stays in force until it's released, and a release ends no hold on anything else.

**Checked on every assignment.** The target is met exactly, no held figure moves, and every cell is in
whole packs. It's proved that no assignment gets past these checks. If one failed, the program would
stop without printing an order.

**Only tested,** mostly against a plain model on generated plans:
- Reading a plan, working out its targets, and finding the cells that a selection names.
- A spread follows the proportions or the curve, and the order of the dimensions doesn't matter.
- An assignment is refused only when the rules leave no way to reach it. The exception is a search
  that runs out of steps, which says so. It takes many held totals that cross, or huge unlike packs.

An order may have 10 million cells and a trillion pieces. At that size an assignment to the whole
order takes a few seconds, and a short plan needs about 2 GB.
