# Reviews

## 2027-01-09, of 1135ad3
Three bugs: one lopsided spread, and two slow cases. I found no crash, and no broken target, hold,
pack, budget or `undo`.

**What I tried**
- 6,000 generated plans of up to 150 cells, against a separate model: targets, holds, packs, budgets,
  `undo` and its report, the figures in `explain`, "try" numbers, each cell's nearness to its share,
  and each `spend` against assigning its number and larger ones.
- About 3,500 shops of up to 25,000 cells with held totals, for crashes, time and searches that give
  up. 1,500 more for the shares of subtotals. Plans of 20,000 to 40,000 lines.
- By hand: `undo` around holds, packs and empty cells; members named like keywords; accents, emoji,
  quotes and `#` in names; CR LF; an empty plan; malformed money and percentages.

The plans below are written by a shell, with these two helpers. Pipe each one into tmp/main.

    dim() { echo "dimension $1: $(seq -s ', ' -f "$1%g" $2)"; }
    holds() { seq -f "hold total of order[$1%g]" $2; }

### Bug 1: with the styles' totals held, one store gets all of a size's increase
    dim store 2; dim style 40; dim size 5
    echo 'order = 800'
    holds style 40
    echo 'order[size3] += 25%'
    echo 'show order by store, size'

The two stores are alike in every cell, with 80 of each size. So each should end with 100 of size3 and
75 of each other size, give or take a few. Nothing is in the way: half of the styles can give their odd
piece to each store. SPEC.md has a change follow the existing proportions, and README.md says that a
subtotal which isn't held "can be a few packs from its share". The program prints, with no warning:

    store   size1  size2  size3  size4  size5  total
    store1     80     80     80     80     80    400
    store2     70     70    120     70     70    400

The error grows with the order. With 400 styles and `order = 8000` it's 800 against 1,200, and with
`pack 6` and `order = 4800` it's 480 against 720. Without the holds, each store gets 100.
- Holding the stores' totals too gives 81 against 119. With 200 stores and 500 styles all held,
  `order = 1000000` and then `order[size3] -= 20%` gives store1 999 and store2 502, where each is due 800.
- It's common. In 331 of 744 generated shops with a curve and every style's total held, a percentage
  change to one size left a store or a color more than 5 pieces from its share of that size. None of
  756 shops with no holds was that far out after a change to the whole order.

### Bug 2: a `spend` with ordinary packs takes over nine minutes on 25,000 cells
    dim store 50; dim style 100; dim size 5
    echo 'price 100'; echo 'pack 6'
    seq -f 'pack 10 for order[style%g]' 2 3 100
    seq -f 'pack 12 for order[style%g]' 3 3 100
    echo 'order = 1500000'
    holds store 50; holds style 100; holds size 5
    echo 'spend 10000000 on order[store1, style1]'

It should report `300 -> 15000` in seconds. That's all that style1's held total allows, and assigning
15000 takes 5 seconds. The money ticket asked for seconds over 100,000 cells with ordinary packs.
README.md gives 10 to 25 seconds with many held totals and unlike packs, and minutes only for packs of
a million. I stopped the program after 9 minutes 20 seconds, with no answer.

A shop like it, with 30 stores and 60 styles, took 79 seconds. It isn't only a sum too large to spend:
in two generated shops of 9,000 and 25,000 cells, with those three kinds of total held and packs of 12
or less, `spend 10000` on one size in one store took two and a half minutes.

### Bug 3: one budget makes a long plan 400 times slower
    dim store 100; dim style 500; dim color 4; dim size 5
    echo 'price 10'; echo 'budget 100000000'
    for s in $(seq 40); do seq -f "order[store$s, style%g, color1, size1] = 2" 500; done

This enters 20,000 lines of an order, one cell each, and never comes near the budget. It should take
seconds at most: without the `budget` line it takes 0.3. With it, it took 104 seconds, and 80 in a
like run on an idle machine. The order is a tenth of the largest allowed, and README.md warns only of
many holds. The quantities are right.

### For the owner to decide
README.md or NOTES.md allows each of these, but they could hurt a user.
1. **Unlike packs can reshape an order, with no warning.** Take 120 coats in packs of 12, and 300
   T-shirts in packs of 25. `order -= 5%` gives 24 coats and 375 T-shirts, the only way to make 399.
   At 400 a coat and 10 a T-shirt that order is worth 51,000, yet `spend 51000 on order` changes it to
   108 coats and 775 T-shirts. Should a spread that far from the proportions be refused, or say so?
2. **A `spend` can stop well short.** With coats at 100 in packs of 144, and socks at 1 in packs of
   500, `spend 25000` on an empty order buys 14,500 pieces, worth 14,500. Assigning 18,000 also fits.
3. **A target that can be reached may be refused, even with ordinary packs.** In bug 2's shop,
   `order[store1, style1] = 14994` runs out of steps. Assigning 15000 and then 14994 works.
4. **`order[Tokyo] = order[Milan] + 10%` doesn't add a tenth of Milan.** A bare percentage is of the
   left side, so with 100 in Milan and nothing in Tokyo it gives 100, where a reader expects 110.
5. **A later hold blocks `undo`,** and every earlier `undo` with it, until it's released. This is the
   open question in NOTES.md. The refusal names the hold, and I saw nothing lost by it.
