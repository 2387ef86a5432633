# Reviews

## 2027-01-09, of 1135ad3
Three bugs: one lopsided spread, and two slow cases. I found no crash, and no broken target, hold,
pack, budget or `undo`.

**What I tried**
- 6,000 generated plans of up to 150 cells, against a separate model: targets, holds, packs, budgets,
  `undo` and its report, the figures in `explain`, "try" numbers, each cell's nearness to its share,
  and each `spend` against assigning its number and larger ones.
- About 3,500 shops of up to 25,000 cells with held totals, for crashes, time and searches that give
  up. 1,500 more for the shares of subtotals. Plans of 20,000 to 40,000 lines.
- By hand: `undo` around holds, packs and empty cells; members named like keywords; accents, emoji,
  quotes and `#` in names; CR LF; an empty plan; malformed money and percentages.

The plans below are written by a shell, with these two helpers. Pipe each one into tmp/main.

    dim() { echo "dimension $1: $(seq -s ', ' -f "$1%g" $2)"; }
    holds() { seq -f "hold total of order[$1%g]" $2; }

### Bug 1: with the styles' totals held, one store gets all of a size's increase
    dim store 2; dim style 40; dim size 5
    echo 'order = 800'
    holds style 40
    echo 'order[size3] += 25%'
    echo 'show order by store, size'

The two stores are alike in every cell, with 80 of each size. So each should end with 100 of size3 and
75 of each other size, give or take a few. Nothing is in the way: half of the styles can give their odd
piece to each store. SPEC.md has a change follow the existing proportions, and README.md says that a
subtotal which isn't held "can be a few packs from its share". The program prints, with no warning:

    store   size1  size2  size3  size4  size5  total
    store1     80     80     80     80     80    400
    store2     70     70    120     70     70    400

The error grows with the order. With 400 styles and `order = 8000` it's 800 against 1,200, and with
`pack 6` and `order = 4800` it's 480 against 720. Without the holds, each store gets 100.
- Holding the stores' totals too gives 81 against 119. With 200 stores and 500 styles all held,
  `order = 1000000` and then `order[size3] -= 20%` gives store1 999 and store2 502, where each is due 800.
- It's common. In 331 of 744 generated shops with a curve and every style's total held, a percentage
  change to one size left a store or a color more than 5 pieces from its share of that size. None of
  756 shops with no holds was that far out after a change to the whole order.

### Bug 2: a `spend` with ordinary packs takes over nine minutes on 25,000 cells
    dim store 50; dim style 100; dim size 5
    echo 'price 100'; echo 'pack 6'
    seq -f 'pack 10 for order[style%g]' 2 3 100
    seq -f 'pack 12 for order[style%g]' 3 3 100
    echo 'order = 1500000'
    holds store 50; holds style 100; holds size 5
    echo 'spend 10000000 on order[store1, style1]'

It should report `300 -> 15000` in seconds. That's all that style1's held total allows, and assigning
15000 takes 5 seconds. The money ticket asked for seconds over 100,000 cells with ordinary packs.
README.md gives 10 to 25 seconds with many held totals and unlike packs, and minutes only for packs of
a million. I stopped the program after 9 minutes 20 seconds, with no answer.

A shop like it, with 30 stores and 60 styles, took 79 seconds. It isn't only a sum too large to spend:
in two generated shops of 9,000 and 25,000 cells, with those three kinds of total held and packs of 12
or less, `spend 10000` on one size in one store took two and a half minutes.

### Bug 3: one budget makes a long plan 400 times slower
    dim store 100; dim style 500; dim color 4; dim size 5
    echo 'price 10'; echo 'budget 100000000'
    for s in $(seq 40); do seq -f "order[store$s, style%g, color1, size1] = 2" 500; done

This enters 20,000 lines of an order, one cell each, and never comes near the budget. It should take
seconds at most: without the `budget` line it takes 0.3. With it, it took 104 seconds, and 80 in a
like run on an idle machine. The order is a tenth of the largest allowed, and README.md warns only of
many holds. The quantities are right.

### For the owner to decide
README.md or NOTES.md allows each of these, but they could hurt a user.
1. **Unlike packs can reshape an order, with no warning.** Take 120 coats in packs of 12, and 300
   T-shirts in packs of 25. `order -= 5%` gives 24 coats and 375 T-shirts, the only way to make 399.
   At 400 a coat and 10 a T-shirt that order is worth 51,000, yet `spend 51000 on order` changes it to
   108 coats and 775 T-shirts. Should a spread that far from the proportions be refused, or say so?
2. **A `spend` can stop well short.** With coats at 100 in packs of 144, and socks at 1 in packs of
   500, `spend 25000` on an empty order buys 14,500 pieces, worth 14,500. Assigning 18,000 also fits.
3. **A target that can be reached may be refused, even with ordinary packs.** In bug 2's shop,
   `order[store1, style1] = 14994` runs out of steps. Assigning 15000 and then 14994 works.
4. **`order[Tokyo] = order[Milan] + 10%` doesn't add a tenth of Milan.** A bare percentage is of the
   left side, so with 100 in Milan and nothing in Tokyo it gives 100, where a reader expects 110.
5. **A later hold blocks `undo`,** and every earlier `undo` with it, until it's released. This is the
   open question in NOTES.md. The refusal names the hold, and I saw nothing lost by it.

## 2027-01-09, of 0b14c2f
A second look at the same code, where the review above didn't go. Four more bugs, numbered on from
its three: a size curve that's lost, a plan that takes gigabytes, a refusal that gives no real reason,
and a garbled tab. I found no crash, and didn't try bugs 1 to 3 again.

**What I tried**
- About 6,000 shops with no holds, most with unlike packs, for how near each style is to its curve.
- 1,500 sparse, uneven shops with every store's and style's total held, against the exact proportions
  and the range that can be reached. 12,000 more with identical stores, to compare their style totals.
  Where I could work out the shares and no empty cell was filled, no cell was more than 3 of the
  largest packs from its share. Identical stores were at most 6 such packs apart.
- 4,000 such shops with prices: where an assignment was accepted, I spent just what it had cost
  instead. No `spend` was refused or bought fewer pieces.
- The command: a missing file, a folder, a link, a pipe, UTF-16, closed input and output, a full disk,
  a plan cut short at every byte, the same plan twice, and its own output as a plan. All ended cleanly.
- Text as it's pasted: tabs, no-break spaces, curly quotes and `#` in a list. A plan with no dimensions.
- Long plans with one very long dimension, one large hold, or many `explain`s.

The plans use `dim` from above.

### Bug 4: other styles' packs make a style lose its size curve, with no holds at all
    dim store 50; dim style 10
    echo 'dimension size: S, M, L'
    echo 'curve size: S = 1, M = 2, L = 1'
    echo 'pack 24 for order[not style10]'
    echo 'order = 600'
    echo 'show order by style, size'

style10 comes in single pieces and gets 48, so it should have 12, 24 and 12, give or take a few. SPEC.md
has an empty order follow the curve, and README.md lets a subtotal be only "a few packs" from its share.
The program orders no S and no L of it in any store, with no warning:

    style      S    M    L  total
    style10    0   48    0     48

`explain order[style10]` calls that "by the fallback curve". Zeros stay zero, so it lasts: a later
`order = 6000` gives 0, 480 and 0.
- With `order[style10] = 48` in place of `order = 600`, it gets 12, 24 and 12. So does style1, if that's
  the style without a pack.
- With 100 stores, 2 colors and packs of 12, style10 gets 3, 54 and 3, where 15, 30 and 15 are due.
- It's common where there are few pieces for each cell. In 516 of 1,296 shops of 20 to 100 stores, with
  packs of 6, 12 or 24 for all but the last style, a size of that style was more than 5 pieces from its
  share. In 839 shops with no packs, none was more than 2 out.

### Bug 5: a 3 MB plan with one long dimension takes 9.6 GB
    dim sku 100000
    seq -f 'order[sku%g] = 2' 100000

This enters a flat list of articles, a line for each, in a hundredth of the cells that are allowed. It
should take about a second: as many lines over 100 by 1,000 cells take 0.8 seconds and 154 MB. It took
44 seconds and 9.6 GB, which is more than many laptops have. README.md's only figure is about 2 GB, for
a short plan on the largest order. With 25,000 articles it takes 617 MB, so four times the list needs
sixteen times the memory. 20,000 articles in 5 stores, a line for each cell, take 2 GB.

### Bug 6: with no packs and nine cells, a refusal blames the search and not the holds
    dimension store: Milan, Paris, Tokyo
    dimension style: Coat, Dress, Skirt
    order[Milan, Coat or Skirt] = 600
    order[Paris, Skirt] = 700
    order[Tokyo, Dress] = 400
    hold total of order[Milan]
    hold total of order[Paris]
    hold total of order[Tokyo]
    hold total of order[Coat]
    hold total of order[Skirt]
    order[Dress] += 5

The holds fix the order at 1,700 and the other styles at 1,300, so the dresses can only be 400. Refusing
is right, but SPEC.md has it say why, as it does for `+= 50`: "no spread reaches 450 and keeps what's
held by lines 6, 7, 8, 9 and 10". For `+= 5` it names no hold, and says "the search for whole packs that
meet every total ran out of steps; there may be a way". README.md calls that rare, and tells of it only
with unlike packs. It happened for `+= 1` in 47 of 400 half-empty shops of up to 48 cells, held likewise.

### Bug 7: `explain` garbles a tab
    printf 'dimension store: Milan, Paris\norder[Paris]\t= 3\nexplain order\n'

A tab is accepted as a space, and a line that's pasted from a spreadsheet has them. `explain` should
show the statement with the tab or a space. It prints the replacement character, U+FFFD, in its place.
A table does the same to a tab in a quoted name. The figures are right.

### For the owner to decide
README.md or NOTES.md allows each of these, or promises nothing about it.

6. **A `spend` can say that the holds don't fit its sum when they do.** Take Milan and Paris, Coat and
   Sock, `price 10`, `price 100 for order[Milan, Coat]` and `order = 200`, and hold the totals of Milan
   and of Coat. `spend 5970 on order` is refused: what's held "can't be kept within 5970.00". Yet
   `order = 300` keeps both holds and is worth just that, since more pieces move coats to Paris.
7. **A `#` in a list of members drops the rest of it.** `dimension style: Coat #101, Dress #102` declares
   only Coat, and `order = 600` then orders 600 coats with no warning.
8. **Two more long plans are slow,** on a million cells. After one `hold order[not store1]`, 10,000
   one-cell lines for store1 take 16 seconds. After three changes to the whole order, 500 `explain`s of
   20 cells each take 30 seconds.
