# Notes

## Open questions about the spec
- **Does holding a subtotal freeze its parts, or only their sum?** "No change to the Paris store"
  needs the first, and "six hundred overall" the second, so the language has both.
- **May a cell at zero gain pieces when the cells around it have some?** Here it may not: a zero is
  one of the existing proportions. A target that only such a cell could reach is refused.
- **What is a pack?** Here it's a number of pieces of one cell, so that the cell is a multiple of
  it. There are no assorted packs that mix sizes.

## Rules that must always hold
1. Every total is the sum of its parts, and every part is a whole number of pieces, zero or more.
2. A figure that I hold never moves until I release it.
3. An assignment gives me exactly the number that I asked for, or changes nothing and tells me why.
4. Every quantity comes in whole packs.
5. A change keeps the proportions that I had, and follows the size curve where I had nothing.
6. The order in which I name dimensions never changes a quantity.
7. The explanation of a quantity accounts for every piece of it.
