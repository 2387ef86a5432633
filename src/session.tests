// Assignments, curves, holds and packs, in a few statements each. Prices, budgets, `spend`, `undo`
// and `explain` have files of their own.
import ./small_shop { cells_after, outcome, refusal }

test "an empty total is spread evenly" {
  expect cells_after("order[Paris] = 12") == [0, 0, 0, 0, 3, 3, 3, 3]
  expect outcome("order[Paris] = 12") == "0 -> 12, moving 4 cells"
}

test "a total follows the proportions of its parts, and empty cells stay empty" {
  start = "order[Milan, Coat, S] = 1; order[Paris, Dress] = 6"
  expect cells_after("{start}; order = 70") == [10, 0, 0, 0, 0, 0, 30, 30]
  expect cells_after("{start}; order[S] = 8") == [2, 0, 0, 0, 0, 0, 6, 3]
  expect outcome("{start}; order = 7") == "7 -> 7, moving 0 cells"
}

test "the whole order has a limit" {
  expect refusal("order[Milan] = 1000000000000; order[Paris] = 1")
    == "the order would have more than 1000000000000 pieces"
}

test "an empty total follows the curve, but existing proportions come first" {
  expect cells_after("curve size: S = 1, M = 3; order[Coat] = 16") == [2, 6, 0, 0, 2, 6, 0, 0]
  expect cells_after("order[Coat] = 4; curve size: S = 1, M = 3; order[Coat] = 16")
    == [4, 4, 0, 0, 4, 4, 0, 0]
}

test "the latest curve for a cell applies, and its scale doesn't favor a style" {
  curves = "curve size: S = 1, M = 2; curve size for order[Dress]: S = 75, M = 25"
  expect cells_after("{curves}; order[Milan] = 24") == [4, 8, 9, 3, 0, 0, 0, 0]
}

test "a size that the curve leaves out gets pieces only when nothing else is selected" {
  curve = "curve size for order[Coat]: M = 1"
  expect cells_after("{curve}; order[S] = 4") == [0, 0, 2, 0, 0, 0, 2, 0]
  expect cells_after("{curve}; order[Coat, S] = 4") == [2, 0, 0, 0, 2, 0, 0, 0]
}

test "held cells stay as they are, and the others make up the total" {
  start = "order = 16; hold order[Paris]"
  expect outcome(start) == "held at 8"
  expect cells_after("{start}; order = 28") == [5, 5, 5, 5, 2, 2, 2, 2]
  expect cells_after("{start}; order[Coat] = 4") == [0, 0, 2, 2, 2, 2, 2, 2]
  expect cells_after("{start}; order[Paris] = 8") == cells_after(start)
}

test "if only held cells have pieces, the rest follows the curve" {
  start = "curve size: S = 1, M = 2; order[Paris] = 6; hold order[Paris]"
  expect cells_after("{start}; order = 18") == [2, 4, 2, 4, 1, 2, 1, 2]
}

test "a refusal names the holds that are in the way" {
  start = "order = 16; hold order[Paris]; hold order[Coat]; hold order[Milan, Dress, M]"
  expect refusal("{start}; order[Paris, Dress] = 9") == "all of it is held, at 4, by line 5"
  expect refusal("{start}; order = 13") == "it includes 14 pieces held by lines 5, 6 and 7"
}

test "a size that the curve leaves out doesn't make up for held ones" {
  expect refusal("curve size: M = 1; hold order[M]; order = 5")
    == "the cells that aren't held by line 5 are empty, and the curve gives them no share"
}

test "a release ends one hold, and leaves those that overlap it" {
  start = "order = 8; hold order[Paris]; hold order[Coat]"
  expect cells_after("{start}; release order[Paris]; order = 12") == [1, 1, 2, 2, 1, 1, 2, 2]
  expect refusal("{start}; release order[Paris, Coat]")
    == "there's no hold on exactly that; write it as it was written after `hold`"
}

test "quantities come in their own packs" {
  expect cells_after("pack 6; order[Milan] = 30") == [12, 6, 6, 6, 0, 0, 0, 0]
  expect cells_after("pack 6; pack 4 for order[Coat]; order[Milan] = 22")
    == [8, 8, 6, 0, 0, 0, 0, 0]
}

test "a target between packs is refused, with the nearest ones that aren't" {
  start = "pack 6; pack 4 for order[Coat]"
  expect refusal("{start}; order[Dress] = 20")
    == "the cells that can move come in packs of 6, which can't make 20; try 18 or 24"

  expect refusal("{start}; order = 2")
    == "the cells that can move come in packs of 4 and 6, which can't make 2; try 0 or 4"

  expect refusal("order[Paris] = 1; hold order[Paris]; pack 5 for order[Milan]; order = 10")
    == "the cells that can move come in packs of 5, which can't make 10; try 6 or 11"
}

test "a refusal doesn't suggest a target that would take the order past its limit" {
  start = "order[Milan] = 999999999990; pack 6 for order[Paris]"
  expect refusal("{start}; order[Paris] = 8").ends_with("can't make 8; try 6")
  expect refusal("{start}; order[Milan] -= 2; order[Paris] = 8")
    .ends_with("can't make 8; try 6 or 12")
}

test "a style that wasn't ordered isn't used to fill out a pack" {
  expect refusal("pack 4 for order[Coat]; order[Coat] = 40; order = 41")
    == "the cells that can move come in packs of 4, which can't make 41; try 40 or 44"
}

test "a pack that doesn't fit the quantities is refused, for every cell" {
  start = "order[Milan] = 16; order[Paris, Dress, M] = 7; pack 2"
  expect refusal(start) == "order[Paris, Dress, M] is 7, which isn't a multiple of 2"
  expect outcome("{start}; order[Milan, Coat, S] = 1") == "4 -> 1, moving 1 cell"
}

test "the other parts of a held total make up for an assignment" {
  start = "order = 40; hold total of order[Paris]"
  expect cells_after("{start}; order[Paris, Coat] = 4") == [5, 5, 5, 5, 2, 2, 8, 8]
  expect cells_after("{start}; order = 60") == [10, 10, 10, 10, 5, 5, 5, 5]
  expect cells_after("{start}; order[Milan, Coat] = 4") == [2, 2, 5, 5, 5, 5, 5, 5]
}

test "held totals may cross" {
  start = "order = 40; hold total of order; hold total of order[Paris]; hold total of order[Coat]"
  expect cells_after("{start}; order[Paris, Coat] = 4") == [8, 8, 2, 2, 2, 2, 8, 8]
}

test "a held total spills into empty cells, by the curve, only if it has to" {
  start = "curve size: S = 1, M = 2; order[Coat] = 24; hold total of order[Paris]"
  expect cells_after("{start}; order[Paris, Coat] = 6") == [4, 8, 0, 0, 2, 4, 2, 4]
  expect cells_after("{start}; order[Coat] = 18") == [2, 4, 0, 0, 4, 8, 0, 0]
}

// With no weight at all for the empty dresses, the coats would get 140 and 0, and the dresses 9.
test "when a held total's part grows many times over, an empty region may get a piece more" {
  start = "order[Milan, Coat] = 3; order[Paris, Coat] = 137; hold total of order[Coat]"
  expect cells_after("{start}; order[Milan] = 149") == [93, 46, 5, 5, 0, 1, 0, 0]
}

test "a size that the curve leaves out is spread as any other, around held totals" {
  holds = "order[Milan, M] = 1000; hold total of order[Milan]; hold total of order[Coat]"
  expect cells_after("curve size: M = 1; {holds}; order[S] = 400")
    == cells_after("curve size: M = 1; {holds}; curve size: S = 1, M = 1; order[S] = 400")
}

test "the parts that make up for a size that the curve leaves out still follow the curve" {
  start = "curve size: M = 1; order[Milan, Coat, S] = 8; hold total of order[Milan]"
  expect cells_after("{start}; order[Milan, Coat, S] = 2") == [2, 3, 0, 3, 0, 0, 0, 0]
}

test "an assignment that contradicts held totals is refused" {
  start = "order = 40; hold total of order[Paris]"
  expect refusal("{start}; order[Paris] = 21") == "its total is held at 20 by line 5"

  expect refusal("{start}; hold order[Paris, Dress]; order[Paris, Coat, S] = 11")
    == "no spread reaches 11 and keeps what's held by lines 5 and 6"
}

test "the parts that make up for an assignment need whole packs too" {
  start = "pack 6 for order[Dress]; order = 48; hold total of order"
  expect refusal("{start}; order[Coat] = 20")
    == "the cells that can move come in packs of 1 and 6, "
      + "which can't make 20 and keep what's held by line 6; try 18 or 24"

  expect refusal("{start}; order[Dress] = 20")
    == "the cells that can move come in packs of 6, which can't make 20; try 18 or 24"
}

test "a total is released apart from its cells" {
  start = "order = 8; hold total of order"
  expect refusal("{start}; release order").starts_with("there's no hold")
  expect outcome("{start}; release total of order; order = 16") == "8 -> 16, moving 8 cells"
}

fn target_of(statement: Str) -> Text {
  (_, rest) = outcome("order[Milan] = 200; order[Paris] = 45; {statement}").cut_text(" -> ")
  (rest else "refused").cut(',').0
}

test "a target can be worked out from other totals" {
  expect target_of("order[Paris] += 5") == "50"
  expect target_of("order-=10 - 4") == "239"
  expect target_of("order[Milan] -= 12.5%") == "175"
  expect target_of("order[Paris] = 80% of order[Milan] + 1") == "161"
  expect target_of("order[Paris] = 600 - order[not Paris]") == "400"
}

test "a target is rounded once, with a half going up" {
  expect target_of("order[Paris] = 10%") == "5"
  expect target_of("order[Paris] -= 10%") == "41"
  expect target_of("order[Paris] = 10% + 10%") == "9"
}

test "a target outside the limits is refused" {
  expect refusal("order = 5; order -= 8") == "that comes to -3, and a quantity can't be below 0"
  expect refusal("order = 1000000000000; order = 90000000000000000%").contains("more than")
}

test "show prints the order as it stands at that line" {
  expect outcome("order = 16; show order[Paris]") == "total  8"
  expect outcome("order = 16; show order[Paris] by size")
    == "size   total\nS          4\nM          4\ntotal      8"
}

test "a refusal names only the first few of many holds" {
  expect refusal("{"hold order; ".repeat(10)}order = 1")
    == "all of it is held, at 0, by lines 4, 5, 6, 7, 8, 9, 10, 11 and 2 more"
}
