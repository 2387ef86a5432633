import ./reports { Report, report_of }
import ./small_shop { cells_after, outcome, refusal }

test "an undo brings back a cell that was cut to zero" {
  start = "order[Milan, Coat, S] = 1; order[Milan, Coat, M] = 9; order[Coat] = 2"
  expect cells_after(start) == [0, 2, 0, 0, 0, 0, 0, 0]
  expect cells_after("{start}; undo") == [1, 9, 0, 0, 0, 0, 0, 0]
  expect outcome("{start}; undo") == "took back line 6: 2 -> 10, moving 2 cells"
  expect refusal("{start}; undo; undo; undo; undo") == "there's nothing to undo"
}

test "an undo is explained by the line that it took back" {
  expect outcome("order = 8; undo; explain order").lines().last()
    == "   5      -8       0  undo       took back line 4"
}

test "an undo never moves a held cell, and can be tried again after a release" {
  start = "order = 8; order[Coat] = 8; hold order[Paris]; hold order[Dress]; hold order[Milan, S]"
  reason = "taking back line 5 would move what's held by lines 6 and 8"
  expect refusal("{start}; undo") == reason and refusal("{start}; undo; undo") == reason
  expect outcome("{start}; undo; release order[Paris]; release order[Milan, S]; undo")
    == "took back line 5: 8 -> 4, moving 4 cells"
}

test "an undo may move the parts of a held total, but not the total" {
  start = "order = 16; hold total of order[Milan]; order[Milan, Coat] = 6"
  expect cells_after("{start}; hold total of order; undo") == [2, 2, 2, 2, 2, 2, 2, 2]
  expect refusal("{start}; undo; undo") == "taking back line 4 would move what's held by line 5"

  // The dresses weren't in line 6's selection.
  expect refusal("{start}; hold total of order[Dress]; undo")
    == "taking back line 6 would move what's held by line 7"
}

test "an undo that moves nothing is accepted under any hold" {
  expect outcome("order = 8; order = 8; hold order; undo")
    == "took back line 5: 8 -> 8, moving 0 cells"
}

test "an undo never leaves a cell outside its packs" {
  start = "order = 24; order = 48"
  expect refusal("{start}; pack 2 for order[Dress]; undo")
    == "taking back line 5 would leave order[Milan, Dress, S] at 3, which isn't a multiple of 2"
  expect cells_after("{start}; pack 3; undo") == [3, 3, 3, 3, 3, 3, 3, 3]
}

test "an undo never exceeds a budget, at the prices that apply now" {
  start = "price 10; order = 16; budget 160; spend 80 on order"
  expect outcome("{start}; undo") == "took back line 7: 8 -> 16, moving 8 cells"
  expect refusal("{start}; price 10.01 for order[Coat]; undo")
    == "line 6's budget is 160.00, and its cells would be worth 160.08"
  expect refusal("{start}; budget 79.99 for order[Paris]; undo")
    == "line 8's budget is 79.99, and its cells would be worth 80.00"
}

test "an undo passes over a statement that a budget refused" {
  expect outcome("price 10; budget 80; order = 8; order = 9; undo")
    == "took back line 6: 8 -> 0, moving 8 cells"
}

test "an undo is refused for holds first, then for packs, and last for a budget" {
  start = "price 1; order = 24; order = 16; budget 16; pack 2"
  expect refusal("{start}; hold order; undo").ends_with("held by line 9")
  expect refusal("{start}; undo").ends_with("isn't a multiple of 2")
  expect refusal("{start}; pack 1; undo").starts_with("line 7's budget")
}

test "an undo brings back the sizes that were cut" {
  plan = """
    dimension style: Coat, Dress
    dimension size: XS, S, M, L
    curve size: XS = 1, S = 3, M = 4, L = 2
    order = 40
    order[Coat] = 3
    show order[Coat] by size
    undo   # as they were
    """

  text = """
    line 3: curve size: XS = 1, S = 3, M = 4, L = 2
    line 4: order = 40
      0 -> 40, moving 8 cells
    line 5: order[Coat] = 3
      20 -> 3, moving 4 cells
    line 6: show order[Coat] by size
      size   total
      XS         0
      S          1
      M          1
      L          1
      total      3
    line 7: undo
      took back line 5: 3 -> 20, moving 4 cells

    The order
      style  XS   S   M  L  total
      Coat    2   6   8  4     20
      Dress   2   6   8  4     20
      total   4  12  16  8     40

    """

  expect report_of(plan) == Report { text, refused_count: 0 }
}

test "each undo goes one further back, as far as the start of the plan" {
  plan = """
    dimension store: Milan, Paris
    dimension style: Coat, Dress
    undo
    order = 40
    order[Milan] += 50%
    order[Paris, Coat] = 4
    undo
    undo
    show order by store, style
    undo
    undo
    """

  text = """
    line 3: undo
      REFUSED, and nothing changed: there's nothing to undo
    line 4: order = 40
      0 -> 40, moving 4 cells
    line 5: order[Milan] += 50%
      20 -> 30, moving 2 cells
    line 6: order[Paris, Coat] = 4
      10 -> 4, moving 1 cell
    line 7: undo
      took back line 6: 4 -> 10, moving 1 cell
    line 8: undo
      took back line 5: 30 -> 20, moving 2 cells
    line 9: show order by store, style
      store  Coat  Dress  total
      Milan    10     10     20
      Paris    10     10     20
      total    20     20     40
    line 10: undo
      took back line 4: 40 -> 0, moving 4 cells
    line 11: undo
      REFUSED, and nothing changed: there's nothing to undo

    The order
      store  Coat  Dress  total
      Milan     0      0      0
      Paris     0      0      0
      total     0      0      0

    """

  expect report_of(plan) == Report { text, refused_count: 2 }
}

test "an undo takes back a statement that moved nothing, and passes over one that was refused" {
  plan = """
    dimension store: Milan, Paris
    dimension style: Coat, Dress
    pack 6 for order[Dress]
    order[Dress] = 24
    order[Coat] = 10
    order[Coat] = 10
    order[Dress] = 25
    undo
    undo
    order[Milan, Coat] = 7
    undo
    undo
    """

  text = """
    line 3: pack 6 for order[Dress]
    line 4: order[Dress] = 24
      0 -> 24, moving 2 cells
    line 5: order[Coat] = 10
      0 -> 10, moving 2 cells
    line 6: order[Coat] = 10
      10 -> 10, moving 0 cells
    line 7: order[Dress] = 25
      REFUSED, and nothing changed: the cells that can move come in packs of 6, which can't make 25; try 24 or 30
    line 8: undo
      took back line 6: 10 -> 10, moving 0 cells
    line 9: undo
      took back line 5: 10 -> 0, moving 2 cells
    line 10: order[Milan, Coat] = 7
      0 -> 7, moving 1 cell
    line 11: undo
      took back line 10: 7 -> 0, moving 1 cell
    line 12: undo
      took back line 4: 24 -> 0, moving 2 cells

    The order
      store  Coat  Dress  total
      Milan     0      0      0
      Paris     0      0      0
      total     0      0      0

    """

  expect report_of(plan) == Report { text, refused_count: 1 }
}

test "an undo takes back a spend, and a later price still applies" {
  plan = """
    dimension store: Milan, Paris
    dimension style: Coat, Dress
    price 420 for order[Coat]
    price 180 for order[Dress]
    order = 40
    spend 6000 on order[Milan, Coat]
    price 400 for order[Coat]
    undo
    show value of order by store, style
    explain order[Milan]
    """

  text = """
    line 3: price 420 for order[Coat]
    line 4: price 180 for order[Dress]
    line 5: order = 40
      0 -> 40, moving 4 cells
    line 6: spend 6000 on order[Milan, Coat]
      10 -> 14, moving 1 cell, worth 5880.00
    line 7: price 400 for order[Coat]
    line 8: undo
      took back line 6: 14 -> 10, moving 1 cell
    line 9: show value of order by store, style
      store     Coat    Dress     total
      Milan  4000.00  1800.00   5800.00
      Paris  4000.00  1800.00   5800.00
      total  8000.00  3600.00  11600.00
    line 10: explain order[Milan]
      line  change  result  statement                         how
         5     +20      20  order = 40                        evenly
         6      +4      24  spend 6000 on order[Milan, Coat]  a part was assigned
         8      -4      20  undo                              took back line 6

    The order
      store  Coat  Dress  total
      Milan    10     10     20
      Paris    10     10     20
      total    20     20     40

    """

  expect report_of(plan) == Report { text, refused_count: 0 }
}

test "an undo brings back the cells that made up for a held total" {
  plan = """
    dimension store: Milan, Paris
    dimension style: Coat, Dress
    order = 40
    hold total of order[Milan]
    order[Milan, Coat] = 16
    undo
    explain order[Milan, Dress]
    explain order[Milan]
    explain order[Paris]
    """

  text = """
    line 3: order = 40
      0 -> 40, moving 4 cells
    line 4: hold total of order[Milan]
      held at 20
    line 5: order[Milan, Coat] = 16
      10 -> 16, moving 2 cells
    line 6: undo
      took back line 5: 16 -> 10, moving 2 cells
    line 7: explain order[Milan, Dress]
      line  change  result  statement                how
         3     +10      10  order = 40               evenly
         5      -6       4  order[Milan, Coat] = 16  to keep a held total
         6      +6      10  undo                     took back line 5
      still in force, from line 4: hold total of order[Milan]
    line 8: explain order[Milan]
      line  change  result  statement                how
         3     +20      20  order = 40               evenly
         5       0      20  order[Milan, Coat] = 16  only its parts moved: a part was assigned, to keep a held total
         6       0      20  undo                     only its parts moved: took back line 5
      still in force, from line 4: hold total of order[Milan]
    line 9: explain order[Paris]
      line  change  result  statement   how
         3     +20      20  order = 40  evenly

    The order
      store  Coat  Dress  total
      Milan    10     10     20
      Paris    10     10     20
      total    20     20     40

    """

  expect report_of(plan) == Report { text, refused_count: 0 }
}

test "a later curve still applies after an undo" {
  plan = """
    dimension style: Coat, Dress
    dimension size: XS, S, M, L
    curve size: S = 1, M = 1
    order[Coat] = 12
    curve size: M = 2, L = 1
    undo
    order[Coat] = 12
    explain order[Coat, M]
    explain order[Coat, S]
    """

  text = """
    line 3: curve size: S = 1, M = 1
    line 4: order[Coat] = 12
      0 -> 12, moving 2 cells
    line 5: curve size: M = 2, L = 1
    line 6: undo
      took back line 4: 12 -> 0, moving 2 cells
    line 7: order[Coat] = 12
      0 -> 12, moving 2 cells
    line 8: explain order[Coat, M]
      line  change  result  statement         how
         4      +6       6  order[Coat] = 12  by the fallback curve
         6      -6       0  undo              took back line 4
         7      +8       8  order[Coat] = 12  by the fallback curve
    line 9: explain order[Coat, S]
      line  change  result  statement         how
         4      +6       6  order[Coat] = 12  by the fallback curve
         6      -6       0  undo              took back line 4

    The order
      style  XS  S  M  L  total
      Coat    0  0  8  4     12
      Dress   0  0  0  0      0
      total   0  0  8  4     12

    """

  expect report_of(plan) == Report { text, refused_count: 0 }
}

test "an undo never overrides a later hold" {
  plan = """
    dimension store: Milan, Paris
    order = 40
    order = 60
    hold total of order[Paris]
    undo
    release total of order[Paris]
    undo
    """

  expect report_of(plan).text.contains("""
    line 5: undo
      REFUSED, and nothing changed: taking back line 3 would move what's held by line 4
    line 6: release total of order[Paris]
    line 7: undo
      took back line 3: 60 -> 40, moving 2 cells
    """)
}

test "an undo is refused by a hold, a pack and a budget in turn, until each is out of the way" {
  plan = """
    dimension store: Milan, Paris
    price 10
    order = 18
    order = 12
    budget 150
    pack 2
    hold order[Paris]
    undo
    release order[Paris]
    undo
    pack 3
    undo
    release budget
    release budget
    undo
    """

  text = """
    line 2: price 10
    line 3: order = 18
      0 -> 18, moving 2 cells
    line 4: order = 12
      18 -> 12, moving 2 cells
    line 5: budget 150
      worth 120.00, with 30.00 left
    line 6: pack 2
    line 7: hold order[Paris]
      held at 6
    line 8: undo
      REFUSED, and nothing changed: taking back line 4 would move what's held by line 7
    line 9: release order[Paris]
    line 10: undo
      REFUSED, and nothing changed: taking back line 4 would leave order[Milan] at 9, which isn't a multiple of 2
    line 11: pack 3
    line 12: undo
      REFUSED, and nothing changed: line 5's budget is 150.00, and its cells would be worth 180.00
    line 13: release budget
    line 14: release budget
      REFUSED, and nothing changed: there's no budget on exactly that; name the cells that its `budget` named
    line 15: undo
      took back line 4: 12 -> 18, moving 2 cells

    The order
      store  total
      Milan      9
      Paris      9
      total     18

    """

  expect report_of(plan) == Report { text, refused_count: 4 }
}
