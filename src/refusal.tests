import ./reports { Report, report_of }

test "a held total that rules out a number by itself is named alone, with its figure" {
  plan = """
    dimension store: Milan, Paris, Tokyo
    dimension style: Coat, Dress, Skirt, Shirt, Knit, Belt, Scarf
    order = 126
    # every store's and style's total is agreed
    hold total of order[Milan]
    hold total of order[Paris]
    hold total of order[Tokyo]
    hold total of order[Coat]
    hold total of order[Dress]
    hold total of order[Skirt]
    hold total of order[Shirt]
    hold total of order[Knit]
    hold total of order[Belt]
    hold total of order[Scarf]
    order[Tokyo, Scarf] = 19
    order[Scarf] += 6
    order[Belt or Scarf] = 17
    """

  expect report_of(plan).text == """
    line 3: order = 126
      0 -> 126, moving 21 cells
    line 5: hold total of order[Milan]
      held at 42
    line 6: hold total of order[Paris]
      held at 42
    line 7: hold total of order[Tokyo]
      held at 42
    line 8: hold total of order[Coat]
      held at 18
    line 9: hold total of order[Dress]
      held at 18
    line 10: hold total of order[Skirt]
      held at 18
    line 11: hold total of order[Shirt]
      held at 18
    line 12: hold total of order[Knit]
      held at 18
    line 13: hold total of order[Belt]
      held at 18
    line 14: hold total of order[Scarf]
      held at 18
    line 15: order[Tokyo, Scarf] = 19
      REFUSED, and nothing changed: it's part of a total that's held at 18 by line 14
    line 16: order[Scarf] += 6
      REFUSED, and nothing changed: its total is held at 18 by line 14
    line 17: order[Belt or Scarf] = 17
      REFUSED, and nothing changed: it includes a total that's held at 18 by line 13

    The order
      store  Coat  Dress  Skirt  Shirt  Knit  Belt  Scarf  total
      Milan     6      6      6      6     6     6      6     42
      Paris     6      6      6      6     6     6      6     42
      Tokyo     6      6      6      6     6     6      6     42
      total    18     18     18     18    18    18     18    126

    """
}

test "the earliest such hold that's in force is named, however its cells were written" {
  plan = """
    dimension store: Milan, Paris
    dimension style: Coat, Dress
    order = 80
    hold total of order[Coat]
    hold total of order[Milan]
    order[not Dress] = 10
    order[Milan, Coat] = 41
    order = 39
    release total of order[Coat]
    order[Milan, Coat] = 41
    order[Milan, Coat] = 40
    """

  expect report_of(plan).text == """
    line 3: order = 80
      0 -> 80, moving 4 cells
    line 4: hold total of order[Coat]
      held at 40
    line 5: hold total of order[Milan]
      held at 40
    line 6: order[not Dress] = 10
      REFUSED, and nothing changed: its total is held at 40 by line 4
    line 7: order[Milan, Coat] = 41
      REFUSED, and nothing changed: it's part of a total that's held at 40 by line 4
    line 8: order = 39
      REFUSED, and nothing changed: it includes a total that's held at 40 by line 4
    line 9: release total of order[Coat]
    line 10: order[Milan, Coat] = 41
      REFUSED, and nothing changed: it's part of a total that's held at 40 by line 5
    line 11: order[Milan, Coat] = 40
      20 -> 40, moving 2 cells

    The order
      store  Coat  Dress  total
      Milan    40      0     40
      Paris    20     20     40
      total    60     20     80

    """
}

test "a refusal that has another reason, or needs several holds, keeps its words" {
  plan = """
    dimension store: Milan, Paris, Tokyo
    dimension style: Coat, Dress
    order = 120
    hold total of order[Milan]
    hold total of order[Paris]
    order = 60
    hold order[Milan, Coat]
    order[Milan] = 10
    order[Milan, Coat] = 50
    order[Milan, Dress] = 30
    order[Milan, Dress] = 50
    """

  expect report_of(plan).text == """
    line 3: order = 120
      0 -> 120, moving 6 cells
    line 4: hold total of order[Milan]
      held at 40
    line 5: hold total of order[Paris]
      held at 40
    line 6: order = 60
      REFUSED, and nothing changed: no spread reaches 60 and keeps what's held by lines 4 and 5
    line 7: hold order[Milan, Coat]
      held at 20
    line 8: order[Milan] = 10
      REFUSED, and nothing changed: it includes 20 pieces held by line 7
    line 9: order[Milan, Coat] = 50
      REFUSED, and nothing changed: all of it is held, at 20, by line 7
    line 10: order[Milan, Dress] = 30
      REFUSED, and nothing changed: no spread reaches 30 and keeps what's held by lines 4 and 7
    line 11: order[Milan, Dress] = 50
      REFUSED, and nothing changed: it's part of a total that's held at 40 by line 4

    The order
      store  Coat  Dress  total
      Milan    20     20     40
      Paris    20     20     40
      Tokyo    20     20     40
      total    60     60    120

    """
}

test "a number that a held total rules out isn't said to be one that there may be a way to" {
  plan = """
    dimension store: Milan, Paris, Tokyo, Rome, Oslo, Lima
    dimension style: Coat, Dress, Skirt, Shirt, Knit
    pack 5 for order[Shirt]
    pack 4 for order[Knit]
    order = 1920
    hold total of order[Paris or Tokyo or Rome]
    hold total of order
    order[Tokyo or Oslo or Lima] = 1922
    """

  expect report_of(plan).text
    .contains("REFUSED, and nothing changed: it's part of a total that's held at 1920 by line 7\n")
}

test "a hold on the curve's only size refuses a change, until any spelling of it is released" {
  plan = """
    dimension style: Coat, Dress
    dimension size: S, M
    curve size: M = 1
    order = 14
    hold order[M]
    order = 20
    pack 2 for order[Dress]
    release total of order[M]
    release order[not S]
    order = 20
    """

  text = """
    line 3: curve size: M = 1
    line 4: order = 14
      0 -> 14, moving 2 cells
    line 5: hold order[M]
      held at 14
    line 6: order = 20
      REFUSED, and nothing changed: the cells that aren't held by line 5 are empty, and the curve gives them no share
    line 7: pack 2 for order[Dress]
      REFUSED, and nothing changed: order[Dress, M] is 7, which isn't a multiple of 2
    line 8: release total of order[M]
      REFUSED, and nothing changed: there's no hold on exactly that; write it as it was written after `hold`
    line 9: release order[not S]
    line 10: order = 20
      14 -> 20, moving 2 cells

    The order
      style  S   M  total
      Coat   0  10     10
      Dress  0  10     10
      total  0  20     20

    """

  expect report_of(plan) == Report { text, refused_count: 3 }
}

test "with unlike packs, the nearest targets that work may be far away" {
  plan = """
    dimension style: Coat, T-shirt
    pack 12 for order[Coat]
    pack 25 for order[T-shirt]
    order[Coat] = 120
    order[T-shirt] = 300
    order -= 5%
    hold total of order
    order[Coat] = 120
    order[Coat] = 324
    """

  text = """
    line 2: pack 12 for order[Coat]
    line 3: pack 25 for order[T-shirt]
    line 4: order[Coat] = 120
      0 -> 120, moving 1 cell
    line 5: order[T-shirt] = 300
      0 -> 300, moving 1 cell
    line 6: order -= 5%
      420 -> 399, moving 2 cells
    line 7: hold total of order
      held at 399
    line 8: order[Coat] = 120
      REFUSED, and nothing changed: the cells that can move come in packs of 12 and 25, which can't make 120 and keep what's held by line 7; try 24 or 324
    line 9: order[Coat] = 324
      24 -> 324, moving 2 cells

    The order
      style    total
      Coat       324
      T-shirt     75
      total      399

    """

  expect report_of(plan) == Report { text, refused_count: 1 }
}

test "a total that's all held is refused any number but its own, and eight holds are named" {
  plan = """
    dimension store: store1, store2, store3, store4, store5, store6, store7, store8, store9, store10
    order = 30
    hold order[store1]
    hold order[store2]
    hold order[store3]
    hold order[store4]
    hold order[store5]
    hold order[store6]
    hold order[store7]
    hold order[store8]
    hold order[store9]
    hold order[store10]
    order = 40
    order = 30
    """

  text = """
    line 2: order = 30
      0 -> 30, moving 10 cells
    line 3: hold order[store1]
      held at 3
    line 4: hold order[store2]
      held at 3
    line 5: hold order[store3]
      held at 3
    line 6: hold order[store4]
      held at 3
    line 7: hold order[store5]
      held at 3
    line 8: hold order[store6]
      held at 3
    line 9: hold order[store7]
      held at 3
    line 10: hold order[store8]
      held at 3
    line 11: hold order[store9]
      held at 3
    line 12: hold order[store10]
      held at 3
    line 13: order = 40
      REFUSED, and nothing changed: all of it is held, at 30, by lines 3, 4, 5, 6, 7, 8, 9, 10 and 2 more
    line 14: order = 30
      30 -> 30, moving 0 cells

    The order
      store    total
      store1       3
      store2       3
      store3       3
      store4       3
      store5       3
      store6       3
      store7       3
      store8       3
      store9       3
      store10      3
      total       30

    """

  expect report_of(plan) == Report { text, refused_count: 1 }
}
