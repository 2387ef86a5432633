import ./reports { report_of }

test "a held total that rules out a number by itself is named alone, with its figure" {
  plan = """
    dimension store: Milan, Paris, Tokyo
    dimension style: Coat, Dress, Skirt, Shirt, Knit, Belt, Scarf
    order = 126
    # every store's and style's total is agreed
    hold total of order[Milan]
    hold total of order[Paris]
    hold total of order[Tokyo]
    hold total of order[Coat]
    hold total of order[Dress]
    hold total of order[Skirt]
    hold total of order[Shirt]
    hold total of order[Knit]
    hold total of order[Belt]
    hold total of order[Scarf]
    order[Tokyo, Scarf] = 19
    order[Scarf] += 6
    order[Belt or Scarf] = 17
    """

  expect report_of(plan).text == """
    line 3: order = 126
      0 -> 126, moving 21 cells
    line 5: hold total of order[Milan]
      held at 42
    line 6: hold total of order[Paris]
      held at 42
    line 7: hold total of order[Tokyo]
      held at 42
    line 8: hold total of order[Coat]
      held at 18
    line 9: hold total of order[Dress]
      held at 18
    line 10: hold total of order[Skirt]
      held at 18
    line 11: hold total of order[Shirt]
      held at 18
    line 12: hold total of order[Knit]
      held at 18
    line 13: hold total of order[Belt]
      held at 18
    line 14: hold total of order[Scarf]
      held at 18
    line 15: order[Tokyo, Scarf] = 19
      REFUSED, and nothing changed: it's part of a total that's held at 18 by line 14
    line 16: order[Scarf] += 6
      REFUSED, and nothing changed: its total is held at 18 by line 14
    line 17: order[Belt or Scarf] = 17
      REFUSED, and nothing changed: it includes a total that's held at 18 by line 13

    The order
      store  Coat  Dress  Skirt  Shirt  Knit  Belt  Scarf  total
      Milan     6      6      6      6     6     6      6     42
      Paris     6      6      6      6     6     6      6     42
      Tokyo     6      6      6      6     6     6      6     42
      total    18     18     18     18    18    18     18    126

    """
}

test "the earliest such hold that's in force is named, however its cells were written" {
  plan = """
    dimension store: Milan, Paris
    dimension style: Coat, Dress
    order = 80
    hold total of order[Coat]
    hold total of order[Milan]
    order[not Dress] = 10
    order[Milan, Coat] = 41
    order = 39
    release total of order[Coat]
    order[Milan, Coat] = 41
    order[Milan, Coat] = 40
    """

  expect report_of(plan).text == """
    line 3: order = 80
      0 -> 80, moving 4 cells
    line 4: hold total of order[Coat]
      held at 40
    line 5: hold total of order[Milan]
      held at 40
    line 6: order[not Dress] = 10
      REFUSED, and nothing changed: its total is held at 40 by line 4
    line 7: order[Milan, Coat] = 41
      REFUSED, and nothing changed: it's part of a total that's held at 40 by line 4
    line 8: order = 39
      REFUSED, and nothing changed: it includes a total that's held at 40 by line 4
    line 9: release total of order[Coat]
    line 10: order[Milan, Coat] = 41
      REFUSED, and nothing changed: it's part of a total that's held at 40 by line 5
    line 11: order[Milan, Coat] = 40
      20 -> 40, moving 2 cells

    The order
      store  Coat  Dress  total
      Milan    40      0     40
      Paris    20     20     40
      total    60     20     80

    """
}

test "a refusal that has another reason, or needs several holds, keeps its words" {
  plan = """
    dimension store: Milan, Paris, Tokyo
    dimension style: Coat, Dress
    order = 120
    hold total of order[Milan]
    hold total of order[Paris]
    order = 60
    hold order[Milan, Coat]
    order[Milan] = 10
    order[Milan, Coat] = 50
    order[Milan, Dress] = 30
    order[Milan, Dress] = 50
    """

  expect report_of(plan).text == """
    line 3: order = 120
      0 -> 120, moving 6 cells
    line 4: hold total of order[Milan]
      held at 40
    line 5: hold total of order[Paris]
      held at 40
    line 6: order = 60
      REFUSED, and nothing changed: no spread reaches 60 and keeps what's held by lines 4 and 5
    line 7: hold order[Milan, Coat]
      held at 20
    line 8: order[Milan] = 10
      REFUSED, and nothing changed: it includes 20 pieces held by line 7
    line 9: order[Milan, Coat] = 50
      REFUSED, and nothing changed: all of it is held, at 20, by line 7
    line 10: order[Milan, Dress] = 30
      REFUSED, and nothing changed: no spread reaches 30 and keeps what's held by lines 4 and 7
    line 11: order[Milan, Dress] = 50
      REFUSED, and nothing changed: it's part of a total that's held at 40 by line 4

    The order
      store  Coat  Dress  total
      Milan    20     20     40
      Paris    20     20     40
      Tokyo    20     20     40
      total    60     60    120

    """
}

test "a number that a held total rules out isn't said to be one that there may be a way to" {
  plan = """
    dimension store: Milan, Paris, Tokyo, Rome, Oslo, Lima
    dimension style: Coat, Dress, Skirt, Shirt, Knit
    pack 5 for order[Shirt]
    pack 4 for order[Knit]
    order = 1920
    hold total of order[Paris or Tokyo or Rome]
    hold total of order
    order[Tokyo or Oslo or Lima] = 1922
    """

  expect report_of(plan).text
    .contains("REFUSED, and nothing changed: it's part of a total that's held at 1920 by line 7\n")
}
