import ./reports { report_of }
import ./small_shop { outcome }

const history = """
  order = 16; order[Paris] = 16; order[Milan] = 0; order[Paris, Coat] = 6
  hold total of order[Paris]; order[Paris, Dress, M] = 7; order[Paris] = 1
  """

test "explain lists each statement that moved a quantity, and how" {
  expect outcome("{history}; explain order[Coat, Paris]") == """
    line  change  result  statement                   how
       4      +4       4  order = 16                  evenly
       5      +4       8  order[Paris] = 16           in proportion
       7      -2       6  order[Paris, Coat] = 6      assigned directly
       9      -2       4  order[Paris, Dress, M] = 7  to keep a held total
    still in force, from line 8: hold total of order[Paris]
    """
}

test "explain tells a total that stood still from one that nothing touched" {
  expect outcome("{history}; explain order[Paris]").contains(
    "9       0      14  order[Paris, Dress, M] = 7  "
      + "only its parts moved: a part was assigned, to keep a held total"
  )

  expect outcome("order[Milan] = 4; explain order[Paris]") == "0, and no statement has moved it"
}

test "a spread with no curve is explained as even, whatever curve comes later" {
  plan = """
    dimension store: Milan, Paris
    dimension size: S, M, L
    order = 60
    curve size: S = 1, M = 2, L = 1
    order += 60
    explain order[Milan, M]
    """

  expect report_of(plan).text == """
    line 3: order = 60
      0 -> 60, moving 6 cells
    line 4: curve size: S = 1, M = 2, L = 1
    line 5: order += 60
      60 -> 120, moving 6 cells
    line 6: explain order[Milan, M]
      line  change  result  statement    how
         3     +10      10  order = 60   evenly
         5     +10      20  order += 60  in proportion

    The order
      store   S   M   L  total
      Milan  20  20  20     60
      Paris  20  20  20     60
      total  40  40  40    120

    """
}

test "a curve is credited only for the cells that it covers" {
  plan = """
    dimension style: Coat, Dress
    dimension size: S, M, L, XL
    curve size for order[Coat]: S = 1, M = 2, L = 1
    order = 96
    explain order[Coat]
    explain order[Dress]
    explain order[M]
    """

  expect report_of(plan).text == """
    line 3: curve size for order[Coat]: S = 1, M = 2, L = 1
    line 4: order = 96
      0 -> 96, moving 7 cells
    line 5: explain order[Coat]
      line  change  result  statement   how
         4     +48      48  order = 96  by the fallback curve
    line 6: explain order[Dress]
      line  change  result  statement   how
         4     +48      48  order = 96  evenly
    line 7: explain order[M]
      line  change  result  statement   how
         4     +36      36  order = 96  by the fallback curve, evenly

    The order
      style   S   M   L  XL  total
      Coat   12  24  12   0     48
      Dress  12  12  12  12     48
      total  24  36  24  12     96

    """
}

test "a spread over sizes that the curve leaves out is explained as even" {
  plan = """
    dimension store: Milan, Paris
    dimension size: S, M, XL
    curve size: S = 1, M = 2
    order = 60
    hold total of order
    order[XL] = 6
    explain order[Milan, XL]
    explain order[Milan]
    """

  expect report_of(plan).text == """
    line 3: curve size: S = 1, M = 2
    line 4: order = 60
      0 -> 60, moving 4 cells
    line 5: hold total of order
      held at 60
    line 6: order[XL] = 6
      0 -> 6, moving 6 cells
    line 7: explain order[Milan, XL]
      line  change  result  statement      how
         6      +3       3  order[XL] = 6  evenly
      still in force, from line 5: hold total of order
    line 8: explain order[Milan]
      line  change  result  statement      how
         4     +30      30  order = 60     by the fallback curve
         6       0      30  order[XL] = 6  only its parts moved: evenly, to keep a held total
      still in force, from line 5: hold total of order

    The order
      store   S   M  XL  total
      Milan   9  18   3     30
      Paris   9  18   3     30
      total  18  36   6     60

    """
}
