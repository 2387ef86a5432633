import ./fixtures { report_of }
import ./script

test "budgets overlap, are replaced and released, and refuse what would exceed them" {
  plan = """
    dimension store: Milan, Paris
    dimension style: Coat, Dress
    price 100
    price 300 for order[Coat]
    order = 80
    budget 20000
    budget 9000 for order[Paris]
    order[Paris, Dress] += 10
    order[Paris, Dress] += 1
    order = 200
    price 300.01 for order[Coat]
    budget 8000 for order[not Milan]
    order[Paris, Coat] += 1
    budget 9300 for order[not Milan]
    order[Paris, Coat] += 1
    release budget for order[Paris]
    release budget
    order += 100%
    show value of order by store
    """

  expect report_of(script.parse(plan)).text == """
    line 3: price 100
    line 4: price 300 for order[Coat]
    line 5: order = 80
      0 -> 80, moving 4 cells
    line 6: budget 20000
      worth 16000.00, with 4000.00 left
    line 7: budget 9000 for order[Paris]
      worth 8000.00, with 1000.00 left
    line 8: order[Paris, Dress] += 10
      20 -> 30, moving 1 cell
    line 9: order[Paris, Dress] += 1
      REFUSED, and nothing changed: line 7's budget is 9000.00, and its cells would be worth 9100.00
    line 10: order = 200
      REFUSED, and nothing changed: line 6's budget is 20000.00, and its cells would be worth 37800.00
    line 11: price 300.01 for order[Coat]
      REFUSED, and nothing changed: line 7's budget is 9000.00, and its cells would be worth 9000.20
    line 12: budget 8000 for order[not Milan]
      REFUSED, and nothing changed: line 12's budget is 8000.00, and its cells would be worth 9000.00
    line 13: order[Paris, Coat] += 1
      REFUSED, and nothing changed: line 7's budget is 9000.00, and its cells would be worth 9300.00
    line 14: budget 9300 for order[not Milan]
      worth 9000.00, with 300.00 left
    line 15: order[Paris, Coat] += 1
      20 -> 21, moving 1 cell
    line 16: release budget for order[Paris]
    line 17: release budget
    line 18: order += 100%
      91 -> 182, moving 4 cells
    line 19: show value of order by store
      store     total
      Milan  16000.00
      Paris  18600.00
      total  34600.00

    The order
      store  Coat  Dress  total
      Milan    40     40     80
      Paris    42     60    102
      total    82    100    182

    """
}
