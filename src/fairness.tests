// Rounding to packs mustn't pile up on one store or size.
import ./fixtures { report_of }
import ./plans { numbers }
import ./script

fn dimension(name: Str, count: Int) -> Text {
  "dimension {name}: {numbers(count).map(at => "{name}{at + 1}").join(", ")}\n"
}

fn printed(plan: Str) -> Text { report_of(script.parse(plan)).text }

const curve = "dimension size: S, M, L\ncurve size: S = 1, M = 2, L = 1\n"

test "a style keeps its size curve beside other styles' packs, and as the order grows" {
  plan = dimension("store", 50) + dimension("style", 10) + curve + """
    pack 24 for order[not style10]
    order = 560
    show order[style10] by size
    order = 5600
    show order[style10] by size
    undo
    undo
    """

  expect printed(plan) == """
    line 4: curve size: S = 1, M = 2, L = 1
    line 5: pack 24 for order[not style10]
    line 6: order = 560
      0 -> 560, moving 77 cells
    line 7: show order[style10] by size
      size   total
      S         14
      M         28
      L         14
      total     56
    line 8: order = 5600
      560 -> 5600, moving 77 cells
    line 9: show order[style10] by size
      size   total
      S        140
      M        280
      L        140
      total    560
    line 10: undo
      took back line 8: 5600 -> 560, moving 77 cells
    line 11: undo
      took back line 6: 560 -> 0, moving 77 cells

    The order
      store  style  S  M  L  total
      total         0  0  0      0

    """
}

test "a style keeps its size curve in two colors" {
  plan = dimension("store", 100)
    + dimension("style", 10)
    + dimension("color", 2)
    + curve
    + "pack 12 for order[not style10]\norder = 600\nshow order[style10] by size"

  expect printed(plan).contains("""
      0 -> 600, moving 105 cells
    line 8: show order[style10] by size
      size   total
      S         15
      M         30
      L         15
      total     60
    """)
}

fn holds(name: Str, count: Int) -> Text {
  numbers(count).map(at => "hold total of order[{name}{at + 1}]\n").join("")
}

fn sizes_by_store(styles: Int, start: Str) -> Text {
  plan = dimension("store", 2) + dimension("style", styles) + dimension("size", 5) + start
  printed("{plan}{holds("style", styles)}order[size3] += 25%\nshow order by store, size")
}

test "under held totals, stores that are alike share a size's increase" {
  text = sizes_by_store(40, "order = 800\n" + each("", holds("store", 2)))
  expect text.contains("  160 -> 200, moving 80 cells\n")
  expect text.contains("""
      store   size1  size2  size3  size4  size5  total
      store1     75     75    100     75     75    400
      store2     75     75    100     75     75    400
      total     150    150    200    150    150    800
    """)
}

test "under held totals, stores that are alike share a size's increase in packs" {
  text = sizes_by_store(16, "pack 6\norder = 1920\n")
  expect text.contains("  384 -> 480, moving 32 cells\n")
  expect text.contains("""
      store   size1  size2  size3  size4  size5  total
      store1    180    180    240    180    180    960
      store2    180    180    240    180    180    960
      total     360    360    480    360    360   1920
    """)
}
