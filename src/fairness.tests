// Rounding to packs mustn't pile up on one store or size.
import ./fixtures { report_of }
import ./plans { numbers }
import ./script

fn dimension(name: Str, count: Int) -> Text {
  "dimension {name}: {numbers(count).map(at => "{name}{at + 1}").join(", ")}\n"
}

fn printed(plan: Str) -> Text { report_of(script.parse(plan)).text }

const curve = "dimension size: S, M, L\ncurve size: S = 1, M = 2, L = 1\n"

test "a style keeps its size curve beside other styles' packs, and as the order grows" {
  plan = dimension("store", 50) + dimension("style", 10) + curve + """
    pack 24 for order[not style10]
    order = 560
    show order[style10] by size
    order = 5600
    show order[style10] by size
    undo
    undo
    """

  expect printed(plan) == """
    line 4: curve size: S = 1, M = 2, L = 1
    line 5: pack 24 for order[not style10]
    line 6: order = 560
      0 -> 560, moving 77 cells
    line 7: show order[style10] by size
      size   total
      S         14
      M         28
      L         14
      total     56
    line 8: order = 5600
      560 -> 5600, moving 77 cells
    line 9: show order[style10] by size
      size   total
      S        140
      M        280
      L        140
      total    560
    line 10: undo
      took back line 8: 5600 -> 560, moving 77 cells
    line 11: undo
      took back line 6: 560 -> 0, moving 77 cells

    The order
      store  style  S  M  L  total
      total         0  0  0      0

    """
}

test "a style keeps its size curve in two colors" {
  plan = dimension("store", 100)
    + dimension("style", 10)
    + dimension("color", 2)
    + curve
    + "pack 12 for order[not style10]\norder = 600\nshow order[style10] by size"

  expect printed(plan).contains("""
      0 -> 600, moving 105 cells
    line 8: show order[style10] by size
      size   total
      S         15
      M         30
      L         15
      total     60
    """)
}
