import ./reports { Report, report_of }

const shop = """
  dimension store: Milan, Paris, "New York"
  dimension style: T-shirt, Milan, "not", "No. #5"
  dimension size: 38, 38.5
  """

fn action_of(line: Str) -> Action { parse("{shop}\n{line}").statements[0].action }

// The members that a selection picks in each dimension.
fn picks(written: Str) -> List<List<Size>> {
  :assign(selected, _) = action_of("{written} = 1") else panic("not an assignment")
  List.filled_by(3, dimension => selected.members(dimension))
}

fn mistakes_in(source: Str) -> List<Text> {
  _ = parse(source) catch e { return e.all.map(m => "{m.line}:{m.column}: {m.message}") }
  []
}

// The one mistake in a statement, with its column.
fn mistake(line: Str) -> Text { mistakes_in("{shop}\n{line}").join("\n").trim_prefix("4:") }

test "a statement keeps its line and its text, without the comment" {
  script = parse("\u{feff}# Spring\r\n\r\n{shop}\n  order[\"No. #5\"] = 4  # four\n")
  expect script.statements.map(statement => (statement.line, statement.text))
    == [(6, "order[\"No. #5\"] = 4")]
}

test "a selection picks members by name, in any order and any case" {
  expect picks("order") == [[0, 1, 2], [0, 1, 2, 3], [0, 1]]
  expect picks("order[38.5, paris]") == [[1], [0, 1, 2, 3], [1]]
  expect picks("order[Store: Paris, size: 38.5]") == picks("order[38.5, Paris]")
  expect picks("order[\"New York\" or Milan, style: Milan]") == [[0, 2], [1], [0, 1]]
  expect picks("order[not Paris or Milan, \"not\"]") == [[2], [2], [0, 1]]
}

test "a mistake in a selection says where it is" {
  expect mistake("order[Rome] = 1") == "7: \"Rome\" isn't a member of any dimension"
  expect mistake("order[shop: Paris] = 1") == "7: \"shop\" isn't a dimension"
  expect mistake("order[Paris or 38] = 1") == "16: \"38\" isn't a member of store"
  expect mistake("order[Milan] = 1")
    == "7: \"Milan\" is in several dimensions; name one, as in `store: ...`"
  expect mistake("order[38, 38.5] = 1") == "11: size is named twice; join its members with `or`"
  expect mistake("order[not 38 or 38.5] = 1") == "7: this leaves out every size"
  expect mistake("order[] = 1") == "7: expected a name"
  expect mistake("order[\"Paris] = 1") == "7: this quote isn't closed"
  expect mistake("order[\"\u{1b}\"] = 1") == "8: a control character isn't allowed here"
}

test "a quantity is a whole number within the limit" {
  for written in ["1.5", "-1", "1000000000001", "99999999999999999999"] {
    expect mistake("order = {written}") == "9: expected a whole number from 0 to 1000000000000"
  }

  expect mistake("order = 1000000000000") == ""
  expect mistake("order = 1,200") == "10: expected the end of the line"
}

test "dimensions come first, and have different names and members" {
  expect mistakes_in("dimension a: x, X\norder[x] = 1") == ["1:17: \"X\" is listed twice"]
  expect mistake("dimension Size: S") == "11: \"Size\" is already a dimension"
  expect mistakes_in("order = 1\ndimension a: x")
    == ["2:1: dimensions have to come before all other statements"]
}

test "a dimension may be named total, though a member may not" {
  expect mistakes_in("dimension total: a, b") == []
  expect mistakes_in("dimension style: total, Dress")
    == ["1:18: \"total\" can't be a member, since in a table it would look like a subtotal"]
}

test "every statement's mistake is reported" {
  expect mistakes_in("order = \norder = 1\norder 1").size == 2
}

test "a curve weighs the members of one dimension" {
  expect action_of("curve size: 38.5 = 3") is :curve(_, curve) and curve.weights == [0, 3]
  expect mistake("curve size: 38 = 0") == "7: \"size\" needs a weight above 0"
  expect mistake("curve size: 38 = 1, 38 = 2") == "21: \"38\" is listed twice"
  expect mistake("curve size for order[38]: 38 = 1")
    == "7: \"size\" can't also be named after `for`"
  expect mistake("curve size: 38 = 1\ncurve store: Paris = 1")
    == "5:7: \"store\" isn't the dimension that the earlier curves are for"
}

test "a pack has at least one piece" {
  expect action_of("pack 6 for order[T-shirt]") is :pack(_, 6)
  expect mistake("pack 0") == "6: expected a whole number from 1 to 1000000"
}

test "a price is in cents, and has at most two decimal places" {
  for (written, cents) in [
    ("129.50", 12_950),
    ("185.5", 18_550),
    ("420", 42_000),
    ("0.01", 1),
    (".5", 50),
    ("5.", 500),
    ("10000000.00", 1_000_000_000),
  ] {
    expect action_of("price {written} for order[Paris]") is :price(_, price) and price == cents
  }

  for written in ["0", "0.001", "1.500", "10000000.01", "-1", "$5", ".", "1.2.", "9".repeat(20)] {
    expect mistake("price {written}")
      == "7: expected money from 0.01 to 10000000.00, with at most two decimal places"
  }

  expect mistake("price 1,200") == "8: expected the end of the line"
}

test "a budget is from 0 to a trillion" {
  expect action_of("budget 0") is :budget(_, 0)
  expect action_of("budget 1000000000000.00 for order[Paris]") is :budget(_, 100_000_000_000_000)
  expect action_of("release budget") is :release_budget(_)
  expect mistake("budget 1000000000000.01")
    == "8: expected money from 0.00 to 1000000000000.00, with at most two decimal places"
}

test "a sum to spend is from 0 to a trillion, and is on a selection" {
  expect action_of("spend 0 on order") is :spend(_, 0)
  expect action_of("spend 1000000000000 on order[Paris]") is :spend(_, 100_000_000_000_000)
  expect mistake("spend 1000000000000.01 on order").starts_with("7: expected money from 0.00 to ")
  expect mistake("spend 5") == "8: expected `on`"
}

test "a table may be of value" {
  expect action_of("show value of order by size") is :show(:money, _, _)
  expect mistake("show value order") == "12: expected `of`"
}

test "a mistake in an assignment says what was expected" {
  expect mistake("oder = 1").starts_with("1: expected dimension, curve, ")
  expect mistake("order 1") == "7: expected `=`, `+=` or `-=`"
  for written in ["%", ".%", "1.125%", "1.2.%", "99999999999999999999%"] {
    expect mistake("order = {written}") == "9: expected a percentage such as 20% or 12.75%"
  }
}

test "an undo is alone on its line" {
  expect action_of("  undo  # as they were") is :undo
  for rest in ["2", "order", "undo", "= 4"] {
    expect mistake("undo {rest}") == "6: expected the end of the line"
  }

  expect mistake("undo2").starts_with("1: expected dimension, curve, ")
}

test "undo can still be the name of a dimension or a member" {
  expect mistakes_in("dimension undo: undo, redo\norder[undo] = 1\nshow order by undo") == []
}

test "a table is by different dimensions" {
  expect action_of("show order by size, store") is :show(:pieces, _, by) and by == [2, 0]
  expect mistake("show order by size, Size") == "21: \"Size\" is listed twice"
}

test "a plan whose lines end with CR alone isn't taken for one long comment" {
  expect mistakes_in("# Spring\rdimension size: S, M\rorder = 5\r")
    == ["1:9: a control character isn't allowed here"]
}

test "what an editor may show as the next line is never skipped as part of a comment" {
  line_break = each("\n", "\r\n", "\r", "\u{b}", "\u{c}", "\u{85}", "\u{2028}", "\u{2029}")
  source = "{each("", "order = 1 ")}# a note{line_break}hold order"
  expect not mistakes_in(source).is_empty()
    or parse(source).statements.any(statement => statement.text == "hold order")
}

test "a comment may have anything but the start of another line" {
  expect mistakes_in("order = 1 # \u{200f}32\" \u{1b}\t\u{c}\r\r\n") == []
}

test "a # in a list of members starts a comment unless it's quoted, and lines may end in CR LF" {
  plan = """
    dimension style: "Coat #101", Dress #102, Skirt
    dimension size: S, M
    order = 12  # a draft
    explain order["coat #101", M]
    """

  text = """
    line 3: order = 12
      0 -> 12, moving 4 cells
    line 4: explain order["coat #101", M]
      line  change  result  statement   how
         3      +3       3  order = 12  evenly

    The order
      style      S  M  total
      Coat #101  3  3      6
      Dress      3  3      6
      total      6  6     12

    """

  expect report_of(plan.replace("\n", "\r\n") + "\r\n") == Report { text, refused_count: 0 }
}
