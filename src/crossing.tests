// Plans for a chain of stores, where many totals are held and they cross.
import random
import ./plans { numbers }
import ./reports { report_of }

// Has `each` pieces in every cell, and holds the total of every store and of every style.
fn chain_of(stores: Int, styles: Int, each: Int) -> Text {
  var plan = ""
  var holds = ""
  for (name, count) in [("store", stores), ("style", styles)] {
    members = numbers(count).map(at => "{name}{at}")
    plan += "dimension {name}: {members.join(", ")}\n"
    for member in members { holds += "hold total of order[{member}]\n" }
  }

  "{plan}dimension size: S, M, L\norder = {stores * styles * 3 * each}\n{holds}"
}

// The different quantities of size M in the order that results.
fn mediums(plan: Str) -> List<Text> {
  rows = report_of(plan).order().filter(row => not row.contains("total"))
  Set.of(rows.map(row => copy row.words().list()[3])).keys().sorted()
}

test "10% more of 3 pieces is 3 or 4, in the last store as in the first" {
  expect mediums("{chain_of(20, 20, 3)}order[M] += 10%") == ["3", "4"]
}

test "10% more of a single piece is 1 or 2, and isn't refused" {
  expect mediums("{chain_of(20, 20, 1)}order[M] += 10%") == ["1", "2"]
}

test "a refusal says that it's the packs, when each store's T-shirts have to make up for its coats" {
  stores = ["Milan", "Paris", "Tokyo", "Rome", "Oslo"]
  plan = """
    dimension store: {stores.join(", ")}
    dimension style: Coat, T-shirt
    pack 6 for order[T-shirt]
    order = 1200
    {stores.map(store => "hold total of order[{store}]").join("\n")}
    order[Coat] = 500
    """

  expect report_of(plan).text.contains(
    "the cells that can move come in packs of 1 and 6, which can't make 500 "
      + "and keep what's held by lines 5, 6, 7, 8 and 9; try 498 or 504"
  )
}

test "giving Milan its first coats doesn't give Paris dresses, where it had none" {
  plan = """
    dimension store: Milan, Paris, Tokyo
    dimension style: Coat, Dress, Skirt
    pack 2 for order[Skirt]
    order[Milan, Dress] = 2
    order[Milan, Skirt] = 4
    order[Paris, Coat] = 5
    order[Paris, Skirt] = 6
    order[Tokyo] = 6
    order[Tokyo, Dress] = 4
    hold total of order[Milan]
    hold total of order[Paris]
    hold total of order[Tokyo]
    hold total of order[Coat]
    hold total of order[Dress]
    order[Milan, Coat] = 4
    show order[Paris, Dress]
    """

  report = report_of(plan)
  expect report.refused_count == 0
  expect report.text.contains("show order[Paris, Dress]\n  total  0\n")
}

test "when the holds leave a style just one total, a refusal names them, even for a small change" {
  plan = """
    dimension store: Milan, Paris, Tokyo
    dimension style: Coat, Dress, Skirt
    order[Milan, Coat or Skirt] = 600
    order[Paris, Skirt] = 700
    order[Tokyo, Dress] = 400
    hold total of order[Milan]
    hold total of order[Paris]
    hold total of order[Tokyo]
    hold total of order[Coat]
    hold total of order[Skirt]
    """

  (change, target) = each(("+= 5", 405), ("-= 1", 399), ("+= 50", 450))
  expect report_of("{plan}\norder[Dress] {change}").text.contains(
    "line 11: order[Dress] {change}\n  REFUSED, and nothing changed: "
      + "no spread reaches {target} and keeps what's held by lines 6, 7, 8, 9 and 10\n"
  )
}

// A half-empty table of up to 100 cells has the totals of some rows and columns held, and then the
// first column's total changes. An empty cell is filled if need be, so the totals alone say how far
// that can go. The targets are at and around those limits.
test "with no packs, a store's or a style's total is reached, or else the holds are named" (
  seed: u64,
) {
  set_time_limit(120s)
  var rng = random.new(seed)
  (row, column) = if rng.chance(0.5) { ("store", "style") } else { ("style", "store") }
  rows = numbers(rng.between(2, 10)).map(at => "{row}{at}")
  columns = numbers(rng.between(2, 10)).map(at => "{column}{at}")
  var plan = "dimension {row}: {rows.join(", ")}\ndimension {column}: {columns.join(", ")}\n"
  most = [9, 900, 9_000_000_000][rng.below(3)]
  cells = rows.map(_ => columns.map(_ => rng.below(2) * rng.below(most)))
  for at, line in cells {
    for other, pieces in line { plan += "order[{rows[at]}, {columns[other]}] = {pieces}\n" }
  }

  held_rows = numbers(rows.size)[rng.below(2)..].list()
  held_columns = numbers(columns.size)[rng.between(1, 2)..].list()
  for at in held_rows { plan += "hold total of order[{rows[at]}]\n" }
  for at in held_columns { plan += "hold total of order[{columns[at]}]\n" }

  // What the held rows have beyond the held columns has to go in the other columns.
  left = held_rows.sum(at => cells[at].sum()) - held_columns.sum(at => cells.sum(line => line[at]))
  for near in [left, cells.sum(line => line[0])] {
    target = max(near + rng.between(-3, 3), 0)
    is_too_few = held_columns.size == columns.size - 1 and target < left
    is_too_many = held_rows.size == rows.size and target > left
    outcome = report_of("{plan}order[{columns[0]}] = {target}").last_outcome()
    if is_too_few or is_too_many {
      expect outcome.contains("no spread reaches {target} and keeps what's held by line")
    } else {
      expect outcome.contains(" -> {target},")
    }
  }
}
