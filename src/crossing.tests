// Plans for a chain of stores, where many totals are held and they cross.
import ./fixtures { report_of }
import ./plans { numbers }
import ./script

// Has `each` pieces in every cell, and holds the total of every store and of every style.
fn chain_of(stores: Int, styles: Int, each: Int) -> Text {
  var plan = ""
  var holds = ""
  for (name, count) in [("store", stores), ("style", styles)] {
    members = numbers(count).map(at => "{name}{at}")
    plan += "dimension {name}: {members.join(", ")}\n"
    for member in members { holds += "hold total of order[{member}]\n" }
  }

  "{plan}dimension size: S, M, L\norder = {stores * styles * 3 * each}\n{holds}"
}

// The different quantities of size M in the order that results.
fn mediums(plan: Str) -> List<Text> {
  (_, table) = report_of(script.parse(plan)).text.cut_text("The order\n")
  rows = (table else panic("an order is printed")).lines().filter(row => not row.contains("total"))
  Set.of(rows.map(row => copy row.words().list()[3])).keys().sorted()
}

test "10% more of 3 pieces is 3 or 4, in the last store as in the first" {
  expect mediums("{chain_of(20, 20, 3)}order[M] += 10%") == ["3", "4"]
}

test "10% more of a single piece is 1 or 2, and isn't refused" {
  expect mediums("{chain_of(20, 20, 1)}order[M] += 10%") == ["1", "2"]
}

test "a refusal says that it's the packs, when each store's T-shirts have to make up for its coats" {
  stores = ["Milan", "Paris", "Tokyo", "Rome", "Oslo"]
  plan = """
    dimension store: {stores.join(", ")}
    dimension style: Coat, T-shirt
    pack 6 for order[T-shirt]
    order = 1200
    {stores.map(store => "hold total of order[{store}]").join("\n")}
    order[Coat] = 500
    """

  expect report_of(script.parse(plan)).text.contains(
    "the cells that can move come in packs of 1 and 6, which can't make 500 "
      + "and keep what's held by lines 5, 6, 7, 8 and 9; try 498 or 504"
  )
}

test "giving Milan its first coats doesn't give Paris dresses, where it had none" {
  plan = """
    dimension store: Milan, Paris, Tokyo
    dimension style: Coat, Dress, Skirt
    pack 2 for order[Skirt]
    order[Milan, Dress] = 2
    order[Milan, Skirt] = 4
    order[Paris, Coat] = 5
    order[Paris, Skirt] = 6
    order[Tokyo] = 6
    order[Tokyo, Dress] = 4
    hold total of order[Milan]
    hold total of order[Paris]
    hold total of order[Tokyo]
    hold total of order[Coat]
    hold total of order[Dress]
    order[Milan, Coat] = 4
    show order[Paris, Dress]
    """

  report = report_of(script.parse(plan))
  expect report.refused_count == 0
  expect report.text.contains("show order[Paris, Dress]\n  total  0\n")
}

test "when the holds leave a style just one total, a refusal names them, even for a small change" {
  plan = """
    dimension store: Milan, Paris, Tokyo
    dimension style: Coat, Dress, Skirt
    order[Milan, Coat or Skirt] = 600
    order[Paris, Skirt] = 700
    order[Tokyo, Dress] = 400
    hold total of order[Milan]
    hold total of order[Paris]
    hold total of order[Tokyo]
    hold total of order[Coat]
    hold total of order[Skirt]
    """

  (change, target) = each(("+= 5", 405), ("-= 1", 399), ("+= 50", 450))
  expect report_of(script.parse("{plan}\norder[Dress] {change}")).text.contains(
    "line 11: order[Dress] {change}\n  REFUSED, and nothing changed: "
      + "no spread reaches {target} and keeps what's held by lines 6, 7, 8, 9 and 10\n"
  )
}
