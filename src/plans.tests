// Makes up plans for the model to judge, and writes them out. It shares no code with the program.
import random

pub data Dimension { name: Text, members: List<Text> }

// The last dimension is size. In the cells' numbers it changes fastest, and the first slowest.
pub data Shop { dimensions: List<Dimension> }

// Takes a dimension's name and its members, as in "size S M L", for each dimension.
pub fn shop_of(dimensions: [Str]) -> Shop {
  Shop {
    dimensions: dimensions.map(line => {
      words = line.words().map(word => copy word)
      Dimension { name: words[0], members: copy words[1..] }
    }),
  }
}

// Takes a name and a count for each dimension. The members of ("size", 2) are size1 and size2.
pub fn numbered_shop(counts: [(Str, Int)]) -> Shop {
  Shop {
    dimensions: counts.map(((name, count)) => {
      Dimension { name, members: numbers(count).map(at => "{name}{at + 1}") }
    }),
  }
}

// The lines that begin a plan for this shop.
pub fn Shop.declarations(self) -> Text {
  written(self, [], numbers(@dimensions.size)).join("\n") + "\n"
}

// The lines that hold the total of each member of one dimension.
pub fn Shop.holds(self, dimension: Int) -> Text {
  @dimensions[dimension].members.map(member => "hold total of order[{member}]\n").join("")
}

pub fn numbers(count: Int) -> List<Int> { List.filled_by(count, at => Int(at)) }

pub fn total(quantities: [Int], cells: [Int]) -> Int { cells.sum(cell => quantities[cell]) }

// For each dimension, the positions of the members that are picked, in rising order.
pub data Area { picks: List<List<Int>> }

pub fn Area.narrowed(self, dimension: Int, member: Int) -> Area {
  var part = copy self
  part.picks[dimension] = [member]
  part
}

pub fn Shop.whole(self) -> Area {
  Area { picks: @dimensions.map(dimension => numbers(dimension.members.size)) }
}

// All the cells that have one member.
pub fn Shop.member(self, dimension: Int, member: Int) -> Area {
  @whole().narrowed(dimension, member)
}

pub fn Shop.cells(self, area: Area) -> List<Int> {
  var cells: List<Int> = [0]
  for at, dimension in @dimensions {
    cells = cells.flat_map(cell => area.picks[at].map(pick => cell * dimension.members.size + pick))
  }

  cells
}

// The position of a cell's member in one dimension.
pub fn Shop.member_of(self, cell: Int, dimension: Int) -> Int {
  var rest = cell
  for later in @dimensions[dimension + 1..] { rest /= later.members.size }
  rest % @dimensions[dimension].members.size
}

pub fn Shop.name_of(self, cell: Int) -> Text {
  names = numbers(@dimensions.size).map(at => copy @dimensions[at].members[@member_of(cell, at)])
  "order[{names.join(", ")}]"
}

// Reads every cell from a table of the whole order, which has to have two dimensions or more.
pub fn Shop.cells_in(self, table: [Text]) -> List<Int> {
  var cells = @cells(@whole()).map(_ => 0)
  last = @dimensions.size - 1
  for line in table[1..] {
    row = line.words().map(word => copy word)
    if row.has("total") { continue }
    var area = @whole()
    for at in 0..last {
      area.picks[at] = [@dimensions[at].members.find(row[at]) else panic("a name")]
    }

    for at, cell in @cells(area) { cells[cell] = row[last + at].to_int() else panic("a number") }
  }

  cells
}

pub data Held { area: Area, is_total: Bool }

// A percentage is in hundredths, and without an area it's of the left side.
pub type Amount = pieces(Int) | total(Area) | percent(Int, Area?)

pub table Operator | symbol: Str {
  set              | "="
  add              | "+="
  subtract         | "-="
}

// The right side is `first`, and then each of `rest` with its sign, which is 1 or -1.
pub data Assignment { area: Area, operator: Operator, first: Amount, rest: List<(Int, Amount)> }

pub type Step =
  | assign(Assignment)
  | hold(Held)
  | release(Held)
  | pack(Area, Int)
  | curve(Area, weights: List<Int>)
  | show(Area, by: List<Int>)
  | explain(Area)
  | price(Area, cents: Int)
  | show_value(Area, by: List<Int>)
  | budget(Area, cents: Int)
  | release_budget(Area)
  | spend(Area, cents: Int)
  | undo

pub fn assigning(area: Area, pieces: Int) -> Step {
  :assign(Assignment { area, operator: :set, first: :pieces(pieces), rest: [] })
}

// Writes a plan, naming its dimensions in the order of `layout`. Each selection has several
// spellings, and the writer takes them in turn.
type Writer { shop: read Shop, layout: [Int], turn: Int = 0 }

pub fn written(shop: Shop, steps: [Step], layout: [Int]) -> List<Text> {
  var writer = Writer { shop, layout }
  var lines = layout.map(at => {
    "dimension {shop.dimensions[at].name}: {shop.dimensions[at].members.join(", ")}"
  })

  for step in steps { lines.push(writer.step(step)) }
  lines
}

fn Writer.step(edit self, step: Step) -> Text {
  match step {
    :assign(assignment) => {
      var line = "{@area(assignment.area)} {assignment.operator.symbol} {@amount(assignment.first)}"
      for (sign, amount) in assignment.rest {
        line += " {if sign > 0 { "+" } else { "-" }} {@amount(amount)}"
      }

      line
    }
    :hold(held) => "hold {@held(held)}"
    :release(held) => "release {@held(held)}"
    :pack(area, pack) => "pack {pack} for {@area(area)}"
    :curve(area, weights) => {
      sizes = @shop.dimensions[@shop.dimensions.size - 1].members
      listed = numbers(sizes.size).map(at => "{sizes[at]} = {weights[at]}").join(", ")
      "curve size for {@area(area)}: {listed}"
    }
    :show(area, by) => "show {@table(area, by)}"
    :explain(area) => "explain {@area(area)}"
    :price(area, cents) => "price {in_money(cents)} for {@area(area)}"
    :show_value(area, by) => "show value of {@table(area, by)}"
    :budget(area, cents) => "budget {in_money(cents)} for {@area(area)}"
    :release_budget(area) => "release budget for {@area(area)}"
    :spend(area, cents) => "spend {in_money(cents)} on {@area(area)}"
    :undo => "undo"
  }
}

pub fn in_money(cents: Int) -> Text { "{cents / 100}.{cents / 10 % 10}{cents % 10}" }

fn Writer.table(edit self, area: Area, by: [Int]) -> Text {
  names = by.map(at => copy @shop.dimensions[at].name).join(", ")
  "{@area(area)}{if by.is_empty() { "" } else { " by " }}{names}"
}

fn Writer.held(edit self, held: Held) -> Text {
  "{if held.is_total { "total of " } else { "" }}{@area(held.area)}"
}

fn Writer.amount(edit self, amount: Amount) -> Text {
  match amount {
    :pieces(count) => "{count}"
    :total(area) => @area(area)
    :percent(part, area) => {
      base = if area is some(other) { " of {@area(other)}" } else { "" }
      "{part / 100}.{(part % 100).zero_pad(2)}%{base}"
    }
  }
}

fn Writer.area(edit self, area: Area) -> Text {
  var filters = List<Text>()
  for at in copy @layout {
    dimension = @shop.dimensions[at]
    left_out = numbers(dimension.members.size).filter(member => not area.picks[at].has(member))
    if left_out.is_empty() { continue }

    @turn += 1
    is_negated = @turn % 2 == 0
    named = if is_negated { left_out.reversed() } else { area.picks[at] }
    prefix = if @turn % 3 == 0 { "{dimension.name}: " } else { "" }
    names = named.map(member => copy dimension.members[member]).join(" or ")
    filters.push("{prefix}{if is_negated { "not " } else { "" }}{names}")
  }

  if filters.is_empty() { "order" } else { "order[{filters.join(", ")}]" }
}

const shops = [
  shop_of(["store Milan Paris", "style Coat Dress", "size S M"]),
  shop_of(["store Milan Paris Tokyo", "style Coat Dress Skirt", "size S M"]),
  shop_of(["store Milan Paris Tokyo", "style Coat Dress", "color Black Camel", "size S M L"]),
  shop_of(["year Now Next", "buyer Ada", "style Coat Dress Skirt", "size S M"]),
]

type Generator { shop: Shop, rng: random.Rng, holds: List<Held> = [], budgeted: List<Area> = [] }

// A plan begins with packs and a draft, so that its other steps have something to work on.
pub fn generated(seed: u64) -> (Shop, List<Step>) {
  var rng = random.new(seed)
  shop = shops[rng.below(shops.size)]
  var maker = Generator { shop, rng }, steps = List<Step>()
  for _ in 0..maker.rng.below(3) { steps.push(maker.pack()) }
  for _ in 0..maker.rng.below(2) { steps.push(maker.curve()) }
  for _ in 0..3 { steps.push(maker.assign(:set, :pieces(maker.rng.below(13)))) }
  for _ in 0..14 { steps.push(maker.step()) }
  for _ in 0..3 { steps.push(:explain(maker.area())) }
  (shop, steps)
}

fn Generator.step(edit self) -> Step {
  match @rng.below(20) {
    0..=5 => @assign(:set, :pieces(@rng.below(13)))
    6..=9 => @assign(Operator.all[@rng.below(3)], @amount())
    10..=14 => {
      held = Held { area: @area(), is_total: @rng.chance(0.65) }
      @holds.push(held)
      :hold(held)
    }
    15 => :release(@rng.choice(@holds) else Held { area: @area(), is_total: true })
    16 => :release(Held {
      area: @rng.choice(@holds)?.area else @area(),
      is_total: @rng.chance(0.5),
    })
    17 => @pack()
    18 => @curve()
    else => :show(@area(), @by())
  }
}

fn Generator.by(edit self) -> List<Int> {
  count = @shop.dimensions.size
  @rng.sample(numbers(count), @rng.below(count + 1))
}

// Mixes statements about money into a generated plan. Most plans begin by pricing every cell.
pub fn with_money(seed: u64) -> (Shop, List<Step>) {
  (shop, plain) = generated(seed)
  var maker = Generator { shop, rng: random.new(~seed) }, steps = List<Step>()
  if maker.rng.chance(0.85) { steps.push(:price(shop.whole(), maker.price())) }
  for step in plain {
    if maker.rng.chance(0.5) { steps.push(maker.money_step()) }
    steps.push(step)
  }

  (shop, steps)
}

// Mixes undos, often several in a row, into a generated plan. Half of the plans have money.
pub fn with_undos(seed: u64) -> (Shop, List<Step>) {
  (shop, others) = if seed % 2 == 0 { generated(seed) } else { with_money(seed) }
  var maker = Generator { shop, rng: random.new(seed +% 1) }, steps = List<Step>()
  for step in others {
    steps.push(step)

    // Few steps would otherwise set a pack or a budget just before an undo.
    if maker.rng.chance(0.1) { steps += [maker.pack(), :undo] }
    if seed % 2 == 1 and maker.rng.chance(0.1) {
      steps += [:budget(maker.area(), maker.sum()), :undo]
    }

    while maker.rng.chance(0.15) { steps.push(:undo) }
  }

  (shop, steps)
}

// It keeps a spend to about as many pieces as other steps assign. The model tries every way to
// spread them, and with hundreds it runs out of memory.
const spending_limit = 2000

fn Generator.money_step(edit self) -> Step {
  match @rng.below(12) {
    0..=2 => :price(@area(), @price())
    3..=5 => {
      area = @area()
      @budgeted.push(area)
      :budget(area, @sum())
    }
    6 => :budget(@rng.choice(@budgeted) else @area(), @sum())
    7 => :release_budget(@rng.choice(@budgeted) else @area())
    8..=10 => :spend(@area(), @sum() % spending_limit)
    else => :show_value(@area(), @by())
  }
}

// It's often just what some pieces cost, or a cent less.
fn Generator.sum(edit self) -> Int { max(@price() * @rng.below(16) - @rng.below(2), 0) }

fn Generator.price(edit self) -> Int { [100, 105, 250, 999, 2000][@rng.below(5)] }

fn Generator.assign(edit self, operator: Operator, first: Amount) -> Step {
  var rest = List<(Int, Amount)>()
  if @rng.chance(0.15) {
    rest.push((if @rng.chance(0.5) { 1 } else { -1 }, @amount()))
  }

  :assign(Assignment { area: @area(), operator, first, rest })
}

fn Generator.amount(edit self) -> Amount {
  match @rng.below(6) {
    0 => :total(@area())
    1 => :percent(@rng.below(12_000), @area())
    2 => :percent(@rng.below(9) * 1250, none)  // These often end in half a piece.
    else => :pieces(@rng.below(7))
  }
}

fn Generator.pack(edit self) -> Step { :pack(@area(), @rng.between(1, 4)) }

fn Generator.curve(edit self) -> Step {
  last = @shop.dimensions.size - 1
  var area = @area(), weights = List<Int>()
  area.picks[last] = @shop.whole().picks[last]
  while weights.sum() == 0 { weights = area.picks[last].map(_ => @rng.below(4)) }
  :curve(area, weights)
}

// Large areas meet more holds, so most dimensions are left whole.
fn Generator.area(edit self) -> Area {
  var area = @shop.whole()
  for edit picks in area.picks {
    if @rng.chance(0.4) {
      picks = @rng.sample(picks, @rng.between(1, max(picks.size - 1, 1))).sorted()
    }
  }

  area
}

// Some stores have none of some styles. The totals of both are held, and then each gap is assigned
// to.
pub fn with_gaps(seed: u64) -> (Shop, List<Step>) {
  var rng = random.new(seed), steps = List<Step>(), fillings = List<Step>()
  shop = shop_of(["store Milan Paris Tokyo", "style Coat Dress Skirt", "size S"])
  steps.push(:pack(shop.member(1, 2), 2))
  for store in 0..3 {
    for style in 0..3 {
      area = Area { picks: [[store], [style], [0]] }
      pieces = rng.between(1, 3) * if style == 2 { 2 } else { 1 }
      step = assigning(area, pieces)
      if rng.chance(0.3) { fillings.push(step) } else { steps.push(step) }
    }
  }

  for at in 0..6 {
    steps.push(:hold(Held { area: shop.member(at / 3, at % 3), is_total: true }))
  }

  (shop, steps + fillings)
}

// A shop with many held totals that cross, and a way to change `area` that keeps them all. It's too
// large for a model to try every way, so one is made up along with it.
pub data Crossing {
  shop: Shop,
  packs: List<Int>,  // for each cell
  before: List<Int>,
  held: List<Area>,
  area: Area,
  way: List<Int>,
}

// Each style comes in one of `packs`. Every store's and style's total is held, and the first size
// changes. Or the sizes' totals are held too, and that size changes in the first store.
pub fn crossing(seed: u64, packs: [Int]) -> Crossing {
  var rng = random.new(seed)
  counts = [rng.between(6, 20), rng.between(6, 20), 3]
  shop = numbered_shop([("store", counts[0]), ("style", counts[1]), ("size", 3)])
  style_packs = numbers(counts[1]).map(_ => packs[rng.below(packs.size)])
  cell_packs = shop.cells(shop.whole()).map(cell => style_packs[cell / 3 % counts[1]])
  most = [1, 2, 5, 50][rng.below(4)]
  before = cell_packs.map(pack => pack * rng.between(1, most))

  holds_sizes = rng.chance(0.5)
  held = numbers(if holds_sizes { 3 } else { 2 }).flat_map(dimension => {
    numbers(counts[dimension]).map(member => shop.member(dimension, member))
  })

  var area = shop.member(2, 0), way = copy before
  if holds_sizes { area.picks[0] = [0] }

  // A cell trades with another size of its style. If need be, another store trades the other way.
  direction = if rng.chance(0.5) { 1 } else { -1 }
  for cell in shop.cells(area) {
    other = cell + rng.between(1, 2)
    var moves: List<(Int, Int)> = [(cell, 1), (other, -1)]
    if holds_sizes {
      away = rng.between(1, counts[0] - 1) * counts[1] * 3
      moves += [(cell + away, -1), (other + away, 1)]
    }

    pieces = direction * cell_packs[cell] * rng.between(0, most.ceil_div(3))
    if moves.all(((at, sign)) => way[at] + sign * pieces >= 0) {
      for (at, sign) in moves { way[at] += sign * pieces }
    }
  }

  Crossing { shop, packs: cell_packs, before, held, area, way }
}

pub fn Crossing.written(self, target: Int) -> Text {
  var lines = written(@shop, [], numbers(3))
  for cell, pieces in @before {
    lines.push("pack {@packs[cell]} for {@shop.name_of(cell)}")
    lines.push("{@shop.name_of(cell)} = {pieces}")
  }

  var writer = Writer { shop: @shop, layout: [0, 1, 2] }
  for area in @held { lines.push("hold total of {writer.area(area)}") }
  lines.push("{writer.area(@area)} = {target}")
  lines.join("\n")
}
