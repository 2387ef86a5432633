// A slow, plain model of the rules, which judges generated plans by what they print. It shares no
// code with the program. Its shop has two stores, two styles and two sizes, and so eight cells.
import ./fixtures { report_of }
import ./script

type Pick = both | first | second
type Area = [Pick; 3]
type Target = Int where 0 <= it <= 12
type Pack = Int where 1 <= it <= 4
type Weight = Int where 0 <= it <= 3

type Step =
  | assign(Area, Target)
  | assign_style(Pick, Target)  // Larger areas meet more holds, so these get cases of their own.
  | hold_cells(Area)
  | hold_total(Area)
  | hold_store_total(Pick)
  | release_latest
  | pack(style: Pick, Pack)
  | curve(style: Pick, small: Weight)  // Medium's weight makes the curve add up to 4.

const dimensions = ["store", "style", "size"]
const members = [["Milan", "Paris"], ["Coat", "Dress"], ["S", "M"]]
const all_cells = [0, 1, 2, 3, 4, 5, 6, 7]

fn member_of(cell: Int, dimension: Int) -> Int { (cell >> (2 - dimension)) & 1 }

fn cells_of(area: Area) -> List<Int> {
  all_cells.filter(cell => {
    [0, 1, 2].all(at => area[at] is :both or Int(area[at]) - 1 == member_of(cell, at))
  })
}

// Writes a selection with its dimensions in the order of `layout`.
fn written(area: Area, layout: [Int]) -> Text {
  names = layout.filter(at => area[at] is not :both).map(at => members[at][Int(area[at]) - 1])
  if names.is_empty() { "order" } else { "order[{names.join(", ")}]" }
}

data Held { area: Area, is_total: Bool }

fn Held.written(self, layout: [Int]) -> Text {
  "{if @is_total { "total of " } else { "" }}{written(@area, layout)}"
}

type Model {
  layout: [Int; 3],
  plan: Text,
  cells: List<Int> = List.filled(8, 0),
  packs: List<Int> = List.filled(8, 1),
  curve: List<Int> = List.filled(8, 2),
  holds: List<Held> = [],
}

fn Model.new(layout: [Int; 3]) -> Model {
  lines = layout.map(at => "dimension {dimensions[at]}: {members[at].join(", ")}\n")
  Model { layout, plan: lines.join("") }
}

// Runs the plan with one more statement, and returns the lines that are printed below that.
fn Model.output(self, statement: Str) -> List<Text> {
  printed = report_of(script.parse("{@plan}{statement}")).text.lines()
  start = printed.find_last_where(line => line.starts_with("line ")) else panic("no statement")
  printed[start + 1..].chunks_by(line => line.is_empty())[0].map(line => copy line)
}

// Adds a statement to the plan, and returns whether it was accepted.
fn Model.add(edit self, statement: Str) -> Bool {
  is_refused = @output(statement)[0].starts_with("  REFUSED, and nothing changed: ")
  @plan += "{statement}\n"
  not is_refused
}

// Reads the cells from a printed table, whose every total has to be the sum of its parts.
fn Model.printed_cells(self) -> List<Int> {
  var cells = List.filled(8, 0), total_rows = 0
  for row in @output("show order by store, style, size")[1..] {
    words = row.words().list()
    labels = words[..words.size - 3]
    figures = words[labels.size..].map(word => word.to_int() else panic("not a whole number"))
    covered = all_cells.filter(cell => {
      [0, 1].all(
        at => labels.get(at) is none
          or labels[at] == "total"
          or labels[at] == members[at][member_of(cell, at)]
      )
    })

    expect figures[2] == figures[0] + figures[1]
    for size in 0..2 {
      column = covered.filter(cell => member_of(cell, 2) == size)
      if labels.has("total") {
        expect figures[size] == column.sum(cell => cells[cell])
      } else {
        cells[column[0]] = figures[size]
      }
    }

    if labels.has("total") { total_rows += 1 }
  }

  expect total_rows == 1 + [cells[..4].sum(), cells[4..].sum()].count(pieces => pieces > 0)
  cells
}

fn total(cells: [Int], area: Area) -> Int { cells_of(area).sum(cell => cells[cell]) }

fn Model.is_frozen(self, cell: Int) -> Bool {
  @holds.any(hold => not hold.is_total and cells_of(hold.area).has(cell))
}

// The assigned area comes first.
fn Model.sums(self, assigned: Area) -> List<Area> {
  [assigned].list() + @holds.filter(hold => hold.is_total).map(hold => hold.area)
}

// A cell's weight in an assignment, which is 0 if the cell has to stay as it is.
fn Model.weight(self, cell: Int, assigned: Area) -> Int {
  sums = @sums(assigned).map(area => cells_of(area))
  if @is_frozen(cell) or not sums.any(sum => sum.has(cell)) { return 0 }

  peers = all_cells.filter(peer => {
    not @is_frozen(peer) and sums.all(sum => sum.has(peer) == sum.has(cell))
  })

  if peers.any(peer => @cells[peer] > 0) { return @cells[cell] }
  if sums[0].has(cell) and sums[0].all(other => @curve[other] == 0) { return 1 }
  @curve[cell]
}

// Tries every quantity in every cell that may move, keeping track of what each sum still lacks.
fn Model.can_reach(self, assigned: Area, target: Int) -> Bool {
  areas = @sums(assigned)
  sums = areas.map(area => cells_of(area))
  var wanted = areas.map(area => total(@cells, area))
  wanted[0] = target
  var states = Set.of([wanted])
  for cell in all_cells {
    may_move = @weight(cell, assigned) > 0
    var next = Set<List<Int>>()
    for lacking in states {
      var quantity = if may_move { 0 } else { @cells[cell] }
      loop {
        left = List.filled_by(sums.size, at => {
          lacking[at] - if sums[at].has(cell) { quantity } else { 0 }
        })

        if left.any(pieces => pieces < 0) { break }
        is_dead =
          List.filled_by(sums.size, at => left[at] > 0 and sums[at].last() == cell).has(true)
        if not is_dead { next.add(left) }
        if not may_move { break }
        quantity += @packs[cell]
      }
    }

    states = next
  }

  not states.is_empty()
}

fn Model.assign(edit self, area: Area, target: Int) {
  is_accepted = @add("{written(area, @layout)} = {target}")
  after = @printed_cells()
  expect is_accepted == @can_reach(area, target)
  if not is_accepted or target == total(@cells, area) {
    expect after == @cells
    return
  }

  expect total(after, area) == target
  for hold in @holds { expect total(after, hold.area) == total(@cells, hold.area) }
  for cell in all_cells {
    expect after[cell] >= 0 and after[cell] % @packs[cell] == 0
    if @weight(cell, area) == 0 { expect after[cell] == @cells[cell] }
  }

  // With one pack size and no held total, each cell is less than a pack from its exact share.
  moving = all_cells.filter(cell => @weight(cell, area) > 0)
  if @sums(area).size == 1 and moving.all(cell => @packs[cell] == @packs[moving[0]]) {
    weight = moving.sum(cell => @weight(cell, area))
    pieces = moving.sum(cell => after[cell])
    for cell in moving {
      expect (after[cell] * weight - pieces * @weight(cell, area)).abs() < @packs[cell] * weight
    }
  }

  @cells = after
}

fn Model.hold(edit self, held: Held) {
  expect @add("hold {held.written(@layout)}")
  @holds.push(held)
}

fn Model.take_step(edit self, step: Step) {
  match step {
    :assign(area, target) => @assign(area, target)
    :assign_style(style, target) => @assign([:both, style, :both], target)
    :hold_cells(area) => @hold(Held { area, is_total: false })
    :hold_total(area) => @hold(Held { area, is_total: true })
    :hold_store_total(store) => @hold(Held { area: [store, :both, :both], is_total: true })
    :release_latest => if @holds.pop() is some(held) {
      expect @add("release {held.written(@layout)}")
      @holds.retain(other => other != held)
    }
    :pack(style, pack) => {
      area: Area = [:both, style, :both]
      fits = cells_of(area).all(cell => @cells[cell] % pack == 0)
      expect @add("pack {pack} for {written(area, @layout)}") == fits
      for cell in cells_of(area) {
        if fits { @packs[cell] = pack }
      }
    }
    :curve(style, small) => {
      area: Area = [:both, style, :both]
      expect @add("curve size for {written(area, @layout)}: S = {small}, M = {4 - small}")
      for cell in cells_of(area) {
        @curve[cell] = if member_of(cell, 2) == 0 { small } else { 4 - small }
      }
    }
  }

  expect @printed_cells() == @cells
}

// An explanation has a row for each line that changed one of the area's cells, and no others.
fn Model.check_explanation(self, area: Area, history: [(Int, List<Int>)]) {
  var expected = List<List<Int?>>(), before = List.filled(8, 0)
  for (line, after) in history {
    if cells_of(area).any(cell => after[cell] != before[cell]) {
      expected.push([line, total(after, area) - total(before, area), total(after, area)])
    }

    before = after
  }

  rows = @output("explain {written(area, @layout)}")
    .map(row => { row.words().list()[..3].map(word => word.to_int()) })

  expect rows.filter(row => row[0] is not none) == expected
}

// Checks every step, and returns the cells at the end.
fn checked_run(steps: [Step], layout: [Int; 3], explained: Area) -> List<Int> {
  var model = Model(layout), history = List<(Int, List<Int>)>()
  for step in steps {
    model.take_step(step)
    history.push((model.plan.count("\n"), model.cells))
  }

  model.check_explanation(explained, history)
  model.cells
}

test "a generated plan keeps every rule, in whatever order its dimensions are named" (
  style_packs: [Pack; 2],
  draft: [Target; 2],
  steps: [Step; 8],
  explained: Area,
) {
  set_time_limit(120s)
  start: List<Step> = [
    :pack(:first, style_packs[0]),
    :pack(:second, style_packs[1]),
    :assign_style(:first, draft[0] / style_packs[0] * style_packs[0]),
    :assign_style(:second, draft[1] / style_packs[1] * style_packs[1]),
  ]

  plan = start + steps.list()
  expect checked_run(plan, [0, 1, 2], explained) == checked_run(plan, [2, 1, 0], explained)
}
