// Works out which cells an assignment or a spend may move, and deals pieces to them. It changes
// nothing itself. A target is spread in four parts, for assignment.stet and spend.stet alike:
//
// 1. The target and the held totals are sums that have to come out right. They cut the cells that
//    may move into regions, whose cells are all in the same sums, and each region has a lot for
//    each pack size (`Spread.lots`).
// 2. A search settles the lots' sizes (`Lots.solve`).
// 3. A dealer shares each lot among its cells (`Spread.deal`).
// 4. If that leaves a subtotal lopsided, it's evened out and dealt again (evening.stet).
part proofs/regions, proofs/spread

import ./curves { Curves }
import ./deal { Dealer, Portion, can_deal }
import ./grid { Axis, Grid, Selection }
import ./lots { Lot, Lots }
import ./order { Change, Hold, Order, growth, max_pieces, sum_of }
import ./rising { includes, is_rising }

// An assignment can only reach its own cells, and those of held totals.
pub spec fn may_move(grid: Grid, order: Order, selection: Selection, cell: Int) -> Bool {
  grid.names(selection, cell)
    or any hold in order.holds { hold.kind is :total and grid.names(hold.selection, cell) }
}

// What an assignment to a selection has to work with, whatever its target.
pub type Spread {
  pub readonly grid: read Grid,
  pub readonly order: read Order,
  pub readonly selection: read Selection,
  pub readonly cells: List<Size>,
  pub readonly total: Int,              // what the selection has now
  pub readonly held_pieces: Int,        // how many of those are in cells that are held
  pub readonly holds: List<read Hold>,  // those that it touches
  // The cells that may move, in the selection and in each held total.
  pub readonly free: List<Size>,
  held_totals: List<List<Size>>,
  pub readonly axes: List<Axis>,  // the members that it can reach
}
  claim @order.is_on(@grid) and @grid.lists(@selection, @cells)
  claim @total == sum_of(@cells, @order.quantities)
  claim are_in_play(@holds, @order.holds, @selection)
  claim is_safe(@order, @cells, @free, @held_totals)
  claim every cells in @held_totals { is_rising(cells) }
  claim every cell: Size {
    if is_free(cell, @free, @held_totals) { may_move(@grid, @order, @selection, cell) }
  }

pub fn Spread.new(grid: Grid, order: Order, selection: Selection) -> Spread {
  proved require order.is_on(grid)
  claim identical(result.grid, grid) and identical(result.order, order)
  claim result.selection == selection and result.cells == grid.cells(selection)

  cells = grid.cells(selection)
  holds = holds_in_play(order, selection)
  frozen = frozen_by(holds)
  free = thawed(cells, frozen)
  held_totals = holds.filter(hold => hold.kind is :total).map(hold => thawed(hold.cells, frozen))
  proof free_cells_are_safe(grid, order, selection, cells, holds, frozen, free, held_totals)
  var areas: List<read Selection> = [selection]
  for hold in holds {
    if hold.kind is :total { areas.push(hold.selection) }
  }

  total = order.total_of(cells)
  Spread {
    grid,
    order,
    selection,
    cells,
    total,
    held_pieces: total - order.total_of(free),
    holds,
    free,
    held_totals,
    axes: grid.axes_of(areas),
  }
}

// The lines of the holds that it touches.
pub fn Spread.lines(self) -> List<Int> { @holds.map(hold => hold.line) }

pub spec fn Spread.is_cut_into(self, lots: Lots) -> Bool {
  lots.is_valid()
    and are_lots(@order, lots.all, @free, @held_totals)
    and lots.held_total_count == @held_totals.size
    and lots.total == sum_of(@cells, @order.quantities)
}

pub fn Spread.lots(self, curves: Curves) -> Lots {
  claim @is_cut_into(result)

  // Selecting only sizes that the curves leave out is a way to ask for them, so they share evenly.
  is_off_curve = @cells.all(cell => curves.weights[cell] == 0)
  lots = Lots {
    all: lots_of(@order, curves, @free, @held_totals, is_off_curve),
    total: @total,
    held_total_count: @held_totals.size,
    room: max_pieces - @order.total,
  }

  proof lots_are_valid(@order, lots, @free, @held_totals)
  lots
}

// The changes bring the selection to the target, keep every hold and pack, and go no further than
// an assignment may.
pub spec fn Spread.is_met_by(self, target: Int, changes: [Change]) -> Bool {
  @order.allows(changes)
    and @order.would_reach(@cells, target, changes)
    and every change in changes { may_move(@grid, @order, @selection, change.cell) }
}

// Shares each lot's size among its cells. `chosen` may say which cells get the spare packs.
pub fn Spread.deal(
  self,
  lots: Lots,
  target: ProofOnly<Int>,
  sizes: [Int],
  chosen: List<List<Bool>>?,
) -> List<Change> {
  proved require @is_cut_into(lots) and lots.reach(target, sizes)
  claim @is_met_by(target, result)

  changes = dealt(@grid, proof_only(@order), lots, sizes, chosen)
  proof dealing_keeps_rules(@order, @cells, @free, @held_totals, lots, target, sizes, changes)
  changes
}

// The dealing itself, whose claim is only about the lots.
fn dealt(
  grid: Grid,
  order: ProofOnly<Order>,
  lots: Lots,
  sizes: [Int],
  chosen: List<List<Bool>>?,
) -> List<Change> {
  proved require order.quantities.size == grid.cell_count and sizes.size == lots.all.size
  proved require are_distinct(lots.all)
  proved require every at, lot in lots.all {
    is_lot(order, lot) and sizes[at] >= 0 and sizes[at] % lot.pack == 0
  }

  claim is_deal(order, lots, sizes, result, sizes.size)

  var dealer = Dealer(grid)
  for at, lot in lots.all {
    // Each sum has gained from the changes so far just what it gains from their lots' sizes.
    invariant is_deal(order, lots, sizes, dealer.changes, at)

    spec before = dealer.changes
    dealer.deal(
      lot.portions,
      sizes[at] / lot.pack,
      lot.pack,
      if chosen is some(all) { all[at] } else { none },
    )
    proof one_more_lot(order, lots, sizes, before, dealer.changes[before.size..], at)
  }

  dealer.changes
}

fn frozen_by(holds: [read Hold]) -> Set<Size> {
  claim every cell: Size {
    result.has(cell) == any hold in holds { hold.kind is :cells and hold.cells.has(cell) }
  }

  var frozen = Set<Size>()
  for hold in holds {
    if hold.kind is :cells { frozen.extend(hold.cells) }
  }

  frozen
}

fn thawed(cells: [Size], frozen: Set<Size>) -> List<Size> {
  claim if is_rising(cells) { is_thawed(result, cells, frozen) }

  cells.filter(cell => not frozen.has(cell))
}

// Returns the holds that the assignment touches, either directly or through a chain of held totals
// that have to make up for it.
fn holds_in_play(order: Order, selection: Selection) -> List<read Hold> {
  claim are_in_play(result, order.holds, selection)

  var is_in_play = List.filled(order.holds.size, false), reached: List<Selection> = [selection]
  loop {
    invariant reached.has(selection) or is_followed(selection, order.holds, is_in_play)
    invariant every at, hold in order.holds {
      if is_in_play[at] and hold.kind is :total {
        reached.has(hold.selection) or is_followed(hold.selection, order.holds, is_in_play)
      }
    }

    area = reached.pop() else break
    follow(area, order.holds, edit is_in_play, edit reached)
  }

  var holds = List<read Hold>()
  for at, hold in order.holds {
    invariant every done in 0..at { not is_in_play[done] or holds.has(order.holds[done]) }
    invariant every kept in holds {
      any done in 0..at { is_in_play[done] and kept == order.holds[done] }
    }

    if is_in_play[at] { holds.push(hold) }
  }

  holds
}

// Brings the holds that overlap an area into play, and adds the totals among them to `reached`.
fn follow(area: Selection, holds: [Hold], edit is_in_play: [Bool], edit reached: List<Selection>) {
  proved require is_in_play.size == holds.size
  claim is_followed(area, holds, is_in_play)
  claim only_adds(holds, is_in_play, reached, old is_in_play, old reached)

  for at, hold in holds {
    if is_in_play[at] or not hold.selection.overlaps(area) { continue }
    is_in_play[at] = true
    if hold.kind is :total { reached.push(hold.selection) }
  }
}

// `selected` and `held_totals` have only the cells that may move.
fn lots_of(
  order: Order,
  curves: Curves,
  selected: [Size],
  held_totals: [List<Size>],
  is_off_curve: Bool,
) -> List<Lot> {
  proved require every cells in held_totals { is_rising(cells) }
  claim are_lots(order, result, selected, held_totals)

  var lots = List<Lot>()
  found = regions(selected, held_totals)
  for at, region in found {
    invariant every lot in lots {
      every later in at..found.size { is_outside(lot, found[later].cells) }
    }

    more = region.lots(order, curves, is_even: is_off_curve and region.is_selected)

    lots.append(more)
  }

  lots
}

// Cells that are all in the selection or all outside it, and are in the same held totals.
data Region { cells: List<Size>, is_selected: Bool, held_totals: List<Size> }

fn regions(selected: [Size], held_totals: [List<Size>]) -> List<Region> {
  proved require every cells in held_totals { is_rising(cells) }
  claim are_regions(result, selected, held_totals)

  // The first region is for the cells that nothing has included so far.
  var found: List<Region> = [
    Region { cells: [], is_selected: false, held_totals: [] },
    Region { cells: [], is_selected: true, held_totals: [] },
  ]

  var region_of = Map.of(selected, cell => (cell, Size(1)))
  for total, cells in held_totals {
    // Each cell's region is in the same sums as the cell, among those that are done.
    invariant is_division(found, region_of, selected, held_totals[..total])

    spec before = found
    spec earlier = region_of
    split(edit found, edit region_of, cells, total)
    proof splitting_divides(found, region_of, before, earlier, selected, held_totals[..total + 1])
  }

  filled(found, region_of, proof_only(selected), proof_only(held_totals))
}

// Moves the cells of a held total to new regions, one for each region that they were in.
fn split(edit found: List<Region>, edit region_of: Map<Size, Size>, cells: [Size], total: Size) {
  proved require is_rising(cells) and is_map_into(found, region_of)
  claim is_split(found, region_of, old found, old region_of, cells, total)

  var parts = Map<Size, Size>()  // for a region, the new one for its cells that are in this total
  for at, cell in cells {
    invariant is_split(found, region_of, old found, old region_of, cells[..at], total)
    invariant every whole, part in parts {
      whole < old found.size
        and part < found.size
        and is_part(found[part], (old found)[whole], total)
    }

    prove not cells[..at].has(cell)
    edit region = region_of.get_or_insert(cell, 0)
    if not parts.has(region) {
      parts[region] = found.size
      found.push(Region { ..found[region], held_totals: found[region].held_totals + [total] })
    }

    region = parts[region]
  }
}

// Gives each region its cells, and leaves out those that have none.
fn filled(
  take found: List<Region>,
  region_of: Map<Size, Size>,
  selected: ProofOnly<List<Size>>,
  held_totals: ProofOnly<List<List<Size>>>,
) -> List<Region> {
  proved require is_division(found, region_of, selected, held_totals)
  claim are_regions(result, selected, held_totals)

  var cells = List.filled(found.size, List<Size>())
  for cell, region in region_of {
    invariant every at, own in cells {
      own.all_distinct(member => member)
        and every member in own { region_of.get(member) == at and not _rest.has(member) }
    }

    cells[region].push(cell)
  }

  var kept = List<Region>()
  for at, region in found {
    invariant every early in kept {
      every cell in early.cells { region_of.get(cell) is some(own) and own < at }
    }

    if cells[at].is_empty() { continue }
    own = cells[at].sorted()
    kept.push(Region { ..region, cells: own })
  }

  kept
}

// A region that has pieces keeps its proportions, zeros included. An empty one follows the curves.
fn Region.lots(self, order: Order, curves: Curves, is_even: Bool) -> List<Lot> {
  proved require is_rising(@cells)
  claim are_distinct(result) and every lot in result { is_lot(order, lot) and @has_lot(lot) }

  is_empty = order.total_of(@cells) == 0
  var portions = @cells.map(cell => {
    fallback = if is_even { 1 } else { curves.weights[cell] }
    Portion { cell, weight: if is_empty { fallback } else { order.quantities[cell] } }
  })

  prove portions.all_distinct(portion => portion.cell)
  portions.retain(portion => portion.weight > 0)
  prove portions.all_distinct(portion => portion.cell)
  prove every portion in portions { @cells.has(portion.cell) and portion.weight > 0 }
  by_pack = portions.group_by(portion => Int(order.packs[portion.cell]))
  prove every pack, alike in by_pack {
    alike.all_distinct(portion => portion.cell) and every portion in alike {
      portions.has(portion) and order.packs.get(portion.cell) == pack
    }
  }

  by_pack.map((pack, alike) => {
    pieces = alike.sum(portion => order.quantities[portion.cell])
    Lot {
      portions: alike,
      pack,
      pieces,
      is_empty,
      is_selected: @is_selected,
      held_totals: @held_totals,
    }
  })
}
