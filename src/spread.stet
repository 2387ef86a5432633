// Works out which cells an assignment moves, and to what. It changes nothing itself.
//
// The target and the held totals are sums that have to come out right. They cut the cells that may
// move into regions, whose cells are all in the same sums, and each region has a lot for each pack
// size. A search settles the lots' sizes, and a dealer shares each lot among its cells.
import ./curves { Curves }
import ./deal { Dealer, Portion }
import ./grid { Grid, Selection }
import ./lots { Lot, Lots }
import ./order { Change, Hold, Order }
import ./refusal { Refusal }

pub fn propose(
  grid: Grid,
  order: Order,
  curves: Curves,
  selection: Selection,
  target: Int,
) -> List<Change> {
  cells = grid.cells(selection)
  total = order.total_of(cells)
  if total == target { return [] }

  holds = holds_in_play(order, selection)
  var frozen = Set<Size>()
  for hold in holds {
    if hold.kind is :cells { frozen.extend(hold.cells) }
  }

  free = cells.filter(cell => not frozen.has(cell))
  held_pieces = total - order.total_of(free)
  lines = holds
    .filter(hold => hold.kind is :cells and hold.selection.overlaps(selection))
    .map(hold => hold.line)

  if free.is_empty() { fail Refusal.all_held(held_pieces, lines) }
  if target < held_pieces { fail Refusal.below_held(held_pieces, lines) }

  held_totals = holds
    .filter(hold => hold.kind is :total)
    .map(hold => hold.cells.filter(cell => not frozen.has(cell)))

  // Selecting only sizes that the curves leave out is a way to ask for them, so they share evenly.
  is_off_curve = cells.all(cell => curves.weights[cell] == 0)
  var lots = Lots { all: [], total, held_total_count: held_totals.size }

  for region in take regions(free, held_totals) {
    lots.all.append(region.lots(order, curves, is_even: is_off_curve and region.is_selected))
  }

  if not lots.all.any(lot => lot.is_selected) { fail Refusal.off_curve(lines) }

  var dealer = Dealer(grid)
  for at, pieces in lots.sizes(target, holds.map(hold => hold.line)) {
    lot = lots.all[at]
    dealer.deal(lot.portions, pieces / lot.pack, lot.pack)
  }

  dealer.changes
}

// Returns the holds that the assignment touches, either directly or through a chain of held totals
// that have to make up for it.
fn holds_in_play(order: Order, selection: Selection) -> List<read Hold> {
  var is_in_play = List.filled(order.holds.size, false), reached: List<Selection> = [selection]
  while reached.pop() is some(area) {
    for at, hold in order.holds {
      if is_in_play[at] or not hold.selection.overlaps(area) { continue }
      is_in_play[at] = true
      if hold.kind is :total { reached.push(hold.selection) }
    }
  }

  var holds = List<read Hold>()
  for at, hold in order.holds {
    if is_in_play[at] { holds.push(hold) }
  }

  holds
}

// Cells that are all in the selection or all outside it, and are in the same held totals.
data Region { cells: List<Size>, is_selected: Bool, held_totals: List<Size> }

fn regions(selected: [Size], held_totals: [List<Size>]) -> List<Region> {
  // The first region is for the cells that nothing has included so far.
  var found: List<Region> = [
    Region { cells: [], is_selected: false, held_totals: [] },
    Region { cells: [], is_selected: true, held_totals: [] },
  ]

  var region_of = Map.of(selected, cell => (cell, Size(1)))
  for total, cells in held_totals {
    var parts = Map<Size, Size>()  // for a region, the new one for its cells that are in this total
    for cell in cells {
      edit region = region_of.get_or_insert(cell, 0)
      if not parts.has(region) {
        parts[region] = found.size
        found.push(Region { ..found[region], held_totals: found[region].held_totals + [total] })
      }

      region = parts[region]
    }
  }

  for cell, region in region_of { found[region].cells.push(cell) }
  found.retain(region => not region.cells.is_empty())
  for edit region in found { region.cells.sort() }
  found
}

// A region that has pieces keeps its proportions, zeros included. An empty one follows the curves.
fn Region.lots(self, order: Order, curves: Curves, is_even: Bool) -> List<Lot> {
  is_empty = order.total_of(@cells) == 0
  var portions = @cells.map(cell => {
    fallback = if is_even { 1 } else { curves.weights[cell] }
    Portion { cell, weight: if is_empty { fallback } else { order.quantities[cell] } }
  })

  portions.retain(portion => portion.weight > 0)
  portions.group_by(portion => Int(order.packs[portion.cell])).map((pack, alike) => {
    pieces = alike.sum(portion => order.quantities[portion.cell])
    Lot {
      portions: alike,
      pack,
      pieces,
      is_empty,
      is_selected: @is_selected,
      held_totals: @held_totals,
    }
  })
}
