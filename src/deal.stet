// Deals a whole number of packs among cells, in proportion to their weights.
//
// Rounding each cell alone would give every spare pack to the first store, or to the most popular
// size. So the packs are divided one dimension at a time, by largest remainder, and a member that
// was rounded down in one division has a better claim in the next.
part proofs/deal

import ./grid { Grid }
import ./order { Change }

pub data Portion { cell: Size, weight: Int }

// A subtotal that's kept close to its exact share: the cells that have both of two members. The
// two may be the same.
data Margin { dimension: Size, member: Size, outer_dimension: Size, outer_member: Size }

// `packs` packs, each of `pack` pieces, go to a total weight of `weight`.
data Rate { packs: Int, pack: Int, weight: Int }

// The exact number of packs that some cells deserve.
data Share { whole: Int, fraction: F64, is_whole: Bool }

fn Rate.share(self, portions: [Portion]) -> Share {
  proved require @packs >= 0 and @weight > 0 and weight_of(portions) >= 0
  claim is_share(result, self, weight_of(portions))

  scaled = i128(@packs) * portions.sum(portion => portion.weight)
  left = Int(scaled % @weight)
  Share { whole: Int(scaled / @weight), fraction: F64(left) / F64(@weight), is_whole: left == 0 }
}

pub spec fn weight_of(portions: [Portion]) -> Int { portions.sum(portion => portion.weight) }

// The portions are for different cells of the grid, and each has some weight.
pub spec fn can_deal(grid: Grid, portions: [Portion]) -> Bool {
  portions.all_distinct(portion => portion.cell)
    and every portion in portions { portion.cell < grid.cell_count and portion.weight > 0 }
}

// A change gives the portion's cell whole packs, and is less than a pack from its exact share.
pub spec fn is_fair(change: Change, portion: Portion, packs: Int, pack: Int, weight: Int) -> Bool {
  pack > 0
    and change.cell == portion.cell
    and change.quantity % pack == 0
    and is_near(change.quantity / pack, packs * portion.weight, weight)
}

// `count` is less than 1 from the exact quotient.
pub spec fn is_near(count: Int, dividend: Int, divisor: Int) -> Bool {
  dividend - divisor < count * divisor < dividend + divisor
}

// One dealer serves a whole assignment, so that rounding evens out across its deals.
pub type Dealer {
  pub readonly grid: read Grid,
  levels: List<Size>,              // the dimensions to divide by, from first to last
  owed: Map<Margin, F64> = Map(),  // pieces lost to rounding so far
  pub readonly changes: List<Change> = [],
}
  claim every at, dimension in @grid.dimensions { dimension.members.size == 1 or @levels.has(at) }
  claim every at in @levels { at < @grid.dimensions.size }
  claim every method { identical(@grid, old @grid) and @levels == old @levels }

pub fn Dealer.new(grid: Grid) -> Dealer {
  claim identical(result.grid, grid) and result.changes.is_empty()

  Dealer { grid, levels: grid.nesting.filter(at => grid.dimensions[at].members.size > 1) }
}

// Gives each cell its exact share of the packs, rounded up or down. The cells are in rising order.
// `spares` may say which of them should be rounded up, in place of the dealer's own choice.
pub fn Dealer.deal(edit self, portions: [Portion], packs: Int, pack: Int, spares: [Bool]? = none) {
  require not portions.is_empty()
  proved require can_deal(@grid, portions) and packs >= 0 and pack > 0

  // It adds a change for each portion, and those have all of the packs between them.
  spec start = old @changes.size
  claim @changes.size == start + portions.size and @changes[..start] == old @changes
  claim @changes[start..].sum(change => change.quantity) == packs * pack
  claim every at, portion in portions {
    is_fair(@changes[start + at], portion, packs, pack, weight_of(portions))
  }

  rate = Rate { packs, pack, weight: portions.sum(portion => portion.weight) }
  if spares is some(chosen) {
    @round_each(portions, rate, chosen)
  } else {
    @divide(portions, packs, 0, rate)
  }
}

// Divides the packs among the cells in one step.
fn Dealer.round_each(edit self, portions: [Portion], rate: Rate, spares: [Bool]) {
  require spares.size == portions.size
  proved require can_deal(@grid, portions) and rate.weight == weight_of(portions)
  proved require rate.packs >= 0 and rate.pack > 0 and rate.weight > 0
  claim extends(@changes, old @changes, portions, rate.packs, rate)

  parts = portions.chunks(1).list()
  shares = parts.map(part => rate.share(part))
  proof shares_bracket(portions, parts, shares, rate.packs, rate)
  rounded =
    round_shares(shares, spares.map(is_spare => if is_spare { 1.0 } else { 0.0 }), rate.packs)
  for at, portion in portions {
    invariant extends(@changes, old @changes, portions[..at], rounded[..at].sum(), rate)

    proof rounding_is_near(shares[at], rate, portion.weight, rounded[at])
    @changes.push(Change { cell: portion.cell, quantity: rounded[at] * rate.pack })
  }
}

// Divides packs among cells that have the same members in all the levels before `level`.
fn Dealer.divide(edit self, portions: [Portion], packs: Int, level: Size, rate: Rate) {
  proved require portions.size > 0 and can_deal(@grid, portions) and level <= @levels.size
  proved require agree_in(@grid, @levels[..level], portions)
  proved require rate.packs >= 0 and rate.pack > 0 and rate.weight > 0
  proved require is_near(packs, rate.packs * weight_of(portions), rate.weight)
  claim extends(@changes, old @changes, portions, packs, rate)

  if level == @levels.size {
    proof only_one_agrees(@grid, @levels, portions)
    @changes.push(Change { cell: portions[0].cell, quantity: packs * rate.pack })
    return
  }

  parts = portions.chunks_by(portion => @grid.member(portion.cell, @levels[level]))
  shares = parts.map(part => rate.share(part))
  priorities = List.filled_by(parts.size, at => {
    @priority(parts[at][0].cell, level, shares[at].fraction * F64(rate.pack))
  })

  proof shares_bracket(portions, parts, shares, packs, rate)
  rounded = round_shares(shares, priorities, packs)
  spec var done = 0
  for at, dealt in rounded {
    invariant identical(@grid, old @grid) and @levels == old @levels
    invariant 0 <= done <= portions.size and portions[done..] == parts[at..].flat_map(part => part)
    invariant extends(@changes, old @changes, portions[..done], rounded[..at].sum(), rate)

    lost = (F64(shares[at].whole - dealt) + shares[at].fraction) * F64(rate.pack)
    for outer in 0..=level {
      @owed.get_or_insert(@margin(parts[at][0].cell, level, outer), 0.0) += lost
    }

    prove portions[done..] == parts[at] + parts[at + 1..].flat_map(part => part)
    prove parts[at] == portions[done..done + parts[at].size]
    proof rounding_is_near(shares[at], rate, weight_of(parts[at]), dealt)
    spec before = @changes
    @divide(parts[at], dealt, level + 1, rate)
    proof extends_twice(
      old @changes,
      before,
      @changes,
      portions[..done],
      parts[at],
      rounded[..at].sum(),
      dealt,
      rate,
    )
    prove portions[..done + parts[at].size] == portions[..done] + parts[at]
    spec done += parts[at].size
  }
}

fn Dealer.margin(self, cell: Size, level: Size, outer: Size) -> Margin {
  Margin {
    dimension: @levels[level],
    member: @grid.member(cell, @levels[level]),
    outer_dimension: @levels[outer],
    outer_member: @grid.member(cell, @levels[outer]),
  }
}

// Adds up how far a part and each of its margins would fall short, if it lost `loss` pieces.
fn Dealer.priority(self, cell: Size, level: Size, loss: F64) -> F64 {
  var shortfall = loss
  for outer in 0..=level {
    shortfall += loss + (@owed.get(@margin(cell, level, outer)) else 0.0)
  }

  shortfall
}

// Rounds up the shares with the highest priorities, and rounds down the rest, so that they add up
// to `packs`. That's possible because `packs` is their exact sum, rounded up or down.
fn round_shares(shares: [Share], priorities: [F64], packs: Int) -> List<Int> {
  proved require priorities.size == shares.size and can_round(shares, packs)
  claim result.size == shares.size and result.sum() == packs
  claim every at, share in shares { is_rounded(result[at], share) }

  var rounded = shares.map(share => share.whole)
  spare = packs - rounded.sum()
  prove spare == packs - shares.sum(share => share.whole)
  indexes = priorities.sorted_indexes((a, b) => a > b)
  ranking = indexes.filter(at => not shares[at].is_whole)
  proof ranks_each_share(shares, indexes)
  prove ranking.size == shares.count(share => not share.is_whole)

  // There are always enough shares to round up, so the slice below can't stop the program.
  prove 0 <= spare <= ranking.size
  prove ranking.all_distinct(at => at)
  for done, at in ranking[..spare] {
    invariant rounded.size == shares.size and rounded.sum() == packs - spare + done
    invariant every other, share in shares {
      rounded[other] == share.whole + if ranking[..done].has(other) { 1 } else { 0 }
    }

    rounded[at] += 1
  }

  rounded
}
