// Deals a whole number of packs among cells, in proportion to their weights.
//
// Rounding each cell alone would give every spare pack to the first store, or to the most popular
// size. So the packs are divided one dimension at a time, by largest remainder, and a member that
// was rounded down in one division has a better claim in the next.
import ./grid { Grid }
import ./order { Change }

pub data Portion { cell: Size, weight: Int }

// A subtotal that's kept close to its exact share: the cells that have both of two members. The
// two may be the same.
data Margin { dimension: Size, member: Size, outer_dimension: Size, outer_member: Size }

// `packs` packs, each of `pack` pieces, go to a total weight of `weight`.
data Rate { packs: Int, pack: Int, weight: Int }

// The exact number of packs that some cells deserve.
data Share { whole: Int, fraction: F64 }

fn Rate.share(self, portions: [Portion]) -> Share {
  scaled = i128(@packs) * portions.sum(portion => portion.weight)
  Share { whole: Int(scaled / @weight), fraction: F64(Int(scaled % @weight)) / F64(@weight) }
}

// One dealer serves a whole assignment, so that rounding evens out across its deals.
pub type Dealer {
  grid: read Grid,
  levels: List<Size>,              // the dimensions to divide by, from first to last
  owed: Map<Margin, F64> = Map(),  // pieces lost to rounding so far
  pub readonly changes: List<Change> = [],
}

pub fn Dealer.new(grid: Grid) -> Dealer {
  Dealer { grid, levels: grid.nesting.filter(at => grid.dimensions[at].members.size > 1) }
}

// Gives each cell its exact share of the packs, rounded up or down. The cells are in rising order,
// and their weights are above 0.
pub fn Dealer.deal(edit self, portions: [Portion], packs: Int, pack: Int) {
  require not portions.is_empty()

  @divide(portions, packs, 0, Rate { packs, pack, weight: portions.sum(portion => portion.weight) })
}

// Divides packs among cells that have the same members in all the levels before `level`.
fn Dealer.divide(edit self, portions: [Portion], packs: Int, level: Size, rate: Rate) {
  if level == @levels.size {
    @changes.push(Change { cell: portions[0].cell, quantity: packs * rate.pack })
    return
  }

  parts = portions.chunks_by(portion => @grid.member(portion.cell, @levels[level]))
  shares = parts.map(part => rate.share(part))
  priorities = List.filled_by(parts.size, at => {
    @priority(parts[at][0].cell, level, shares[at].fraction * F64(rate.pack))
  })

  for at, dealt in round_shares(shares, priorities, packs) {
    lost = (F64(shares[at].whole - dealt) + shares[at].fraction) * F64(rate.pack)
    for outer in 0..=level {
      @owed.get_or_insert(@margin(parts[at][0].cell, level, outer), 0.0) += lost
    }

    @divide(parts[at], dealt, level + 1, rate)
  }
}

fn Dealer.margin(self, cell: Size, level: Size, outer: Size) -> Margin {
  Margin {
    dimension: @levels[level],
    member: @grid.member(cell, @levels[level]),
    outer_dimension: @levels[outer],
    outer_member: @grid.member(cell, @levels[outer]),
  }
}

// Adds up how far a part and each of its margins would fall short, if it lost `loss` pieces.
fn Dealer.priority(self, cell: Size, level: Size, loss: F64) -> F64 {
  var shortfall = loss
  for outer in 0..=level {
    shortfall += loss + (@owed.get(@margin(cell, level, outer)) else 0.0)
  }

  shortfall
}

// Rounds up the shares with the highest priorities, and rounds down the rest, so that they add up
// to `packs`. That's possible because `packs` is their exact sum, rounded up or down.
fn round_shares(shares: [Share], priorities: [F64], packs: Int) -> List<Int> {
  var rounded = shares.map(share => share.whole)
  spare = packs - rounded.sum()
  ranking = priorities.sorted_indexes((a, b) => a > b).filter(at => shares[at].fraction > 0.0)
  for at in ranking[..spare] { rounded[at] += 1 }
  rounded
}
