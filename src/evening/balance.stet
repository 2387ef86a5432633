// Trades packs between lots, so that rounding their sizes doesn't pile up on one store or size.
//
// Under held totals there are many lots, and the search may round them all the same way. Here a lot
// that could help a subtotal gets a pack more or fewer, and a chain of further trades makes up for
// that in each sum. There may be thousands of chains to find, so each is one quick try, and not a
// search as in ../trades.stet.
import random
import ../lots { Lot }
import ../problem { Problem, Trade }
import ./rounds { Effort }
import ./subtotals { Subtotals, tolerable }
import ../trades

const steps_per_cell = 2000

// Returns sizes that meet the problem's sums as the given ones do. None is more than the largest
// pack from its ideal, unless one of the given ones was as far.
pub fn trade_between_lots(
  uncounted: Subtotals,
  lots: [Lot],
  take problem: Problem,
  take ideal: List<F64>,
  sizes: [Int],
) -> List<Int> {
  var trader = Trader {
    parts: lots.map(lot => parts_of(uncounted, lot)),
    sums_by_group: problem.sums_by_group(),
    shifts: List.filled(problem.sums.size, 0),
    has_unlike_packs: lots.any(lot => lot.pack != lots[0].pack),
    problem,
    ideal,
  }

  var start = copy sizes, subtotals = trader.counted(uncounted, sizes)
  if not subtotals.any_out_by(tolerable) { return start }

  if trader.fresh_start(sizes) is some(fresh) {
    other = trader.counted(uncounted, fresh)
    if other.unfairness() < subtotals.unfairness() {
      start = fresh
      subtotals = other
    }
  }

  goal = rounds.goal_for(lots)
  steps = steps_per_cell * lots.sum(lot => lot.portions.size)
  rounds.fairest(edit subtotals, start, goal, steps, (edit tally, edit draft, edit effort) => {
    trader.go_through(edit tally, edit draft, edit effort)
  })
}

// How much of a lot's weight is in one subtotal.
data Part { subtotal: Int, fraction: F64 }

fn parts_of(subtotals: Subtotals, lot: Lot) -> List<Part> {
  var numbers = subtotals.buffer(), weights = Map<Int, Int>()
  for portion in lot.portions {
    subtotals.find(portion.cell, edit numbers)
    for number in numbers { weights.get_or_insert(number, 0) += portion.weight }
  }

  whole = lot.weight()
  weights.map((subtotal, weight) => Part { subtotal, fraction: F64(weight) / whole })
}

// The seed is fixed, so a plan always gives the same order.
type Trader {
  problem: Problem,
  ideal: List<F64>,
  parts: List<List<Part>>,
  sums_by_group: List<List<Size>>,
  has_unlike_packs: Bool,
  rng: random.Rng = random.new(0),
  chain: List<Trade> = [],
  cost: F64 = 0.0,         // the chain's
  steps_taken: Int = 0,    // by the chain
  shifts: List<Int>,       // what the chain has added to each sum
  upset: List<Size> = [],  // the sums for which that isn't 0
}

fn Trader.pack(self, group: Size) -> Int { @problem.groups[group].pack }

fn Trader.counted(self, take subtotals: Subtotals, sizes: [Int]) -> Subtotals {
  from subtotals

  for group, parts in @parts {
    excess = F64(sizes[group]) - @ideal[group]
    for part in parts {
      subtotals.count(part.subtotal, @pack(group), excess * part.fraction)
    }
  }

  subtotals
}

// The search lets small packs make up for all the rounding of large ones, and may leave a few lots
// far from their ideals. Chains are slow to undo either, so this rounds the ideal afresh. It's none
// if a lot would be more than the largest pack from its ideal, and further than any was.
fn Trader.fresh_start(self, sizes: [Int]) -> List<Int>? {
  largest = F64(try @problem.groups.map(group => group.pack).max())
  furthest = @furthest(sizes)
  if not @has_unlike_packs and furthest < largest { return none }

  fresh = try trades.pack_by_pack(@problem, @ideal)
  if @furthest(fresh) <= max(furthest, largest) { fresh } else { none }
}

fn Trader.furthest(self, sizes: [Int]) -> F64 {
  var furthest = 0.0
  for group, size in sizes { furthest = max(furthest, (F64(size) - @ideal[group]).abs()) }
  furthest
}

// Tries chains from each lot that could help a subtotal that's out, for as long as they're gains.
fn Trader.go_through(edit self, edit subtotals: Subtotals, edit sizes: [Int], edit effort: Effort) {
  for group in 0..sizes.size {
    while not effort.is_used_up() {
      effort.use_steps(@parts[group].size)
      direction = if F64(sizes[group]) > @ideal[group] { -1 } else { 1 }
      first = @trade(sizes, group, direction, most: 0) else break
      if not @parts[group].any(
        part => subtotals.wants(part.subtotal, F64(direction), effort.goal)
      ) {
        break
      }

      is_gain = @try_chain(edit subtotals, edit sizes, first)
      effort.use_steps(@steps_taken)
      if not is_gain { break }
    }
  }
}

// Makes a chain that begins with this trade, and keeps it if it's a gain. Returns whether it was.
fn Trader.try_chain(edit self, edit subtotals: Subtotals, edit sizes: [Int], first: Trade) -> Bool {
  @chain.clear()
  @cost = 0.0
  @steps_taken = 0
  @extend(edit subtotals, edit sizes, first)
  @complete(edit subtotals, edit sizes)
  if @upset.is_empty() and @cost < -1e-9 { return true }

  for at in 0..@chain.size {
    @make(edit subtotals, edit sizes, Trade { ..@chain[at], pieces: -@chain[at].pieces })
  }

  false
}

// An ideal that's a whole number of packs may be a little off, and is still not to be rounded.
const nearly_one = 0.999

// One pack, or up to `most` pieces if the lot is that far from its ideal. It's none if the lot
// would move away from its ideal, and end a pack or more from it.
fn Trader.trade(self, sizes: [Int], group: Size, direction: Int, most: Int) -> Trade? {
  pack = @pack(group)
  room = (@ideal[group] - F64(sizes[group])) * F64(direction)
  if room <= (1.0 - nearly_one) * F64(pack) { return none }
  Trade { group, pieces: direction * pack * max(min(room.to_int_clamped(), most) / pack, 1) }
}

const max_chain_trades = 100

// A chain that has upset this many more sums than its first trade did is seldom completed.
const max_more_upset = 4

// Adds trades until no sum is upset, if it can. Each mends the smallest sum that is.
//
// A chain in one size of pack is the easiest to complete, but can't move pieces between the large
// packs and the small. So half of the chains change to another pack within their first few trades.
fn Trader.complete(edit self, edit subtotals: Subtotals, edit sizes: [Int]) {
  first_pack = @pack(@chain[0].group)
  max_upset = @upset.size + max_more_upset
  change_at = if @has_unlike_packs and @rng.chance(0.5) {
    @rng.between(1, 3)
  } else {
    max_chain_trades
  }

  for at in 1..max_chain_trades {
    sum = @upset.min_by(other => @problem.sums[other].groups.size) else return
    trade = @best_trade(subtotals, sizes, sum, pack => {
      at > change_at or (pack == first_pack) == (at < change_at)
    }) else return

    @extend(edit subtotals, edit sizes, trade)
    if @upset.size > max_upset { return }
  }
}

// Only a few lots can mend several sums at once, so they take a longer look.
const lots_seen_for_one_sum = 64
const lots_seen_for_several = 4096

// How many trades to compare by their subtotals, of those that are equally good for the sums.
const max_offers = 16

// A trade that helps to mend a sum, and does the most for the other sums, and then the subtotals.
fn Trader.best_trade(
  edit self,
  subtotals: Subtotals,
  sizes: [Int],
  sum: Size,
  may_use: fn(Int) -> Bool,
) -> Trade? {
  groups = @problem.sums[sum].groups
  count =
    min(groups.size, if @upset.size == 1 { lots_seen_for_one_sum } else { lots_seen_for_several })
  start = @rng.below(groups.size)
  direction = -@shifts[sum].sign()
  @steps_taken += count

  var best: Trade? = none, least = (Int.max_value(), 0.0), offers = 0
  for turn in 0..count {
    group =
      groups[if count < groups.size { @rng.below(groups.size) } else { (start + turn) % count }]
    if not may_use(@pack(group)) { continue }

    trade = @trade(sizes, group, direction, most: @shifts[sum].abs()) else continue
    harm = @harm(trade, sum)
    if harm > least.0 or (harm == least.0 and offers == max_offers) { continue }
    if @chain.any(other => other.group == group and other.pieces * direction < 0) { continue }

    offers = if harm < least.0 { 1 } else { offers + 1 }
    @steps_taken += @parts[group].size
    var slope = 0.0
    for part in @parts[group] {
      slope += subtotals.slope(part.subtotal) * part.fraction * F64(direction)
    }

    if (harm, slope) < least {
      least = (harm, slope)
      best = trade
    }
  }

  best
}

// It counts 2 for each other sum that the trade upsets, -2 for each that it mends, and 1 if it goes
// past what `mended` needs.
fn Trader.harm(self, trade: Trade, mended: Size) -> Int {
  @sums_by_group[trade.group].sum(sum => {
    if sum == mended {
      return if trade.pieces.abs() > @shifts[sum].abs() { 1 } else { 0 }
    }

    if @shifts[sum] == -trade.pieces {
      -2
    } else if @shifts[sum] * trade.pieces.sign() < 0 {
      0
    } else {
      2
    }
  })
}

fn Trader.extend(edit self, edit subtotals: Subtotals, edit sizes: [Int], trade: Trade) {
  @make(edit subtotals, edit sizes, trade)
  @chain.push(trade)
}

fn Trader.make(edit self, edit subtotals: Subtotals, edit sizes: [Int], trade: Trade) {
  sizes[trade.group] += trade.pieces
  for sum in @sums_by_group[trade.group] {
    if @shifts[sum] == 0 { @upset.push(sum) }
    @shifts[sum] += trade.pieces
  }

  @upset.retain(sum => @shifts[sum] != 0)
  @steps_taken += @parts[trade.group].size
  for part in @parts[trade.group] {
    @cost += subtotals.cost(part.subtotal, F64(trade.pieces) * part.fraction)
    subtotals.add(part.subtotal, F64(trade.pieces) * part.fraction)
  }
}
