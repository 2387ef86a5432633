// Gets near to a problem's ideal by trading packs between its groups.
//
// Where many sums cross, the search can't go back far enough to undo its early roundings, and they
// all land on its last groups. A trade can be anywhere: it gives one group a pack more or fewer.
// That upsets the group's sums, so further trades follow, in a chain, until they're no worse off.
// This is part of the search, and knows nothing of cells or subtotals.
import ./problem { Problem, Trade }

// Returns an answer that's at least as near to the ideal as the given one.
pub fn nearer_to_ideal(problem: Problem, ideal: [F64], answer: [Int]) -> List<Int> {
  claim problem.is_solved_by(result)

  var draft = Draft(problem, ideal, answer)
  draft.bring_in_strays()
  if not problem.accepts(draft.pieces) { panic("a chain of trades broke a sum or a pack") }
  draft.pieces
}

// Rounds the ideal, and then trades until every sum is met. With none, there may still be an
// answer.
pub fn from_ideal(problem: Problem, ideal: [F64]) -> List<Int>? {
  claim if result is some(answer) { problem.is_solved_by(answer) }

  var draft = Draft(problem, ideal, List.filled(ideal.size, 0))
  draft.round_ideal(by_pack: false)
  draft.steps += extra_steps_for_sums
  if not draft.meet_sums() { return none }
  nearer_to_ideal(problem, ideal, draft.pieces)
}

// A quicker try, in which each pack size keeps near to its own share of each sum. The answer isn't
// brought nearer to the ideal, since the small packs would then make up for the large ones again.
pub fn pack_by_pack(problem: Problem, ideal: [F64]) -> List<Int>? {
  var draft = Draft(problem, ideal, List.filled(ideal.size, 0))
  draft.round_ideal(by_pack: true)
  draft.steps = quick_steps_per_group * ideal.size
  if draft.meet_sums() { draft.pieces } else { none }
}

// What some trades would do together. `shifts` are the pieces that each sum would gain, if any.
// `miss` is how much further the sums would be from being met, and `cost` is how much the squares
// of the groups' distances from their ideals would grow.
data Chain {
  trades: List<Trade> = [],
  shifts: List<(Size, Int)> = [],
  miss: Int = 0,
  cost: F64 = 0.0,
}

fn Chain.shift(self, sum: Size) -> Int {
  @shifts.sum(((other, pieces)) => if other == sum { pieces } else { 0 })
}

// A trade that could be added to a chain, with the `miss` and `cost` that the chain would then
// have.
data Offer { chain: read Chain, trade: Trade, miss: Int, cost: F64 }

fn Offer.rank(self) -> (Int, F64) { (@miss, @cost) }

fn Offer.is_gain(self) -> Bool { @miss < 0 or (@miss == 0 and @cost < -1e-6) }

// How many chains to follow at once. Most gains are found with few, so those are tried first.
const widths = [1, 8, 64, 512, 4096]

const max_chain_trades = 24

// How many trades may be considered, so that the time grows no faster than the problem.
const steps_per_group = 1000
const quick_steps_per_group = 200

// Meeting the sums gets more, since the assignment is refused if it fails.
const extra_steps_for_sums = 30_000_000

type Draft {
  problem: read Problem,
  ideal: [F64],
  sums_by_group: List<List<Size>>,
  pieces: List<Int>,
  lacking: List<Int>,  // for each sum, and below 0 if it has too many
  steps: Int,
}

fn Draft.new(problem: Problem, ideal: [F64], pieces: [Int]) -> Draft {
  Draft {
    problem,
    ideal,
    sums_by_group: problem.sums_by_group(),
    pieces: copy pieces,
    lacking: problem.sums.map(sum => sum.pieces - sum.groups.sum(group => pieces[group])),
    steps: steps_per_group * problem.groups.size,
  }
}

fn Draft.pack(self, group: Size) -> Int { @problem.groups[group].pack }

fn Draft.excess(self, group: Size) -> F64 { F64(@pieces[group]) - @ideal[group] }

// Whether the group has something other than its ideal, rounded up or down.
fn Draft.is_stray(self, group: Size) -> Bool { @excess(group).abs() >= F64(@pack(group)) }

fn Draft.add(edit self, group: Size, pieces: Int) {
  @pieces[group] += pieces
  for sum in @sums_by_group[group] { @lacking[sum] -= pieces }
}

// Rounds each group up or down, whichever leaves it and its sums nearer to their ideals so far.
// With `by_pack`, only the groups that have its own pack count toward those.
fn Draft.round_ideal(edit self, by_pack: Bool) {
  var owed = Map<(Size, Int), F64>()
  for group in 0..@pieces.size {
    pack = F64(@pack(group))
    kind = if by_pack { @pack(group) } else { 0 }
    down = (@ideal[group] / pack).floor()
    past_half = @ideal[group] - (down + 0.5) * pack
    var shortfall = past_half
    for sum in @sums_by_group[group] { shortfall += past_half + (owed.get((sum, kind)) else 0.0) }

    count = down.to_int_clamped() + if shortfall > 0.0 { 1 } else { 0 }
    @add(group, count * @pack(group))
    for sum in @sums_by_group[group] { owed.get_or_insert((sum, kind), 0.0) -= @excess(group) }
  }
}

// Returns whether it met them all.
fn Draft.meet_sums(edit self) -> Bool {
  var effort = 0
  while effort < widths.size {
    var has_gained = false
    for sum in 0..@lacking.size {
      while @lacking[sum] != 0 and @trade_on(Chain {}, widths[effort], unmet: sum) {
        has_gained = true
      }
    }

    effort = if has_gained { 0 } else { effort + 1 }
  }

  @lacking.all(pieces => pieces == 0)
}

// It begins with the furthest.
fn Draft.bring_in_strays(edit self) {
  var effort = 0
  while effort < widths.size {
    var has_gained = false
    strays = List.filled_by(@pieces.size, group => group).filter(group => @is_stray(group))
    for group in strays.sorted_by(group => -@excess(group).abs()) {
      if not @is_stray(group) { continue }
      pieces = if @excess(group) > 0.0 { -@pack(group) } else { @pack(group) }
      start = Chain {}
      first = @offer(start, Trade { group, pieces }) else panic("an ideal isn't below 0")
      if @trade_on(@accepted(first), widths[effort]) { has_gained = true }
    }

    effort = if has_gained { 0 } else { effort + 1 }
  }
}

// Looks for a gain among the chains that begin with `start`. If it finds one, it makes its trades.
// `unmet` is a sum to get nearer to at any cost.
fn Draft.trade_on(edit self, take start: Chain, width: Size, unmet: Size? = none) -> Bool {
  var chains: List<Chain> = [start], seen = Set.of([List<(Size, Int)>()])
  for _ in 0..max_chain_trades {
    if @steps <= 0 { break }

    var offers = List<Offer>()
    for chain in chains {
      sum = (@upset_by(chain) else unmet) else continue
      direction = (@lacking[sum] - chain.shift(sum)).sign()
      @steps -= @problem.sums[sum].groups.size
      for group in @problem.sums[sum].groups {
        offer = @offer(chain, Trade { group, pieces: direction * @pack(group) }) else continue

        // A chain that has spent what its first trade saved seldom ends in a gain.
        if offer.cost < 0.0 or unmet is not none { offers.push(offer) }
      }
    }

    if offers.min_by(offer => offer.rank()) is some(best) and best.is_gain() {
      for trade in @accepted(best).trades { @add(trade.group, trade.pieces) }
      return true
    }

    chains = @most_promising(offers, width, edit seen)
  }

  false
}

// The smallest sum that the chain would take further from being met.
fn Draft.upset_by(self, chain: Chain) -> Size? {
  chain.shifts
    .filter(((sum, pieces)) => (@lacking[sum] - pieces).abs() > @lacking[sum].abs())
    .map(((sum, _)) => sum)
    .min_by(sum => @problem.sums[sum].groups.size)
}

// Returns none if the trade would undo an earlier one, or take its group below 0.
fn Draft.offer(self, chain: Chain, trade: Trade) -> Offer? {
  from chain

  traded = chain.trades.sum(other => if other.group == trade.group { other.pieces } else { 0 })
  if traded * trade.pieces < 0 or @pieces[trade.group] + traded + trade.pieces < 0 { return none }

  var miss = chain.miss
  for sum in @sums_by_group[trade.group] {
    lacking = @lacking[sum] - chain.shift(sum)
    miss += (lacking - trade.pieces).abs() - lacking.abs()
  }

  excess = @excess(trade.group) + F64(traded)
  cost = chain.cost + F64(trade.pieces) * (2.0 * excess + F64(trade.pieces))
  Offer { chain, trade, miss, cost }
}

// Returns the offer's chain with its trade added.
fn Draft.accepted(self, offer: Offer) -> Chain {
  sums = @sums_by_group[offer.trade.group]
  var shifts = offer.chain.shifts.filter(((sum, _)) => not sums.has(sum))
  for sum in sums {
    shifts.push((sum, offer.chain.shift(sum) + offer.trade.pieces))
  }

  Chain {
    trades: offer.chain.trades + [offer.trade],
    shifts: shifts.filter(((_, pieces)) => pieces != 0).sorted(),
    miss: offer.miss,
    cost: offer.cost,
  }
}

// Takes the cheapest offer for each size of miss in turn. Going by the miss alone would leave out
// the large packs, which are sometimes the only way. `seen` has the shifts of the chains so far.
fn Draft.most_promising(
  self,
  offers: [Offer],
  width: Size,
  edit seen: Set<List<(Size, Int)>>,
) -> List<Chain> {
  ranked = offers.sorted_by(offer => offer.rank())
  var queues = ranked.chunks_by(offer => offer.miss), kept = List<Chain>(), place = 0
  while not queues.is_empty() {
    for queue in queues {
      chain = @accepted(queue[place])
      if seen.add(chain.shifts) { kept.push(chain) }
      if kept.size == width { return kept }
    }

    place += 1
    queues.retain(queue => place < queue.size)
  }

  kept
}
