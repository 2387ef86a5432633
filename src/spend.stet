// Finds how many pieces a sum buys, by working out what assigning various numbers would do.
//
// More pieces mostly cost more, so halving gets near to the answer. But rounding to packs can make
// a larger number cheaper, so the next ones are then tried too, and the search goes on from any
// that fits. None of that is needed if the most that can be reached is sure to fit.
import ./curves { Curves }
import ./evening
import ./lots { Lots }
import ./order { Change, Preview, changed, max_pieces }
import ./packing { Packing }
import ./prices { Prices }
import ./refusal { Refusal }
import ./search { Steps }
import ./spend_limits { limit_toward, target_up_to }
import ./spread { Spread }

// Of the numbers that the packs allow, none of this many after the one that's bought may fit.
const look_ahead = 100

// A number of pieces, and the changes that assigning it would make.
pub data Purchase { pieces: Int, changes: List<Change> }

// The changes keep every rule of an assignment, and leave the cells worth no more than the sum.
pub spec fn Purchase.is_within(self, spread: Spread, prices: Prices, sum: Int) -> Bool {
  spread.is_met_by(@pieces, @changes)
    and prices.worth(spread.cells, changed(spread.order.quantities, @changes)) <= sum
}

// `sum` is in cents, and each selected cell has a price.
pub fn most_for(spread: Spread, curves: Curves, prices: Prices, sum: Int) -> Purchase {
  claim if succeeds { result.is_within(spread, prices, sum) }

  lots = spread.lots(curves)
  var buyer = Buyer { spread, lots, prices, sum }
  _ = buyer.weigh(lots.total)
  if range_of(spread, lots, prices, sum) is some(range) { buyer.run(range) }

  take buyer.best else {
    if buyer.is_fewest_unsure { fail Refusal.gave_up }
    fail Refusal.held_over_sum(sum, spread.lines())
  }
}

// The numbers that may fit. They're the held pieces and some whole packs, from `least` to `most`.
// With `is_all_affordable`, none of them can cost too much, however it's spread.
type Range { held_pieces: Int, packing: Packing, least: Int, most: Int, is_all_affordable: Bool }

// Returns none if no cell can move, or those that can't are already worth too much.
fn range_of(spread: Spread, lots: Lots, prices: Prices, sum: Int) -> Range? {
  proved require lots.is_valid()

  selected = lots.all.filter(lot => lot.is_selected)
  cells = selected.flat_map(lot => lot.portions.map(portion => portion.cell))
  cheapest = try cells.map(cell => prices.cents[cell]).min()
  held_value = prices.value_of(spread.order, spread.cells) - prices.value_of(spread.order, cells)
  if held_value > sum { return none }

  held_pieces = spread.held_pieces
  affordable = min(held_pieces + Int(sum - held_value) / cheapest, max_pieces)

  // The limit is found by working inward, so it helps to begin well outside it.
  most = min(affordable, limit_toward(lots, 2 * max(affordable, lots.total)))
  packing = Packing(Set.of(selected.map(lot => lot.pack)).keys())
  is_all_affordable = cells.all(cell => held_value + prices.value(cell, most - held_pieces) <= sum)
  Range { held_pieces, packing, least: limit_toward(lots, held_pieces), most, is_all_affordable }
}

// The numbers that the packs allow, from `first` on, in one direction. Each is the held pieces and
// some whole packs, so packs of 4 and 6 skip 2. The advice in a refusal goes through other numbers,
// and would count 2 as one of its tries.
fn Range.allowed_from(self, first: Int, direction: Int) -> List<Int> {
  @packing.nearest(first - @held_pieces, direction, look_ahead).map(pieces => @held_pieces + pieces)
}

// `too_much` is a number that can be reached, but costs too much or overfills the order.
type Verdict = fits | too_much | impossible | gave_up

// Tries numbers of pieces, and keeps the most that fits the sum.
type Buyer {
  spread: read Spread,
  lots: read Lots,
  prices: read Prices,
  sum: Int,
  verdicts: Map<Int, Verdict> = Map(),
  best: Purchase? = none,  // the most that's known to fit
  is_fewest_unsure: Bool = false,
}
  claim @spread.is_cut_into(@lots)
  claim if @best is some(best) { best.is_within(@spread, @prices, @sum) }
  claim every method {
    identical(@spread, old @spread) and identical(@prices, old @prices) and @sum == old @sum
  }

fn Buyer.run(edit self, range: Range) {
  if range.is_all_affordable {
    highest = range.allowed_from(range.most, -1).reversed()
    if @last_to_fit(highest, is_hasty: false) is not none { return }
  }

  start = @best?.pieces else @fewest(range)
  @climb(range, start)

  // Numbers that fit may be scattered over a long stretch. So while it keeps finding them, it skips
  // further and further ahead. It only stops when it has skipped nothing.
  var reached = @best?.pieces else start, gained = 0
  loop {
    skipped = gained / 2
    ahead = range.allowed_from(reached + skipped + 1, 1).filter(pieces => pieces <= range.most)
    if @last_to_fit(ahead, is_hasty: skipped > 0) is some(pieces) {
      gained += pieces - reached
      reached = pieces
    } else if skipped > 0 {
      gained = 0
    } else {
      return
    }
  }
}

// Running out of steps is slow, so a hasty look ends at the first number that does.
fn Buyer.last_to_fit(edit self, numbers: [Int], is_hasty: Bool) -> Int? {
  for pieces in reverse numbers {
    verdict = @weigh(pieces)
    if verdict is :fits { return pieces }
    if verdict is :gave_up and is_hasty { break }
  }

  none
}

// Returns the fewest pieces that the holds allow, or any number that's found to fit on the way.
fn Buyer.fewest(edit self, range: Range) -> Int {
  var ruled_out = range.least - 1, fewest = min(@lots.total, range.most + 1), next = range.least
  while @best is none and ruled_out + 1 < fewest {
    found = @reachable(range, ruled_out, next) catch _ {
      @is_fewest_unsure = true
      none
    }

    if found is some(pieces) { fewest = pieces } else { ruled_out = next }
    next = ruled_out + (fewest - ruled_out) / 2
  }

  if @verdicts.get(fewest) == :gave_up { @is_fewest_unsure = true }
  fewest
}

// Looks above `start` for a place where the numbers stop fitting.
fn Buyer.climb(edit self, range: Range, start: Int) {
  var low = start, high = range.most + 1
  while low + 1 < high {
    middle = low + (high - low) / 2
    found = @reachable(range, low, middle) catch _ {
      high = middle
      continue
    }

    if found is some(pieces) and @weigh(pieces) is not :fits { high = pieces } else { low = middle }
  }
}

// Weighs and returns a number that can be reached, above `floor` and at or near below `ceiling`.
// It fails if it can't tell whether there's one.
fn Buyer.reachable(edit self, range: Range, floor: Int, ceiling: Int) -> Int? {
  for pieces in range.allowed_from(ceiling, -1) {
    if pieces <= floor { return none }
    match @weigh(pieces) {
      :fits | :too_much => return pieces
      :impossible => {}
      :gave_up => break
    }
  }

  // Held totals can leave a gap that's too long to step across.
  pieces = target_up_to(@lots, ceiling) catch :impossible { return none }
  if pieces <= floor { return none }
  _ = @weigh(pieces)
  pieces
}

fn Buyer.weigh(edit self, pieces: Int) -> Verdict {
  if @verdicts.get(pieces) is some(known) { return known }

  verdict = @try_to_buy(pieces)
  @verdicts[pieces] = verdict
  verdict
}

// Does what an assignment would, as far as its changes, and keeps those if they're the best so far.
fn Buyer.try_to_buy(edit self, pieces: Int) -> Verdict {
  var changes = List<Change>()
  if pieces != @lots.total {
    var steps = Steps {}
    sizes = @lots.solve(pieces, edit steps) catch e {
      return if e is :gave_up { :gave_up } else { :impossible }
    }

    if not @lots.has_room_for(sizes) { return :too_much }
    changes = evening.fair_deal(@spread, @lots, pieces, sizes)
  }

  worth = @prices.value_after(Preview(@spread.order, changes), @spread.cells)
  if worth > @sum { return :too_much }
  if pieces > (@best?.pieces else -1) { @best = Purchase { pieces, changes } }
  :fits
}
