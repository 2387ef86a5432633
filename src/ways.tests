// The model's search, which tries every way to spread an assignment, and its judgment of the way
// that the program took. It shares no code with the program.
import ./plans { Shop, numbers, total }

// Cells that may move, have one pack size, and are in the same sums. Sum 0 is the assigned one.
pub data Lot { cells: List<Int>, weights: List<Int>, pack: Int, sums: List<Int>, is_empty: Bool }

// The lots of an assignment, and the pieces that each sum has outside them and inside them.
pub data Spread { lots: List<Lot>, held_pieces: Int, sums: List<Int> }

fn Spread.wanted(self, target: Int) -> List<Int> { [target - @held_pieces].list() + @sums[1..] }

// A lot's place in the search. It's the last lot of the sums in `ending`, so it has to meet those.
data Turn { lot: Int, ending: List<Int> }

fn Spread.turns(self) -> List<Turn> {
  var waiting = numbers(@lots.size).sorted_by(at => @lots[at].sums), turns = List<Turn>()
  while waiting.pop() is some(lot) {
    ending = @lots[lot].sums.filter(sum => not waiting.any(later => @lots[later].sums.has(sum)))
    turns.push(Turn { lot, ending })
  }

  turns
}

// Visits each quantity that the turn's lot can take, with what the sums would then still lack.
fn Spread.each_quantity(self, turn: Turn, lacking: [Int], visit: fn(Int, List<Int>)) {
  lot = @lots[turn.lot]
  var left = copy lacking, pieces = 0
  while lot.sums.all(sum => left[sum] >= 0) {
    if turn.ending.all(sum => left[sum] == 0) { visit(pieces, left) }
    for sum in lot.sums { left[sum] -= lot.pack }
    pieces += lot.pack
  }
}

// Whether there's a way to the target whose lots cost less than `limit` in all. It only has to keep
// the least cost for each list of what the sums still lack, so it's much quicker than `ways`.
fn Spread.has_way(self, target: Int, limit: F64, cost: fn(Int, Int) -> F64) -> Bool {
  var least = Map.of_pairs([(@wanted(target), 0.0)])
  for turn in @turns() {
    var next = Map<List<Int>, F64>()
    for lacking, so_far in least {
      @each_quantity(turn, lacking, (pieces, left) => {
        spent = so_far + cost(turn.lot, pieces)
        if spent < (next.get(left) else limit) { next[left] = spent }
      })
    }

    least = next
  }

  least.has(@sums.map(_ => 0))
}

// The pieces for each lot so far, what they cost, and what each sum still lacks.
data Way { pieces: List<Int>, cost: F64, lacking: List<Int> }

// Every way to the target whose lots cost less than `limit` in all.
fn Spread.ways(self, target: Int, limit: F64, cost: fn(Int, Int) -> F64) -> List<Way> {
  var ways: List<Way> = [Way { pieces: @lots.map(_ => 0), cost: 0.0, lacking: @wanted(target) }]
  for turn in @turns() {
    var next = List<Way>()
    for way in ways {
      @each_quantity(turn, way.lacking, (pieces, lacking) => {
        var longer = Way { ..way, cost: way.cost + cost(turn.lot, pieces), lacking }
        longer.pieces[turn.lot] = pieces
        if longer.cost < limit { next.push(longer) }
      })
    }

    ways = next
  }

  ways.filter(way => way.lacking.all(pieces => pieces == 0))
}

pub fn Spread.can_reach(self, target: Int) -> Bool { @has_way(target, 1.0, (_, _) => 0.0) }

// What each lot would get if pieces could be cut: its weight, times a factor for each of its sums.
// Beside a lot that has pieces, an empty one weighs next to nothing.
pub fn Spread.exact_shares(self, target: Int) -> List<F64> {
  var shares = @lots.map(lot => F64(lot.weights.sum()) * if lot.is_empty { 1e-9 } else { 1.0 })
  for _ in 0..2000 {
    var is_settled = true
    for sum, pieces in @wanted(target) {
      members = numbers(@lots.size).filter(at => @lots[at].sums.has(sum))
      var now = 0.0
      for at in members { now += shares[at] }
      if (now - F64(pieces)).abs() < 1e-7 { continue }
      for at in members { shares[at] *= F64(pieces) / now }
      is_settled = false
    }

    if is_settled { break }
  }

  shares
}

// Exact shares are found by repeated scaling, which is slow to get to a share of 0. So they're only
// known to within this many pieces.
const share_error = 0.1

// Empty lots stay empty if they all can, apart from the assigned ones if those are all empty. No
// other way is nearer to the lots' exact shares, unless the nearest would be lopsided under held
// totals. Even then, no lot is further out than the largest pack, or than one of the nearest way's.
pub fn Spread.check_proportions(self, shop: Shop, target: Int, after: [Int]) {
  is_new = @lots.all(lot => lot.is_empty or not lot.sums.has(0))
  lots = @lots.filter(lot => not lot.is_empty or (is_new and lot.sums.has(0)))
  stocked = Spread { ..self, lots }
  if stocked.lots.size < @lots.size and stocked.can_reach(target) {
    expect @lots.all(lot => lots.has(lot) or total(after, lot.cells) == 0)
    return stocked.check_proportions(shop, target, after)
  }

  shares = @exact_shares(target)
  var squares = 0.0
  for at, lot in @lots {
    squares += (F64(total(after, lot.cells)) - shares[at]).powi(2)
  }

  distance = squares.sqrt() - share_error
  if distance <= 0.0 { return }

  limit = distance.powi(2)
  if not @has_way(target, limit, (at, pieces) => (F64(pieces) - shares[at]).powi(2)) { return }

  expect @sums.size > 1
  nearer = @ways(target, limit, (at, pieces) => (F64(pieces) - shares[at]).powi(2))
  least = nearer.min_by(way => way.cost)?.cost else panic("there's a way")
  largest = F64(@lots.map(lot => lot.pack).max() else panic("there's a lot"))
  reached = furthest(@lots.map(lot => total(after, lot.cells)), shares)
  expect nearer.any(way => {
    way.cost.sqrt() <= least.sqrt() + share_error
      and @is_lopsided(shop, way.pieces, shares)
      and reached <= max(largest, furthest(way.pieces, shares)) + share_error
  })
}

fn furthest(way: [Int], shares: [F64]) -> F64 {
  var most = 0.0
  for at, pieces in way { most = max(most, (F64(pieces) - shares[at]).abs()) }
  most
}

// Whether the lots' sizes alone take a subtotal by one or two dimensions 1.5 packs from its share.
fn Spread.is_lopsided(self, shop: Shop, way: [Int], shares: [F64]) -> Bool {
  whole = shop.whole()
  members = numbers(whole.picks.size)
    .flat_map(at => whole.picks[at].map(pick => shop.cells(shop.member(at, pick))))
  members.any(first => members.any(second => {
    var excess = 0.0, pack = 1
    for at, lot in @lots {
      off = F64(way[at]) - shares[at]
      for place, cell in lot.cells {
        if off.abs() < 1e-6 or not (first.has(cell) and second.has(cell)) { continue }
        excess += off * F64(lot.weights[place]) / F64(lot.weights.sum())
        pack = max(pack, lot.pack)
      }
    }

    excess.abs() >= 1.5 * F64(pack) - share_error
  }))
}
