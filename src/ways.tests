// The model's search, which tries every way to spread an assignment, and its judgment of the way
// that the program took. It shares no code with the program.
import ./plans { Shop, numbers, total }

// Cells that may move, have one pack size, and are in the same sums. Sum 0 is the assigned one.
pub data Lot { cells: List<Int>, weights: List<Int>, pack: Int, sums: List<Int>, is_empty: Bool }

// The lots of an assignment, and the pieces that each sum has outside them and inside them.
pub data Spread { lots: List<Lot>, held_pieces: Int, sums: List<Int> }

fn Spread.wanted(self, target: Int) -> List<Int> { [target - @held_pieces].list() + @sums[1..] }

// Whether there's a way to the target whose lots cost less than `limit` in all.
fn Spread.has_way(self, target: Int, limit: F64, cost: fn(Int, Int) -> F64) -> Bool {
  not @ways(target, limit, is_listed: false, cost).is_empty()
}

// It tries every quantity in every lot, keeping the least cost for each list of what the sums still
// lack. If `is_listed`, it keeps the ways apart, and returns each one's lots with its cost.
fn Spread.ways(
  self,
  target: Int,
  limit: F64,
  is_listed: Bool,
  cost: fn(Int, Int) -> F64,
) -> List<(List<Int>, F64)> {
  var waiting = numbers(@lots.size).sorted_by(at => @lots[at].sums)
  start = @wanted(target) + List.filled(if is_listed { @lots.size } else { 0 }, 0)
  var states = Map.of_pairs([(start, 0.0)])
  while waiting.pop() is some(at) {
    lot = @lots[at]
    ending = lot.sums.filter(sum => not waiting.any(later => @lots[later].sums.has(sum)))
    var next = Map<List<Int>, F64>()
    for lacking, so_far in states {
      var left = copy lacking, pieces = 0
      while lot.sums.all(sum => left[sum] >= 0) {
        spent = so_far + cost(at, pieces)
        if is_listed { left[@sums.size + at] = pieces }
        if ending.all(sum => left[sum] == 0) and spent < (next.get(left) else limit) {
          next[left] = spent
        }

        for sum in lot.sums { left[sum] -= lot.pack }
        pieces += lot.pack
      }
    }

    states = next
  }

  states.filter_map((state, spent) => {
    if state[..@sums.size].any(lacking => lacking != 0) { return none }
    (copy state[@sums.size..], spent)
  })
}

pub fn Spread.can_reach(self, target: Int) -> Bool { @has_way(target, 1.0, (_, _) => 0.0) }

// What each lot would get if pieces could be cut: its weight, times a factor for each of its sums.
// Beside a lot that has pieces, an empty one weighs next to nothing.
pub fn Spread.exact_shares(self, target: Int) -> List<F64> {
  var shares = @lots.map(lot => F64(lot.weights.sum()) * if lot.is_empty { 1e-9 } else { 1.0 })
  for _ in 0..2000 {
    var is_settled = true
    for sum, pieces in @wanted(target) {
      members = numbers(@lots.size).filter(at => @lots[at].sums.has(sum))
      var now = 0.0
      for at in members { now += shares[at] }
      if (now - F64(pieces)).abs() < 1e-7 { continue }
      for at in members { shares[at] *= F64(pieces) / now }
      is_settled = false
    }

    if is_settled { break }
  }

  shares
}

// Exact shares are found by repeated scaling, which is slow to get to a share of 0. So they're only
// known to within this many pieces.
const share_error = 0.1

// Empty lots stay empty if they all can, apart from the assigned ones if those are all empty. No
// other way is nearer to the lots' exact shares, unless the nearest would be lopsided under held
// totals. Even then, no lot is further out than the largest pack, or than one of the nearest way's.
pub fn Spread.check_proportions(self, shop: Shop, target: Int, after: [Int]) {
  is_new = @lots.all(lot => lot.is_empty or not lot.sums.has(0))
  lots = @lots.filter(lot => not lot.is_empty or (is_new and lot.sums.has(0)))
  stocked = Spread { ..self, lots }
  if stocked.lots.size < @lots.size and stocked.can_reach(target) {
    expect @lots.all(lot => lots.has(lot) or total(after, lot.cells) == 0)
    return stocked.check_proportions(shop, target, after)
  }

  shares = @exact_shares(target)
  var squares = 0.0
  for at, lot in @lots {
    squares += (F64(total(after, lot.cells)) - shares[at]).powi(2)
  }

  distance = squares.sqrt() - share_error
  if distance <= 0.0 { return }

  limit = distance.powi(2)
  if not @has_way(target, limit, (at, pieces) => (F64(pieces) - shares[at]).powi(2)) { return }

  expect @sums.size > 1
  nearer = @ways(target, limit, is_listed: true, (at, pieces) => (F64(pieces) - shares[at]).powi(2))
  least = nearer.min_by(((_, cost)) => cost)?.1 else panic("there's a way")
  largest = F64(@lots.map(lot => lot.pack).max() else panic("there's a lot"))
  reached = furthest(@lots.map(lot => total(after, lot.cells)), shares)
  expect nearer.any(((way, cost)) => {
    cost.sqrt() <= least.sqrt() + share_error
      and @is_lopsided(shop, way, shares)
      and reached <= max(largest, furthest(way, shares)) + share_error
  })
}

fn furthest(way: [Int], shares: [F64]) -> F64 {
  var most = 0.0
  for at, pieces in way { most = max(most, (F64(pieces) - shares[at]).abs()) }
  most
}

// Whether the lots' sizes alone take a subtotal by one or two dimensions 1.5 packs from its share.
fn Spread.is_lopsided(self, shop: Shop, way: [Int], shares: [F64]) -> Bool {
  whole = shop.whole()
  members = numbers(whole.picks.size)
    .flat_map(at => whole.picks[at].map(pick => shop.cells(shop.member(at, pick))))
  members.any(first => members.any(second => {
    var excess = 0.0, pack = 1
    for at, lot in @lots {
      off = F64(way[at]) - shares[at]
      for place, cell in lot.cells {
        if off.abs() < 1e-6 or not (first.has(cell) and second.has(cell)) { continue }
        excess += off * F64(lot.weights[place]) / F64(lot.weights.sum())
        pack = max(pack, lot.pack)
      }
    }

    excess.abs() >= 1.5 * F64(pack) - share_error
  }))
}
