// An assignment as a problem in whole numbers: how many packs does each group of cells get, so
// that some sums of groups have given sizes?
import ./rising { is_rising }

// Cells that move together. `weight` is above 0, and gives the proportions to keep.
pub data Group { pack: Int, weight: F64 }

// The groups, which are in rising order, have to add up to `pieces`.
pub data Sum { groups: List<Size>, pieces: Int }

// Every group is in at least one sum.
pub data Problem { groups: List<Group>, sums: List<Sum> }

// A change to an answer: the pieces that one group gains, which are below 0 if it loses some.
pub data Trade { group: Size, pieces: Int }

pub spec fn Problem.is_valid(self) -> Bool {
  (every group in @groups { group.pack > 0 }) and are_valid(@sums, @groups.size)
}

pub spec fn are_valid(sums: [Sum], group_count: Int) -> Bool {
  every sum in sums {
    is_rising(sum.groups) and every group in sum.groups { group < group_count }
  }
}

pub spec fn pieces_in(groups: [Size], pieces: [Int]) -> Int {
  groups.sum(group => pieces.get(group) else 0)
}

pub spec fn are_met(sums: [Sum], pieces: [Int]) -> Bool {
  every sum in sums { pieces_in(sum.groups, pieces) == sum.pieces }
}

pub spec fn Problem.is_in_packs(self, pieces: [Int]) -> Bool {
  pieces.size == @groups.size and every at, group in @groups {
    group.pack > 0 and pieces[at] >= 0 and pieces[at] % group.pack == 0
  }
}

// The pieces for each group are whole packs, and meet every sum.
pub spec fn Problem.is_solved_by(self, pieces: [Int]) -> Bool {
  @is_in_packs(pieces) and are_met(@sums, pieces)
}

// Checks an answer that was found without a proof.
pub fn Problem.accepts(self, pieces: [Int]) -> Bool {
  claim if result { @is_solved_by(pieces) }

  if pieces.size != @groups.size { return false }
  for at, group in @groups {
    if group.pack <= 0 or pieces[at] < 0 or pieces[at] % group.pack != 0 { return false }
  }

  @sums.all(sum => sum.groups.sum(group => pieces[group]) == sum.pieces)
}

const max_fitting_rounds = 500

// Sums that can't all be met drive some groups toward 0. This keeps them safe to divide by. It has
// to be far below any weight, since raising a group to it changes the proportions, and an empty
// lot may weigh as little as 1e-21.
const least_ideal = 1e-100

// Returns the pieces that each group would get if pieces could be cut. It scales the groups of each
// sum in turn until they all agree, which is known as iterative proportional fitting. The result
// only guides the search, so it does no harm if the rounds run out first.
pub fn Problem.ideal(self) -> List<F64> {
  var ideal = @groups.map(group => group.weight)
  for _ in 0..max_fitting_rounds {
    if @fit_once(edit ideal).all(factor => factor == 1.0) { break }
  }

  ideal
}

// Returns the factor by which each sum's groups were scaled.
fn Problem.fit_once(self, edit ideal: [F64]) -> List<F64> {
  var factors = List.filled(@sums.size, 1.0)
  for at, sum in @sums {
    var now = 0.0
    for group in sum.groups { now += ideal[group] }
    if (now - F64(sum.pieces)).abs() <= 1e-6 + now * 1e-14 { continue }

    factors[at] = max(F64(sum.pieces), least_ideal) / now
    for group in sum.groups { ideal[group] = max(ideal[group] * factors[at], least_ideal) }
  }

  factors
}

// Whether the sums can be shown to contradict each other, whatever the packs. A search would take
// too long to find that out. When the fitting doesn't settle, its factors show which sums pull in
// which direction, and exact arithmetic then checks that guess.
pub fn Problem.is_contradictory(self, ideal: [F64]) -> Bool {
  var next = copy ideal
  factors = @fit_once(edit next)
  @is_refuted_by(factors.map(factor => (factor.ln() * 1e15).to_int_clamped()))
}

// Returns the ideal, if it shows that the sums contradict each other.
pub fn Problem.contradiction(self) -> List<F64>? {
  ideal = @ideal()
  if @is_contradictory(ideal) { ideal } else { none }
}

pub fn Problem.reweighed(self, weights: [F64]) -> Problem {
  groups = List.filled_by(@groups.size, at => Group { ..@groups[at], weight: weights[at] })
  Problem { groups, sums: @sums }
}

// Multiplies each sum by its multiplier, and adds them all up. If the groups can't make the result
// even at their largest, the problem has no answer.
fn Problem.is_refuted_by(self, multipliers: [Int]) -> Bool {
  var coefficients = List.filled(@groups.size, i128(0)), needed: i128 = 0
  var largest = List.filled(@groups.size, Int.max_value())
  for at, sum in @sums {
    needed += i128(multipliers[at]) * sum.pieces
    for group in sum.groups {
      coefficients[group] += multipliers[at]
      largest[group] = min(largest[group], sum.pieces)
    }
  }

  var most: i128 = 0
  for group, coefficient in coefficients { most += max(coefficient, 0) * largest[group] }
  most < needed
}

// For each group, the sums that it's in.
pub fn Problem.sums_by_group(self) -> List<List<Size>> {
  var sums = List.filled(@groups.size, List<Size>())
  for at, sum in @sums {
    for group in sum.groups { sums[group].push(at) }
  }

  sums
}

// The largest number that divides the packs of all these groups, or 0 if there are none.
pub fn Problem.common_pack(self, groups: [Size]) -> Int {
  var common = 0
  for group in groups { common = common.gcd(@groups[group].pack) }
  common
}
