// An assignment as a problem in whole numbers: how many packs does each group of cells get, so
// that some sums of groups have given sizes?

// Cells that move together. `weight` is above 0, and gives the proportions to keep.
pub data Group { pack: Int, weight: F64 }

// The groups, which are in rising order, have to add up to `pieces`.
pub data Sum { groups: List<Size>, pieces: Int }

// Every group is in at least one sum.
pub data Problem { groups: List<Group>, sums: List<Sum> }

const max_fitting_rounds = 500

// Sums that can't all be met drive some groups toward 0. This keeps them safe to divide by.
const least_ideal = 1e-12

// Returns the pieces that each group would get if pieces could be cut. It scales the groups of each
// sum in turn until they all agree, which is known as iterative proportional fitting. The result
// only guides the search, so it does no harm if the rounds run out first.
pub fn Problem.ideal(self) -> List<F64> {
  var ideal = @groups.map(group => group.weight)
  for _ in 0..max_fitting_rounds {
    var is_settled = true
    for sum in @sums {
      var now = 0.0
      for group in sum.groups { now += ideal[group] }
      if (now - F64(sum.pieces)).abs() <= 1e-6 + now * 1e-14 { continue }

      is_settled = false
      for group in sum.groups {
        ideal[group] = max(ideal[group] / now * F64(sum.pieces), least_ideal)
      }
    }

    if is_settled { break }
  }

  ideal
}

// The largest number that divides the packs of all these groups, or 0 if there are none.
pub fn Problem.common_pack(self, groups: [Size]) -> Int {
  var common = 0
  for group in groups { common = common.gcd(@groups[group].pack) }
  common
}
