import ./problem { Group, Sum }

// Two rows and two columns, each of which adds up to 12.
fn square(packs: [Int]) -> Problem {
  lines: List<List<Size>> = [[0, 1], [2, 3], [0, 2], [1, 3]]
  Problem {
    groups: packs.map(pack => Group { pack, weight: 1.0 }),
    sums: lines.map(groups => Sum { groups, pieces: 12 }),
  }
}

test "an answer is brought nearer to the ideal, as far as its packs allow" {
  ideal = [6.0; 4]
  expect nearer_to_ideal(square([1, 1, 1, 1]), ideal, [12, 0, 0, 12]) == [6, 6, 6, 6]
  expect nearer_to_ideal(square([2, 3, 3, 2]), ideal, [12, 0, 0, 12]) == [6, 6, 6, 6]
  expect nearer_to_ideal(square([12, 1, 1, 1]), ideal, [12, 0, 0, 12]) == [12, 0, 0, 12]
}

test "the check on an answer sees a missed sum, a broken pack and a quantity below 0" {
  problem = square([2, 1, 1, 1])
  expect problem.accepts([4, 8, 8, 4])
  expect not problem.accepts(each([4, 8, 8, 5], [5, 7, 7, 5], [14, -2, -2, 14]))
}

test "a rounded ideal is brought to its sums, if it can be" {
  expect from_ideal(square([4, 1, 1, 1]), [5.5, 6.5, 6.5, 5.5]) == [4, 8, 8, 4]
  expect from_ideal(square([5, 5, 1, 1]), [6.0; 4]) is none
}
