import ./problem { Group }

type Pack = Int where 1 <= it <= 4
type Target = Int where 0 <= it <= 12

fn sum_of(groups: [Size], pieces: Int) -> Sum { Sum { groups: copy groups, pieces } }

test "nested sums become separate ones" {
  expect simplified([sum_of([0, 1, 2, 3], 10), sum_of([0, 1, 2], 7), sum_of([1], 2)])
    == [sum_of([3], 3), sum_of([0, 2], 5), sum_of([1], 2)]
}

test "a sum of 0 empties its groups everywhere" {
  expect simplified([sum_of([0, 1], 0), sum_of([1, 2], 4)]) == [sum_of([2], 4)]
}

test "parts that exceed their whole, or fill it and fall short, are impossible" {
  expect simplified([sum_of([0, 1], 3), sum_of([0], 4)]) fails :impossible
  expect simplified([sum_of([0, 1], 3), sum_of([0], 1), sum_of([1], 1)]) fails :impossible
}

test "untangling keeps a problem solvable or not, and its answer meets the given sums" (
  packs: [Pack; 5],
  whole: Target,
  parts: [(Target, [Bool; 5]); 3],
) {
  var sums = [sum_of([0, 1, 2, 3, 4], whole)].list()
  for (pieces, is_in) in parts {
    groups = sums[0].groups.filter(group => is_in[group])
    if not groups.is_empty() { sums.push(Sum { groups, pieces }) }
  }

  problem = Problem { groups: packs.map(pack => Group { pack, weight: 1.0 }), sums }
  var steps = Steps {}
  _ = search.solve(problem, edit steps) catch _ {
    expect solve(problem, edit steps) fails :impossible
    return
  }

  found = solve(problem, edit steps)
  expect sums.all(sum => sum.groups.sum(group => found[group]) == sum.pieces)
}
