import ./problem { Group, Sum }

type Pack = Int where 1 <= it <= 6
type Weight = Int where 1 <= it <= 9
type Target = Int where 0 <= it <= 14

fn one_sum(packs: [Int], pieces: Int) -> Problem {
  Problem {
    groups: packs.map(pack => Group { pack, weight: 1.0 }),
    sums: [Sum { groups: List.filled_by(packs.size, group => group), pieces }],
  }
}

fn solved(problem: Problem, max_steps: Int = 2_000_000) -> List<Int> {
  var steps = Steps { left: max_steps }
  solve(problem, edit steps)
}

// Lists every answer that gives no group more than 14 pieces.
fn all_answers(problem: Problem) -> List<List<Int>> {
  var answers: List<List<Int>> = [[]]
  for group in problem.groups {
    answers = answers.flat_map(start => {
      List.filled_by(14 / group.pack + 1, count => copy start + [count * group.pack])
    })
  }

  answers.filter(answer => problem.sums.all(sum => sum.groups.sum(at => answer[at]) == sum.pieces))
}

fn cost(answer: [Int], ideal: [F64]) -> F64 {
  var total = 0.0
  for at, pieces in answer { total += (F64(pieces) - ideal[at]).powi(2) }
  total
}

test "mixed packs reach a total that rounding alone would miss" {
  expect solved(one_sum([6, 4], 22)) == [6, 16]
  expect solved(one_sum([6, 10, 15], 31)) == [6, 10, 15]
  expect solved(one_sum([6, 10, 15], 29)) fails :impossible
  expect solved(one_sum([6, 4], 999_999_999_999)) fails :impossible
  expect solved(one_sum([1_000_000, 999_999], 999_999_000_001)).sum() == 999_999_000_001
}

test "a search that runs out of steps doesn't call the problem impossible" {
  expect solved(one_sum([6, 10, 15], 29), max_steps: 1) fails :gave_up
}

test "rows and columns that differ by one piece are impossible, without a long search" {
  var problem = Problem { groups: List.filled(16, Group { pack: 1, weight: 1.0 }), sums: [] }
  for at in 0..4 {
    problem.sums.push(Sum { groups: List.filled_by(4, column => at * 4 + column), pieces: 1000 })
    problem.sums.push(Sum { groups: List.filled_by(4, row => row * 4 + at), pieces: 1000 })
  }

  expect solved(problem) == List.filled(16, 250)
  problem.sums[0].pieces += 1
  expect solved(problem) fails :impossible
}

test "the search finds the closest answer, whenever there is one" (
  groups: [(Pack, Weight); 4],
  whole: Target,
  parts: [(Target, [Bool; 4]); 2],
) {
  var problem = one_sum(groups.map(((pack, _)) => Int(pack)), whole)
  for at, (_, weight) in groups { problem.groups[at].weight = F64(weight) }
  for (pieces, is_in) in parts {
    members = problem.sums[0].groups.filter(group => is_in[group])
    if not members.is_empty() { problem.sums.push(Sum { groups: members, pieces }) }
  }

  answers = all_answers(problem)
  if answers.is_empty() {
    expect solved(problem) fails :impossible
    return
  }

  found = solved(problem)
  ideal = problem.ideal()
  expect answers.has(found)
  expect answers.all(other => cost(other, ideal) > cost(found, ideal) - 1e-5)
}
