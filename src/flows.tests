import ./problem { Group, Sum }
import ./search { Steps }
import ./untangle

type Target = Int where 0 <= it <= 6

fn problem_of(group_count: Size, pack: Int, sums: [(List<Size>, Int)]) -> Problem {
  Problem {
    groups: List.filled(group_count, Group { pack, weight: 1.0 }),
    sums: sums.map(((groups, pieces)) => Sum { groups, pieces }),
  }
}

test "sums that can't be split into rows and columns are left to the search" {
  ring = problem_of(3, 1, [([0, 1], 2), ([1, 2], 2), ([0, 2], 2)])
  star = problem_of(3, 1, [([0, 1], 2), ([0, 2], 2), ([0, 1, 2], 3)])
  expect solve(each(ring, star), [1.0; 3]) is :not_a_table
}

// Of three rows and three columns, some have no sum, and some of their cells have no group.
test "a table is met just if a search of every way can meet it, wherever it starts" (
  has_group: [Bool; 9],
  totals: [Target?; 6],
  start: [Target; 9],
) {
  pack = each(1, 6)
  is_in = [0, 1, 2, 3, 4, 5].map(line => {
    List.filled_by(
      9,
      cell => totals[line] is not none and (cell / 3 == line or cell % 3 + 3 == line),
    )
  })

  cells = List
    .filled_by(9, cell => cell)
    .filter(cell => has_group[cell] and is_in.any(line => line[cell]))
  var sums = List<(List<Size>, Int)>()
  for line, total in totals {
    groups = List.filled_by(cells.size, at => Size(at)).filter(at => is_in[line][cells[at]])
    if total is some(packs) and not groups.is_empty() { sums.push((groups, packs * pack)) }
  }

  problem = problem_of(cells.size, pack, sums)
  ideal = cells.map(cell => F64(start[cell]) * 1.5)
  var steps = Steps {}
  _ = untangle.solve(problem, edit steps) catch _ {
    expect solve(problem, ideal) is :impossible
    return
  }

  expect solve(problem, ideal) is :met(pieces) and problem.accepts(pieces)
}
