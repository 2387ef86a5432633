// Solves a problem by first breaking it into smaller ones that have no groups in common.
//
// Most held totals lie inside one another or apart, and then each part is a single sum.
import graph
import ./problem { Problem, Sum }
import ./search { Budget, NoAnswer }

// Returns the pieces for each group. A sum may have no groups.
pub fn solve(problem: Problem, edit budget: Budget) -> List<Int> {
  sums = simplified(problem.sums)
  var joined = graph.UnionFind()
  for sum in sums {
    for group in sum.groups { _ = joined.union(sum.groups[0], group) }
  }

  labels = joined.labels(problem.groups.size)
  var pieces = List.filled(problem.groups.size, 0)
  for _, linked in sums.group_by(sum => labels[sum.groups[0]]) {
    groups = Set.of(linked.flat_map(sum => copy sum.groups)).keys().sorted()
    part = Problem {
      groups: groups.map(group => problem.groups[group]),
      sums: linked.map(sum => Sum { ..sum, groups: sum.groups.map(group => rank(groups, group)) }),
    }

    for at, found in search.solve(part, edit budget) { pieces[groups[at]] = found }
  }

  pieces
}

// Returns sums that have the same answers, where none is empty or lies inside another. A group that
// has to be 0 is left out of all of them.
fn simplified(given: [Sum]) -> List<Sum> {
  var sums = copy given
  loop {
    zeros = Set.of(sums.filter(sum => sum.pieces == 0).flat_map(sum => copy sum.groups))
    for edit sum in sums {
      sum.groups.retain(group => not zeros.has(group))
      if sum.pieces < 0 or (sum.pieces > 0 and sum.groups.is_empty()) { fail NoAnswer.impossible }
    }

    sums.retain(sum => not sum.groups.is_empty())
    if not subtract_nested(edit sums) { return sums }
  }
}

// Takes each sum out of any that contain it, and returns whether there were any.
fn subtract_nested(edit sums: [Sum]) -> Bool {
  var is_changed = false
  for inner in 0..sums.size {
    part = copy sums[inner]
    if part.groups.is_empty() { continue }
    for outer in 0..sums.size {
      edit whole = sums[outer]
      if outer == inner or not part.groups.all(group => has(whole.groups, group)) { continue }
      whole.groups.retain(group => not has(part.groups, group))
      whole.pieces -= part.pieces
      is_changed = true
    }
  }

  is_changed
}

fn rank(rising: [Size], group: Size) -> Size { rising.partition_point(other => other < group) }

fn has(rising: [Size], group: Size) -> Bool { rising.get(rank(rising, group)) == group }
