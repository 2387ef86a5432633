// Solves a problem by first breaking it into smaller ones that have no groups in common.
//
// Most held totals lie inside one another or apart, and then each part is a single sum.
part proofs/untangle

import graph
import ./problem { Problem, Sum, are_met, are_valid, pieces_in }
import ./rising { includes, is_rising }
import ./search { Steps, NoAnswer }

// Returns the pieces for each group. A sum may have no groups.
pub fn solve(problem: Problem, edit steps: Steps) -> List<Int> {
  proved require problem.is_valid()
  claim if succeeds { problem.is_solved_by(result) }

  sums = simplified(problem.sums)
  labels = labels_by_group(sums, problem.groups.size)
  var pieces = List.filled(problem.groups.size, 0)
  parts = sums.group_by(sum => labels[sum.groups[0]])
  for label, linked in parts {
    invariant problem.is_in_packs(pieces) and is_zero_outside(sums, pieces)
    invariant every sum in sums {
      _rest.has(labels[sum.groups[0]]) or pieces_in(sum.groups, pieces) == sum.pieces
    }

    prove every sum in linked { sums.has(sum) and labels[sum.groups[0]] == label }
    spec before = pieces
    solve_part(problem, linked, edit pieces, edit steps)
    prove every group in 0..pieces.size { labels[group] == label or pieces[group] == before[group] }
    prove every sum in sums {
      if labels[sum.groups[0]] != label {
        pieces_in(sum.groups, pieces) == pieces_in(sum.groups, before)
      }
    }
  }

  pieces
}

// The same problem with no sum inside another, and its ideal. It has to have an answer.
pub fn simplest(problem: Problem) -> (Problem, List<F64>) {
  proved require problem.is_valid()

  sums = simplified(problem.sums) catch _ { panic("the problem has an answer") }
  simple = Problem { groups: problem.groups, sums }
  var ideal = simple.ideal()
  for group, own in simple.sums_by_group() {
    if own.is_empty() { ideal[group] = 0.0 }
  }

  (simple, ideal)
}

// Groups have the same label if a chain of sums links them.
fn labels_by_group(sums: [Sum], group_count: Size) -> List<Size> {
  proved require are_valid(sums, group_count)
  claim result.size == group_count
  claim every sum in sums {
    every group in sum.groups { result[group] == result[sum.groups[0]] }
  }

  var joined = graph.UnionFind()
  for at, sum in sums {
    for group in sum.groups {
      invariant every early in sums[..at] { are_joined(joined, early.groups) }

      _ = joined.union(sum.groups[0], group)
    }
  }

  joined.labels(group_count)
}

// Settles the pieces of the groups that are in these sums.
fn solve_part(problem: Problem, sums: [Sum], edit pieces: [Int], edit steps: Steps) {
  proved require problem.is_valid() and problem.is_in_packs(pieces)
  proved require are_valid(sums, pieces.size) and every sum in sums { not sum.groups.is_empty() }
  claim if succeeds { problem.is_in_packs(pieces) and are_met(sums, pieces) }
  claim every group, now in pieces { now == (old pieces)[group] or covers(sums, group) }

  groups = groups_in(sums)
  part = Problem {
    groups: groups.map(group => problem.groups[group]),
    sums: sums.map(sum => renumbered(sum, groups)),
  }

  found = search.solve(part, edit steps)
  for at, group in groups {
    invariant problem.is_in_packs(pieces)
    invariant every done in 0..at { pieces[groups[done]] == found[done] }

    pieces[group] = found[at]
  }

  prove every at, sum in sums { pieces_in(sum.groups, pieces) == sum.pieces } by {
    renumbering_keeps_pieces(sum.groups, part.sums[at].groups, groups, pieces, found)
  }
}

fn groups_in(sums: [Sum]) -> List<Size> {
  claim is_rising(result) and every group: Size { result.has(group) == covers(sums, group) }

  Set.of(sums.flat_map(sum => copy sum.groups)).keys().sorted()
}

// Returns the sum with each group's position in `groups` in place of its number.
fn renumbered(sum: Sum, groups: [Size]) -> Sum {
  proved require is_rising(groups)
    and is_rising(sum.groups)
    and every group in sum.groups { groups.has(group) }
  claim result.pieces == sum.pieces
    and is_rising(result.groups)
    and are_places(result.groups, sum.groups, groups)

  Sum { ..sum, groups: sum.groups.map(group => rising.rank(groups, group)) }
}

// Returns sums that have the same answers, where none is empty or lies inside another. A group that
// has to be 0 is left out of all of them.
fn simplified(given: [Sum]) -> List<Sum> {
  proved require are_rising(given)
  claim if succeeds {
    stands_for(result, given) and every sum in result { not sum.groups.is_empty() }
  }

  var sums = copy given
  loop {
    // Any answer to the simpler sums is an answer to the given ones.
    invariant stands_for(sums, given)

    drop_zeros(edit sums)
    is_changed = subtract_nested(edit sums)
    if not is_changed { return sums }
  }
}

// Leaves out the groups of each sum that's 0, and then the sums that have no groups.
fn drop_zeros(edit sums: List<Sum>) {
  proved require are_rising(sums)
  claim if succeeds {
    stands_for(sums, old sums) and every sum in sums { not sum.groups.is_empty() }
  }

  zeros = Set.of(sums.filter(sum => sum.pieces == 0).flat_map(sum => copy sum.groups))
  for at, edit sum in sums {
    invariant sums.size == old sums.size
    invariant every done in 0..at { is_without(sums[done], (old sums)[done], zeros) }
    invariant every later in at..sums.size { sums[later] == (old sums)[later] }

    sum.groups.retain(group => not zeros.has(group))
    if sum.pieces < 0 or (sum.pieces > 0 and sum.groups.is_empty()) { fail NoAnswer.impossible }
  }

  proof dropping_zeros_keeps_answers(sums, old sums, zeros)
  sums.retain(sum => not sum.groups.is_empty())
}

// Takes each sum out of any that contain it, and returns whether there were any.
fn subtract_nested(edit sums: [Sum]) -> Bool {
  proved require are_rising(sums)
  claim stands_for(sums, old sums) and (result or sums == old sums)

  var is_changed = false
  for inner in 0..sums.size {
    part = copy sums[inner]
    if part.groups.is_empty() { continue }
    for outer in 0..sums.size {
      invariant stands_for(sums, old sums)
        and (is_changed or sums == old sums)
        and sums[inner] == part

      if outer == inner or not contains(sums[outer], part) { continue }
      spec before = sums
      subtract(edit sums[outer], part)
      proof subtracting_keeps_answers(sums, before, inner, outer)
      is_changed = true
    }
  }

  is_changed
}

fn contains(whole: Sum, part: Sum) -> Bool {
  claim if result {
    every group in part.groups { whole.groups.has(group) }
  }

  part.groups.all(group => rising.has(whole.groups, group))
}

fn subtract(edit whole: Sum, part: Sum) {
  proved require is_rising(part.groups)
  claim is_difference(whole, old whole, part)

  whole.groups.retain(group => not rising.has(part.groups, group))
  whole.pieces -= part.pieces
}
