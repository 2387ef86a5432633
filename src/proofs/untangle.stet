// Why answers to the small problems make an answer to the one that was given.
part of untangle

spec fn covers(sums: [Sum], group: Int) -> Bool {
  any sum in sums { includes(sum.groups, group) }
}

spec fn are_rising(sums: [Sum]) -> Bool {
  every sum in sums { is_rising(sum.groups) }
}

spec fn is_zero_outside(sums: [Sum], pieces: [Int]) -> Bool {
  every group, count in pieces { count == 0 or covers(sums, group) }
}

spec fn is_answer(sums: [Sum], pieces: [Int]) -> Bool {
  are_met(sums, pieces) and is_zero_outside(sums, pieces)
}

// The simpler sums have no new groups, and any answer to them is an answer to the given ones.
spec fn stands_for(simpler: [Sum], given: [Sum]) -> Bool {
  are_rising(simpler)
    and (every sum in simpler {
      every group in sum.groups { covers(given, group) }
    })
    and every pieces: List<Int> {
      if is_answer(simpler, pieces) { is_answer(given, pieces) }
    }
}

spec fn are_joined(joined: graph.UnionFind, groups: [Size]) -> Bool {
  every group in groups {
    joined.smallest_in_set(group) == joined.smallest_in_set(groups[0])
  }
}

// `places` say where each of the members is in `groups`.
spec fn are_places(places: [Size], members: [Size], groups: [Size]) -> Bool {
  places.size == members.size
    and every at, place in places { place < groups.size and groups[place] == members[at] }
}

proof fn renumbering_keeps_pieces(
  members: [Size],
  places: [Size],
  groups: [Size],
  pieces: [Int],
  found: [Int],
) {
  require are_places(places, members, groups), found.size == groups.size
  require every at, group in groups { group < pieces.size and pieces[group] == found[at] }
  claim pieces_in(members, pieces) == pieces_in(places, found)

  if members.size > 0 {
    renumbering_keeps_pieces(
      members[..members.size - 1],
      places[..members.size - 1],
      groups,
      pieces,
      found,
    )
  }
}

spec fn is_without(sum: Sum, given: Sum, zeros: Set<Size>) -> Bool {
  sum.pieces == given.pieces
    and sum.groups == given.groups.filter(group => not zeros.has(group))
    and (sum.pieces == 0 or not sum.groups.is_empty())
}

proof fn zeros_add_nothing(sum: Sum, given: Sum, zeros: Set<Size>, pieces: [Int]) {
  require is_without(sum, given, zeros)
  require every group in given.groups {
    if zeros.has(group) { (pieces.get(group) else 0) == 0 }
  }

  claim pieces_in(sum.groups, pieces) == pieces_in(given.groups, pieces)
}

proof fn dropping_zeros_keeps_answers(sums: [Sum], given: [Sum], zeros: Set<Size>) {
  require are_rising(given),
    sums.size == given.size,
    every at, sum in sums { is_without(sum, given[at], zeros) }

  spec kept = sums.filter(sum => not sum.groups.is_empty())
  claim stands_for(kept, given)

  prove every sum in sums { is_rising(sum.groups) }

  prove every sum in kept {
    every group in sum.groups { covers(given, group) and not zeros.has(group) }
  }

  prove every pieces: List<Int> {
    if is_answer(kept, pieces) { is_answer(given, pieces) }
  } by {
    prove every at, sum in given { pieces_in(sum.groups, pieces) == sum.pieces } by {
      zeros_add_nothing(sums[at], sum, zeros, pieces)
    }
  }
}

spec fn is_difference(rest: Sum, whole: Sum, part: Sum) -> Bool {
  rest.pieces == whole.pieces - part.pieces
    and rest.groups == whole.groups.filter(group => not part.groups.has(group))
}

proof fn difference_adds_up(rest: Sum, whole: Sum, part: Sum, pieces: [Int]) {
  require is_difference(rest, whole, part), is_rising(whole.groups), is_rising(part.groups)
  require every group in part.groups { whole.groups.has(group) }
  claim pieces_in(whole.groups, pieces)
    == pieces_in(rest.groups, pieces) + pieces_in(part.groups, pieces)

  same_members_sorted(
    whole.groups.filter(group => part.groups.has(group)),
    part.groups,
    (a, b) => a < b,
  )
}

proof fn subtracting_keeps_answers(sums: [Sum], given: [Sum], inner: Int, outer: Int) {
  require are_rising(given),
    sums.size == given.size,
    0 <= inner < sums.size,
    0 <= outer < sums.size,
    inner != outer
  require every at, sum in sums { at == outer or sum == given[at] }
  require is_difference(sums[outer], given[outer], given[inner])
  require every group in given[inner].groups { given[outer].groups.has(group) }
  claim stands_for(sums, given)

  prove every pieces: List<Int> {
    if is_answer(sums, pieces) { is_answer(given, pieces) }
  } by {
    difference_adds_up(sums[outer], given[outer], given[inner], pieces)
    prove every at, sum in given { pieces_in(sum.groups, pieces) == sum.pieces }
  }
}
