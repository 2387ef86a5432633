// Why a path that gives every turn a count meets every sum.
//
// The search keeps track of what each sum still needs, and the last turn in a sum has only one
// count to try, which takes just that much.
part of search

spec fn is_in(links: [Link], sum: Int) -> Bool {
  any link in links { link.sum == sum }
}

// These links' turn is marked as the last in this sum.
spec fn ends(links: [Link], sum: Int) -> Bool {
  any link in links { link.sum == sum and link.later_pack == 0 }
}

// No turn from `first` on is in this sum.
spec fn is_done(turns: [Turn], first: Int, sum: Int) -> Bool {
  every at, turn in turns { at < first or not is_in(turn.links, sum) }
}

spec fn are_links(links: [Link], sum_count: Int) -> Bool {
  links.all_distinct(link => link.sum)
    and every link in links { link.sum < sum_count and link.later_pack >= 0 }
}

// There's one link for each of the first `sum_count` sums that the group is in.
spec fn are_links_of(problem: Problem, group: Size, links: [Link], sum_count: Int) -> Bool {
  are_links(links, sum_count) and every at, sum in problem.sums {
    at >= sum_count or is_in(links, at) == sum.groups.has(group)
  }
}

// The turns are for different groups of the problem.
spec fn is_plan_for(problem: Problem, turns: [Turn]) -> Bool {
  turns.all_distinct(turn => turn.group) and every turn in turns {
    turn.group < problem.groups.size
      and turn.pack == problem.groups[turn.group].pack
      and are_links_of(problem, turn.group, turn.links, problem.sums.size)
  }
}

// Each sum has a turn that's marked as its last, and that's so.
spec fn is_linked(turns: [Turn], sum_count: Int) -> Bool {
  (every turn in turns { turn.pack > 0 and are_links(turn.links, sum_count) })
    and (every sum in 0..sum_count {
      any turn in turns { ends(turn.links, sum) }
    })
    and every at, turn in turns {
      every sum in 0..sum_count {
        if ends(turn.links, sum) { is_done(turns, at + 1, sum) }
      }
    }
}

// They differ only in what their links say of later turns.
spec fn is_alike(turn: Turn, other: Turn) -> Bool {
  turn.group == other.group
    and turn.pack == other.pack
    and turn.links.size == other.links.size
    and every at, link in turn.links { link.sum == other.links[at].sum and link.later_pack >= 0 }
}

spec fn are_alike(turns: [Turn], others: [Turn]) -> Bool {
  turns.size == others.size and every at, turn in turns { is_alike(turn, others[at]) }
}

// The pieces that the first few turns put in a sum, with these counts.
spec fn used(turns: [Turn], counts: [Int], sum: Int) -> Int {
  decreases counts.size

  if counts.size == 0 or counts.size > turns.size { return 0 }
  at = counts.size - 1
  used(turns, counts[..at], sum)
    + if is_in(turns[at].links, sum) { counts[at] * turns[at].pack } else { 0 }
}

spec fn counts_of(path: [Choice]) -> [Int] { path.map(choice => choice.count) }

spec fn meets(turns: [Turn], counts: [Int], sums: [Int]) -> Bool {
  counts.size == turns.size
    and (every count in counts { count >= 0 })
    and every sum, pieces in sums { used(turns, counts, sum) == pieces }
}

// The choice is trying one of its counts, and isn't just opened or given up.
spec fn is_tried(choice: Choice) -> Bool { choice.last > 0 or choice.count == choice.first }

spec fn is_choice_for(turn: Turn, choice: Choice, needs: [Int]) -> Bool {
  choice.first >= 0
    and choice.stride > 0
    and choice.last >= 0
    and choice.count >= 0
    and every sum, need in needs {
      if ends(turn.links, sum) {
        choice.last == 0 and need == (choice.first - choice.count) * turn.pack
      }
    }
}

spec fn is_path(turns: [Turn], path: [Choice], needs: [Int]) -> Bool {
  path.size <= turns.size and every at, choice in path {
    is_choice_for(turns[at], choice, needs) and (at == path.size - 1 or is_tried(choice))
  }
}

// What a sum has to come to. No step of the search changes it.
spec fn Search.total(self, sum: Int) -> Int {
  (@needs.get(sum) else 0) + used(@turns, counts_of(@path), sum)
}

spec fn Search.continues(self, before: Search) -> Bool {
  identical(@turns, before.turns)
    and @best == before.best
    and @needs.size == before.needs.size
    and every sum in 0..@needs.size { @total(sum) == before.total(sum) }
}

proof fn goes_on(turns: [Turn], before: [Choice], path: [Choice], needs: [Int]) {
  require path.size == before.size + 1,
    path.size <= turns.size,
    identical(path[..before.size], before)
  require path[before.size].count == 0
  claim every sum in 0..needs.size {
    used(turns, counts_of(path), sum) == used(turns, counts_of(before), sum)
  }
}

proof fn changes_count(
  turns: [Turn],
  before: [Choice],
  needed: [Int],
  path: [Choice],
  needs: [Int],
) {
  require is_linked(turns, needs.size), is_path(turns, before, needed), before.size > 0
  require path.size == before.size, needs.size == needed.size

  spec top = path.size - 1

  require identical(path[..top], before[..top]), path[top].count >= 0
  require path[top].first == before[top].first,
    path[top].stride == before[top].stride,
    path[top].last == before[top].last
  require every sum, need in needs {
    need
      == needed[sum]
        - if is_in(turns[top].links, sum) {
          (path[top].count - before[top].count) * turns[top].pack
        } else {
          0
        }
  }

  claim is_path(turns, path, needs)
  claim every sum, need in needs {
    need + used(turns, counts_of(path), sum) == needed[sum] + used(turns, counts_of(before), sum)
  }
}

proof fn whole_path_meets(turns: [Turn], path: [Choice], needs: [Int]) {
  require is_linked(turns, needs.size), is_path(turns, path, needs), path.size == turns.size
  require path.size > 0, is_tried(path[path.size - 1])
  claim every need in needs { need == 0 }
  claim every count in counts_of(path) { count >= 0 }
}
