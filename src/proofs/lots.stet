// Why an answer to the lots' problem reaches the target and keeps the held totals.
part of lots

spec fn is_added(sum: Sum, before: Sum, group: Size, pieces: Int) -> Bool {
  sum.groups == before.groups + [group] and sum.pieces == before.pieces + pieces
}

// `sum` says that the first `count` lots add `growth` to the sum with this number.
spec fn Lots.is_sum(self, sum: Sum, number: Int, count: Int, growth: Int) -> Bool {
  is_rising(sum.groups)
    and (every group in sum.groups { group < count })
    and every sizes: List<Int> {
      if sizes.size == @all.size {
        pieces_in(sum.groups, sizes) - sum.pieces == @growth(number, sizes, count) - growth
      }
    }
}

pub spec fn Lots.is_posed_by(self, problem: Problem, target: Int) -> Bool {
  problem.is_valid()
    and problem.groups.size == @all.size
    and (every at, lot in @all { problem.groups[at].pack == lot.pack })
    and problem.sums.size > @held_total_count
    and (every total in 0..@held_total_count { @is_sum(problem.sums[total], total, @all.size, 0) })
    and @is_sum(problem.sums[@held_total_count], @held_total_count, @all.size, target - @total)
}
