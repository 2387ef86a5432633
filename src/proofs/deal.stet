// Why dividing one dimension at a time deals every pack, and keeps each cell near its share.
part of deal

spec fn is_share(share: Share, rate: Rate, weight: Int) -> Bool {
  left = rate.packs * weight - share.whole * rate.weight
  0 <= left < rate.weight and share.is_whole == (left == 0)
}

spec fn is_rounded(count: Int, share: Share) -> Bool {
  count == share.whole or (count == share.whole + 1 and not share.is_whole)
}

spec fn can_round(shares: [Share], packs: Int) -> Bool {
  0 <= packs - shares.sum(share => share.whole) <= shares.count(share => not share.is_whole)
}

// The portions' cells all have the same members in these dimensions.
spec fn agree_in(grid: Grid, dimensions: [Size], portions: [Portion]) -> Bool {
  every dimension in dimensions {
    dimension < grid.dimensions.size and every portion in portions {
      grid.member_of(portion.cell, dimension) == grid.member_of(portions[0].cell, dimension)
    }
  }
}

// `after` is `before`, and then a fair change for each portion. Those have `packs` packs in all.
spec fn extends(
  after: [Change],
  before: [Change],
  portions: [Portion],
  packs: Int,
  rate: Rate,
) -> Bool {
  after.size == before.size + portions.size
    and after[..before.size] == before
    and after.sum(change => change.quantity)
      == before.sum(change => change.quantity) + packs * rate.pack
    and every at, portion in portions {
      is_fair(after[before.size + at], portion, rate.packs, rate.pack, rate.weight)
    }
}

proof fn extends_twice(
  first: [Change],
  second: [Change],
  third: [Change],
  early: [Portion],
  late: [Portion],
  early_packs: Int,
  late_packs: Int,
  rate: Rate,
) {
  require extends(second, first, early, early_packs, rate),
    extends(third, second, late, late_packs, rate)
  claim extends(third, first, early + late, early_packs + late_packs, rate)
}

proof fn only_one_agrees(grid: Grid, levels: [Size], portions: [Portion]) {
  require can_deal(grid, portions), agree_in(grid, levels, portions)
  require every at, dimension in grid.dimensions { dimension.members.size == 1 or levels.has(at) }
  claim portions.size <= 1

  if portions.size > 1 {
    grid.members_identify_cell(portions[0].cell, portions[1].cell)
  }
}

proof fn rounding_is_near(share: Share, rate: Rate, weight: Int, count: Int) {
  require is_share(share, rate, weight), is_rounded(count, share)
  claim is_near(count, rate.packs * weight, rate.weight)
}

proof fn shares_add_up(parts: [[Portion]], shares: [Share], rate: Rate) {
  require shares.size == parts.size,
    every at, part in parts { is_share(shares[at], rate, weight_of(part)) }

  spec left =
    rate.packs * parts.sum(part => weight_of(part)) - shares.sum(share => share.whole) * rate.weight
  claim 0 <= left <= shares.count(share => not share.is_whole) * rate.weight

  if parts.size > 0 {
    shares_add_up(parts[..parts.size - 1], shares[..parts.size - 1], rate)
  }
}

proof fn shares_bracket(
  portions: [Portion],
  parts: [[Portion]],
  shares: [Share],
  packs: Int,
  rate: Rate,
) {
  require parts.flat_map(part => part) == portions, rate.weight > 0
  require shares.size == parts.size,
    every at, part in parts { is_share(shares[at], rate, weight_of(part)) }
  require is_near(packs, rate.packs * weight_of(portions), rate.weight)
  claim can_round(shares, packs)

  shares_add_up(parts, shares, rate)
  sum_by_pieces(portions, parts, portion => portion.weight)
}

proof fn ranks_each_share(shares: [Share], indexes: [Int]) {
  require is_permutation(indexes, range_list(0, shares.size)),
    every at in indexes { 0 <= at < shares.size }
  claim indexes.filter(at => not shares[at].is_whole).size
    == shares.count(share => not share.is_whole)
}
