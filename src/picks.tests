type Member = Int where 0 <= it <= 5

test "picks are equal just if they have the same members, however those were named" (
  first: (List<Member>, Bool),
  second: (List<Member>, Bool),
) {
  count = each(6, 7)
  written = [first, second].map(((named, is_negated)) => {
    picks = Picks(count, named.map(member => Size(member)), is_negated)
    members = List
      .filled_by(count, member => Size(member))
      .filter(member => named.any(other => other == member) != is_negated)
    expect picks.members() == members and picks.count() == members.size
    expect picks == Picks(count, members)
    (picks, members)
  })

  expect (written[0].0 == written[1].0) == (written[0].1 == written[1].1)
}
