// Which members of one dimension a selection picks.
//
// A plan keeps a selection for each of its lines, so one mustn't grow with the dimension.
import ./rising { is_rising }

// It lists either the members that are picked or those that aren't, whichever are fewer. So there's
// one way to write any picks, and `==` goes by the members.
pub type Picks { pub readonly member_count: Size, listed: List<Size>, is_negated: Bool }
  claim is_rising(@listed) and every member in @listed { member < @member_count }

// Picks the members that are named, or if `is_negated`, all the others.
pub fn Picks.new(member_count: Size, named: [Size], is_negated: Bool = false) -> Picks {
  require every member in named { member < member_count }
  claim result.member_count == member_count
  claim every member: Size {
    result.has(member) == (member < member_count and named.has(member) != is_negated)
  }

  picks = Picks { member_count, listed: Set.of(named).keys().sorted(), is_negated }
  rest = member_count - picks.listed.size
  if picks.listed.size < rest or (picks.listed.size == rest and not is_negated) { return picks }
  Picks { member_count, listed: picks.unlisted(), is_negated: not is_negated }
}

pub fn Picks.all(member_count: Size) -> Picks { Picks(member_count, [], is_negated: true) }

pub fn Picks.has(self, member: Size) -> Bool {
  member < @member_count and rising.has(@listed, member) != @is_negated
}

pub spec fn Picks.is_any(self) -> Bool {
  any member in 0..@member_count { @has(member) }
}

pub fn Picks.count(self) -> Int {
  if @is_negated { @member_count - @listed.size } else { @listed.size }
}

pub fn Picks.members(self) -> List<Size> {
  claim is_rising(result) and every member: Size { result.has(member) == @has(member) }

  if @is_negated { @unlisted() } else { @listed }
}

fn Picks.unlisted(self) -> List<Size> {
  claim is_rising(result) and every member: Size {
    result.has(member) == (member < @member_count and not @listed.has(member))
  }

  var members = List<Size>()
  for member in 0..@member_count {
    if not rising.has(@listed, member) { members.push(member) }
  }

  members
}
