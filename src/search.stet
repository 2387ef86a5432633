// Finds whole packs that meet every sum of a problem, as close to its ideal as it can.
//
// This is a depth-first branch and bound. It settles one group at a time, and only tries counts
// that leave each sum a multiple of the packs still to come, so it seldom has to go back.
import ./problem { Problem }

// With `gave_up`, it's unknown whether there's an answer.
pub type NoAnswer = impossible | gave_up

// Problems like these can take exponential time, so the work of going back is limited.
pub data Budget { steps: Int = 2_000_000 }

// How long to look for a closer answer, once there is one.
const polishing_steps = 20_000

// Returns the pieces for each group.
pub fn solve(problem: Problem, edit budget: Budget) -> List<Int> {
  for sum in problem.sums {
    if sum.pieces < 0 or sum.pieces % problem.common_pack(sum.groups) != 0 {
      fail NoAnswer.impossible
    }
  }

  ideal = problem.ideal()
  if problem.is_contradictory(ideal) { fail NoAnswer.impossible }

  turns = plan_turns(problem, ideal)
  var search = Search { turns, needs: problem.sums.map(sum => sum.pieces) }
  search.run(edit budget)
  counts = search.best else fail if search.path.is_empty() { NoAnswer.impossible } else { :gave_up }

  var pieces = List.filled(problem.groups.size, 0)
  for at, turn in search.turns { pieces[turn.group] = counts[at] * turn.pack }
  pieces
}

// One group's place in the search.
data Turn { group: Size, pack: Int, ideal: F64, links: List<Link> }

// A sum that a turn's group is in. `later_pack` divides the packs of the sum's later groups, and is
// 0 if there are none. `ideal_left` is the ideal of those and of this group together.
data Link { sum: Size, later_pack: Int = 0, ideal_left: F64 = 0.0 }

// Always continues with the sum that's nearest to complete, so that a dead end shows early. Within
// it, small packs and large groups come last, since they're best at absorbing what's left.
fn plan_turns(problem: Problem, ideal: [F64]) -> List<Turn> {
  var links = List.filled(problem.groups.size, List<Link>())
  for at, sum in problem.sums {
    for group in sum.groups { links[group].push(Link { sum: at }) }
  }

  var waiting = problem.sums.map(sum => {
    sum.groups.sorted_by(group => (problem.groups[group].pack, -ideal[group], -group))
  })

  var open = problem.sums.map(sum => Int(sum.groups.size)), turns = List<Turn>()
  var has_turn = List.filled(problem.groups.size, false)
  while turns.size < problem.groups.size {
    sum = open.find_min_by(count => (count == 0, count)) else panic("a group is in no sum")
    group = waiting[sum].pop() else panic("an open sum has a group waiting")
    if replace(edit has_turn[group], true) { continue }
    for link in links[group] { open[link.sum] -= 1 }
    pack = problem.groups[group].pack
    turns.push(Turn { group, pack, ideal: ideal[group], links: links[group] })
  }

  var later = List.filled_by(problem.sums.size, sum => Link { sum })
  for at in reverse 0..turns.size {
    edit turn = turns[at]
    for edit link in turn.links {
      later[link.sum].ideal_left += turn.ideal
      link = later[link.sum]
      later[link.sum].later_pack = link.later_pack.gcd(turn.pack)
    }
  }

  turns
}

// The counts of packs that a turn may take are `first + i * stride`, for i from 0 to `last`. They
// are tried outward from `aim`, and `below` and `above` are the nearest values of i not yet tried.
type Choice {
  first: Int,
  stride: Int,
  last: Int,
  aim: F64,
  below: Int,
  above: Int,
  count: Int = 0,  // the count being tried
  cost_before: F64,
}

// Returns the next count that's within `reach` packs of `ideal` packs.
fn Choice.next(edit self, ideal: F64, reach: F64) -> Int? {
  low = ((ideal - reach - F64(@first)) / F64(@stride)).ceil().to_int_clamped(0, @last + 1)
  high = ((ideal + reach - F64(@first)) / F64(@stride)).floor().to_int_clamped(-1, @last)
  @below = min(@below, high)
  @above = max(@above, low)
  if @above <= high and (@below < low or F64(@above) - @aim <= @aim - F64(@below)) {
    @above += 1
    return @first + (@above - 1) * @stride
  }

  if @below < low { return none }
  @below -= 1
  @first + (@below + 1) * @stride
}

// An answer's cost is the sum of the squares of its groups' distances from their ideals.
type Search {
  turns: List<Turn>,
  needs: List<Int>,         // what each sum still lacks
  path: List<Choice> = [],  // empty at the end, unless the search was cut short
  best: List<Int>? = none,
  cost_to_beat: F64 = F64.infinity(),
}

fn Search.run(edit self, edit budget: Budget) {
  var stop_at = 0
  @open_turn(0.0, edit budget)
  while not @path.is_empty() and budget.steps > stop_at {
    cost = @advance() else {
      _ = @path.pop()
      budget.steps -= 1
      continue
    }

    if @path.size < @turns.size {
      @open_turn(cost, edit budget)
    } else if cost < @cost_to_beat {
      if @best is none { stop_at = max(budget.steps - polishing_steps, 0) }
      @best = @path.map(choice => choice.count)
      @cost_to_beat = cost - 1e-6  // Of two answers that tie, keep the first.
    }
  }
}

// Moves the latest turn to its next count, and returns the cost so far. If it has no more, the turn
// gives back its pieces.
fn Search.advance(edit self) -> F64? {
  turn = @turns[@path.size - 1]
  edit choice = @path[@path.size - 1]
  room = @cost_to_beat - choice.cost_before
  pack = F64(turn.pack)
  next = if room > 0.0 { choice.next(turn.ideal / pack, room.sqrt() / pack) } else { none }
  count = next else 0
  for link in turn.links { @needs[link.sum] -= (count - choice.count) * turn.pack }
  choice.count = count
  next.map(_ => choice.cost_before + (F64(count) * pack - turn.ideal).powi(2))
}

// Adds the next turn to the path, unless it has no count to try.
fn Search.open_turn(edit self, cost_before: F64, edit budget: Budget) {
  turn = @turns[@path.size]
  (first, stride, last) = turn.counts(@needs, edit budget) else {
    budget.steps -= 1
    return
  }

  // Aim to make up for the rounding so far, so that it doesn't all fall on the last group.
  var scale = 0.0
  for link in turn.links {
    scale += F64(@needs[link.sum]) / link.ideal_left / F64(turn.links.size)
  }

  aim = (turn.ideal * scale / F64(turn.pack) - F64(first)) / F64(stride)
  below = aim.to_int_clamped(0, last)
  @path.push(Choice { first, stride, last, aim, below, above: below + 1, cost_before })
}

// Returns the `first`, `stride` and `last` of the counts that leave each sum able to be finished.
fn Turn.counts(self, needs: [Int], edit budget: Budget) -> (Int, Int, Int)? {
  var first = 0, stride = 1, most = Int.max_value()
  for link in @links {
    most = min(most, needs[link.sum] / @pack)
    if link.later_pack == 0 { first = max(first, needs[link.sum] / @pack) }
  }

  if first > most { return none }
  for link in @links {
    if link.later_pack == 0 { continue }

    // The remainders repeat after `period` strides.
    period = link.later_pack / link.later_pack.gcd(stride * @pack)
    var tries = 1
    while (needs[link.sum] - first * @pack) % link.later_pack != 0 {
      first += stride
      if tries == period or first > most { return none }
      tries += 1
      budget.steps -= 1
    }

    stride = min(stride * period, most + 1)  // Any longer stride also leaves just the first count.
  }

  (first, stride, (most - first) / stride)
}
