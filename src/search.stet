// Finds whole packs that meet every sum of a problem, as close to its ideal as it can.
//
// This is a depth-first branch and bound. It settles one group at a time, and only tries counts
// that leave each sum a multiple of the packs still to come, so it seldom has to go back.
part proofs/search

import ./flows { Flow }
import ./problem { Problem, pieces_in }
import ./remainders
import ./rising
import ./trades

// With `gave_up`, it's unknown whether there's an answer.
pub type NoAnswer = impossible | gave_up

// Problems like these can take exponential time, so the work of going back is limited.
pub data Steps { left: Int = 2_000_000 }

// How long to look for a closer answer, once there is one.
const polishing_steps = 20_000

// Returns the pieces for each group.
pub fn solve(problem: Problem, edit steps: Steps) -> List<Int> {
  proved require problem.is_valid() and every sum in problem.sums { not sum.groups.is_empty() }
  claim if succeeds { problem.is_solved_by(result) }

  for sum in problem.sums {
    if sum.pieces < 0 or sum.pieces % problem.common_pack(sum.groups) != 0 {
      fail NoAnswer.impossible
    }
  }

  if remainders.rule_out(problem) { fail NoAnswer.impossible }

  ideal = problem.ideal()
  if problem.is_contradictory(ideal) { fail NoAnswer.impossible }

  // The fitting misses a small contradiction, but in a table the flow finds any.
  flow = flows.solve(problem, ideal)
  if flow is :impossible { fail NoAnswer.impossible }

  turns = plan_turns(problem, ideal)
  var search = Search { turns, needs: problem.sums.map(sum => sum.pieces) }
  search.run(edit steps)
  counts = search.best else {
    if search.path.is_empty() { fail NoAnswer.impossible }
    return without_search(problem, ideal, flow)
  }

  answer = pieces_by_group(problem, search.turns, counts)

  // A search that was cut short has only tried other counts for its last few groups.
  if search.path.is_empty() { answer } else { trades.nearer_to_ideal(problem, ideal, answer) }
}

// For when the search has run out of steps. In a table with like packs the flow is an answer,
// though it's further from the ideal than trades would get.
fn without_search(problem: Problem, ideal: [F64], flow: Flow) -> List<Int> {
  claim if succeeds { problem.is_solved_by(result) }

  if trades.from_ideal(problem, ideal) is some(answer) { return answer }
  if flow is :met(pieces) and problem.accepts(pieces) {
    return trades.nearer_to_ideal(problem, ideal, pieces)
  }

  fail NoAnswer.gave_up
}

fn pieces_by_group(problem: Problem, turns: [Turn], counts: [Int]) -> List<Int> {
  proved require problem.is_valid() and is_plan_for(problem, turns)
  proved require counts.size == turns.size and every count in counts { count >= 0 }
  claim problem.is_in_packs(result)
  claim every at, sum in problem.sums { pieces_in(sum.groups, result) == used(turns, counts, at) }

  var pieces = List.filled(problem.groups.size, 0)
  for at, turn in turns {
    invariant every later in at..turns.size { pieces[turns[later].group] == 0 }

    pieces[turn.group] = counts[at] * turn.pack
  }

  pieces
}

// One group's place in the search.
data Turn { group: Size, pack: Int, ideal: F64, links: List<Link> }

// A sum that a turn's group is in. `later_pack` divides the packs of the sum's later groups, and is
// 0 if there are none. `ideal_left` is the ideal of those and of this group together.
data Link { sum: Size, later_pack: Int = 0, ideal_left: F64 = 0.0 }

// Always continues with the sum that's nearest to complete, so that a dead end shows early. Within
// it, small packs and large groups come last, since they're best at absorbing what's left.
fn plan_turns(problem: Problem, ideal: [F64]) -> List<Turn> {
  proved require problem.is_valid() and every sum in problem.sums { not sum.groups.is_empty() }
  claim is_plan_for(problem, result) and is_linked(result, problem.sums.size)

  links = links_by_group(problem)
  var waiting = problem.sums.map(sum => {
    sum.groups.sorted_by(group => (problem.groups[group].pack, -ideal[group], -group))
  })

  var open = problem.sums.map(sum => Int(sum.groups.size)), turns = List<Turn>()
  var has_turn = List.filled(problem.groups.size, false)
  while turns.size < problem.groups.size {
    invariant has_turn.size == problem.groups.size and turns.size == has_turn.count(has => has)
    invariant every group, has in has_turn {
      has == any turn in turns { turn.group == group }
    }

    invariant is_plan_for(problem, turns)

    sum = open.find_min_by(count => (count == 0, count)) else panic("a group is in no sum")
    group = waiting[sum].pop() else panic("an open sum has a group waiting")
    if replace(edit has_turn[group], true) { continue }
    for link in links[group] { open[link.sum] -= 1 }
    pack = problem.groups[group].pack
    turns.push(Turn { group, pack, ideal: ideal[group], links: links[group] })
  }

  prove every at, sum in problem.sums {
    any turn in turns { is_in(turn.links, at) }
  } by {
    prove has_turn[sum.groups[0]]
  }

  look_ahead(edit turns, problem.sums.size)
  turns
}

fn links_by_group(problem: Problem) -> List<List<Link>> {
  proved require problem.is_valid()
  claim result.size == problem.groups.size
  claim every group, links in result { are_links_of(problem, group, links, problem.sums.size) }

  var links = List.filled(problem.groups.size, List<Link>())
  for at, sum in problem.sums {
    for done, group in sum.groups {
      invariant every other, own in links {
        if any early in 0..done { sum.groups[early] == other } {
          are_links_of(problem, other, own, at + 1)
        } else {
          are_links_of(problem, other, own, at)
        }
      }

      prove are_links_of(problem, group, links[group], at)
      links[group].push(Link { sum: at })
    }
  }

  links
}

// Tells each link what comes later in its sum.
fn look_ahead(edit turns: [Turn], sum_count: Size) {
  proved require every turn in turns { turn.pack > 0 and are_links(turn.links, sum_count) }
  proved require every sum in 0..sum_count {
    any turn in turns { is_in(turn.links, sum) }
  }

  claim are_alike(turns, old turns) and is_linked(turns, sum_count)

  var later = List.filled_by(sum_count, sum => Link { sum })
  for at in reverse 0..turns.size {
    invariant every sum, link in later {
      if link.later_pack == 0 {
        is_done(old turns, at, sum)
      } else {
        any last in at..turns.size { ends(turns[last].links, sum) }
      }
    }

    spec earlier = later
    turns[at].precede(edit later)
  }
}

// `later` is what each sum has after this turn. The turn takes note of that, and adds itself.
fn Turn.precede(edit self, edit later: [Link]) {
  proved require @pack > 0 and are_links(@links, later.size)
  proved require every sum, link in later { link.sum == sum and link.later_pack >= 0 }
  claim is_alike(self, old self)
  claim every sum, link in later { link.sum == sum and link.later_pack >= 0 }
  claim every sum, link in old later {
    ends(@links, sum) == (is_in(@links, sum) and link.later_pack == 0)
      and (later[sum].later_pack == 0) == (link.later_pack == 0 and not is_in(@links, sum))
  }

  for at in 0..@links.size {
    invariant is_alike(self, old self)
    invariant every done in 0..at {
      @links[done].later_pack == (old later)[@links[done].sum].later_pack
    }

    invariant every sum, link in later {
      if any done in 0..at { @links[done].sum == sum } {
        link.later_pack > 0
      } else {
        link.later_pack == (old later)[sum].later_pack
      }
    }

    edit rest = later[@links[at].sum]
    rest.ideal_left += @ideal
    @links[at] = rest
    rest.later_pack = rest.later_pack.gcd(@pack)
  }
}

// The counts of packs that a turn may take are `first + i * stride`, for i from 0 to `last`. They
// are tried outward from `aim`, and `below` and `above` are the nearest values of i not yet tried.
type Choice {
  first: Int,
  stride: Int,
  last: Int,
  aim: F64,
  below: Int,
  above: Int,
  count: Int = 0,  // the count being tried
  cost_before: F64,
}

// Returns the next count that's within `reach` packs of `ideal` packs.
fn Choice.next(edit self, ideal: F64, reach: F64) -> Int? {
  proved require @first >= 0 and @stride > 0 and @last >= 0
  claim @first == old @first
    and @stride == old @stride
    and @last == old @last
    and @count == old @count
  claim if result is some(count) { count >= 0 and (@last > 0 or count == @first) }

  low = ((ideal - reach - F64(@first)) / F64(@stride)).ceil().to_int_clamped(0, @last + 1)
  high = ((ideal + reach - F64(@first)) / F64(@stride)).floor().to_int_clamped(-1, @last)
  @below = min(@below, high)
  @above = max(@above, low)
  if @above <= high and (@below < low or F64(@above) - @aim <= @aim - F64(@below)) {
    @above += 1
    return @first + (@above - 1) * @stride
  }

  if @below < low { return none }
  @below -= 1
  @first + (@below + 1) * @stride
}

// An answer's cost is the sum of the squares of its groups' distances from their ideals.
type Search {
  turns: List<Turn>,
  needs: List<Int>,         // what each sum still lacks
  path: List<Choice> = [],  // empty at the end, unless the search was cut short
  best: List<Int>? = none,
  cost_to_beat: F64 = F64.infinity(),
}

fn Search.run(edit self, edit steps: Steps) {
  proved require is_linked(@turns, @needs.size) and @path.is_empty() and @best is none
  claim identical(@turns, old @turns)
  claim if @best is some(counts) { meets(@turns, counts, old @needs) }

  var stop_at = 0
  @open_turn(0.0, edit steps)
  while not @path.is_empty() and steps.left > stop_at {
    // The last turn of a sum can only take what the sum still needs.
    invariant is_path(@turns, @path, @needs)
    invariant every sum, pieces in old @needs { @total(sum) == pieces }

    cost = @advance() else {
      _ = @path.pop()
      steps.left -= 1
      continue
    }

    if @path.size < @turns.size {
      @open_turn(cost, edit steps)
    } else if cost < @cost_to_beat {
      if @best is none { stop_at = max(steps.left - polishing_steps, 0) }
      proof whole_path_meets(@turns, @path, @needs)
      @best = @path.map(choice => choice.count)
      @cost_to_beat = cost - 1e-6  // Of two answers that tie, keep the first.
    }
  }
}

// Moves the latest turn to its next count, and returns the cost so far. If it has no more, the turn
// gives back its pieces.
fn Search.advance(edit self) -> F64? {
  proved require is_linked(@turns, @needs.size)
    and is_path(@turns, @path, @needs)
    and @path.size > 0
  claim @continues(old self) and is_path(@turns, @path, @needs) and @path.size == old @path.size
  claim if result is none {
    @path[@path.size - 1].count == 0
  } else {
    is_tried(@path[@path.size - 1])
  }

  turn = @turns[@path.size - 1]
  edit choice = @path[@path.size - 1]
  room = @cost_to_beat - choice.cost_before
  pack = F64(turn.pack)
  next = if room > 0.0 { choice.next(turn.ideal / pack, room.sqrt() / pack) } else { none }
  count = next else 0
  turn.supply(edit @needs, (count - choice.count) * turn.pack)
  choice.count = count
  cost = choice.cost_before + (F64(count) * pack - turn.ideal).powi(2)
  proof changes_count(@turns, old @path, old @needs, @path, @needs)
  next.map(_ => cost)
}

// Counts some pieces toward each of the turn's sums.
fn Turn.supply(self, edit needs: [Int], pieces: Int) {
  proved require are_links(@links, needs.size)
  claim every sum, need in needs {
    need == (old needs)[sum] - if is_in(@links, sum) { pieces } else { 0 }
  }

  for link in @links { needs[link.sum] -= pieces }
}

// Adds the next turn to the path, unless it has no count to try.
fn Search.open_turn(edit self, cost_before: F64, edit steps: Steps) {
  proved require is_linked(@turns, @needs.size) and is_path(@turns, @path, @needs)
  proved require @path.last() is none or is_tried(@path[@path.size - 1])
  claim @continues(old self) and is_path(@turns, @path, @needs)

  turn = @turns[@path.size]
  (first, stride, last) = turn.counts(@needs, edit steps) else {
    steps.left -= 1
    return
  }

  // Aim to make up for the rounding so far, so that it doesn't all fall on the last group.
  var scale = 0.0
  for link in turn.links {
    scale += F64(@needs[link.sum]) / link.ideal_left / F64(turn.links.size)
  }

  aim = (turn.ideal * scale / F64(turn.pack) - F64(first)) / F64(stride)
  below = aim.to_int_clamped(0, last)
  @path.push(Choice { first, stride, last, aim, below, above: below + 1, cost_before })
  proof goes_on(@turns, old @path, @path, @needs)
}

// Returns the `first`, `stride` and `last` of the counts that leave each sum able to be finished.
fn Turn.counts(self, needs: [Int], edit steps: Steps) -> (Int, Int, Int)? {
  proved require @pack > 0 and are_links(@links, needs.size)
  claim if result is some((first, stride, last)) {
    first >= 0 and stride > 0 and last >= 0 and every link in @links {
      if link.later_pack == 0 { last == 0 and first * @pack == needs[link.sum] }
    }
  }

  var first = 0, stride = 1, most = Int.max_value()
  for at, link in @links {
    invariant first >= 0 and every done in 0..at {
      if @links[done].later_pack == 0 { most * @pack <= needs[@links[done].sum] <= first * @pack }
    }

    most = min(most, needs[link.sum].floor_div(@pack))
    if link.later_pack == 0 { first = max(first, needs[link.sum].ceil_div(@pack)) }
  }

  if first > most { return none }
  spec least = first

  for link in @links {
    invariant least <= first <= most and stride > 0

    if link.later_pack == 0 { continue }

    // The remainders repeat after `period` strides.
    period = link.later_pack / link.later_pack.gcd(stride * @pack)
    var tries = 1
    while (needs[link.sum] - first * @pack) % link.later_pack != 0 {
      first += stride
      if tries == period or first > most { return none }
      tries += 1
      steps.left -= 1
    }

    stride = min(stride * period, most + 1)  // Any longer stride also leaves just the first count.
  }

  (first, stride, (most - first) / stride)
}
