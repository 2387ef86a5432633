// Recognizes sums that no whole packs can meet, from their remainders alone.
//
// If each store keeps its total, and all but the coats come in sixes, the coats' total can only
// move by a multiple of 6. No one sum shows that, and a search would try every split of the coats.
import ./problem { Problem }

// Each different pack takes another pass over the problem, so the work is limited.
const base_steps = 1_000_000
const steps_per_group = 50

// With false, the problem may or may not have an answer.
pub fn rule_out(problem: Problem) -> Bool {
  var steps = base_steps + steps_per_group * problem.groups.size
  packs = Set.of(problem.groups.map(group => group.pack)).keys().sorted()
  for pack in packs {
    if steps <= 0 { break }
    if not may_match(problem, pack, edit steps) { return true }
  }

  false
}

// The pieces of one sum that are left over, on dividing by some pack.
data Remainder { sum: Size, pieces: Int }

// What some packs add to the remainder of each sum. The sums are in rising order, and those that
// gain nothing are left out.
type Effect = List<Remainder>

// Whether some packs may give every sum the right remainder, when it's divided by `modulus`.
fn may_match(problem: Problem, modulus: Int, edit steps: Int) -> Bool {
  var effects = List.filled(problem.groups.size, Effect()), wanted = Effect()
  for at, sum in problem.sums.sorted_by(sum => sum.groups.size) {
    steps -= sum.groups.size
    add_remainder(edit wanted, at, sum.pieces, modulus)
    for group in sum.groups {
      add_remainder(edit effects[group], at, problem.groups[group].pack, modulus)
    }
  }

  // Taking the small sums first and the groups last to first keeps the eliminations short.
  var basis = List.filled_by(problem.sums.size, sum => [Remainder { sum, pieces: modulus }].list())
  for effect in reverse effects {
    if steps <= 0 { return true }
    _ = widen(edit basis, effect, modulus, edit steps)
  }

  not widen(edit basis, wanted, modulus, edit steps)
}

fn add_remainder(edit effect: Effect, sum: Size, pieces: Int, modulus: Int) {
  remainder = pieces.floor_mod(modulus)
  if remainder != 0 { effect.push(Remainder { sum, pieces: remainder }) }
}

// `basis` has an effect that begins at each sum, and their multiples add up to whatever the effects
// so far can make. This takes in another, by Euclid's algorithm, and returns whether it was new.
fn widen(edit basis: [Effect], effect: Effect, modulus: Int, edit steps: Int) -> Bool {
  var rest = copy effect, is_new = false
  while not rest.is_empty() {
    edit known = basis[rest[0].sum]
    if rest[0].pieces < known[0].pieces {
      swap(edit known, edit rest)
      is_new = true
    }

    steps -= rest.size + known.size
    rest = minus(rest, rest[0].pieces / known[0].pieces, known, modulus)
  }

  is_new
}

fn minus(effect: Effect, times: Int, other: Effect, modulus: Int) -> Effect {
  all = effect
    + other.map(remainder => Remainder { ..remainder, pieces: -times * remainder.pieces })
  var difference = Effect()
  for same in all.sorted_by(remainder => remainder.sum).chunks_by(remainder => remainder.sum) {
    add_remainder(edit difference, same[0].sum, same.sum(remainder => remainder.pieces), modulus)
  }

  difference
}
