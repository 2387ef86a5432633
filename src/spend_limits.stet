// Finds how far the held totals let a spend go, so that it needn't try each number on the way.
import ./lots { Lots }
import ./problem { Group }
import ./search { Steps }
import ./untangle

// Far below the weight of any lot, so that the slack gets only what none of them can take.
const slack_weight = 1e-30

// Returns a target that can be reached, at or not far below `most`. It adds a group of slack to the
// selection, so it's only impossible if every target up to `most` is.
pub fn target_up_to(lots: Lots, most: Int) -> Int {
  proved require lots.is_valid()

  var problem = lots.problem(most, fills_empty: true), steps = Steps {}
  slack = problem.groups.size
  problem.groups.push(Group { pack: 1, weight: slack_weight })
  problem.sums[lots.held_total_count].groups.push(slack)
  most - untangle.solve(problem, edit steps)[slack]
}

// Returns how far the held totals let the target go toward `far`. Nothing past that can be reached,
// though it may not be reachable itself.
//
// Just past the limit, a search would run out of steps, and the fitting is too slow to show that
// the sums contradict each other. So this works inward, starting each fitting where the last
// contradiction left off, and afresh if that shows nothing. The present total can be reached, so a
// contradiction at one target holds for all those beyond it.
pub fn limit_toward(lots: Lots, far: Int) -> Int {
  proved require lots.is_valid()

  var within = lots.total
  var past = far + (far - lots.total).sign()
  var target = far
  var last: List<F64>? = none
  while (past - within).abs() > 1 {
    problem = lots.problem(target, fills_empty: true)
    var found: List<F64>? = none
    if last is some(weights) { found = problem.reweighed(weights).contradiction() }
    if found is none { found = problem.contradiction() }
    if found is none {
      within = target
    } else {
      past = target
      last = found
    }

    target = (within + past) / 2
  }

  within
}
