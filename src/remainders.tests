import ./problem { Group, Sum }

type Pack = Int where 1 <= it <= 6
type Target = Int where 0 <= it <= 60

// Whether some counts of packs bring every sum to within a multiple of `modulus` of its pieces.
fn can_match(problem: Problem, modulus: Int) -> Bool {
  var lacking = Set.of([problem.sums.map(sum => sum.pieces % modulus)])
  for at, group in problem.groups {
    for before in lacking.keys() {
      for count in 1..modulus {
        lacking.add(List.filled_by(before.size, sum => {
          gained = if problem.sums[sum].groups.has(at) { count * group.pack } else { 0 }
          (before[sum] - gained).floor_mod(modulus)
        }))
      }
    }
  }

  lacking.has(List.filled(problem.sums.size, 0))
}

test "sums are ruled out just when their remainders by some pack can't be matched" (
  packs: [Pack; 5],
  whole: Target,
  parts: [(Target, [Bool; 5]); 3],
) {
  all: List<Size> = [0, 1, 2, 3, 4]
  var sums = [Sum { groups: all, pieces: whole }].list()
  for (pieces, is_in) in parts {
    sums.push(Sum { groups: all.filter(at => is_in[at]), pieces })
  }

  problem = Problem { groups: packs.map(pack => Group { pack, weight: 1.0 }), sums }
  expect rule_out(problem) == packs.any(pack => not can_match(problem, pack))
}

test "sums that have an answer are never ruled out" (groups: [(u8, u8); 8], parts: [[Bool; 8]; 5]) {
  packs = groups.map(((pack, _)) => Int(pack) % 24 + 1)
  sums = parts.map(is_in => {
    members: List<Size> = List.filled_by(8, at => Size(at)).filter(at => is_in[at])
    Sum { groups: members, pieces: members.sum(at => packs[at] * groups[at].1) }
  })

  expect not rule_out(Problem { groups: packs.map(pack => Group { pack, weight: 1.0 }), sums })
}
