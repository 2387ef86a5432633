// Which numbers of pieces can be made from whole packs of some sizes.

// For each remainder on dividing by the smallest pack, the fewest pieces that have it, if any do.
// More of the smallest pack then make every larger number with that remainder.
// `step` divides every pack.
pub type Packing { fewest: List<Int?>, step: Int }

pub fn Packing.new(packs: [Int]) -> Packing {
  smallest = packs.min() else panic("there's a pack")
  var fewest = List<Int?>.filled(smallest, none), step = 0
  fewest[0] = 0
  for pack in packs {
    step = step.gcd(pack)

    // Adding this pack leads around cycles of remainders. The second lap of each passes its least
    // number on to all the others.
    cycle_count = smallest.gcd(pack)
    for start in 0..cycle_count {
      var at = start
      for _ in 0..2 * smallest / cycle_count {
        next = (at + pack) % smallest
        if fewest[at] is some(pieces) {
          fewest[next] = min(pieces + pack, fewest[next] else pieces + pack)
        }

        at = next
      }
    }
  }

  Packing { fewest, step }
}

fn Packing.makes(self, pieces: Int) -> Bool {
  @fewest[pieces % @fewest.size] is some(least) and least <= pieces
}

// The nearest `count` numbers that can be made, from `first` on. `direction` is 1 or -1, and going
// down there may be fewer.
pub fn Packing.nearest(self, first: Int, direction: Int, count: Size) -> List<Int> {
  var found = List<Int>(), pieces = (first * direction).ceil_div(@step) * @step * direction
  while found.size < count and pieces >= 0 {
    if @makes(pieces) { found.push(pieces) }
    pieces += direction * @step
  }

  found
}
