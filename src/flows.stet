// Meets the sums of a problem that's a table, or shows that nothing can, with no search.
//
// In a table the sums are rows and columns, such as stores and styles, and a group is in at most
// one of each. Its pieces flow from its row to its column, so this is a maximum flow. The graph
// library's flows are too narrow for a trillion pieces.
import graph
import ./problem { Problem }

pub type Flow = met(pieces: List<Int>) | impossible | not_a_table

// The pieces are in the largest unit that divides every pack, so they're whole packs if those are
// all alike. That unit has to divide each sum too.
pub fn solve(problem: Problem, ideal: [F64]) -> Flow {
  is_row = rows_in(problem) else return :not_a_table
  unit = problem.common_pack(List.filled_by(problem.groups.size, group => group))
  start = ideal.map(share => (share / F64(unit)).to_int_clamped() * unit)
  var network = Network(problem, is_row, start)
  for node in 0..network.surplus.size {
    while network.surplus[node] > 0 {
      path = network.path_from(node) else return :impossible
      network.send(node, path)
    }
  }

  :met(network.pieces)
}

// Whether each sum is a row, if they can be split so that no two rows or two columns share a group.
fn rows_in(problem: Problem) -> List<Bool>? {
  // 2 * sum stands for its being a row, and 2 * sum + 1 for its being a column.
  var together = graph.UnionFind()
  for sums in problem.sums_by_group() {
    if sums.size > 2 { return none }
    if sums is [first, second] {
      _ = together.union(2 * first, 2 * second + 1)
      _ = together.union(2 * first + 1, 2 * second)
    }
  }

  labels = together.labels(2 * problem.sums.size).chunks(2).list()
  if labels.any(pair => pair[0] == pair[1]) { return none }
  labels.map(pair => pair[0] < pair[1])
}

// A way to pass pieces from one node to another. `sign` is 1 if that adds them to the group, and -1
// if it takes them out.
data Arc { from: Size, to: Size, group: Size, sign: Int }

// There's a node for each sum, and a last one for the groups that have no row or no column.
type Network {
  arcs: List<List<Arc>>,  // those that leave each node
  pieces: List<Int>,      // for each group
  surplus: List<Int>,     // what each node has yet to pass on, and below 0 if it's waiting for some
}

fn Network.new(problem: Problem, is_row: [Bool], take pieces: List<Int>) -> Network {
  outside = problem.sums.size
  var surplus =
    List.filled_by(outside, at => problem.sums[at].pieces * if is_row[at] { 1 } else { -1 })
  surplus.push(-surplus.sum())

  var arcs = List.filled(outside + 1, List<Arc>())
  for group, sums in problem.sums_by_group() {
    row = sums.first_where(sum => is_row[sum]) else outside
    column = sums.first_where(sum => not is_row[sum]) else outside
    arcs[row].push(Arc { from: row, to: column, group, sign: 1 })
    arcs[column].push(Arc { from: column, to: row, group, sign: -1 })
    surplus[row] -= pieces[group]
    surplus[column] += pieces[group]
  }

  Network { arcs, pieces, surplus }
}

// The shortest path to a node that's waiting for pieces, from its last arc back to its first.
fn Network.path_from(self, start: Size) -> List<Arc>? {
  var arrivals = Map<Size, Arc>(), waiting = Deque<Size>()
  waiting.push_back(start)
  while waiting.pop_front() is some(node) {
    for arc in @arcs[node] {
      if arc.to == start or arrivals.has(arc.to) { continue }
      if arc.sign < 0 and @pieces[arc.group] == 0 { continue }
      if @surplus[arc.to] < 0 {
        var path: List<Arc> = [arc]
        while arrivals.get(path[path.size - 1].from) is some(earlier) { path.push(earlier) }
        return path
      }

      arrivals[arc.to] = arc
      waiting.push_back(arc.to)
    }
  }

  none
}

// Passes as many pieces along the path as it can take.
fn Network.send(edit self, start: Size, path: [Arc]) {
  end = path[0].to
  var pieces = min(@surplus[start], -@surplus[end])
  for arc in path {
    if arc.sign < 0 { pieces = min(pieces, @pieces[arc.group]) }
  }

  for arc in path { @pieces[arc.group] += arc.sign * pieces }
  @surplus[start] -= pieces
  @surplus[end] += pieces
}
