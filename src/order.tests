import sim
import tasks
import ./curves { Curve }
import ./fixtures { grid_of, picks_of }

// Whether a proposal for bringing cells 0 and 1 to a target stops the program.
fn is_stopped(order: Order, target: Int, changes: [Change]) -> Bool {
  sim.allow_panics(1)
  tasks.isolated(() => {
    var trial = copy order
    trial.reach_target(9, [0, 1], target, changes, Curves(order.quantities.size))
    false
  }) catch _ {
    true
  }
}

test "an assignment moves cells, and the journal records those that differ" {
  grid = grid_of(["size S M L"])
  var order = Order(3), curves = Curves(3)
  first = [Change { cell: 0, quantity: 5 }, Change { cell: 1, quantity: 0 }]
  second = [Change { cell: 0, quantity: 3 }, Change { cell: 2, quantity: 6 }]
  order.reach_target(1, [0, 1], 5, first, curves)
  curves.set(grid, grid.everything(), Curve { dimension: 0, weights: [1, 1, 0] })
  order.reach_target(2, [0, 2], 9, second, curves)
  expect order.quantities == [3, 0, 6] and order.total == 9
  expect order.journal == [
    Move { line: 1, cell: 0, before: 0, after: 5, had_share: false },
    Move { line: 2, cell: 0, before: 5, after: 3, had_share: true },
    Move { line: 2, cell: 2, before: 0, after: 6, had_share: false },
  ]
}

test "changes that miss the target stop the program" {
  expect is_stopped(Order(2), 5, [Change { cell: 0, quantity: 4 }])
  expect not is_stopped(Order(2), 4, [Change { cell: 0, quantity: 4 }])
}

test "changes that move a held cell stop the program" {
  grid = grid_of(["size S M"])
  var order = Order(2)
  order.hold(grid, 1, :cells, Selection { picked: [picks_of([true, false])] })
  expect is_stopped(order, 4, [Change { cell: 0, quantity: 4 }])
  expect not is_stopped(order, 4, [Change { cell: 1, quantity: 4 }])
}

test "changes that break a pack stop the program" {
  var order = Order(2)
  order.set_pack([0], 6)
  expect is_stopped(order, 4, [Change { cell: 0, quantity: 4 }])
  expect not is_stopped(order, 6, [Change { cell: 0, quantity: 6 }])
}

test "changes that move a held total stop the program, though its parts may move" {
  grid = grid_of(["size S M L"])
  var order = Order(3)
  order.reach_target(1, [2], 4, [Change { cell: 2, quantity: 4 }], Curves(3))
  order.hold(grid, 2, :total, grid.everything())
  expect is_stopped(order, 4, [Change { cell: 0, quantity: 4 }])
  expect not is_stopped(order, 4, [
    Change { cell: 0, quantity: 4 },
    Change { cell: 2, quantity: 0 },
  ])
}
