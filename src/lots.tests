// A selected lot of one cell. If it has no pieces, it's in an empty region.
fn lot_of(pack: Int, pieces: Int) -> Lot {
  Lot {
    portions: [Portion { cell: 0, weight: max(pieces, 1) }],
    pack,
    pieces,
    is_empty: pieces == 0,
    is_selected: true,
    held_totals: [],
  }
}

test "an empty lot is filled when there's no other way, and not just to get nearer the shares" {
  lots = Lots {
    all: [lot_of(6, 6), lot_of(4, 4), lot_of(1, 0)],
    total: 10,
    held_total_count: 0,
    room: 100,
  }

  var steps = Steps {}
  expect lots.solve(18, edit steps) == [6, 12, 0]
  expect lots.solve(11, edit steps) == [6, 4, 1]
}
