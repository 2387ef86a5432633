test "packs of 4 and 6 make every even number but 2" {
  packing = Packing([6, 4])
  expect packing.nearest(1, 1, 3) == [4, 6, 8]
  expect packing.nearest(7, -1, 5) == [6, 4, 0]
}

test "large packs leave long gaps" {
  expect Packing([999_983, 1_000_000]).nearest(1, 1, 3) == [999_983, 1_000_000, 1_999_966]
}

test "a number is made just if it's 0, or a pack more than one that's made" (sizes: [u8; 3]) {
  packs = sizes.map(size => Int(size) % 40 + 1)
  var made: List<Int> = [0]
  for pieces in 1..=400 {
    if packs.any(pack => made.has(pieces - pack)) { made.push(pieces) }
  }

  expect Packing(packs).nearest(0, 1, made.size) == made
  expect Packing(packs).nearest(400, -1, 1000) == made.reversed()
}
