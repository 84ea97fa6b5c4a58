test "one half-full block costs a bit for each cell" {
  length = Length.of([4], [4], [[8]])
  expect length.group_bits() == 2.0
  expect length.count_bits() == 4.087463  // log2(17)
  expect length.cell_bits() == 16.0
  expect length.bits() == 22.087463
}

test "pure blocks cost nothing for their cells, but their groups aren't free" {
  length = Length.of([2, 2], [2, 2], [[4, 0], [0, 4]])
  expect length.cell_bits() == 0.0
  expect length.count_bits() == 9.287712   // 4 log2(5)
  expect length.group_bits() == 17.169926  // 2 (log2(6) + log2(4) + 4)
}

test "a table with nothing in it costs nothing" { expect Length.of([], [], []).bits() == 0.0 }

test "one cell in the largest table is measured in full" {
  // The filled cell costs 62 bits, and all the empty ones together cost log2(e).
  expect Length.of([1 << 31], [1 << 31], [[1]]).cell_bits() == 63.442695
}

test "the order of the groups makes no difference" (a: u8, b: u8, c: u8, d: u8) {
  length = Length.of([17, 300], [19, 23], [[Int(a), Int(b)], [Int(c), Int(d)]])
  expect Length.of([300, 17], [23, 19], [[Int(d), Int(c)], [Int(b), Int(a)]]) == length
}
