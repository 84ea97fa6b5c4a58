import ./samples { cut, drawn, plant, same_groups }

type Label = Int where 0 <= it < 4

test "the fullest row group is first, columns follow their rows, and empty groups are last" {
  table = drawn([".....", ".#...", "..###", "...##"])
  arranged = arrange(cut(table, [0, 1, 2, 2], [0, 1, 2, 3, 3]))
  expect arranged.rows.group_of == [2, 1, 0, 0]
  expect arranged.columns.group_of == [3, 2, 1, 0, 0]
  expect arranged.filled == [[4, 1, 0, 0], [0, 0, 1, 0], [0, 0, 0, 0]]
}

test "row groups that tie are in the order of their first rows" {
  arranged = arrange(cut(drawn([".#", "#."]), [1, 0], [0, 1]))
  expect arranged.rows.group_of == [0, 1] and arranged.columns.group_of == [1, 0]
}

test "arranging changes neither the groups nor the length" (
  seed: u8,
  rows: [Label; 7],
  columns: [Label; 6],
) {
  table = plant(seed, [7], [6], (_, _) => 0.4).table
  blocks = cut(table, rows.map(label => Int(label)), columns.map(label => Int(label)))
  arranged = arrange(blocks)
  expect same_groups(arranged.rows.group_of, blocks.rows.group_of)
  expect same_groups(arranged.columns.group_of, blocks.columns.group_of)
  expect arranged.length == blocks.length
}
