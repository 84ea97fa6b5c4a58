import ./samples { cut, drawn, plant }
import ./support/kinds { same_groups }

type Label = Int where 0 <= it < 4

test "the fullest row group is first, columns follow their rows, and empty groups are last" {
  table = drawn([".....", ".#...", "..###", "...##"])
  arranged = arrange(cut(table, [0, 1, 2, 2], [0, 1, 2, 3, 3]))
  expect arranged.rows.group_of == [2, 1, 0, 0]
  expect arranged.columns.group_of == [3, 2, 1, 0, 0]
  expect arranged.filled == [[4, 1, 0, 0], [0, 0, 1, 0], [0, 0, 0, 0]]
}

test "row groups that tie are in the order of their first rows" {
  arranged = arrange(cut(drawn([".#", "#."]), [1, 0], [0, 1]))
  expect arranged.rows.group_of == [0, 1] and arranged.columns.group_of == [1, 0]
}

test "arranging changes neither the groups nor the length" (
  seed: u8,
  rows: [Label; 7],
  columns: [Label; 6],
) {
  table = plant(seed, [7], [6], (_, _) => 0.4).table
  blocks = cut(table, rows.map(label => Int(label)), columns.map(label => Int(label)))
  arranged = arrange(blocks)
  expect same_groups(arranged.rows.group_of, blocks.rows.group_of)
  expect same_groups(arranged.columns.group_of, blocks.columns.group_of)
  expect arranged.length == blocks.length
}

test "a column group that's equally dense in two row groups follows the earlier one" {
  // Column 3 is full in rows 0 and 2, so it comes before the columns that are only in row 1.
  table = drawn(["...####", "##.....", "...#..."])
  arranged = arrange(cut(table, [0, 1, 2], [0, 0, 1, 2, 3, 3, 3]))
  expect arranged.rows.group_of == [0, 1, 2]
  expect arranged.columns.group_of == [2, 2, 3, 0, 1, 1, 1]
}

test "column groups that tie are in the order of their first columns" {
  // The tie is between two full groups, and again between two empty ones.
  labels = each([0, 1, 2, 3, 1, 0], [3, 2, 1, 0, 2, 3])
  expect arrange(cut(drawn(["##..##"]), [0], labels)).columns.group_of == [0, 1, 2, 3, 1, 0]
}

test "column groups that follow the same row group go from the densest to the sparsest" {
  arranged = arrange(cut(drawn(["###", ".##", ".#."]), [0, 0, 0], [0, 1, 2]))
  expect arranged.columns.group_of == [2, 0, 1]
}

// The row group that a column group follows, and their block's density.
fn densest_block(blocks: Blocks, column_group: Int) -> (Int, F64) {
  densities = List.filled_by(blocks.rows.count(), r => blocks.block(r, column_group).density())
  highest = densities.max() else panic("the table has a row")
  if highest == 0.0 { return (densities.size, 0.0) }
  (densities.find(highest) else panic("it's in the list"), highest)
}

test "each group is numbered after those that the rules put before it" (
  seed: u8,
  rows: [Label; 5],
  columns: [Label; 6],
) {
  // Blocks this small often tie.
  table = plant(seed, [5], [6], (_, _) => 0.4).table
  arranged = arrange(cut(table, rows.map(label => Int(label)), columns.map(label => Int(label))))
  row_keys = List.filled_by(arranged.rows.count(), group => {
    members = arranged.rows.members(group)
    (-table.cells.count(cell => members.has(cell.row)), members[0])
  })

  column_keys = List.filled_by(arranged.columns.count(), group => {
    (row_group, density) = densest_block(arranged, group)
    (row_group, -density, arranged.columns.members(group)[0])
  })

  expect row_keys == row_keys.sorted()
  expect column_keys == column_keys.sorted()
}
