// A lemma for showing that arranging the groups doesn't change the length.

part of arranging

proof fn same_length(after: Blocks, before: Blocks, rows: [Int], columns: [Int]) {
  require identical(after.table, before.table)
  require is_in_order(after.rows, before.rows, rows),
    is_in_order(after.columns, before.columns, columns)
  claim after.length == before.length

  prove rows.all_distinct(group => group) and columns.all_distinct(group => group)
  prove every r, row in rows {
    every c, column in columns { after.filled[r][c] == before.filled[row][column] }
  } by {
    count_same(
      before.table.cells,
      cell => after.rows.group_of.get(cell.row) == r
        and after.columns.group_of.get(cell.column) == c,
      cell => before.rows.group_of.get(cell.row) == row
        and before.columns.group_of.get(cell.column) == column,
    )
  }

  renumbering_keeps_length(
    layout_of(after.rows, after.columns, after.filled),
    layout_of(before.rows, before.columns, before.filled),
    rows,
    columns,
  )
}
