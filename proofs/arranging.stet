// Lemmas for showing that renumbering the groups changes nothing else.

part of arranging

proof fn lists_each_once(groups: [Int], count: Int) {
  require count >= 0, groups.all_distinct(group => group)
  require every group in groups { 0 <= group < count }
  require every group in 0..count { groups.has(group) }
  claim is_permutation(groups, range_list(0, count))

  spec all = range_list(0, count)
  prove every group in groups { all[group] == group and all.has(group) }
  prove every group in groups + all { groups.count_of(group) == all.count_of(group) } by {
    counted_once(groups, group)
  }
}

proof fn counted_once(items: [Int], item: Int) {
  require items.all_distinct(each => each)
  claim items.count_of(item) == Int(items.has(item))
}

proof fn same_length(after: Blocks, before: Blocks, rows: [Int], columns: [Int]) {
  require identical(after.table, before.table)
  require is_in_order(after.rows, before.rows, rows),
    is_in_order(after.columns, before.columns, columns)
  claim after.length == before.length

  prove rows.all_distinct(group => group) and columns.all_distinct(group => group)
  prove every r, row in rows {
    every c, column in columns { after.filled[r][c] == before.filled[row][column] }
  } by {
    count_same(
      before.table.cells,
      cell => after.rows.group_of.get(cell.row) == r
        and after.columns.group_of.get(cell.column) == c,
      cell => before.rows.group_of.get(cell.row) == row
        and before.columns.group_of.get(cell.column) == column,
    )
  }

  renumbering_keeps_length(
    layout_of(after.rows, after.columns, after.filled),
    layout_of(before.rows, before.columns, before.filled),
    rows,
    columns,
  )
}
