// Numbers the groups in the order to show them, so that the dense blocks run down the diagonal.

import ./blocks { Blocks }
import ./groupings { Grouping }

// Returns the same groups, renumbered. Row groups with more filled cells come first, and each
// column group follows the row group in which it's densest. In a tie, the earlier first member
// wins.
internal fn arrange(blocks: Blocks) -> Blocks {
  claim identical(result.table, blocks.table)

  row_order = groups_of(blocks.rows).sorted_by(group => -blocks.filled[group].sum())
  column_order =
    groups_of(blocks.columns).sorted_by(group => column_place(blocks, row_order, group))
  Blocks.of(blocks.table, renumber(blocks.rows, row_order), renumber(blocks.columns, column_order))
}

// Lists the groups by their first members.
fn groups_of(grouping: Grouping) -> List<Int> { Set.of(grouping.group_of).keys() }

// A column group's sort key: where its densest block is, and then minus that block's density.
// A group of empty columns goes last.
fn column_place(blocks: Blocks, row_order: [Int], column_group: Int) -> (Int, F64) {
  var place: Int = row_order.size, highest = 0.0
  for at, row_group in row_order {
    density = blocks.block(row_group, column_group).density()
    if density > highest { (place, highest) = (at, density) }
  }

  (place, -highest)
}

fn renumber(grouping: Grouping, order: [Int]) -> Grouping {
  var number_of = List.filled(order.size, 0)
  for number, group in order { number_of[group] = number }
  Grouping.of(grouping.group_of.map(group => number_of[group]), order.size)
}
