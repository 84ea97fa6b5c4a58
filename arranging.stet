// Numbers the groups in the order to show them, so that the dense blocks run down the diagonal.

part proofs/arranging

import ./blocks { Blocks, layout_of }
import ./lengths { renumbering_keeps_length }
import ./renumbering { groups_of, have_same_groups, is_in_order, renumber }

// Returns the same groups, renumbered. Row groups with more filled cells come first, and each
// column group follows the row group in which it's densest. In a tie, the earlier first member
// wins.
internal fn arrange(blocks: Blocks) -> Blocks {
  claim identical(result.table, blocks.table)
  claim have_same_groups(result.rows, blocks.rows)
    and have_same_groups(result.columns, blocks.columns)
  claim result.length == blocks.length

  row_order = groups_of(blocks.rows).sorted_by(group => -blocks.filled[group].sum())
  column_order =
    groups_of(blocks.columns).sorted_by(group => column_place(blocks, row_order, group))
  arranged = Blocks.of(
    blocks.table,
    renumber(blocks.rows, row_order),
    renumber(blocks.columns, column_order),
  )
  proof same_length(arranged, blocks, row_order, column_order)
  arranged
}

// A column group's sort key: where its densest block is, and then minus that block's density.
// A group of empty columns goes last.
fn column_place(blocks: Blocks, row_order: [Int], column_group: Int) -> (Int, F64) {
  var place: Int = row_order.size, highest = 0.0
  for at, row_group in row_order {
    density = blocks.block(row_group, column_group).density()
    if density > highest { (place, highest) = (at, density) }
  }

  (place, -highest)
}
