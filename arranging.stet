// Numbers the groups in the order to show them, so that the dense blocks run down the diagonal.

part proofs/arranging

import ./blocks { Blocks, layout_of }
import ./groupings { Grouping }
import ./lengths { renumbering_keeps_length }
import ./tables { Axis }

// Returns the same groups, renumbered. Row groups with more filled cells come first, and each
// column group follows the row group in which it's densest. In a tie, the earlier first member
// wins.
internal fn arrange(blocks: Blocks) -> Blocks {
  claim identical(result.table, blocks.table)
  claim have_same_groups(result.rows, blocks.rows)
    and have_same_groups(result.columns, blocks.columns)
  claim result.length == blocks.length

  row_order = groups_of(blocks.rows).sorted_by(group => -blocks.filled[group].sum())
  column_order =
    groups_of(blocks.columns).sorted_by(group => column_place(blocks, row_order, group))
  arranged = Blocks.of(
    blocks.table,
    renumber(blocks.rows, row_order),
    renumber(blocks.columns, column_order),
  )
  proof same_length(arranged, blocks, row_order, column_order)
  arranged
}

// Renumbers one side's groups so that those with like densities are near each other, and those with
// the same densities are side by side.
internal fn by_densities(blocks: Blocks, axis: Axis) -> Grouping {
  claim have_same_groups(result, blocks.grouping(axis))

  var order = groups_of(blocks.grouping(axis))
  order.sort_with((a, b) => is_denser(blocks, axis, a, b))
  renumber(blocks.grouping(axis), order)
}

// Compares two groups in the first crossing group where their densities differ.
fn is_denser(blocks: Blocks, axis: Axis, a: Int, b: Int) -> Bool {
  sizes = blocks.grouping(axis).sizes
  for crossing in 0..blocks.grouping(axis.other).count() {
    own = F64(blocks.filled_at(axis, a, crossing)) / F64(sizes[a])
    other = F64(blocks.filled_at(axis, b, crossing)) / F64(sizes[b])
    if own != other { return own > other }
  }

  false
}

// The order lists each group once.
spec fn is_order_of(order: [Int], grouping: Grouping) -> Bool {
  is_permutation(order, range_list(0, grouping.sizes.size))
}

// `after` is `before`, with each group numbered by its place in the order.
spec fn is_in_order(after: Grouping, before: Grouping, order: [Int]) -> Bool {
  is_order_of(order, before)
    and after.sizes == order.map(group => before.sizes.get(group) else 0)
    and after.group_of.size == before.group_of.size
    and every line, number in after.group_of { order.get(number) == before.group_of[line] }
}

// Two lines are together in one grouping just if they're together in the other, and so the groups
// have the same sizes.
internal spec fn have_same_groups(a: Grouping, b: Grouping) -> Bool {
  a.sizes.size == b.sizes.size
    and every size in a.sizes { b.sizes.has(size) }
    and a.group_of.size == b.group_of.size
    and every i in 0..a.group_of.size {
      every j in 0..a.group_of.size {
        (a.group_of[i] == a.group_of[j]) == (b.group_of[i] == b.group_of[j])
      }
    }
}

// Lists the groups by their first members.
fn groups_of(grouping: Grouping) -> List<Int> {
  claim is_order_of(result, grouping)

  groups = Set.of(grouping.group_of).keys()
  prove every group in 0..grouping.sizes.size { grouping.group_of.has(group) }
  prove every group in 0..grouping.sizes.size { groups.has(group) }
  proof lists_each_once(groups, grouping.sizes.size)
  groups
}

// A column group's sort key: where its densest block is, and then minus that block's density.
// A group of empty columns goes last.
fn column_place(blocks: Blocks, row_order: [Int], column_group: Int) -> (Int, F64) {
  var place: Int = row_order.size, highest = 0.0
  for at, row_group in row_order {
    density = blocks.block(row_group, column_group).density()
    if density > highest { (place, highest) = (at, density) }
  }

  (place, -highest)
}

fn renumber(grouping: Grouping, order: [Int]) -> Grouping {
  proved require is_order_of(order, grouping)
  claim is_in_order(result, grouping, order)
  claim have_same_groups(result, grouping)

  var number_of = List.filled(order.size, 0)
  for number, group in order {
    invariant number_of.size == order.size

    // number_of undoes the order.
    invariant every done in 0..number { number_of[order[done]] == done }

    number_of[group] = number
  }

  labels = grouping.group_of.map(group => number_of[group])
  prove every group, number in number_of { 0 <= number < order.size and order[number] == group }
  prove every number, group in order {
    labels.count(each => each == number) == grouping.group_of.count(each => each == group)
  }

  Grouping.of(labels, order.size)
}
