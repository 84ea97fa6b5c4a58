// Numbers the groups in the order to show them, so that the dense blocks run down the diagonal.

import ./blocks { Blocks }
import ./groupings { Grouping }

// Returns the same groups, renumbered. Row groups with more filled cells come first, and each
// column group follows the row group in which it's densest. In a tie, the earlier first member
// wins.
internal fn arrange(blocks: Blocks) -> Blocks {
  claim identical(result.table, blocks.table)
  claim have_same_groups(result.rows, blocks.rows)
    and have_same_groups(result.columns, blocks.columns)

  row_order = groups_of(blocks.rows).sorted_by(group => -blocks.filled[group].sum())
  column_order =
    groups_of(blocks.columns).sorted_by(group => column_place(blocks, row_order, group))
  Blocks.of(blocks.table, renumber(blocks.rows, row_order), renumber(blocks.columns, column_order))
}

// The order lists each group once.
spec fn is_order_of(order: [Int], grouping: Grouping) -> Bool {
  is_permutation(order, range_list(0, grouping.sizes.size))
}

// Two lines are together in one grouping just if they're together in the other.
spec fn have_same_groups(a: Grouping, b: Grouping) -> Bool {
  a.group_of.size == b.group_of.size and every i in 0..a.group_of.size {
    every j in 0..a.group_of.size {
      (a.group_of[i] == a.group_of[j]) == (b.group_of[i] == b.group_of[j])
    }
  }
}

// Lists the groups by their first members.
fn groups_of(grouping: Grouping) -> List<Int> {
  claim is_order_of(result, grouping)

  groups = Set.of(grouping.group_of).keys()
  prove every group in 0..grouping.sizes.size { grouping.group_of.has(group) }
  prove every group in 0..grouping.sizes.size { groups.has(group) }
  prove every group in groups { 0 <= group < grouping.sizes.size }
  prove groups.all_distinct(group => group)
  proof lists_each_once(groups, grouping.sizes.size)
  groups
}

// A column group's sort key: where its densest block is, and then minus that block's density.
// A group of empty columns goes last.
fn column_place(blocks: Blocks, row_order: [Int], column_group: Int) -> (Int, F64) {
  var place: Int = row_order.size, highest = 0.0
  for at, row_group in row_order {
    density = blocks.block(row_group, column_group).density()
    if density > highest { (place, highest) = (at, density) }
  }

  (place, -highest)
}

fn renumber(grouping: Grouping, order: [Int]) -> Grouping {
  proved require is_order_of(order, grouping)
  claim result.sizes == order.map(group => grouping.sizes[group])
  claim result.group_of.map(number => order[number]) == grouping.group_of
  claim have_same_groups(result, grouping)

  prove order.size == grouping.sizes.size and order.all_distinct(group => group)
  prove every group in 0..order.size { order.has(group) }
  var number_of = List.filled(order.size, 0)
  for number, group in order {
    invariant number_of.size == order.size
    invariant every done in 0..number { number_of[order[done]] == done }

    number_of[group] = number
  }

  labels = grouping.group_of.map(group => number_of[group])
  prove every group, number in number_of { 0 <= number < order.size and order[number] == group }
  prove every number, group in order {
    labels.count(each => each == number) == grouping.group_of.count(each => each == group)
  }

  prove every number in 0..order.size { labels.has(number) }
  Grouping.of(labels, order.size)
}

proof fn lists_each_once(groups: [Int], count: Int) {
  require count >= 0, groups.all_distinct(group => group)
  require every group in groups { 0 <= group < count }
  require every group in 0..count { groups.has(group) }
  claim is_permutation(groups, range_list(0, count))

  spec all = range_list(0, count)
  prove every group in groups { all[group] == group and all.has(group) }
  prove every group in groups + all { groups.count_of(group) == all.count_of(group) } by {
    counted_once(groups, group)
    counted_once(all, group)
  }
}

proof fn counted_once(items: [Int], item: Int) {
  require items.all_distinct(each => each)
  claim items.count_of(item) == Int(items.has(item))
}
