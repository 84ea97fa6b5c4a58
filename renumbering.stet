// Gives groups other numbers, without changing their members.

import ./groupings { Grouping }

// The order lists each group once.
internal spec fn is_order_of(order: [Int], grouping: Grouping) -> Bool {
  is_permutation(order, range_list(0, grouping.sizes.size))
}

// `after` is `before`, with each group numbered by its place in the order.
internal spec fn is_in_order(after: Grouping, before: Grouping, order: [Int]) -> Bool {
  is_order_of(order, before)
    and after.sizes == order.map(group => before.sizes.get(group) else 0)
    and after.group_of.size == before.group_of.size
    and every line, number in after.group_of { order.get(number) == before.group_of[line] }
}

// Two lines are together in one grouping just if they're together in the other, and so the groups
// have the same sizes.
internal spec fn have_same_groups(a: Grouping, b: Grouping) -> Bool {
  a.sizes.size == b.sizes.size
    and every size in a.sizes { b.sizes.has(size) }
    and a.group_of.size == b.group_of.size
    and every i in 0..a.group_of.size {
      every j in 0..a.group_of.size {
        (a.group_of[i] == a.group_of[j]) == (b.group_of[i] == b.group_of[j])
      }
    }
}

// Lists the groups by their first members.
internal fn groups_of(grouping: Grouping) -> List<Int> {
  claim is_order_of(result, grouping)

  groups = Set.of(grouping.group_of).keys()
  prove every group in 0..grouping.sizes.size { grouping.group_of.has(group) }
  prove every group in 0..grouping.sizes.size { groups.has(group) }
  proof lists_each_once(groups, grouping.sizes.size)
  groups
}

// Numbers each group by its place in the order.
internal fn renumber(grouping: Grouping, order: [Int]) -> Grouping {
  proved require is_order_of(order, grouping)
  claim is_in_order(result, grouping, order)
  claim have_same_groups(result, grouping)

  var number_of = List.filled(order.size, 0)
  for number, group in order {
    // number_of undoes the order.
    invariant every done in 0..number { number_of[order[done]] == done }

    number_of[group] = number
  }

  labels = grouping.group_of.map(group => number_of[group])
  prove every group, number in number_of { 0 <= number < order.size and order[number] == group }

  // So each group keeps its size under its new number.
  prove every number, group in order {
    labels.count(each => each == number) == grouping.group_of.count(each => each == group)
  }

  Grouping.of(labels, order.size)
}

proof fn lists_each_once(groups: [Int], count: Int) {
  require count >= 0, groups.all_distinct(group => group)
  require every group in groups { 0 <= group < count }
  require every group in 0..count { groups.has(group) }
  claim is_permutation(groups, range_list(0, count))

  spec all = range_list(0, count)
  prove every group in groups { all[group] == group and all.has(group) }
  prove every group in groups + all { groups.count_of(group) == all.count_of(group) } by {
    counted_once(groups, group)
  }
}

proof fn counted_once(items: [Int], item: Int) {
  require items.all_distinct(each => each)
  claim items.count_of(item) == Int(items.has(item))
}
