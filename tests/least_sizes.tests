// Gives a side's groups a least size, with or without a limit, through the package's public calls.

import cocluster { Steering, Table, cluster, cluster_with }
import /support/kinds { in_runs, same_groups, share_told_apart }
import /support/steerings { at_least, at_most, each_apart, held, start }
import ./helpers { bits, block_of, blocks_of, is_same, shop, table_a, three_blocks }

test "least sizes that the usual answer meets change nothing" {
  least = at_least(each(1, 4))
  found = cluster_with(three_blocks(), least, least)
  expect is_same(found, cluster(three_blocks())) and bits(found) == "124.87"
  expect found.rows().sizes == [8, 6, 4] and found.columns().sizes == [8, 6, 4]

  tight = cluster_with(table_a(), at_least(4), at_least(3))
  expect is_same(tight, cluster(table_a())) and bits(tight) == "44.52"
}

test "a side with no lines can have any least size" {
  rows = Steering { ..each(Steering {}, start([]), held([])), least_size: each(5, Int.max_value()) }
  found = cluster_with(Table.new(0, 3, []), rows)
  expect found.rows().count() == 0 and found.columns().count() == 1
}

test "a block that's too small joins the next, whichever way that's asked for" {
  five = Steering { ..start(List.filled_by(18, line => some(block_of(line)))), least_size: 5 }
  (rows, columns) = each(
    (at_least(5), at_least(5)),
    (five, five),
    (at_least(8), at_least(8)),
    (at_most(2), at_least(5)),
    (at_least(7), Steering {}),
  )

  found = cluster_with(three_blocks(), rows, columns)
  halves = in_runs([8, 10])
  expect found.rows().group_of == halves and found.columns().group_of == halves
  expect bits(found) == "174.43"
  expect found.surprises(1).map(each => (each.cell.row, each.cell.column, each.is_filled))
    == [(8, 14, false)]
}

test "a least size of over half a side leaves one block" {
  found = cluster_with(three_blocks(), at_least(each(10, 18)))
  expect found.rows().count() == 1 and found.columns().count() == 1 and bits(found) == "315.24"

  narrow = cluster_with(table_a(), columns: at_least(4))
  expect narrow.rows().count() == 1 and narrow.columns().count() == 1 and bits(narrow) == "55.55"
}

test "a split that still pays once its smaller half is filled up is kept" {
  found = cluster_with(three_blocks(), at_least(9))
  expect found.rows().sizes == [9, 9] and found.rows().group_of[..8] == List.filled(8, 0)
  expect found.length().bits() < found.ungrouped_length.bits()
}

test "a block that's one row short takes the earliest row that can be spared" {
  found = cluster_with(blocks_of([11, 10, 9], [10, 10, 10], ["#..", ".#.", "..#"]), at_least(10))
  expect same_groups(found.rows().group_of, [2] + in_runs([10, 10, 9]))
  expect same_groups(found.columns().group_of, in_runs([10, 10, 10])) and bits(found) == "275.62"
}

test "a held group reaches its least size with lines that have no label" {
  // Only rows 3 and 5 would join row 1 by themselves.
  labels = held([7, -3, 7, none, 7, none, none, 7])
  expect cluster_with(table_a(), Steering { ..labels, least_size: 3 }, held([0, 1, 0, 1, 0, 1]))
      .rows().group_of
    == [0, 1, 0, 1, 0, 1, 0, 0]
  expect cluster_with(table_a(), Steering { ..labels, least_size: 4 }).rows().group_of
    == [0, 1, 0, 1, 0, 1, 1, 0]
}

test "a limit with a least size joins whole kinds, where that's shorter than parting them" {
  table = blocks_of([8, 10, 24, 9], [20, 15], ["#.", "##", ".#", ".."])
  found = cluster_with(table, Steering { limit: 3, least_size: 10 })
  expect bits(found) == "521.54"
  expect found.rows().group_of == in_runs([8, 10, 24, 9]).map(kind => [2, 1, 0, 2][kind])
}

test "whole kinds of column are joined too, from a start with a label for each" {
  table = blocks_of([20, 15], [8, 10, 24, 9], ["##..", ".##."])
  found = cluster_with(table, columns: Steering { ..each_apart(51), limit: 3, least_size: 10 })
  expect same_groups(found.columns().group_of, in_runs([8, 10, 24, 9]).map(kind => kind % 3))
  expect found.columns().sizes.sorted() == [10, 17, 24] and bits(found) == "521.54"
}

test "a shop's kinds of customer stay apart when its heavy buyers are too few for a group" {
  set_time_limit(120s)
  found = cluster_with(shop(each(0..3)), at_least(200))
  expect found.rows().sizes.all(size => size >= 200) and share_told_apart(found.rows(), 10) >= 0.95
}

test "a shop's kinds are found even if each has just the least size" {
  set_time_limit(120s)
  found = cluster_with(shop(each(0..3)), at_least(500))
  expect found.rows().sizes == List.filled(10, 500) and share_told_apart(found.rows(), 10) >= 0.95
}

test "a shop's kinds stay apart when its products only just have their least size" {
  set_time_limit(120s)
  rows = each(at_least(500), Steering {})
  found = cluster_with(shop(each(0..5)), rows, at_least(100))
  expect share_told_apart(found.rows(), 10) >= 0.95
    and share_told_apart(found.columns(), 10) >= 0.95
  if rows.least_size is not none {
    expect found.rows().count() == 10 and found.columns().count() == 10
  }
}
