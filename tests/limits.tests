// Limits how many groups a side has, through the package's public calls.

import cocluster { Steering, Table, cluster, cluster_with }
import /support/kinds { in_runs, same_groups, share_told_apart }
import /support/steerings { at_most, held, start }
import ./helpers { bits, block_of, blocks_of, is_same, shop, three_blocks }

test "limits that the usual answer meets change nothing" {
  limit = at_most(each(3, 4, Int.max_value()))
  found = cluster_with(three_blocks(), limit, limit)
  expect is_same(found, cluster(three_blocks())) and bits(found) == "124.87"
}

test "limits of two merge the two smaller blocks, even from a start with three" {
  blocks = List.filled_by(18, line => some(block_of(line)))
  two = each(at_most(2), Steering { ..start(blocks), limit: 2 })
  found = cluster_with(three_blocks(), two, two)
  halves = in_runs([8, 10])
  expect found.rows().group_of == halves and found.columns().group_of == halves
  expect bits(found) == "174.43"
}

test "a limit on one side can leave the other with nothing to divide" {
  found = cluster_with(three_blocks(), at_most(1))
  expect found.rows().count() == 1 and found.columns().count() == 1 and bits(found) == "315.24"
}

fn table_g() -> Table {
  blocks_of([10, 100, 30, 10], [20, 10, 20, 30], [".##.", "..##", "####", "#..."])
}

test "limits on both sides join the kinds that cost least to join" {
  found = cluster_with(table_g(), at_most(3), at_most(3))
  expect bits(found) == "1435.51"
  expect found.rows().group_of == in_runs([10, 100, 30, 10]).map(kind => [2, 0, 1, 2][kind])
  expect found.columns().members(found.columns().group_of[0]) == List.filled_by(30, at => Int(at))
}

test "a limit joins the kinds that cost least to join, with the other side held" {
  rows = held(in_runs([10, 100, 30, 10]).map(kind => some(kind)))
  found = cluster_with(table_g(), rows, at_most(2))
  expect same_groups(found.columns().group_of, in_runs([30, 50])) and bits(found) == "1432.63"
}

test "a shop's ten kinds of customer are found within a limit of ten" {
  set_time_limit(120s)
  columns = each(at_most(10), Steering {})
  found = cluster_with(shop(each(0..3)), at_most(10), columns)
  expect found.rows().count() == 10 and share_told_apart(found.rows(), 10) >= 0.95
  expect (found.columns().count() <= 10) == (columns.limit is not none)
}

test "limits on both sides keep a shop's kinds apart, even where mixing them is a little shorter" {
  set_time_limit(120s)
  found = cluster_with(shop(each(0..12), kinds: 4), at_most(4), at_most(4))
  expect share_told_apart(found.rows(), 4) >= 0.95
}
