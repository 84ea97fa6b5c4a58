// Begins the search with no steering, or from a start, through the package's public calls.

import cocluster { cluster, cluster_with }
import /support/kinds { table_of }
import /support/steerings { each_apart, start }
import ./helpers { bits, is_same, table_a }

test "with no steering, the answer is the usual one" {
  found = cluster_with(table_a())
  expect is_same(found, cluster(table_a()))
  expect bits(found) == "44.52" and found.ungrouped_length.bits().to_fixed(2) == "55.55"
}

test "a poor start is left for the usual answer" {
  found = cluster_with(table_a(), start([0, 0, 0, 0, 1, 1, 1, 1]), start([0, 0, 0, 1, 1, 1]))
  expect is_same(found, cluster(table_a()))
}

test "a start's lines with no label begin as one more group" {
  found = cluster_with(table_a(), start([4, none, 4, none, 4, none, 4, none]))
  expect is_same(found, cluster(table_a()))
}

test "a start that no one step improves is dropped if it's longer than one block" {
  // Any two lines differ in half their cells, so it costs more to merge them than it saves.
  table = table_of(32, 32, (r, c) => u32(r & c).count_ones() % 2 == 1)
  lines = each_apart(32)
  found = cluster_with(table, lines, lines)
  expect is_same(found, cluster(table))
}

test "a start with a label for each of 50,000 alike lines is thinned out" {
  // Over a billion pairs of these rows are worth merging, which is too many to list.
  table = table_of(50_000, 2, (r, c) => r % 2 == c)
  found = cluster_with(table, each_apart(50_000))
  expect found.length().bits() <= found.ungrouped_length.bits() and found.rows().count() <= 2
}
