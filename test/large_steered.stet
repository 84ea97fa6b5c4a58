// Steers tables of a real size, and runs the most blocks that labels can begin with.

import cocluster { Axis, Steering, Table, cluster_with }
import /support/checks { Wrong, check }
import /support/kinds { twenty_kinds }
import /support/steerings { held_by_kind, labels_given }

fn new_lines_join_their_kinds(table: Table) {
  rows = held_by_kind(100_000, 20, new_lines: 10_000)
  found = cluster_with(table, rows, held_by_kind(50_000, 20, new_lines: 5000))
  for side in Axis.all {
    for line, label in labels_given(found, side) {
      check(label == line % 20, "each line is with its kind")
    }
  }
}

fn limits_keep_each_kind_together(table: Table) {
  found = cluster_with(table, Steering { limit: 5 }, Steering { limit: 5 })
  for grouping in [found.rows(), found.columns()] {
    check(grouping.count() == 5, "there are 5 groups")
    group_of = grouping.group_of
    strays = List.filled_by(group_of.size, line => group_of[line] != group_of[line % 20])
    check(
      strays.count(is_stray => is_stray) < group_of.size / 1000,
      "hardly a line leaves its kind",
    )
  }
}

// Each kind has 2,500 columns, which is too few for a group.
fn least_sizes_are_met(table: Table) {
  // Kind 0's labelled rows are in two groups, which both need rows with no label.
  labels = List.filled_by(100_000, row => if row >= 90_000 {
    none
  } else if row % 40 == 0 {
    some(20)
  } else {
    some(row % 20)
  })

  rows = Steering { labels: :held(labels), least_size: 4700 }
  found = cluster_with(table, rows, Steering { least_size: 4000 })
  check(found.rows().count() == 21, "the rows are held")
  check(found.rows().sizes.all(size => size >= 4700), "no row group is too small")
  check(found.columns().sizes.all(size => size >= 4000), "no column group is too small")
  check(found.columns().count() >= 9, "hardly more than two kinds share a group")
}

fn ten_million_blocks_are_measured(table: Table) {
  // The columns with no label don't count as a group.
  found =
    cluster_with(table, held_by_kind(100_000, 10_000), held_by_kind(50_000, 1000, new_lines: 1))
  check(found.rows().count() == 10_000 and found.columns().count() == 1000, "the groups are held")
  _ = cluster_with(
    table,
    held_by_kind(100_000, 10_001),
    held_by_kind(50_000, 1000),
  ) catch :too_many_blocks(_, _) {
    return
  }

  fail Wrong { what: "one more row group is refused" }
}

fn main() {
  table = twenty_kinds()
  new_lines_join_their_kinds(table)
  limits_keep_each_kind_together(table)
  least_sizes_are_met(table)
  ten_million_blocks_are_measured(table)
}
