import ./samples { cut }
import ./support/kinds { same_groups, table_by_kinds }

// Each row is a group, and fills the `width` columns of its kind, which are a group too.
fn each_row_apart(kinds: [Int], kind_count: Int, width: Int) -> Blocks {
  columns = List.filled_by(kind_count * width, column => column % kind_count)
  table = table_by_kinds(kinds, columns, (r, c) => r == c)
  cut(table, List.filled_by(kinds.size, row => Int(row)), columns)
}

fn turned(blocks: Blocks) -> Blocks {
  table = blocks.table.select(:columns, List.filled_by(blocks.table.column_count, at => Int(at)))
  cut(table, blocks.columns.group_of, blocks.rows.group_of)
}

test "a label for each of 100,000 rows is thinned out, though the four kinds take turns" {
  set_time_limit(120s)
  kinds = List.filled_by(100_000, row => row % 4)
  var blocks = each_row_apart(kinds, 4, 20)
  thin_out(edit blocks, Rules {})
  expect blocks.rows.count() <= 500
}

type Kind = Int where 0 <= it < 5

test "thinning brings all of a kind's copies together, in whatever order they come" (
  kinds: [Kind; 24],
) {
  // With so few pairs to a round, each group is compared with just one other.
  var blocks = each_row_apart(kinds, 5, 60)
  axis = each(Axis.all)
  if axis is :columns { blocks = turned(blocks) }

  // The other side is held, or a kind with one line wouldn't pay for its crossing group.
  still = Rule.still(blocks.grouping(axis.other))
  thin_out(edit blocks, Rules {}.with_rule(axis.other, still), pairs: 1)
  expect same_groups(blocks.grouping(axis).group_of, kinds)
}
