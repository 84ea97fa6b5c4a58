// Gives steering that's refused, in the order of README.md's table of errors.

import cocluster { Steering, SteeringError, Table, cluster_with }
import /support/steerings { at_least, at_most, each_apart, held, start }
import ./helpers { table_a }

test "a list of the wrong length is refused" {
  expect cluster_with(table_a(), start([0, 1, 0, 1, 0, 1, 0])) fails :wrong_length(:rows, 7, 8)
  expect cluster_with(table_a(), columns: start([])) fails :wrong_length(:columns, 0, 6)
  expect "{SteeringError.wrong_length(:rows, 7, 8)}"
    == "the table has 8 rows, but their list of labels has 7 entries"
}

test "a limit below 1 is refused" {
  expect cluster_with(table_a(), columns: at_most(0)) fails :bad_limit(:columns, 0)
  expect cluster_with(Table.new(0, 0, []), at_most(-1)) fails :bad_limit(:rows, -1)
  expect "{SteeringError.bad_limit(:columns, 0)}"
    == "the limit for the columns has to be at least 1, and not 0"
}

test "a held side with no label at all is refused" {
  expect cluster_with(table_a(), held(List.filled(8, none))) fails :no_label(:rows)
  expect "{SteeringError.no_label(:columns)}"
    == "the columns are held, but none of them has a label"
}

test "a held side with more groups than its limit is refused" {
  labels = held([0, 1, 0, 1, 2, 1])
  expect cluster_with(table_a(), columns: Steering { ..labels, limit: 2 }) fails :over_limit(
    :columns,
    3,
    2,
  )
  expect "{SteeringError.over_limit(:columns, 3, 2)}"
    == "the columns are held in 3 groups, which is over their limit of 2"

  // Lines with no label don't count as a group.
  some_labels = Steering { ..held([0, 1, 0, 1, none, 1]), limit: 2 }
  expect cluster_with(table_a(), columns: some_labels).columns().group_of == [0, 1, 0, 1, 0, 1]
}

test "labels that would begin with over 10 million blocks are refused" {
  lines = each_apart(4000)
  expect cluster_with(Table.new(4000, 4000, []), lines, lines) fails :too_many_blocks(4000, 4000)
}

test "a least size below 1, or above the number of lines, is refused" {
  expect cluster_with(table_a(), at_least(0)) fails :bad_least_size(:rows, 0)
  expect cluster_with(Table.new(0, 0, []), columns: at_least(-1)) fails :bad_least_size(
    :columns,
    -1,
  )
  expect cluster_with(table_a(), columns: at_least(7)) fails :too_few_lines(:columns, 6, 7)
  expect "{SteeringError.bad_least_size(:rows, 0)}"
    == "the least size for the rows has to be at least 1, and not 0"
  expect "{SteeringError.too_few_lines(:columns, 6, 7)}"
    == "the least size for the columns is 7, but the table has only 6"
}

test "held groups that can't all reach their least size are refused" {
  columns = Steering { ..held([0, 1, 0, 1, 0, each(some(0), none)]), least_size: 4 }
  expect cluster_with(table_a(), columns: columns) fails :held_too_small(:columns, 2, 4)

  // There are enough lines for two groups of 3, but the labelled ones can't move.
  uneven = Steering { ..held([0, 1, 0, 0, 0, none]), least_size: 3 }
  expect cluster_with(table_a(), columns: uneven) fails :held_too_small(:columns, 1, 3)
  expect "{SteeringError.held_too_small(:columns, 1, 3)}"
    == "the columns are held in groups that can't all reach their least size of 3, which would take 1 more with no label"
}

test "the rows' fault is reported before the columns'" {
  rows = start([0, 1, 0, 1, 0, 1, 0])
  expect cluster_with(table_a(), rows, at_most(0)) fails :wrong_length(:rows, 7, 8)
}

test "a start's lines with no label count toward the blocks, and that fault is reported last" {
  (table, rows) = (Table.new(4000, 2501, []), each_apart(4000))
  columns = start(List.filled_by(2500, column => some(Int(column))) + [none])
  expect cluster_with(table, rows, columns) fails :too_many_blocks(4000, 2501)
  expect "{SteeringError.too_many_blocks(4000, 2501)}"
    == "the labels would begin with 4000 row groups by 2501 column groups, which is over 10000000 blocks"

  also_bad = Steering { ..columns, least_size: 0 }
  expect cluster_with(table, rows, also_bad) fails :bad_least_size(:columns, 0)
}
