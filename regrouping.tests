import ./samples { cut, drawn }
import ./tables { Table }

fn two_blocks() -> Table {
  drawn([
    "####......",
    "####......",
    "####......",
    "####......",
    "....######",
    "....######",
    "....######",
    "....######",
  ])
}

test "misplaced rows and columns go to their blocks" {
  var blocks = cut(two_blocks(), [0, 0, 0, 1, 1, 1, 1, 0], [1, 0, 0, 0, 0, 1, 1, 1, 1, 1])
  regroup(edit blocks)
  expect blocks.rows.group_of == [0, 0, 0, 0, 1, 1, 1, 1]
  expect blocks.columns.group_of == [0, 0, 0, 0, 1, 1, 1, 1, 1, 1]
  expect blocks.filled == [[16, 0], [0, 24]]
}

test "regrouping one axis leaves the other alone" {
  columns = [1, 0, 0, 0, 0, 1, 1, 1, 1, 1]
  var blocks = cut(two_blocks(), [0, 0, 0, 1, 1, 1, 1, 0], columns)
  expect regroup_once(edit blocks, :rows)
  expect blocks.rows.group_of == [0, 0, 0, 0, 1, 1, 1, 1] and blocks.columns.group_of == columns
  expect not regroup_once(edit blocks, :rows)
}

test "a group that everyone leaves is dropped" {
  var blocks = cut(two_blocks(), [1, 1, 1, 0, 2, 2, 2, 2], [0, 0, 0, 0, 1, 1, 1, 1, 1, 1])
  regroup(edit blocks)
  expect blocks.rows.group_of == [0, 0, 0, 0, 1, 1, 1, 1]
}
