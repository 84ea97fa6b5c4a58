// Holds groups, and places new lines in them, through the package's public calls.

import cocluster { Axis, Steering, Table, cluster, cluster_with }
import /support/kinds { in_runs, table_of }
import /support/steerings { held, held_by_kind, labels_given, start }
import ./helpers { bits, is_in_table_a, is_same, shop, table_a }

test "holding the usual groups gives the usual answer, with each group's label" {
  found = cluster_with(table_a(), held([7, -3, 7, -3, 7, -3, 7, -3]), held([9, 2, 9, 2, 9, 2]))
  expect is_same(found, cluster(table_a())) and bits(found) == "44.52"
  expect found.row_labels == [7, -3] and found.column_labels == [9, 2]
}

test "held groups are measured as they are, even if they're longer than one block" {
  found = cluster_with(table_a(), held([0, 0, 0, 0, 1, 1, 1, 1]), held([0, 0, 0, 1, 1, 1]))
  expect found.rows().group_of == [0, 0, 0, 0, 1, 1, 1, 1] and bits(found) == "87.32"
  expect found.columns().group_of == [1, 1, 1, 0, 0, 0] and found.column_labels == [1, 0]
  expect [(0, 0), (0, 1), (1, 0), (1, 1)].map(((r, c)) => found.block(r, c).filled) == [7, 6, 6, 6]
}

test "the side that isn't held is searched, and has no labels" {
  found = cluster_with(table_a(), columns: held([0, 1, 0, 1, 2, 1]))
  expect found.columns().group_of == [0, 2, 0, 2, 1, 2] and found.column_labels == [0, 2, 1]
  expect found.rows().group_of == [0, 1, 0, 1, 0, 1, 0, 1] and found.row_labels is none
  expect bits(found) == "54.45"

  across = cluster_with(table_a(), columns: held([0, 0, 0, 1, 1, 1]))
  expect across.rows().count() == 1 and bits(across) == "69.34"
}

test "a side with no lines can be held" {
  found = cluster_with(Table.new(0, 3, []), held([]), held([5, 5, 6]))
  expect found.rows().count() == 0 and found.row_labels == []
  expect found.columns().group_of == [0, 0, 1] and found.column_labels == [5, 6]
}

test "a new row joins the held group that it's most like" {
  table = table_of(9, 6, (r, c) => if r == 8 { c == 1 or c == 3 } else { is_in_table_a(r, c) })
  found = cluster_with(table, held([7, -3, 7, -3, 7, -3, 7, -3, none]), held([9, 2, 9, 2, 9, 2]))
  expect found.rows().group_of == [1, 0, 1, 0, 1, 0, 1, 0, 0] and found.row_labels == [-3, 7]
  expect bits(found) == "51.51"
  expect found.surprises(9).map(each => (each.cell.row, each.cell.column, each.is_filled))
    == [(8, 5, false), (2, 5, true)]
}

test "a new row and a new column are placed in one call" {
  table = table_of(9, 7, (r, c) => {
    if r == 8 { c is 1 | 3 | 6 } else if c == 6 { r is 1 | 3 | 5 } else { is_in_table_a(r, c) }
  })

  rows = held([7, -3, 7, -3, 7, -3, 7, -3, none])
  found = cluster_with(table, rows, held([9, 2, 9, 2, 9, 2, none]))
  expect labels_given(found, :rows)[8] == -3 and labels_given(found, :columns)[6] == 2
  expect bits(found) == "57.92"
  expect found.surprises(9).map(each => (each.cell.row, each.cell.column, each.is_filled))
    == [(2, 5, true), (7, 6, false), (8, 5, false)]
}

test "a new row that fits two held groups equally well joins the one that's listed first" {
  table = table_of(3, 2, (r, c) => r == c)
  (first, second) = each((4, 9), (9, 4))
  found = cluster_with(table, held([first, second, none]), held([0, 1]))
  expect found.rows().group_of == [0, 1, 0] and found.row_labels == [first, second]
}

test "a new line goes by the groups' present densities, even where another choice is shorter" {
  // Ten rows fill the first 10 columns, one fills the next 30, and the new row fills the last 30.
  kinds = in_runs([10, 30, 30])
  table = table_of(12, 70, (r, c) => kinds[c] == max(r - 9, 0))
  (labelled, columns) = (List.filled(10, some(0)) + [some(1)], held(kinds.map(kind => some(kind))))
  found = cluster_with(table, held(labelled + [none]), columns)
  expect labels_given(found, :rows)[11] == 0 and bits(found) == "358.68"
  expect bits(cluster_with(table, held(labelled + [some(1)]), columns)) == "290.61"
}

test "lines with no label make no new group, however well that would pay" {
  found = cluster_with(table_a(), held([3, none, 3, none, 3, none, 3, none]))
  expect found.rows().sizes == [8] and found.row_labels == [3]
}

test "copies of a group's only labelled line get its label" {
  table = table_of(40, 40, (r, c) => r / 10 == c / 10)
  uneven =
    held(List.filled_by(40, line => if line <= 20 or line == 30 { some(line / 10) } else { none }))
  side = each(Axis.all)
  found = if side is :rows {
    cluster_with(table, uneven)
  } else {
    cluster_with(table, columns: uneven)
  }

  expect labels_given(found, side) == List.filled_by(40, line => line / 10)
  expect found.rows().count() == 4 and found.columns().count() == 4 and bits(found) == "307.11"
}

test "a coarse start on the other side doesn't hide which label a new line should get" {
  table = table_of(300, 30, (r, c) => r / 100 == c / 10)
  rows = held(List.filled_by(300, row => if row % 100 == 0 { some(row / 100) } else { none }))
  found = cluster_with(table, rows, start(List.filled_by(30, column => some(column / 20))))
  expect labels_given(found, :rows) == List.filled_by(300, row => row / 100)
  expect found.rows().count() == 3 and found.columns().count() == 3 and bits(found) == "646.18"
}

test "a shop's new customers join their own kind, whether most have labels or few do" {
  set_time_limit(120s)
  labelled = each(50, 250, 4500)
  found = cluster_with(shop(1), held_by_kind(5000, 10, new_lines: 5000 - labelled))
  given = labels_given(found, :rows)
  placed = List.filled_by(5000, row => given[row] == row % 10)
  expect 100 * placed[labelled..].count(is_right => is_right) >= 98 * (5000 - labelled)
}

test "a shop's new customers join their own kind, with uneven labels or a start of departments" {
  set_time_limit(120s)
  has_departments = each(false, true)
  labels = List.filled_by(5000, row => {
    is_labelled = if has_departments { row < 500 } else { row < 100 or row % 10 >= 2 }
    if is_labelled { some(row % 10) } else { none }
  })

  departments = start(List.filled_by(1000, column => some(column % 10 / 2)))
  columns = if has_departments { departments } else { Steering {} }
  given = labels_given(cluster_with(shop(each(0..5)), held(labels), columns), :rows)
  placed = List.filled_by(5000, row => labels[row] is none and given[row] == row % 10)
  expect 100 * placed.count(is_right => is_right) >= 95 * labels.count(label => label is none)
}
