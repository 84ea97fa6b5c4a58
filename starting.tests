import ./samples { cut, plant }
import ./support/kinds { same_groups }

test "a start on one side is used to divide the other, before it's judged" {
  sizes = List.filled(6, 10)
  planted = plant(each(0..3), sizes, sizes, (r, c) => if r == c { 0.9 } else { 0.05 })
  found = search_from(cut(planted.table, planted.rows, List.filled(60, 0)), Rules {})

  // Groups that had been merged and found again would have other numbers.
  expect found.rows.group_of == planted.rows
  expect same_groups(found.columns.group_of, planted.columns)
}
