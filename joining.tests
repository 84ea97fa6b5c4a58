import ./samples { cut }
import ./support/kinds { in_runs, table_by_kinds }

// Row kinds of 8, 10, 24 and 9 fill the first 20 columns, all 35, the last 15 and none.
fn four_kinds() -> Blocks {
  (rows, columns) = (in_runs([8, 10, 24, 9]), in_runs([20, 15]))
  picture = ["#.", "##", ".#", ".."]
  cut(table_by_kinds(rows, columns, (r, c) => picture[r][c] == '#'), rows, columns)
}

test "a dearer merge is made where it saves making a second" {
  rules = Rules { rows: Rule { least_size: 10 } }
  found = join_within(four_kinds(), rules, Int.max_value()) else panic("there's a way")
  expect found.rows.sizes == [17, 10, 24] and found.columns.sizes == [20, 15]

  // A way is only returned if it's shorter than the length to beat.
  expect join_within(four_kinds(), rules, found.length.total() + 1) is not none
  expect join_within(four_kinds(), rules, found.length.total()) is none
}

test "a side that meets its rule makes the merges that then pay, unless it's held" {
  kinds = four_kinds()
  is_held = each(false, true)
  rules = Rules {
    rows: if is_held { Rule.still(kinds.rows) } else { Rule {} },
    columns: Rule { freedom: :limited(1) },
  }

  found = join_within(kinds, rules, Int.max_value()) else panic("there's a way")
  expect found.rows.sizes == if is_held { [8, 10, 24, 9] } else { [32, 10, 9] }
}
