import ./samples { cut, grouped, plant }

// Two blocks, with each of the two row groups cut in half for no reason.
fn oversplit() -> Blocks {
  planted = plant(1, [20, 20], [20, 20], (r, c) => if r == c { 0.9 } else { 0.1 })
  rows = List.filled_by(40, row => 2 * planted.rows[row] + row % 2)
  cut(planted.table, rows, planted.columns)
}

test "groups that are alike are merged, and those that differ aren't" {
  var blocks = oversplit()
  expected = blocks.rows.group_of.map(group => group / 2)
  expect merge_alike(edit blocks, :rows)
  expect blocks.rows.group_of == expected
  expect not merge_alike(edit blocks, :rows) and not merge_alike(edit blocks, :columns)
}

test "a merge's saving is just what measuring the result shows" {
  blocks = oversplit()
  merges = worthwhile_merges(blocks, :rows)
  expect merges.size == 2
  for merge in merges {
    after = blocks.with_grouping(:rows, merged(blocks.rows, [merge]))
    expect merge.saving == blocks.length.total() - after.length.total()
  }
}

test "a group takes part in only its best merge" {
  merges = [Merge { first: 0, second: 2, saving: 9 }, Merge { first: 1, second: 2, saving: 5 }]
  expect merged(grouped([0, 1, 2]), merges).group_of == [0, 1, 0]
}
