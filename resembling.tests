import ./samples { cut, drawn, grouped }

// The last row has no label, and was found in group 0. Each other row is a group's only member.
fn guess_for_last(picture: [Str]) -> Int {
  last = picture.size - 1
  labels = List.filled_by(picture.size, row => if row < last { some(Int(row)) } else { none })
  table = drawn(picture)
  blocks = cut(table, labels.map(label => label else 0), List.filled(table.column_count, 0))
  guess = by_resemblance(blocks, :rows, Labelling.of(labels))
  expect guess.group_of[..last] == blocks.rows.group_of[..last]
  guess.group_of[last]
}

test "a copy goes to its original, even from a group that has all of its cells" {
  expect guess_for_last(["########", "######..", "#######.", "#######."]) == 2
}

test "a line that shares no cell with any labelled one stays where it is" {
  expect guess_for_last(["##....", "..##..", each("....##", "......")]) == 0
}

test "a line moves only if it's clearly more like another group" {
  // Its cosines are 1/4 and 1/3.5, and then 1/4 and 1/2.
  expect guess_for_last(["####.....", "....###..", "#...#..##"]) == 0
  expect guess_for_last(["####.....", "....#....", "#...#..##"]) == 1
}

test "a group is starved if it misses over a quarter as many lines as it has" {
  found = grouped([0, 0, 0, 0, 1, 1, 1, 1])
  expect not starves_a_group(found, grouped([0, 0, 0, 1, 1, 1, 1, 0]))
  expect starves_a_group(found, grouped([0, 0, 1, 1, 1, 1, 1, 1]))
}
