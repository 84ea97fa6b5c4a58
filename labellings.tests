test "groups are numbered by their first members, and the lines with no label are last" {
  labelling = Labelling.of([none, 7, Int.min_value(), 7, none, Int.max_value()])
  expect labelling.grouping.group_of == [3, 0, 1, 0, 3, 2] and labelling.label_count == 3
}

test "there's no extra group if every line has a label" {
  expect Labelling.of([5, 5, -1]).grouping.sizes == [2, 1]
  expect Labelling.of([]).grouping.count() == 0
}
