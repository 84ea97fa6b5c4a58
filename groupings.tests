type Label = Int where 0 <= it < 6

test "a label that nobody has gets no group" {
  grouping = Grouping.of([4, 1, 4, 4, 2], 6)
  expect grouping.group_of == [2, 0, 2, 2, 1]
  expect grouping.sizes == [1, 1, 3]
  expect grouping.members(2) == [0, 2, 3]
  expect grouping.display_order() == [1, 4, 0, 2, 3]
}

test "the whole is one group, unless there's nothing to group" {
  expect Grouping.whole(3).sizes == [3]
  expect Grouping.whole(0).count() == 0
}

test "groups follow their labels, and are shown one after another" (drawn: List<Label>) {
  labels = drawn.map(label => Int(label))
  grouping = Grouping.of(labels, 6)
  for a, group_a in grouping.group_of {
    for b, group_b in grouping.group_of { expect (group_a < group_b) == (labels[a] < labels[b]) }
  }

  var shown = List<Int>()
  for group in 0..grouping.count() { shown.append(grouping.members(group)) }
  expect grouping.display_order() == shown
}

test "a split makes a new last group" {
  expect Grouping.of([0, 1, 0, 2, 0], 3).split(0, [1, 0, 1]).group_of == [3, 1, 0, 2, 3]
}
