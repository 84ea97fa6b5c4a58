// Turns the labels that a caller gives one side into groups.

import ./groupings { Grouping }

// The groups that a list of labels makes. They're numbered by their first members, so that the
// labels' values can't affect the search. Any lines with no label are one more group, the last.
internal type Labelling {
  internal readonly grouping: Grouping,
  internal readonly label_count: Size,
}

internal fn Labelling.of(labels: [Int?]) -> Labelling {
  distinct = Set.of(labels.filter_map(entry => entry))
  numbers = labels.map(entry => {
    label = entry else return distinct.size
    distinct.position(label) else panic("it's in the set")
  })

  Labelling { grouping: Grouping.of(numbers, distinct.size + 1), label_count: distinct.size }
}

// Labels every line by the group that it's in.
internal fn Labelling.of_groups(take grouping: Grouping) -> Labelling {
  Labelling { label_count: grouping.count(), grouping }
}

internal fn Labelling.is_labelled(self, line: Int) -> Bool {
  @grouping.group_of[line] < @label_count
}
