// Turns the labels that a caller gives one side into groups, and back again.

import ./groupings { Grouping }

// The groups that a list of labels makes. They're numbered by their first members, so that the
// labels' values can't affect the search. Any lines with no label are one more group, the last.
internal type Labelling {
  internal readonly grouping: Grouping,
  internal readonly label_count: Size,
}

internal fn Labelling.of(labels: [Int?]) -> Labelling {
  distinct = Set.of(labels.filter_map(entry => entry))
  numbers = labels.map(entry => {
    label = entry else return distinct.size
    distinct.position(label) else panic("it's in the set")
  })

  Labelling { grouping: Grouping.of(numbers, distinct.size + 1), label_count: distinct.size }
}

// Labels every line by the group that it's in.
internal fn Labelling.of_groups(take grouping: Grouping) -> Labelling {
  Labelling { label_count: grouping.count(), grouping }
}

internal fn Labelling.is_labelled(self, line: Int) -> Bool {
  @grouping.group_of[line] < @label_count
}

internal fn Labelling.is_mostly_unlabelled(self) -> Bool {
  @grouping.sizes.get(@label_count) is some(unlabelled) and 2 * unlabelled > @grouping.group_of.size
}

// Returns each group's label. Each group has to have a labelled member, and no two that differ.
internal fn label_of_each(grouping: Grouping, labels: [Int?]) -> List<Int> {
  var label_of = List.filled(grouping.count(), 0)
  for line, entry in labels {
    if entry is some(label) { label_of[grouping.group_of[line]] = label }
  }

  label_of
}
