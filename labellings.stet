// Turns the labels that a caller gives one side into groups, and back again.

import ./groupings { Grouping }
import ./tuning { mostly_unlabelled_share }

// The groups that a list of labels makes. They're numbered by their first members, so that the
// labels' values can't affect the search. Any lines with no label are one more group, the last.
internal type Labelling {
  internal readonly grouping: Grouping,
  internal readonly label_count: Size,
}
  claim @label_count <= @grouping.sizes.size

internal fn Labelling.of(labels: [Int?]) -> Labelling {
  claim result.label_count == count_labels(labels) and is_labelling_of(result, labels)
  claim result.grouping.sizes.size == count_labels(labels) + Int(labels.has(none))
  claim result.grouping.sizes[..result.label_count] == label_sizes(labels)

  distinct = Set.of(labels.filter_map(entry => entry))
  numbers = labels.map(entry => {
    label = entry else return distinct.size
    distinct.position(label) else panic("it's in the set")
  })

  prove every number in 0..distinct.size { labels.has(some(distinct.key_at(number))) }
  prove every number in 0..distinct.size { numbers.has(number) }
  grouping = Grouping.of(numbers, distinct.size + Int(labels.has(none)))
  Labelling { grouping, label_count: distinct.size }
}

// How many different labels there are.
internal spec fn count_labels(labels: [Int?]) -> Int {
  Set.of(labels.filter_map(entry => entry)).size
}

// How many lines have each label.
spec fn label_sizes(labels: [Int?]) -> [Int] {
  Set.of(labels.filter_map(entry => entry))
    .keys()
    .map(label => labels.count(entry => entry == label))
}

// How many lines it takes to give every label a group of the least size, if labelled lines stay
// put.
internal spec fn count_needed(labels: [Int?], least_size: Int) -> Int {
  label_sizes(labels).sum(size => max(size, least_size))
}

internal spec fn is_labelling_of(labelling: Labelling, labels: [Int?]) -> Bool {
  follows(labelling.grouping, labels) and every line, group in labelling.grouping.group_of {
    (group < labelling.label_count) == (labels[line] is not none)
  }
}

// Two labelled lines share a group exactly when they share a label.
internal spec fn follows(grouping: Grouping, labels: [Int?]) -> Bool {
  grouping.group_of.size == labels.size and every i, a in labels {
    every j, b in labels {
      if a is not none and b is not none {
        (grouping.group_of[i] == grouping.group_of[j]) == (a == b)
      }
    }
  }
}

// Each labelled line is in the group that it began in.
internal spec fn keeps_places(group_of: [Int], labelling: Labelling) -> Bool {
  group_of.size == labelling.grouping.group_of.size
    and every line, first in labelling.grouping.group_of {
      if first < labelling.label_count { group_of[line] == first }
    }
}

internal proof fn keeps_every_group(group_of: [Int], labelling: Labelling) {
  require keeps_places(group_of, labelling)
  claim every group in 0..labelling.label_count { group_of.has(group) }
}

// Labels every line by the group that it's in.
internal fn Labelling.of_groups(take grouping: Grouping) -> Labelling {
  Labelling { label_count: grouping.count(), grouping }
}

internal fn Labelling.is_labelled(self, line: Int) -> Bool {
  @grouping.group_of[line] < @label_count
}

// How many lines it takes for every labelled group to have this many members.
internal fn Labelling.lines_needed(self, least_size: Int) -> Int {
  @grouping.sizes[..@label_count].sum(size => max(size, least_size))
}

internal fn Labelling.is_mostly_unlabelled(self) -> Bool {
  unlabelled = @grouping.sizes.get(@label_count) else return false
  F64(unlabelled) > mostly_unlabelled_share * F64(@grouping.group_of.size)
}

// Returns each group's label. Each group has to have a labelled member, and no two that differ.
internal fn label_of_each(grouping: Grouping, labels: [Int?]) -> List<Int> {
  proved require follows(grouping, labels)
  claim are_labels_of(result, grouping, labels)

  var label_of = List.filled(grouping.count(), 0)
  for line, entry in labels {
    if entry is some(label) { label_of[grouping.group_of[line]] = label }
  }

  label_of
}

// There's a label for each group, which is that of all its labelled members.
internal spec fn are_labels_of(label_of: [Int], grouping: Grouping, labels: [Int?]) -> Bool {
  label_of.size == grouping.sizes.size
    and grouping.group_of.size == labels.size
    and every line, entry in labels {
      if entry is some(label) { label_of[grouping.group_of[line]] == label }
    }
}
