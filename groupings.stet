// A division of a table's rows, or of its columns, into groups.

// Groups are numbered from 0, with no gaps.
pub type Grouping {
  // The group of each row, or of each column.
  pub readonly group_of: List<Int>,
  // How many members each group has.
  pub readonly sizes: List<Int>,
}
  claim every group in @group_of { 0 <= group < @sizes.size }
  claim every group, size in @sizes { size > 0 and size == @group_of.count(each => each == group) }

// Puts lines that have the same label in the same group. The groups are in the order of their
// labels, and a label that no line has gets no group.
internal fn Grouping.of(labels: [Int], label_count: Size) -> Grouping {
  require every label in labels { 0 <= label < label_count }
  claim result.group_of.size == labels.size and result.sizes.size <= label_count
  claim if result.sizes.size == label_count {
    every label in 0..label_count { labels.has(label) }
  }

  claim if every label in 0..label_count { labels.has(label) } {
    result.group_of == labels and result.sizes.size == label_count
  }

  claim every size in result.sizes {
    any label in 0..label_count { size == labels.count(each => each == label) }
  }

  tallies = tally(labels, label_count)
  var sizes = List<Int>(), group_of_label = List<Int>()
  spec var label_of_group = List<Int>()
  for at, size in tallies {
    invariant group_of_label.size == at and label_of_group.size == sizes.size
    invariant every label, group in group_of_label {
      if tallies[label] > 0 { label_of_group.get(group) == label }
    }

    invariant every group, label in label_of_group {
      group_of_label.get(label) == group and sizes[group] == tallies[label] and sizes[group] > 0
    }

    invariant sizes.size <= at
      and if sizes.size == at {
        every each in tallies[..at] { each > 0 }
      }

    invariant if every each in tallies { each > 0 } {
      sizes.size == at and every label, group in group_of_label { group == label }
    }

    group_of_label.push(sizes.size)
    if size > 0 {
      sizes.push(size)
      spec label_of_group = label_of_group + [at]
    }
  }

  group_of = labels.map(label => group_of_label[label])
  prove every label in labels { tallies[label] > 0 }

  Grouping { group_of, sizes }
}

// Puts all the lines in one group, or makes no group if there are none.
internal fn Grouping.whole(line_count: Size) -> Grouping {
  claim result.group_of.size == line_count
  claim result.sizes == if line_count == 0 { [] } else { [line_count] }

  Grouping.of(List.filled(line_count, 0), 1)
}

// Divides one group, given a half (0 or 1) for each of its members. Half 1 becomes a new last
// group, so the other groups keep their numbers as long as half 0 has a member.
internal fn Grouping.split(self, group: Int, halves: [Int]) -> Grouping {
  claim result.sizes.size <= @sizes.size + 1

  var labels = copy @group_of
  for at, line in @members(group) {
    if halves[at] == 1 { labels[line] = @count() }
  }

  Grouping.of(labels, @count() + 1)
}

pub fn Grouping.count(self) -> Size { @sizes.size }

// Returns a group's rows, or its columns, in rising order.
pub fn Grouping.members(self, group: Int) -> List<Int> {
  require 0 <= group < @count()
  claim every line in result { @group_of.get(line) == group }
  claim every line, each in @group_of {
    if each == group { result.has(line) }
  }

  claim every j in 0..result.size {
    every i in 0..j { result[i] < result[j] }
  }

  var members = List<Int>()
  for line, each in @group_of {
    if each == group { members.push(line) }
  }

  members
}

// Returns every row, or every column, in the order to show them: group 0's members, then group 1's,
// and so on.
pub fn Grouping.display_order(self) -> List<Int> {
  claim is_permutation(result, range_list(0, @group_of.size))
  claim every i in 1..result.size { @group_of[result[i - 1]] <= @group_of[result[i]] }
  claim every i in 1..result.size {
    if @group_of[result[i - 1]] == @group_of[result[i]] { result[i - 1] < result[i] }
  }

  var order = List.filled_by(@group_of.size, line => Int(line))
  order.sort_by_int(line => @group_of[line])
  order
}

internal fn tally(labels: [Int], label_count: Size) -> List<Int> {
  proved require every label in labels { 0 <= label < label_count }
  claim result.size == label_count
  claim every label, size in result { size == labels.count(each => each == label) }

  var sizes = List.filled(label_count, 0)
  for label in labels { sizes[label] += 1 }
  sizes
}
