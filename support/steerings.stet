// Short ways for the tests and the scripts to write a side's steering, and to read its labels back.

import cocluster { Axis, Clustering, Steering }

pub fn start(take labels: List<Int?>) -> Steering { Steering { labels: :start(labels) } }

pub fn held(take labels: List<Int?>) -> Steering { Steering { labels: :held(labels) } }

pub fn at_most(limit: Int) -> Steering { Steering { limit } }

pub fn at_least(least_size: Int) -> Steering { Steering { least_size } }

// A start with a label for each line.
pub fn each_apart(line_count: Int) -> Steering {
  start(List.filled_by(line_count, line => some(Int(line))))
}

// Labels each line by its number modulo `kinds`, apart from the last `new_lines`.
pub fn held_by_kind(line_count: Int, kinds: Int, new_lines: Int = 0) -> Steering {
  labelled = line_count - new_lines
  held(List.filled_by(line_count, line => if line < labelled { some(line % kinds) } else { none }))
}

// The label that each line of a held side ends up with.
pub fn labels_given(found: Clustering, side: Axis) -> List<Int> {
  (grouping, labels) = if side is :rows {
    (found.rows(), found.row_labels)
  } else {
    (found.columns(), found.column_labels)
  }

  label_of = labels else panic("the side is held")
  grouping.group_of.map(group => label_of[group])
}
