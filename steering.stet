// What a caller can ask of each side's groups, and what's refused.

import ./groupings { Grouping }
import ./labellings { Labelling }
import ./tables { Axis, Side }

// The most blocks that labels can begin with.
pub const max_first_blocks = 10_000_000

// An entry for each line of one side: its label, or none. Lines with equal labels make a group.
pub type Labels = start(List<Int?>)

// How to steer one side. `Steering {}` leaves it to the search.
pub data Steering { labels: Labels? = none }

pub type SteeringError =
  | wrong_length(side: Axis, entries: Int, lines: Int)
  | too_many_blocks(row_groups: Int, column_groups: Int)

SteeringError is Shown {
  fn text(self) -> Text {
    match self {
      :wrong_length(side, entries, lines) => {
        "the table has {lines} {side.name}, but their list of labels has {entries} entries"
      }
      :too_many_blocks(row_groups, column_groups) => {
        groups = "{row_groups} row groups by {column_groups} column groups"
        "the labels would begin with {groups}, which is over {max_first_blocks} blocks"
      }
    }
  }
}

// Checks one side's steering, and returns the groups that it begins with.
internal fn Steering.first_groups(self, side: Axis, line_count: Side) -> Grouping {
  :start(labels) = @labels else return Grouping.whole(line_count)
  if labels.size != line_count {
    fail SteeringError.wrong_length(side, labels.size, line_count)
  }

  Labelling.of(labels).grouping
}
