// What a caller can ask of each side's groups, and what's refused.

import ./groupings { Grouping }
import ./labellings { Labelling, label_of_each }
import ./rules { Limit, Rule }
import ./tables { Axis, Side }

// The most blocks that labels can begin with.
pub const max_first_blocks = 10_000_000

// An entry for each line of one side: its label, or none. Lines with equal labels make a group.
// - The search begins at a `start`, where the lines with no label are one more group.
// - `held` groups keep their labelled lines, and each line with no label joins one of them.
pub type Labels = start(List<Int?>) | held(List<Int?>)

// How to steer one side. `Steering {}` leaves it to the search.
pub data Steering {
  labels: Labels? = none,
  // The most groups that the side can have.
  limit: Int? = none,
}

pub type SteeringError =
  | wrong_length(side: Axis, entries: Int, lines: Int)
  | bad_limit(side: Axis, limit: Int)
  | no_label(Axis)
  | over_limit(side: Axis, groups: Int, limit: Int)
  | too_many_blocks(row_groups: Int, column_groups: Int)

SteeringError is Shown {
  fn text(self) -> Text {
    match self {
      :wrong_length(side, entries, lines) => {
        "the table has {lines} {side.name}, but their list of labels has {entries} entries"
      }
      :bad_limit(side, limit) =>
        "the limit for the {side.name} has to be at least 1, and not {limit}"
      :over_limit(side, groups, limit) =>
        "the {side.name} are held in {groups} groups, which is over their limit of {limit}"
      :no_label(side) => "the {side.name} are held, but none of them has a label"
      :too_many_blocks(row_groups, column_groups) => {
        groups = "{row_groups} row groups by {column_groups} column groups"
        "the labels would begin with {groups}, which is over {max_first_blocks} blocks"
      }
    }
  }
}

// One side's steering, once it's been checked.
internal data Plan { first: Grouping, rule: Rule }

internal fn Plan.of(steering: Steering, side: Axis, line_count: Side) -> Plan fails SteeringError {
  var rule = Rule.free
  if steering.limit is some(limit) {
    rule = :limited(Limit.of(limit) else fail :bad_limit(side, limit))
  }

  labels = steering.labels else return Plan { first: Grouping.whole(line_count), rule }
  entries = labels.entries()
  if entries.size != line_count { fail :wrong_length(side, entries.size, line_count) }
  labelling = Labelling.of(entries)
  if labels is :start(_) { return Plan { first: labelling.grouping, rule } }
  if line_count > 0 and labelling.label_count == 0 { fail :no_label(side) }
  if rule is :limited(limit) and labelling.label_count > limit {
    fail :over_limit(side, labelling.label_count, limit)
  }

  Plan { first: labelling.grouping, rule: :held(labelling) }
}

// How many groups the side begins with. On a held side, the lines with no label don't make one.
internal fn Plan.group_count(self) -> Size {
  if @rule is :held(labelling) { labelling.label_count } else { @first.count() }
}

// The label of each group that was found, if the side is held.
internal fn Steering.held_labels(self, found: Grouping) -> List<Int>? {
  :held(entries) = @labels else return none
  label_of_each(found, entries)
}

fn Labels.entries(self) -> [Int?] {
  match self {
    :start(entries) | :held(entries) => entries
  }
}
