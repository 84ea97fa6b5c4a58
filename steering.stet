// What a caller can ask of each side's groups, and what's refused.

import ./groupings { Grouping }
import ./labellings {
  Labelling, are_labels_of, count_labels, count_needed, follows, is_labelling_of, label_of_each,
}
import ./renumbering { have_same_groups }
import ./rules { LeastSize, Limit, Rule }
import ./tables { Axis, Side }

// The most blocks that labels can begin with.
pub const max_first_blocks = 10_000_000

// An entry for each line of one side: its label, or none. Lines with equal labels make a group.
// - The search begins at a `start`, where the lines with no label are one more group.
// - `held` groups keep their labelled lines, and each line with no label joins one of them.
pub type Labels = start(List<Int?>) | held(List<Int?>)

// How to steer one side. `Steering {}` leaves it to the search.
pub data Steering {
  labels: Labels? = none,
  // The most groups that the side can have.
  limit: Int? = none,
  // The fewest members that a group may have.
  least_size: Int? = none,
}

pub type SteeringError =
  | wrong_length(side: Axis, entries: Int, lines: Int)
  | bad_limit(side: Axis, limit: Int)
  | no_label(Axis)
  | over_limit(side: Axis, groups: Int, limit: Int)
  | too_many_blocks(row_groups: Int, column_groups: Int)
  | bad_least_size(side: Axis, least_size: Int)
  | too_few_lines(side: Axis, lines: Int, least_size: Int)
  | held_too_small(side: Axis, missing: Int, least_size: Int)

SteeringError is Shown {
  fn text(self) -> Text {
    match self {
      :wrong_length(side, entries, lines) => {
        "the table has {lines} {side.name}, but their list of labels has {entries} entries"
      }
      :bad_limit(side, limit) =>
        "the limit for the {side.name} has to be at least 1, and not {limit}"
      :over_limit(side, groups, limit) =>
        "the {side.name} are held in {groups} groups, which is over their limit of {limit}"
      :no_label(side) => "the {side.name} are held, but none of them has a label"
      :too_many_blocks(row_groups, column_groups) => {
        groups = "{row_groups} row groups by {column_groups} column groups"
        "the labels would begin with {groups}, which is over {max_first_blocks} blocks"
      }
      :bad_least_size(side, least_size) =>
        "the least size for the {side.name} has to be at least 1, and not {least_size}"
      :too_few_lines(side, lines, least_size) =>
        "the least size for the {side.name} is {least_size}, but the table has only {lines}"
      :held_too_small(side, missing, least_size) => {
        problem = "the {side.name} are held in groups that can't all reach their least size"
        "{problem} of {least_size}, which would take {missing} more with no label"
      }
    }
  }
}

// There's nothing wrong with this side's steering, taken by itself.
internal spec fn Steering.is_valid(self, line_count: Int) -> Bool {
  if @limit is some(limit) and limit < 1 { return false }
  if @least_size is some(least) and (least < 1 or 0 < line_count < least) { return false }
  match @labels {
    none => true
    some(:start(entries)) => entries.size == line_count
    some(:held(entries)) => {
      entries.size == line_count
        and (line_count == 0 or count_labels(entries) > 0)
        and (@limit is not some(limit) or count_labels(entries) <= limit)
        and (@least_size is not some(least) or count_needed(entries, least) <= line_count)
    }
  }
}

// How many groups the side begins with.
internal spec fn Steering.first_count(self, line_count: Int) -> Int {
  match @labels {
    none => min(line_count, 1)
    some(:start(entries)) => count_labels(entries) + Int(entries.has(none))
    some(:held(entries)) => count_labels(entries)
  }
}

internal spec fn Steering.first_groups(self, line_count: Side) -> Grouping {
  if @labels is some(labels) {
    Labelling.of(labels.entries()).grouping
  } else {
    Grouping.whole(line_count)
  }
}

// The beginning groups meet any limit and least size, and if they're held, every line has a label.
internal spec fn Steering.can_end_as_it_begins(self, line_count: Side) -> Bool {
  (@limit is not some(limit) or @first_count(line_count) <= limit)
    and (@labels is not :held(entries) or not entries.has(none))
    and @has_large_groups(@first_groups(line_count))
}

// No group has fewer members than the least size.
spec fn Steering.has_large_groups(self, grouping: Grouping) -> Bool {
  @least_size is not some(least) or every size in grouping.sizes { size >= least }
}

// The groups meet any limit and least size. If they're held, they follow the labels, with one for
// each.
internal spec fn Steering.is_met_by(self, grouping: Grouping) -> Bool {
  if @limit is some(limit) and grouping.sizes.size > limit { return false }
  if not @has_large_groups(grouping) { return false }
  :held(entries) = @labels else return true
  follows(grouping, entries) and grouping.sizes.size == count_labels(entries)
}

// A held side's groups each have their members' label, and any other side's have none.
internal spec fn Steering.names(self, grouping: Grouping, label_of: List<Int>?) -> Bool {
  :held(entries) = @labels else return label_of is none
  label_of is some(labels) and are_labels_of(labels, grouping, entries)
}

// One side's steering, once it's been checked.
internal data Plan { first: Grouping, rule: Rule }

internal fn Plan.of(steering: Steering, side: Axis, line_count: Side) -> Plan fails SteeringError {
  claim succeeds == steering.is_valid(line_count)
  claim if succeeds { result.group_count() == steering.first_count(line_count) }
  claim if succeeds {
    result.first.group_of.size == line_count and result.group_count() <= line_count
  }

  claim if succeeds {
    is_plan_for(result, steering) and identical(result.first, steering.first_groups(line_count))
  }

  claim if succeeds { result.rule.fits(line_count) }
  claim if succeeds and steering.can_end_as_it_begins(line_count) {
    result.rule.allows(result.first)
  }

  var rule = Rule {}
  if steering.limit is some(limit) {
    rule.freedom = :limited(Limit.of(limit) else fail :bad_limit(side, limit))
  }

  if steering.least_size is some(least_size) {
    rule.least_size = LeastSize.of(least_size) else fail :bad_least_size(side, least_size)
    if 0 < line_count < least_size { fail :too_few_lines(side, line_count, least_size) }
  }

  labels = steering.labels else return Plan { first: Grouping.whole(line_count), rule }
  entries = labels.entries()
  if entries.size != line_count { fail :wrong_length(side, entries.size, line_count) }
  labelling = Labelling.of(entries)
  if labels is :start(_) { return Plan { first: labelling.grouping, rule } }
  if line_count > 0 and labelling.label_count == 0 { fail :no_label(side) }
  if rule.freedom is :limited(limit) and labelling.label_count > limit {
    fail :over_limit(side, labelling.label_count, limit)
  }

  if steering.least_size is some(least_size) {
    missing = labelling.lines_needed(least_size) - line_count
    prove missing == count_needed(entries, least_size) - line_count
    if missing > 0 { fail :held_too_small(side, missing, least_size) }
  }

  rule.freedom = :held(labelling)
  Plan { first: labelling.grouping, rule }
}

// The plan's rule is the one that was asked for.
internal spec fn is_plan_for(plan: Plan, steering: Steering) -> Bool {
  if plan.rule.least_size != (steering.least_size else 1) { return false }
  match plan.rule.freedom {
    :free => steering.labels is not :held(_) and steering.limit is none
    :limited(limit) => steering.labels is not :held(_) and steering.limit == limit
    :held(labelling) => {
      steering.labels is :held(entries)
        and is_labelling_of(labelling, entries)
        and labelling.label_count == count_labels(entries)
        and identical(plan.first, labelling.grouping)
        and (steering.limit is not some(limit) or labelling.label_count <= limit)
    }
  }
}

// Groups that keep the plan's rule meet the steering, however they're then numbered.
internal proof fn meets_steering(
  steering: Steering,
  plan: Plan,
  found: Grouping,
  arranged: Grouping,
) {
  require is_plan_for(plan, steering), plan.rule.allows(found), have_same_groups(arranged, found)
  claim steering.is_met_by(arranged)
}

// How many groups the side begins with. On a held side, the lines with no label don't make one.
internal fn Plan.group_count(self) -> Size {
  if @rule.freedom is :held(labelling) { labelling.label_count } else { @first.count() }
}

// The label of each group that was found, if the side is held.
internal fn Steering.held_labels(self, found: Grouping) -> List<Int>? {
  proved require @is_met_by(found)
  claim @names(found, result)

  :held(entries) = @labels else return none
  label_of_each(found, entries)
}

fn Labels.entries(self) -> [Int?] {
  match self {
    :start(entries) | :held(entries) => entries
  }
}
