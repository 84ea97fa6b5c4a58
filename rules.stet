// What the search may do with each side's groups, and the questions that it asks about that. A
// side's "bounds" are its limit and its least size.

import ./blocks { Blocks, Counted }
import ./groupings { Grouping }
import ./labellings { Labelling, keeps_places }
import ./tables { Axis, Table }
import ./tuning { shortfall_divisor }

// The most groups that a side can have.
internal type Limit = Int where it >= 1

// The fewest members that a group may have.
internal type LeastSize = Int where it >= 1

// How far the search may change a side's groups. A held side keeps its labelled lines where they
// are, and is never split or merged.
internal type Freedom = free | limited(Limit) | held(Labelling)

internal data Rule { freedom: Freedom = :free, least_size: LeastSize = 1 }

internal data Rules { rows: Rule = Rule {}, columns: Rule = Rule {} }

internal spec fn Rule.allows(self, grouping: Grouping) -> Bool {
  @freedom.allows(grouping) and every size in grouping.sizes { size >= @least_size }
}

internal spec fn Freedom.allows(self, grouping: Grouping) -> Bool {
  match self {
    :free => true
    :limited(limit) => grouping.sizes.size <= limit
    :held(labelling) =>
      grouping.sizes.size == labelling.label_count and keeps_places(grouping.group_of, labelling)
  }
}

// All of these lines together would be large enough for a group, if there are any.
internal spec fn Rule.fits(self, line_count: Int) -> Bool {
  line_count == 0 or @least_size <= line_count
}

internal spec fn Rules.fit(self, table: Table) -> Bool {
  @rows.fits(table.row_count) and @columns.fits(table.column_count)
}

internal spec fn Rules.allow(self, blocks: Blocks) -> Bool {
  @rows.allows(blocks.rows) and @columns.allows(blocks.columns)
}

// Each held side has just its labelled groups, though they may be too small.
internal spec fn Rules.have_labels_kept(self, blocks: Blocks) -> Bool { @unbounded().allow(blocks) }

// Each held side has its least size as well, so merging the other sides' groups can do the rest.
internal spec fn Rules.need_only_merges(self, blocks: Blocks) -> Bool {
  (@rows.freedom is not :held(_) or @rows.allows(blocks.rows))
    and (@columns.freedom is not :held(_) or @columns.allows(blocks.columns))
}

// The rules are met, except that a held side's lines with no label may have yet to be placed.
internal spec fn can_begin(blocks: Blocks, rules: Rules) -> Bool {
  can_begin_side(blocks.rows, rules.rows) and can_begin_side(blocks.columns, rules.columns)
}

spec fn can_begin_side(grouping: Grouping, rule: Rule) -> Bool {
  if rule.freedom is :held(labelling) {
    keeps_places(grouping.group_of, labelling)
  } else {
    rule.allows(grouping)
  }
}

// Every line of a held side has a label.
internal spec fn is_all_labelled(rules: Rules) -> Bool {
  (rules.rows.freedom is not :held(rows) or rows.label_count == rows.grouping.sizes.size)
    and (rules.columns.freedom is not :held(columns)
      or columns.label_count == columns.grouping.sizes.size)
}

// Holds every line in the group that it's in, so that only the other side is searched.
internal fn Rule.still(take grouping: Grouping) -> Rule {
  Rule { freedom: :held(Labelling.of_groups(grouping)) }
}

internal fn Rules.on(self, axis: Axis) -> read Rule {
  match axis {
    :rows => @rows
    :columns => @columns
  }
}

internal fn Rules.with_rule(self, axis: Axis, take rule: Rule) -> Rules {
  match axis {
    :rows => Rules { rows: rule, columns: @columns }
    :columns => Rules { rows: @rows, columns: rule }
  }
}

internal fn Rule.lets_move(self, line: Int) -> Bool {
  @freedom is not :held(labelling) or not labelling.is_labelled(line)
}

// The side is held, and every line has a label.
internal fn Rule.is_held_in_full(self) -> Bool {
  @freedom is :held(labelling) and labelling.label_count == labelling.grouping.count()
}

// Returns how many of the wanted new groups may be added to these.
internal fn Rule.room_for(self, wanted: Size, grouping: Grouping) -> Size {
  var room = wanted
  if @least_size > 1 {
    room = min(room, grouping.group_of.size / @least_size - grouping.count())
  }

  match @freedom {
    :free => max(room, 0)
    :limited(limit) => max(min(room, limit - grouping.count()), 0)
    :held(_) => 0
  }
}

// How many groups are under the least size.
internal fn Rule.small_count(self, sizes: [Int]) -> Size { sizes.count(size => size < @least_size) }

// Groups of these sizes meet the limit and the least size. That's all that the search has to ask,
// since it never moves a held line that has a label.
internal fn Rule.is_in_bounds(self, sizes: [Int]) -> Bool {
  (@freedom is not :limited(limit) or sizes.size <= limit) and @small_count(sizes) == 0
}

internal fn Rules.are_in_bounds(self, blocks: any Counted) -> Bool {
  @rows.is_in_bounds(blocks.sizes(:rows)) and @columns.is_in_bounds(blocks.sizes(:columns))
}

// How many groups a side has to lose: those over its limit, or those that are too small if they're
// more. A held side can't lose any, even if it's out of bounds, so it has to be filled up instead.
internal fn Rule.excess(self, sizes: [Int]) -> Size {
  match @freedom {
    :free => @small_count(sizes)
    :limited(limit) => max(sizes.size - limit, @small_count(sizes))
    :held(_) => 0
  }
}

// Just the held labels, with no limits or least sizes.
internal fn Rules.unbounded(self) -> Rules { @without_limits().without_least_sizes() }

internal fn Rules.without_least_sizes(self) -> Rules {
  Rules { rows: Rule { freedom: @rows.freedom }, columns: Rule { freedom: @columns.freedom } }
}

internal fn Rules.without_limits(self) -> Rules {
  Rules { rows: @rows.without_limit(), columns: @columns.without_limit() }
}

fn Rule.without_limit(self) -> Rule {
  if @freedom is :limited(_) { Rule { least_size: @least_size } } else { self }
}

// Lets a group that isn't held be a little short of its least size, so long as its side has enough
// lines to fill up every group.
internal fn Rules.eased(self, table: Table) -> Rules {
  Rules { rows: @rows.eased(table.row_count), columns: @columns.eased(table.column_count) }
}

fn Rule.eased(self, line_count: Size) -> Rule {
  if @freedom is :held(_) or line_count == 0 { return self }
  var most = line_count / @least_size
  if @freedom is :limited(limit) { most = min(most, limit) }
  Rule { freedom: :limited(most), least_size: @least_size - @least_size / shortfall_divisor }
}
