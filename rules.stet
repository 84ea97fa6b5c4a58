// What the search may do with each side's groups.

import ./blocks { Blocks }
import ./groupings { Grouping }
import ./labellings { Labelling, keeps_places }
import ./tables { Axis, Table }

// The most groups that a side can have.
internal type Limit = Int where it >= 1

// The fewest members that a group may have.
internal type LeastSize = Int where it >= 1

// A held side keeps its labelled lines where they are, and is never split or merged.
internal type Groups = free | limited(Limit) | held(Labelling)

internal data Rule { groups: Groups = :free, least_size: LeastSize = 1 }

internal data Rules { rows: Rule = Rule {}, columns: Rule = Rule {} }

internal spec fn Rule.allows(self, grouping: Grouping) -> Bool {
  @groups.allow(grouping) and every size in grouping.sizes { size >= @least_size }
}

internal spec fn Groups.allow(self, grouping: Grouping) -> Bool {
  match self {
    :free => true
    :limited(limit) => grouping.sizes.size <= limit
    :held(labelling) =>
      grouping.sizes.size == labelling.label_count and keeps_places(grouping.group_of, labelling)
  }
}

// All of these lines together would be large enough for a group, if there are any.
internal spec fn Rule.fits(self, line_count: Int) -> Bool {
  line_count == 0 or @least_size <= line_count
}

internal spec fn Rules.fit(self, table: Table) -> Bool {
  @rows.fits(table.row_count) and @columns.fits(table.column_count)
}

internal spec fn Rules.allow(self, blocks: Blocks) -> Bool {
  @rows.allows(blocks.rows) and @columns.allows(blocks.columns)
}

// Each held side meets its rule, whether or not the other does.
internal spec fn Rules.are_met_where_held(self, blocks: Blocks) -> Bool {
  (@rows.groups is not :held(_) or @rows.allows(blocks.rows))
    and (@columns.groups is not :held(_) or @columns.allows(blocks.columns))
}

internal fn Rules.on(self, axis: Axis) -> read Rule {
  match axis {
    :rows => @rows
    :columns => @columns
  }
}

internal fn Rules.with_rule(self, axis: Axis, take rule: Rule) -> Rules {
  match axis {
    :rows => Rules { rows: rule, columns: @columns }
    :columns => Rules { rows: @rows, columns: rule }
  }
}

internal fn Rule.lets_move(self, line: Int) -> Bool {
  @groups is not :held(labelling) or not labelling.is_labelled(line)
}

// The side is held, and every line has a label.
internal fn Rule.is_held_in_full(self) -> Bool {
  @groups is :held(labelling) and labelling.label_count == labelling.grouping.count()
}

// Returns how many of the wanted new groups may be added to these.
internal fn Rule.room_for(self, wanted: Size, grouping: Grouping) -> Size {
  var room = wanted
  if @least_size > 1 {
    room = min(room, grouping.group_of.size / @least_size - grouping.count())
  }

  match @groups {
    :free => max(room, 0)
    :limited(limit) => max(min(room, limit - grouping.count()), 0)
    :held(_) => 0
  }
}

// How many groups are under the least size.
internal fn Rule.small_count(self, sizes: [Int]) -> Size { sizes.count(size => size < @least_size) }

// How many groups a side has to lose: those over its limit, or those that are too small if they're
// more. A held side can't lose any.
internal fn Rule.excess(self, sizes: [Int]) -> Size {
  match @groups {
    :free => @small_count(sizes)
    :limited(limit) => max(sizes.size - limit, @small_count(sizes))
    :held(_) => 0
  }
}

internal fn Rules.without_least_sizes(self) -> Rules {
  Rules { rows: Rule { groups: @rows.groups }, columns: Rule { groups: @columns.groups } }
}

internal fn Rules.without_limits(self) -> Rules {
  Rules { rows: @rows.without_limit(), columns: @columns.without_limit() }
}

fn Rule.without_limit(self) -> Rule {
  if @groups is :limited(_) { Rule { least_size: @least_size } } else { self }
}

// Lets a group that isn't held be a quarter short of its least size, so long as its side has enough
// lines to fill up every group.
internal fn Rules.eased(self, table: Table) -> Rules {
  Rules { rows: @rows.eased(table.row_count), columns: @columns.eased(table.column_count) }
}

fn Rule.eased(self, line_count: Size) -> Rule {
  if @groups is :held(_) or line_count == 0 { return self }
  var most = line_count / @least_size
  if @groups is :limited(limit) { most = min(most, limit) }
  Rule { groups: :limited(most), least_size: @least_size - @least_size / 4 }
}
