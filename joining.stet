// Looks for the best way of joining whole groups to meet the rules. Making the cheapest merge each
// time can end up far longer, since a merge changes what the later ones cost, on both sides, and
// which are still needed. So several ways are followed at once.

import ./blocks { Blocks, Counted }
import ./groupings { Grouping }
import ./lengths { Length }
import ./merging { Merge, merged, needed_merges, worthwhile_merges }
import ./rules { Rule, Rules }
import ./tables { Axis }

// About how many ways are followed, counting each round's.
const most_ways = 256

// Pricing their merges may look at about this many blocks for each of the table's filled cells.
const blocks_per_cell = 16

// Which kinds are joined so far, and the blocks that this makes. The groupings' members are kinds
// and not lines, so a way costs the same however large the table is.
type Way {
  rows: Grouping,
  columns: Grouping,
  heights: List<Int>,
  widths: List<Int>,
  filled: List<List<Int>>,
}

fn Way.of(kinds: Blocks, take rows: Grouping, take columns: Grouping) -> Way {
  var filled = List.filled(rows.count(), List.filled(columns.count(), 0))
  for row_kind, row_group in rows.group_of {
    for column_kind, column_group in columns.group_of {
      filled[row_group][column_group] += kinds.filled[row_kind][column_kind]
    }
  }

  Way {
    heights: joined_sizes(kinds.rows, rows),
    widths: joined_sizes(kinds.columns, columns),
    rows,
    columns,
    filled,
  }
}

Way is Counted {
  fn sizes(self, axis: Axis) -> [Int] {
    if axis is :rows { @heights } else { @widths }
  }

  fn filled_at(self, axis: Axis, group: Int, crossing: Int) -> Int {
    if axis is :rows { @filled[group][crossing] } else { @filled[crossing][group] }
  }
}

// One more merge for the way at this position, and the length that it would lead to.
type Step { way: Int, axis: Axis, merge: Merge, length: Int }

// Returns the shortest way that's found of joining these groups to meet the rules, if it's shorter
// than `to_beat`. With very many groups to join, none is looked for. Held groups are never joined,
// so they have to have their least size already.
internal fn join_within(kinds: Blocks, rules: Rules, to_beat: Int) -> Blocks? {
  claim if result is some(blocks) { identical(blocks.table, kinds.table) }
  claim if result is some(blocks) and rules.need_only_merges(kinds) {
    rules.need_only_merges(blocks)
  }

  way = try best_way(kinds, rules, to_beat)
  Blocks.of(
    kinds.table,
    if rules.rows.freedom is :held(_) { kinds.rows } else { joined(kinds.rows, way.rows) },
    if rules.columns.freedom is :held(_) {
      kinds.columns
    } else {
      joined(kinds.columns, way.columns)
    },
  )
}

fn best_way(kinds: Blocks, rules: Rules, to_beat: Int) -> Way? {
  width = ways_per_round(kinds, rules)
  if width == 0 { return none }
  var best: Way? = none, shortest = to_beat
  var ways: List<Way> = [Way.of(kinds, all_apart(kinds.rows), all_apart(kinds.columns))]
  for _ in 0..kinds.rows.count() + kinds.columns.count() {
    var steps = List<Step>()
    for at, way in ways {
      length = Length.of(way.heights, way.widths, way.filled).total()
      if rules.are_in_bounds(way) and length < shortest { (best, shortest) = (way, length) }
      for axis in Axis.all {
        for merge in next_merges(way, axis, rules.on(axis)) {
          steps.push(Step { way: at, axis, merge, length: length - merge.saving })
        }
      }
    }

    // Later merges seldom win anything back. Equal lengths are mostly one way in different orders.
    steps.retain(step => step.length < shortest)
    steps.sort_by(step => step.length)
    steps.dedup_by(step => step.length)
    ways = steps.first_items(width).map(step => ways[step.way].after(step, kinds))
  }

  best
}

fn ways_per_round(kinds: Blocks, rules: Rules) -> Int {
  (height, width) = (kinds.rows.count(), kinds.columns.count())
  pricing = max(height * width * (height + width), 1)
  rounds = max(rules.rows.excess(kinds.rows.sizes) + rules.columns.excess(kinds.columns.sizes), 1)
  min(most_ways, blocks_per_cell * kinds.table.cells.size / pricing) / rounds
}

// A side that already meets its rule makes only the merges that pay.
fn next_merges(way: Way, axis: Axis, rule: Rule) -> List<Merge> {
  if rule.freedom is :held(_) { return [] }
  if rule.is_in_bounds(way.sizes(axis)) { return worthwhile_merges(way, axis) }
  needed_merges(way, axis, rule.least_size)
}

fn all_apart(kinds: Grouping) -> Grouping {
  Grouping.of(List.filled_by(kinds.count(), kind => Int(kind)), kinds.count())
}

fn Way.after(self, step: Step, kinds: Blocks) -> Way {
  match step.axis {
    :rows => Way.of(kinds, merged(@rows, [step.merge]), @columns)
    :columns => Way.of(kinds, @rows, merged(@columns, [step.merge]))
  }
}

fn joined_sizes(kinds: Grouping, joins: Grouping) -> List<Int> {
  var sizes = List.filled(joins.count(), 0)
  for kind, group in joins.group_of { sizes[group] += kinds.sizes[kind] }
  sizes
}

// Groups the lines as their kinds are joined.
fn joined(kinds: Grouping, joins: Grouping) -> Grouping {
  Grouping.of(kinds.group_of.map(kind => joins.group_of[kind]), joins.count())
}
