// Looks for the best way of joining whole groups to meet the rules. Making the cheapest merge each
// time can end up far longer, since a merge changes what the later ones cost, on both sides, and
// which are still needed. So several ways are followed at once.
//
// The groups that were found are called pieces here, to tell them from the joined groups.

import ./blocks { Blocks, Counted }
import ./groupings { Grouping }
import ./lengths { Length }
import ./merging { Merge, merged, needed_merges, worthwhile_merges }
import ./rules { Rule, Rules }
import ./tables { Axis }
import ./tuning { blocks_per_cell, most_ways }

// Which pieces are joined so far, and the blocks that this makes. The groupings' members are pieces
// and not lines, so a way costs the same however large the table is.
type Way {
  rows: Grouping,
  columns: Grouping,
  heights: List<Int>,
  widths: List<Int>,
  filled: List<List<Int>>,
}

fn Way.of(pieces: Blocks, take rows: Grouping, take columns: Grouping) -> Way {
  var filled = List.filled(rows.count(), List.filled(columns.count(), 0))
  for row_piece, row_group in rows.group_of {
    for column_piece, column_group in columns.group_of {
      filled[row_group][column_group] += pieces.filled[row_piece][column_piece]
    }
  }

  Way {
    heights: joined_sizes(pieces.rows, rows),
    widths: joined_sizes(pieces.columns, columns),
    rows,
    columns,
    filled,
  }
}

Way is Counted {
  fn sizes(self, axis: Axis) -> [Int] {
    if axis is :rows { @heights } else { @widths }
  }

  fn filled_at(self, axis: Axis, group: Int, crossing: Int) -> Int {
    if axis is :rows { @filled[group][crossing] } else { @filled[crossing][group] }
  }
}

// One more merge for the way at this position, and the length that it would lead to.
type Step { way: Int, axis: Axis, merge: Merge, length: Int }

// Returns the shortest way that's found of joining these groups to meet the rules, if it's shorter
// than `to_beat`. With very many groups to join, none is looked for. Held groups are never joined,
// so they have to have their least size already.
internal fn join_within(pieces: Blocks, rules: Rules, to_beat: Int) -> Blocks? {
  claim if result is some(blocks) { identical(blocks.table, pieces.table) }
  claim if result is some(blocks) and rules.need_only_merges(pieces) {
    rules.need_only_merges(blocks)
  }

  way = try best_way(pieces, rules, to_beat)
  Blocks.of(
    pieces.table,
    if rules.rows.freedom is :held(_) { pieces.rows } else { joined(pieces.rows, way.rows) },
    if rules.columns.freedom is :held(_) {
      pieces.columns
    } else {
      joined(pieces.columns, way.columns)
    },
  )
}

fn best_way(pieces: Blocks, rules: Rules, to_beat: Int) -> Way? {
  width = ways_per_round(pieces, rules)
  if width == 0 { return none }
  var best: Way? = none, shortest = to_beat
  var ways: List<Way> = [Way.of(pieces, all_apart(pieces.rows), all_apart(pieces.columns))]
  for _ in 0..pieces.rows.count() + pieces.columns.count() {
    var steps = List<Step>()
    for at, way in ways {
      length = Length.of(way.heights, way.widths, way.filled).total()
      if rules.are_in_bounds(way) and length < shortest { (best, shortest) = (way, length) }
      for axis in Axis.all {
        for merge in next_merges(way, axis, rules.on(axis)) {
          steps.push(Step { way: at, axis, merge, length: length - merge.saving })
        }
      }
    }

    // Later merges seldom win anything back. Equal lengths are mostly one way in different orders.
    steps.retain(step => step.length < shortest)
    steps.sort_by(step => step.length)
    steps.dedup_by(step => step.length)
    ways = steps.first_items(width).map(step => ways[step.way].after(step, pieces))
  }

  best
}

fn ways_per_round(pieces: Blocks, rules: Rules) -> Int {
  (height, width) = (pieces.rows.count(), pieces.columns.count())
  pricing = max(height * width * (height + width), 1)
  rounds = max(rules.rows.excess(pieces.rows.sizes) + rules.columns.excess(pieces.columns.sizes), 1)
  min(most_ways, blocks_per_cell * pieces.table.cells.size / pricing) / rounds
}

// A side that already meets its rule makes only the merges that pay.
fn next_merges(way: Way, axis: Axis, rule: Rule) -> List<Merge> {
  if rule.freedom is :held(_) { return [] }
  if rule.is_in_bounds(way.sizes(axis)) { return worthwhile_merges(way, axis) }
  needed_merges(way, axis, rule.least_size)
}

fn all_apart(pieces: Grouping) -> Grouping {
  Grouping.of(List.filled_by(pieces.count(), piece => Int(piece)), pieces.count())
}

fn Way.after(self, step: Step, pieces: Blocks) -> Way {
  match step.axis {
    :rows => Way.of(pieces, merged(@rows, [step.merge]), @columns)
    :columns => Way.of(pieces, @rows, merged(@columns, [step.merge]))
  }
}

fn joined_sizes(pieces: Grouping, joins: Grouping) -> List<Int> {
  var sizes = List.filled(joins.count(), 0)
  for piece, group in joins.group_of { sizes[group] += pieces.sizes[piece] }
  sizes
}

// Groups the lines as their pieces are joined.
fn joined(pieces: Grouping, joins: Grouping) -> Grouping {
  Grouping.of(pieces.group_of.map(piece => joins.group_of[piece]), joins.count())
}
