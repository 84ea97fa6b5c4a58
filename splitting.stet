// Proposes ways to split a group. Each is worked out on just that group's part of the table, so a
// try costs little even when there are many groups.

import ./blocks { Blocks }
import ./groupings { Grouping }
import ./regrouping { regroup_once }
import ./tables { Axis }

// One group's lines, as the rows of a table of their own, with the crossing lines as its columns.
internal type Strip { axis: Axis, group: Int, blocks: Blocks }

internal fn Strip.of(blocks: Blocks, axis: Axis, group: Int) -> Strip {
  members = blocks.grouping(axis).members(group)
  table = Frozen.of(blocks.table.select(axis, members))
  part = Blocks.of(table, Grouping.whole(members.size), blocks.grouping(axis.other))
  Strip { axis, group, blocks: part }
}

// Separates members that differ in how much of a block they fill. Returns the whole table with that
// split made, or none if no promising one was found.
internal fn split_by_counts(blocks: Blocks, strip: Strip) -> Blocks? {
  halves = try cut_in_two(try most_uneven_counts(strip.blocks))
  var trial = strip.blocks.with_grouping(:rows, halves)
  while regroup_once(edit trial, :rows) {}
  if trial.rows.count() < 2 or trial.length.total() >= strip.blocks.length.total() { return none }
  blocks.with_grouping(
    strip.axis,
    blocks.grouping(strip.axis).split(strip.group, trial.rows.group_of),
  )
}

// Returns each row's filled cells in the block where those counts vary the most, compared with how
// much they would by chance. Returns none if they vary in no block.
fn most_uneven_counts(strip: Blocks) -> List<F64>? {
  height = strip.table.row_count
  var counts = List.filled(strip.columns.count(), 0), squares = List.filled(counts.size, 0.0)
  for row in 0..height {
    counts.fill(0)
    for column in strip.table.lines(:rows).filled_in(row) {
      counts[strip.columns.group_of[column]] += 1
    }

    for group, count in counts { squares[group] += F64(count) * F64(count) }
  }

  var chosen: Int? = none, highest = 0.0
  for group, width in strip.columns.sizes {
    filled = strip.filled[0][group]
    if filled == 0 or filled == height * width { continue }
    mean = F64(filled) / F64(height)
    unevenness = (squares[group] / F64(height) - mean * mean) / (mean * (1.0 - mean / F64(width)))
    if unevenness > highest { (chosen, highest) = (group, unevenness) }
  }

  uneven = try chosen
  List.filled_by(height, row => {
    F64(
      strip.table.lines(:rows)
        .filled_in(row)
        .count(column => strip.columns.group_of[column] == uneven)
    )
  })
}

// Divides scores into low and high, at the point that leaves the least variance within the two.
// Returns none if they're all the same.
fn cut_in_two(scores: [F64]) -> Grouping? {
  sorted = scores.sorted()
  total = sorted.sum()
  var best: F64? = none, highest = 0.0, low_total = 0.0
  for low_count in 1..sorted.size {
    low_total += sorted[low_count - 1]
    if sorted[low_count - 1] == sorted[low_count] { continue }
    low = F64(low_count)
    high = F64(sorted.size - low_count)
    gap = (total - low_total) / high - low_total / low
    explained = low * high * gap * gap
    if explained > highest { (best, highest) = (sorted[low_count], explained) }
  }

  threshold = try best
  Grouping.of(scores.map(score => Int(score >= threshold)), 2)
}
