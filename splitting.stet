// Proposes ways to split a group. Each is worked out on just that group's part of the table, so a
// try costs little even when there are many groups.

import random
import ./blocks { Blocks, total_length }
import ./groupings { Grouping }
import ./regrouping { regroup, regroup_once }
import ./tables { Axis }

// The pattern only has to be near enough for regrouping to take over from it.
const power_iterations = 16

// One group's lines, as the rows of a table of their own, with the crossing lines as its columns.
internal type Strip { axis: Axis, group: Int, blocks: Blocks }

internal fn Strip.of(blocks: Blocks, axis: Axis, group: Int) -> Strip {
  members = blocks.grouping(axis).members(group)
  table = Frozen.of(blocks.table.select(axis, members))
  part = Blocks.of(table, Grouping.whole(members.size), blocks.grouping(axis.other))
  Strip { axis, group, blocks: part }
}

// Separates members that differ in how much of a block they fill. Returns the whole table with that
// split made, or none if no promising one was found.
internal fn split_by_counts(blocks: Blocks, strip: Strip) -> Blocks? {
  halves = try cut_in_two(try most_uneven_counts(strip.blocks))
  var trial = strip.blocks.with_grouping(:rows, halves)
  while regroup_once(edit trial, :rows) {
    decreases total_length(trial)
  }

  if trial.rows.count() < 2 or trial.length.total() >= strip.blocks.length.total() { return none }
  blocks.with_grouping(
    strip.axis,
    blocks.grouping(strip.axis).split(strip.group, trial.rows.group_of),
  )
}

// Returns each row's filled cells in the block where those counts vary the most, compared with how
// much they would by chance. Returns none if they vary in no block.
fn most_uneven_counts(strip: Blocks) -> List<F64>? {
  height = strip.table.row_count
  by_row = strip.table.lines(:rows)
  group_of = strip.columns.group_of
  var counts = List.filled(strip.columns.count(), 0), squares = List.filled(counts.size, 0.0)
  for row in 0..height {
    counts.fill(0)
    for column in by_row.filled_in(row) { counts[group_of[column]] += 1 }
    for group, count in counts { squares[group] += F64(count) * F64(count) }
  }

  var chosen: Int? = none, highest = 0.0
  for group, width in strip.columns.sizes {
    filled = strip.filled[0][group]
    if filled == 0 or filled == height * width { continue }
    mean = F64(filled) / F64(height)
    unevenness = (squares[group] / F64(height) - mean * mean) / (mean * (1.0 - mean / F64(width)))
    if unevenness > highest { (chosen, highest) = (group, unevenness) }
  }

  uneven = try chosen
  List.filled_by(height, row => {
    F64(by_row.filled_in(row).count(column => group_of[column] == uneven))
  })
}

// Splits the group together with one that crosses it. That finds what counts can't: two blocks of
// the same size on a diagonal give every row the same count, until the columns are split too.
internal fn split_by_pattern(blocks: Blocks, strip: Strip) -> Blocks? {
  pattern = try strongest_pattern(strip.blocks)
  crossing = pattern.main_column_group(strip.blocks.columns)
  columns = strip.blocks.columns.members(crossing)
  own_halves = try cut_in_two(pattern.rows)
  crossing_halves = try cut_in_two(columns.map(column => pattern.columns[column]))

  // Selecting columns turns the block on its side, so the group's members are now the columns.
  block = Frozen.of(strip.blocks.table.select(:columns, columns))
  var trial = Blocks.of(block, crossing_halves, own_halves)
  regroup(edit trial)
  if trial.length.total() >= Blocks.whole(block).length.total() { return none }
  blocks.with_groupings(
    strip.axis,
    blocks.grouping(strip.axis).split(strip.group, trial.columns.group_of),
    strip.blocks.columns.split(crossing, trial.rows.group_of),
  )
}

// A score for each row and column. Cells tend to be filled where the two have the same sign.
type Pattern { rows: List<F64>, columns: List<F64> }

// Finds the strongest pattern that the strip's groups don't already explain, or none if there isn't
// one. That's the first pair of singular vectors of the strip, less its groups' means.
fn strongest_pattern(strip: Blocks) -> Pattern? {
  by_row = strip.table.lines(:rows)
  all_rows = List.filled_by(strip.table.row_count, row => Int(row))

  // Most columns miss a narrow strip altogether, so only the last iteration scores those.
  all_columns = List.filled_by(strip.table.column_count, column => Int(column))
  used = all_columns.filter(column => not strip.table.lines(:columns).filled_in(column).is_empty())

  // The seed is fixed, so that a table always gets the same answer.
  var rng = random.new(0)
  var rows = all_rows.map(_ => rng.float()), columns = List.filled(all_columns.size, 0.0)
  subtract_group_means(edit rows, strip.rows, all_rows)
  for iteration in 1..=power_iterations {
    scale = rows.sum(score => score * score).sqrt()
    if scale == 0.0 { return none }
    for column in used { columns[column] = 0.0 }
    for row, score in rows {
      share = score / scale
      for column in by_row.filled_in(row) { columns[column] += share }
    }

    needed = if iteration < power_iterations { used[..] } else { all_columns[..] }
    subtract_group_means(edit columns, strip.columns, needed)
    for row in all_rows {
      rows[row] = by_row.filled_in(row).sum(column => columns[column])
    }

    subtract_group_means(edit rows, strip.rows, all_rows)
  }

  Pattern { rows, columns }
}

// Changes only the listed lines' scores, and takes the others to be 0.
fn subtract_group_means(edit scores: [F64], grouping: Grouping, lines: [Int]) {
  var means = List.filled(grouping.count(), 0.0)
  for line in lines { means[grouping.group_of[line]] += scores[line] }
  for group, size in grouping.sizes { means[group] /= F64(size) }
  for line in lines { scores[line] -= means[grouping.group_of[line]] }
}

// The column group that holds the most of the pattern.
fn Pattern.main_column_group(self, columns: Grouping) -> Int {
  var weights = List.filled(columns.count(), 0.0)
  for column, score in @columns { weights[columns.group_of[column]] += score * score }
  weights.find_max_by(weight => weight) else panic("a strip with a pattern has a column")
}

// Divides scores into low and high, at the point that leaves the least variance within the two.
// Returns none if they're all the same.
fn cut_in_two(scores: [F64]) -> Grouping? {
  sorted = scores.sorted()
  total = sorted.sum()
  var best: F64? = none, highest = 0.0, low_total = 0.0
  for low_count in 1..sorted.size {
    low_total += sorted[low_count - 1]
    if sorted[low_count - 1] == sorted[low_count] { continue }
    low = F64(low_count)
    high = F64(sorted.size - low_count)
    gap = (total - low_total) / high - low_total / low
    explained = low * high * gap * gap
    if explained > highest { (best, highest) = (sorted[low_count], explained) }
  }

  threshold = try best
  Grouping.of(scores.map(score => Int(score >= threshold)), 2)
}
