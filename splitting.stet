// Proposes ways to split a group. Each is worked out on just that group's part of the table, so a
// try costs little even when there are many groups. A split goes either by the members' counts, or
// by a contrast: a way of scoring the lines so that those with like scores tend to meet in filled
// cells.

import random
import ./blocks { Blocks, total_length }
import ./groupings { Grouping }
import ./regrouping { is_regrouped, regroup_once }
import ./rules { Rules }
import ./tables { Axis, max_side }
import ./tuning { power_iterations }

// The two sorts of contrast that are looked for. Each misses some blocks that the other finds.
// - A wide one is spread over many lines. It weighs a line down by its filled cells, or in a sparse
//   table it would gather on a few busy lines. It's faint, so it takes momentum to find it in time.
// - A narrow one does gather on busy lines, and so finds a small dense block in a large sparse one.
// Crossing groups are split too, from the strongest, until they hold `coverage` of the contrast.
internal table Reach | cell_weight: F64 | momentum: F64 | coverage: F64 {
  wide               | 1.0              | 0.25          | 0.9
  narrow             | 0.0              | 0.0           | 0.0
}

// One group's lines, as the rows of a table of their own, with the crossing lines as its columns.
internal type Strip { axis: Axis, group: Int, blocks: Blocks }

internal fn Strip.of(blocks: Blocks, axis: Axis, group: Int) -> Strip {
  claim result.axis == axis and identical(result.blocks.columns, blocks.grouping(axis.other))

  members = blocks.grouping(axis).members(group)
  table = Frozen.of(blocks.table.select(axis, members))
  part = Blocks.of(table, Grouping.whole(members.size), blocks.grouping(axis.other))
  Strip { axis, group, blocks: part }
}

// Separates members that differ in how much of a block they fill. Returns the whole table with that
// split made, or none if no promising one was found.
internal fn split_by_counts(blocks: Blocks, strip: Strip) -> Blocks? {
  claim if result is some(split) {
    split.grouping(strip.axis).count() <= blocks.grouping(strip.axis).count() + 1
      and identical(split.grouping(strip.axis.other), blocks.grouping(strip.axis.other))
  }

  halves = try cut_in_two(try most_uneven_counts(strip.blocks))
  var trial = strip.blocks.with_grouping(:rows, halves)
  while regroup_once(edit trial, :rows) {
    decreases total_length(trial)
  }

  if trial.rows.count() < 2 or trial.length.total() >= strip.blocks.length.total() { return none }
  blocks.with_grouping(
    strip.axis,
    blocks.grouping(strip.axis).split(strip.group, trial.rows.group_of),
  )
}

// Returns each row's filled cells in the block where those counts vary the most, compared with how
// much they would by chance. Returns none if they vary in no block.
fn most_uneven_counts(strip: Blocks) -> List<F64>? {
  height = strip.table.row_count
  by_row = strip.table.lines(:rows)
  group_of = strip.columns.group_of
  var counts = List.filled(strip.columns.count(), 0), squares = List.filled(counts.size, 0.0)
  for row in 0..height {
    counts.fill(0)
    for column in by_row.filled_in(row) { counts[group_of[column]] += 1 }
    for group, count in counts { squares[group] += F64(count) * F64(count) }
  }

  var chosen: Int? = none, highest = 0.0
  for group, width in strip.columns.sizes {
    filled = strip.filled[0][group]
    if filled == 0 or filled == height * width { continue }
    mean = F64(filled) / F64(height)
    unevenness = (squares[group] / F64(height) - mean * mean) / (mean * (1.0 - mean / F64(width)))
    if unevenness > highest { (chosen, highest) = (group, unevenness) }
  }

  uneven = try chosen
  List.filled_by(height, row => {
    F64(by_row.filled_in(row).count(column => group_of[column] == uneven))
  })
}

// Splits the group together with some that cross it. That finds what counts can't: two blocks of
// the same size on a diagonal give every row the same count, until the columns are split too. One
// crossing group may not pay for the split where several do, as when best-sellers have their own.
internal fn split_by_contrast(
  blocks: Blocks,
  strip: Strip,
  reach: Reach,
  most_crossings: Size = max_side,
) -> Blocks? {
  claim if result is some(split) {
    split.grouping(strip.axis).count() <= blocks.grouping(strip.axis).count() + 1
      and split.grouping(strip.axis.other).count() <= strip.blocks.columns.count() + most_crossings
  }

  contrast = try strongest_contrast(strip.blocks, reach)
  var crossings = contrast.main_column_groups(strip.blocks, reach.coverage)
  crossings.truncate(most_crossings)
  columns = crossings.flat_map(crossing => strip.blocks.columns.members(crossing))
  own_halves = try cut_in_two(contrast.rows)
  crossing_halves = try cut_in_two(columns.map(column => contrast.columns[column]))

  // Selecting columns turns the block on its side, so the group's members are now the columns.
  block = Frozen.of(strip.blocks.table.select(:columns, columns))
  var trial = Blocks.of(block, crossing_halves, own_halves)
  regroup_trial(edit trial)
  if trial.length.total() >= Blocks.whole(block).length.total() { return none }
  blocks.with_groupings(
    strip.axis,
    blocks.grouping(strip.axis).split(strip.group, trial.columns.group_of),
    split_each(strip.blocks.columns, crossings, trial.rows.group_of),
  )
}

// Regroups the rows and the columns in turn, until neither shortens the description. It takes no
// rules, since a trial's halves aren't groups yet. The search applies those to the finished split.
fn regroup_trial(edit trial: Blocks) {
  claim total_length(trial) <= total_length(old trial)
  claim identical(trial.table, old trial.table)
  claim is_regrouped(trial, Rules {})

  loop {
    decreases total_length(trial)

    rows_moved = regroup_once(edit trial, :rows)
    columns_moved = regroup_once(edit trial, :columns)
    if not rows_moved and not columns_moved { return }
  }
}

// Divides several groups, given a half for each of the first one's members, then the second's, and
// so on. No group changes its number.
fn split_each(grouping: Grouping, groups: [Int], halves: [Int]) -> Grouping {
  claim result.count() <= grouping.count() + groups.size

  var divided = copy grouping, start = 0
  for group in groups {
    own_halves = halves[start..start + grouping.sizes[group]]
    if own_halves.has(0) { divided = divided.split(group, own_halves) }
    start += own_halves.size
  }

  divided
}

// A score for each row and column. Cells tend to be filled where the two have the same sign.
type Contrast {
  rows: List<F64>,
  columns: List<F64>,
  // How much of the contrast each column group holds.
  strengths: List<F64>,
}

// Finds the strongest contrast that the strip's groups don't already explain, or none if there
// isn't one. That's the first pair of singular vectors of the weighted strip, less its groups'
// means.
fn strongest_contrast(strip: Blocks, reach: Reach) -> Contrast? {
  by_row = strip.table.lines(:rows)
  row_weights = Weights.of(strip, :rows, reach)
  column_weights = Weights.of(strip, :columns, reach)
  all_rows = List.filled_by(strip.table.row_count, row => Int(row))

  // Most columns miss a narrow strip altogether, so only the last iteration scores those.
  all_columns = List.filled_by(strip.table.column_count, column => Int(column))
  used = all_columns.filter(column => not strip.table.lines(:columns).filled_in(column).is_empty())

  // The seed is fixed, so that a table always gets the same answer.
  var rng = random.new(0)
  var rows = all_rows.map(_ => rng.float()), columns = List.filled(all_columns.size, 0.0)
  var earlier = List.filled(rows.size, 0.0)
  row_weights.totals_to_scores(edit rows, all_rows)
  for iteration in 1..=power_iterations {
    is_last = iteration == power_iterations
    scale = all_rows.sum(row => row_weights.strength(rows, row)).sqrt()
    if scale == 0.0 { return none }
    shrink = 1.0 / scale
    for column in used { columns[column] = 0.0 }
    for row, score in rows {
      share = score * shrink
      for column in by_row.filled_in(row) { columns[column] += share }
    }

    column_weights.totals_to_scores(edit columns, if is_last { all_columns[..] } else { used[..] })

    // This is Chebyshev's recurrence. With a momentum of 1/4, it holds down every contrast that's
    // weaker than the present one, so that a stronger one stands out in far fewer iterations.
    strength = used.sum(column => column_weights.strength(columns, column))
    drag = if is_last { 0.0 } else { reach.momentum * strength }
    for row in all_rows {
      held = drag * (2.0 * rows[row] + drag * earlier[row]) * shrink
      earlier[row] = rows[row] * shrink
      rows[row] =
        by_row.filled_in(row).sum(column => columns[column]) - row_weights.of_line[row] * held
    }

    row_weights.totals_to_scores(edit rows, all_rows)
  }

  var strengths = List.filled(strip.columns.count(), 0.0)
  for column, group in strip.columns.group_of {
    strengths[group] += column_weights.strength(columns, column)
  }

  Contrast { rows, columns, strengths }
}

// How much each of one axis's lines weighs in a contrast, and each of its groups.
type Weights { group_of: [Int], of_line: List<F64>, of_group: List<F64> }

fn Weights.of(strip: Blocks, axis: Axis, reach: Reach) -> Weights {
  grouping = strip.grouping(axis)
  lines = strip.table.lines(axis)
  of_line = List.filled_by(grouping.group_of.size, line => {
    1.0 + reach.cell_weight * F64(lines.filled_in(line).size)
  })

  var of_group = List.filled(grouping.count(), 0.0)
  for line, group in grouping.group_of { of_group[group] += of_line[line] }
  Weights { group_of: grouping.group_of, of_line, of_group }
}

// How much of a contrast one line holds.
fn Weights.strength(self, scores: [F64], line: Int) -> F64 {
  @of_line[line] * scores[line] * scores[line]
}

// Divides each line's total by its weight, and subtracts the same for its group as a whole. Changes
// only the listed lines, and takes the others' totals to be 0.
fn Weights.totals_to_scores(self, edit totals: [F64], lines: [Int]) {
  var means = List.filled(@of_group.size, 0.0)
  for line in lines { means[@group_of[line]] += totals[line] }
  for group, weight in @of_group { means[group] /= weight }
  for line in lines {
    totals[line] = totals[line] / @of_line[line] - means[@group_of[line]]
  }
}

// The strongest column groups, until they hold this share of the contrast. After the first, those
// with no more filled cells than columns are left out, since a column with one filled cell costs as
// much to place in a half as that saves.
fn Contrast.main_column_groups(self, strip: Blocks, share: F64) -> List<Int> {
  groups = List.filled_by(@strengths.size, group => Int(group))
  var main = List<Int>(), missing = share * @strengths.sum()
  for group in groups.sorted_by(each => -@strengths[each]) {
    if main.is_empty() or strip.filled[0][group] > strip.columns.sizes[group] { main.push(group) }
    missing -= @strengths[group]
    if missing <= 0.0 { break }
  }

  main
}

// Divides scores into low and high, at the point that leaves the least variance within the two.
// Returns none if they're all the same.
fn cut_in_two(scores: [F64]) -> Grouping? {
  sorted = scores.sorted()
  total = sorted.sum()
  var best: F64? = none, highest = 0.0, low_total = 0.0
  for low_count in 1..sorted.size {
    low_total += sorted[low_count - 1]
    if sorted[low_count - 1] == sorted[low_count] { continue }
    low = F64(low_count)
    high = F64(sorted.size - low_count)
    gap = (total - low_total) / high - low_total / low
    explained = low * high * gap * gap
    if explained > highest { (best, highest) = (sorted[low_count], explained) }
  }

  threshold = try best
  Grouping.of(scores.map(score => Int(score >= threshold)), 2)
}
