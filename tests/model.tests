// Compares the package, through its public calls, with a plain model on a full grid of cells.

import cocluster { Cell, Clustering, Grouping, Steering, Table, cluster, cluster_with }
import random
import /support/kinds { table_of }

type Side = Int where 1 <= it <= 24
type Kinds = Int where 1 <= it <= 4
type Noise = Int where 0 <= it <= 5
type Grid = List<List<Bool>>

// Gives each row and column a kind, fills whole blocks at random, and flips `noise` cells in ten.
fn random_grid(seed: Int, height: Side, width: Side, kinds: Kinds, noise: Noise) -> Grid {
  var rng = random.new(seed)
  is_full = List.filled_by(kinds * kinds, _ => rng.chance(0.4))
  column_kinds = List.filled_by(width, _ => rng.below(kinds))
  List.filled_by(height, _ => {
    kind = rng.below(kinds)
    column_kinds.map(other => is_full[kind * kinds + other] != (rng.below(10) < noise))
  })
}

fn as_table(grid: Grid) -> Table { table_of(grid.size, grid[0].size, (r, c) => grid[r][c]) }

fn cluster_grid(grid: Grid) -> Clustering { cluster(as_table(grid)) }

// The values of all the cells in one block.
fn block_cells(
  grid: Grid,
  rows: [Int],
  columns: [Int],
  row_group: Int,
  column_group: Int,
) -> List<Bool> {
  var values = List<Bool>()
  for row, line in grid {
    for column, value in line {
      if rows[row] == row_group and columns[column] == column_group { values.push(value) }
    }
  }

  values
}

// The bits that it takes to give one of these items, if each is priced by how common it is.
fn price<T: Equal>(item: T, items: [T]) -> F64 {
  (F64(items.size) / F64(items.count(other => other == item))).log2()
}

fn prices<T: Equal>(items: [T]) -> F64 { items.sum(item => price(item, items)) }

fn grouping_bits(groups: [Int]) -> F64 {
  count = F64(Set.of(groups).size)
  (count * (count + 1.0)).log2() + (count - 1.0) * F64(groups.size).log2() + prices(groups)
}

fn description_bits(grid: Grid, rows: [Int], columns: [Int]) -> F64 {
  var bits = grouping_bits(rows) + grouping_bits(columns)
  for row_group in Set.of(rows) {
    for column_group in Set.of(columns) {
      values = block_cells(grid, rows, columns, row_group, column_group)
      bits += F64(values.size + 1).log2() + prices(values)
    }
  }

  bits
}

// Each term of the package's length is rounded to a millionth of a bit.
const rounding = 0.0001

test "the length is the model's, and any grouping is shorter than none" (
  seed: Int,
  height: Side,
  width: Side,
  kinds: Kinds,
  noise: Noise,
) {
  grid = random_grid(seed, height, width, kinds, noise)
  found = cluster_grid(grid)
  grouped = description_bits(grid, found.rows().group_of, found.columns().group_of)
  ungrouped = description_bits(grid, List.filled(height, 0), List.filled(width, 0))
  expect (found.length().bits() - grouped).abs() < rounding
  expect (found.ungrouped_length.bits() - ungrouped).abs() < rounding
  if found.rows().count() * found.columns().count() > 1 { expect grouped < ungrouped }
}

test "counts, densities and surprises are the model's" (
  seed: Int,
  height: Side,
  width: Side,
  kinds: Kinds,
  noise: Noise,
) {
  grid = random_grid(seed, height, width, kinds, noise)
  expect_models_blocks(grid, cluster_grid(grid))
}

fn expect_models_blocks(grid: Grid, found: Clustering) {
  rows = found.rows().group_of
  columns = found.columns().group_of
  var expected = List<(Cell, Bool, F64)>()
  for row, line in grid {
    for column, value in line {
      values = block_cells(grid, rows, columns, rows[row], columns[column])
      block = found.block(rows[row], columns[column])
      expect block.area == values.size and block.filled == values.count(each => each)
      expect block.density() == F64(values.count(each => each)) / F64(values.size)
      if 2 * values.count(each => each == value) < values.size {
        expected.push((Cell { row, column }, value, price(value, values)))
      }
    }
  }

  expected.sort_by(((_, _, bits)) => -bits)
  limit = each(3, 1000)
  expect found.surprises(limit).map(each => (each.cell, each.is_filled, each.bits))
    == expected.first_items(limit)
}

test "the groups found are as brief as those that a table was made from" {
  // Generated sizes lean small, so these make sure that several groups are compared too.
  grid = random_grid(each(0..20), 24, 24, 3, 0)
  rows = grid.map(line => grid.find(line) else panic("it's in the grid"))
  turned = List.filled_by(24, column => grid.map(line => line[column]))
  columns = turned.map(line => turned.find(line) else panic("it's in the grid"))
  expect cluster_grid(grid).length().bits() < description_bits(grid, rows, columns) + rounding
}

// A grid with a steering for each side, none of which should be refused.
data Trial { grid: Grid, rows: Steering, columns: Steering }

// The sizes are drawn from the seed, since generated ones lean too small to reach a limit.
fn random_trial(seed: Int) -> Trial {
  var rng = random.new(seed)
  grid = random_grid(seed, 1 + rng.below(24), 1 + rng.below(24), 1 + rng.below(4), rng.below(2))
  turned = List.filled_by(grid[0].size, column => grid.map(line => line[column]))
  var trial = Trial {
    rows: random_steering(edit rng, grid),
    columns: random_steering(edit rng, turned),
    grid,
  }

  // Each is tried both without least sizes and with them.
  if each(false, true) {
    trial.rows.least_size = random_least_size(edit rng, trial.rows, grid.size)
    trial.columns.least_size = random_least_size(edit rng, trial.columns, turned.size)
  }

  trial
}

fn random_least_size(edit rng: random.Rng, steering: Steering, line_count: Int) -> Int? {
  if rng.chance(0.2) { return none }
  var least_size = 1 + rng.below(1 + rng.below(line_count))
  while not can_reach(steering, least_size) { least_size -= 1 }
  least_size
}

// Hands the lines with no label, one by one, to whichever held group is the smallest.
fn can_reach(steering: Steering, least_size: Int) -> Bool {
  :held(labels) = steering.labels else return true
  distinct = Set.of(labels.filter_map(entry => entry)).keys()
  var sizes = distinct.map(label => Int(labels.count(entry => entry == label)))
  for _ in 0..labels.count(entry => entry is none) {
    sizes.sort()
    sizes[0] += 1
  }

  sizes.all(size => size >= least_size)
}

// No group has fewer members than the least size.
fn are_large_enough(groups: [Int], least_size: Int?) -> Bool {
  least = least_size else return true
  groups.all(group => groups.count(other => other == group) >= least)
}

// Labels are random or follow the lines' first cells, and any share of them may be missing.
fn random_steering(edit rng: random.Rng, lines: Grid) -> Steering {
  (follows, missing) = (rng.chance(0.5), [0.0, 0.0, 0.2, 0.8][rng.below(4)])
  labels = lines.map(line => {
    label = if follows { line.first_items(3).count(value => value) } else { rng.below(5) }
    if rng.chance(missing) { none } else { some(label) }
  })

  limit = if rng.chance(0.6) { some(1 + rng.below(3)) } else { none }
  label_count = Set.of(labels.filter_map(entry => entry)).size
  match rng.below(3) {
    0 => Steering { limit }
    1 if label_count > 0 => Steering {
      labels: :held(labels),
      limit: limit.map(each => max(each, label_count)),
    }
    else => Steering { labels: :start(labels), limit }
  }
}

fn Trial.answer(self) -> Clustering {
  cluster_with(as_table(@grid), @rows, @columns) catch e { panic("{e}") }
}

fn expect_obeyed(steering: Steering, grouping: Grouping, group_labels: List<Int>?) {
  if steering.limit is some(limit) { expect grouping.count() <= limit }
  expect are_large_enough(grouping.group_of, steering.least_size)
  :held(labels) = steering.labels else {
    expect group_labels is none
    return
  }

  label_of = group_labels else panic("the side is held")
  expect label_of.size == grouping.count()
  expect label_of.sorted() == Set.of(labels.filter_map(entry => entry)).keys().sorted()
  for line, entry in labels {
    if entry is some(label) { expect label_of[grouping.group_of[line]] == label }
  }
}

test "a steered answer keeps its held labels, its limits and its least sizes" (seed: Int) {
  trial = random_trial(seed)
  found = trial.answer()
  expect_obeyed(trial.rows, found.rows(), found.row_labels)
  expect_obeyed(trial.columns, found.columns(), found.column_labels)
}

test "a steered answer's counts, densities and surprises are the model's" (seed: Int) {
  trial = random_trial(seed)
  expect_models_blocks(trial.grid, trial.answer())
}

// The groups that a side begins with, or none if they're over its limit, one is under its least
// size or a held line has no label.
fn beginning(steering: Steering, line_count: Int) -> List<Int>? {
  groups = match steering.labels {
    none => List.filled(line_count, 0)
    some(:held(labels)) if labels.has(none) => return none
    some(:held(labels)) | some(:start(labels)) => labels.map(entry => entry else -1)
  }

  if not are_large_enough(groups, steering.least_size) { return none }
  if steering.limit is some(limit) and Set.of(groups).size > limit { none } else { groups }
}

test "a steered length is the model's, and no more than the beginning's or one block's" (
  seed: Int,
) {
  trial = random_trial(seed)
  (grid, found) = (trial.grid, trial.answer())
  bits = description_bits(grid, found.rows().group_of, found.columns().group_of)
  ungrouped = description_bits(grid, List.filled(grid.size, 0), List.filled(grid[0].size, 0))
  expect (found.length().bits() - bits).abs() < rounding
  expect (found.ungrouped_length.bits() - ungrouped).abs() < rounding
  if found.row_labels is none and found.column_labels is none { expect bits < ungrouped + rounding }
  rows = beginning(trial.rows, grid.size) else return
  columns = beginning(trial.columns, grid[0].size) else return
  expect bits < description_bits(grid, rows, columns) + rounding
}

fn groups(found: Clustering) -> (List<Int>, List<Int>) {
  (found.rows().group_of, found.columns().group_of)
}

test "with no steering, the groups are the usual ones" (seed: Int) {
  grid = random_trial(seed).grid
  expect groups(cluster_with(as_table(grid))) == groups(cluster_grid(grid))
}

test "limits that the answer already meets don't change it" (seed: Int) {
  trial = random_trial(seed)
  (rows, columns) =
    (Steering { ..trial.rows, limit: none }, Steering { ..trial.columns, limit: none })
  free = Trial { grid: trial.grid, rows, columns }.answer()
  limited = Trial {
    grid: trial.grid,
    rows: Steering { ..rows, limit: free.rows().count() },
    columns: Steering { ..columns, limit: free.columns().count() },
  }

  // If the answer without least sizes meets them too, that's the one that's promised.
  unsized = limited.without_least_sizes().answer()
  has_least_sizes = rows.least_size is not none or columns.least_size is not none
  expected = if has_least_sizes and trial.is_sized(unsized) { unsized } else { free }
  expect groups(limited.answer()) == groups(expected)
}

fn Trial.without_least_sizes(self) -> Trial {
  Trial {
    grid: @grid,
    rows: Steering { ..@rows, least_size: none },
    columns: Steering { ..@columns, least_size: none },
  }
}

fn Trial.is_sized(self, found: Clustering) -> Bool {
  are_large_enough(found.rows().group_of, @rows.least_size)
    and are_large_enough(found.columns().group_of, @columns.least_size)
}

test "least sizes that the answer already meets don't change it" (seed: Int) {
  var trial = random_trial(seed)
  free = trial.without_least_sizes().answer()
  if trial.is_sized(free) { expect groups(trial.answer()) == groups(free) }
  trial.rows.least_size = free.rows().sizes.min()
  trial.columns.least_size = free.columns().sizes.min()
  expect groups(trial.answer()) == groups(free)
}

test "a least size is refused just when no groups could meet it" (seed: Int) {
  trial = random_trial(seed)
  for least_size in 0..=trial.grid.size + 1 {
    rows = Steering { ..trial.rows, least_size }
    can_be_met = 1 <= least_size <= trial.grid.size and can_reach(rows, least_size)
    found = cluster_with(as_table(trial.grid), rows, trial.columns) catch _ {
      expect not can_be_met
      continue
    }

    expect can_be_met
    expect_obeyed(rows, found.rows(), found.row_labels)
  }
}

// Gives each label another value, in the opposite order.
fn relabelled(steering: Steering) -> Steering {
  match steering.labels {
    none => steering
    some(:start(labels)) => Steering { ..steering, labels: :start(labels.map(flipped)) }
    some(:held(labels)) => Steering { ..steering, labels: :held(labels.map(flipped)) }
  }
}

fn flipped(entry: Int?) -> Int? { entry.map(label => Int.max_value() - label) }

test "the labels' values don't affect the groups" (seed: Int) {
  trial = random_trial(seed)
  other = Trial { ..trial, rows: relabelled(trial.rows), columns: relabelled(trial.columns) }
  expect groups(other.answer()) == groups(trial.answer())
}
