// Compares the package, through its public calls, with a plain model on a full grid of cells.

import cocluster { Cell, Clustering, Table, cluster }
import random

type Side = Int where 1 <= it <= 24
type Kinds = Int where 1 <= it <= 4
type Noise = Int where 0 <= it <= 5
type Grid = List<List<Bool>>

// Gives each row and column a kind, fills whole blocks at random, and flips `noise` cells in ten.
fn random_grid(seed: Int, height: Side, width: Side, kinds: Kinds, noise: Noise) -> Grid {
  var rng = random.new(seed)
  is_full = List.filled_by(kinds * kinds, _ => rng.chance(0.4))
  column_kinds = List.filled_by(width, _ => rng.below(kinds))
  List.filled_by(height, _ => {
    kind = rng.below(kinds)
    column_kinds.map(other => is_full[kind * kinds + other] != (rng.below(10) < noise))
  })
}

fn cluster_grid(grid: Grid) -> Clustering {
  var cells = List<Cell>()
  for row, line in grid {
    for column, is_filled in line {
      if is_filled { cells.push(Cell { row, column }) }
    }
  }

  cluster(Table.new(grid.size, grid[0].size, cells) catch e { panic("{e}") })
}

// The values of all the cells in one block.
fn block_cells(
  grid: Grid,
  rows: [Int],
  columns: [Int],
  row_group: Int,
  column_group: Int,
) -> List<Bool> {
  var values = List<Bool>()
  for row, line in grid {
    for column, value in line {
      if rows[row] == row_group and columns[column] == column_group { values.push(value) }
    }
  }

  values
}

// The bits that it takes to give one of these items, if each is priced by how common it is.
fn price<T: Equal>(item: T, items: [T]) -> F64 {
  (F64(items.size) / F64(items.count(other => other == item))).log2()
}

fn prices<T: Equal>(items: [T]) -> F64 { items.sum(item => price(item, items)) }

fn grouping_bits(groups: [Int]) -> F64 {
  count = F64(Set.of(groups).size)
  (count * (count + 1.0)).log2() + (count - 1.0) * F64(groups.size).log2() + prices(groups)
}

fn description_bits(grid: Grid, rows: [Int], columns: [Int]) -> F64 {
  var bits = grouping_bits(rows) + grouping_bits(columns)
  for row_group in Set.of(rows) {
    for column_group in Set.of(columns) {
      values = block_cells(grid, rows, columns, row_group, column_group)
      bits += F64(values.size + 1).log2() + prices(values)
    }
  }

  bits
}

// Each term of the package's length is rounded to a millionth of a bit.
const rounding = 0.0001

test "the length is the model's, and any grouping is shorter than none" (
  seed: Int,
  height: Side,
  width: Side,
  kinds: Kinds,
  noise: Noise,
) {
  grid = random_grid(seed, height, width, kinds, noise)
  found = cluster_grid(grid)
  grouped = description_bits(grid, found.rows().group_of, found.columns().group_of)
  ungrouped = description_bits(grid, List.filled(height, 0), List.filled(width, 0))
  expect (found.length().bits() - grouped).abs() < rounding
  expect (found.ungrouped_length.bits() - ungrouped).abs() < rounding
  if found.rows().count() * found.columns().count() > 1 { expect grouped < ungrouped }
}

test "counts, densities and surprises are the model's" (
  seed: Int,
  height: Side,
  width: Side,
  kinds: Kinds,
  noise: Noise,
) {
  grid = random_grid(seed, height, width, kinds, noise)
  found = cluster_grid(grid)
  rows = found.rows().group_of
  columns = found.columns().group_of
  var expected = List<(Cell, Bool, F64)>()
  for row, line in grid {
    for column, value in line {
      values = block_cells(grid, rows, columns, rows[row], columns[column])
      block = found.block(rows[row], columns[column])
      expect block.area == values.size and block.filled == values.count(each => each)
      expect block.density() == F64(values.count(each => each)) / F64(values.size)
      if 2 * values.count(each => each == value) < values.size {
        expected.push((Cell { row, column }, value, price(value, values)))
      }
    }
  }

  expected.sort_by(((_, _, bits)) => -bits)
  limit = each(3, 1000)
  expect found.surprises(limit).map(each => (each.cell, each.is_filled, each.bits))
    == expected.first_items(limit)
}

test "the groups found are as brief as those that a table was made from" {
  // Generated sizes lean small, so these make sure that several groups are compared too.
  grid = random_grid(each(0..20), 24, 24, 3, 0)
  rows = grid.map(line => grid.find(line) else panic("it's in the grid"))
  turned = List.filled_by(24, column => grid.map(line => line[column]))
  columns = turned.map(line => turned.find(line) else panic("it's in the grid"))
  expect cluster_grid(grid).length().bits() < description_bits(grid, rows, columns) + rounding
}
