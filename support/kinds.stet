// Makes tables for the tests and the scripts. A "kind" is a true group of rows or columns, which a
// table is made from and the search should find.

import cocluster { Cell, Grouping, Table }
import random

// Asks about each cell in turn, row by row.
pub fn table_of(height: Int, width: Int, is_filled: fn(Int, Int) -> Bool) -> Table {
  var cells = List<Cell>()
  for row in 0..height {
    for column in 0..width {
      if is_filled(row, column) { cells.push(Cell { row, column }) }
    }
  }

  Table.new(height, width, cells) catch e { panic("{e}") }
}

// Takes each line's kind, and asks about each cell by the kinds of its row and its column.
pub fn table_by_kinds(rows: [Int], columns: [Int], is_filled: fn(Int, Int) -> Bool) -> Table {
  table_of(rows.size, columns.size, (row, column) => is_filled(rows[row], columns[column]))
}

// Lists each line's kind, given how many lines each has.
pub fn in_runs(sizes: [Int]) -> List<Int> {
  var kinds = List<Int>()
  for kind, size in sizes { kinds.grow_by(size, kind) }
  kinds
}

// The same, in a random order.
pub fn shuffled(edit rng: random.Rng, sizes: [Int]) -> List<Int> {
  var kinds = in_runs(sizes)
  rng.shuffle(edit kinds)
  kinds
}

// Row r mostly fills the columns that have the same remainder as it does, with 2 million in all.
pub fn twenty_kinds() -> Table {
  var rng = random.new(1), cells = List<Cell>()
  for row in 0..100_000 {
    for _ in 0..20 {
      kind = if rng.chance(0.1) { rng.below(20) } else { row % 20 }
      cells.push(Cell { row, column: rng.below(2500) * 20 + kind })
    }
  }

  Table.new(100_000, 50_000, cells) catch e { panic("{e}") }
}

// Each kind has this many customers and products, and a line's kind is its number modulo `kinds`.
pub data Shop { kinds: Int = 10, customers: Int = 500, products: Int = 100 }

// A quarter of the customers buy four times as much as the rest, nine times in ten of their own
// kind, and a kind's nth product has a weight of 1/n.
pub fn Shop.sales(self, edit rng: random.Rng) -> Table {
  var cells = List<Cell>(), running_weights = List<F64>(), total = 0.0
  for n in 1..=@products {
    total += 1.0 / F64(n)
    running_weights.push(total)
  }

  for row in 0..@kinds * @customers {
    for _ in 0..if row / @kinds % 4 == 0 { 20 } else { 5 } {
      kind = if rng.chance(0.1) { rng.below(@kinds) } else { row % @kinds }
      drawn = rng.float() * total
      rank = running_weights.partition_point(each => each < drawn)
      cells.push(Cell { row, column: rank * @kinds + kind })
    }
  }

  Table.new(@kinds * @customers, @kinds * @products, cells) catch e { panic("{e}") }
}

// The share of the lines that are in a group whose commonest kind is their own. A line's kind is
// its number modulo `kinds`.
pub fn share_told_apart(grouping: Grouping, kinds: Int) -> F64 {
  var counts = List.filled(grouping.count(), List.filled(kinds, 0))
  for line, group in grouping.group_of { counts[group][line % kinds] += 1 }
  told_apart = counts.sum(by_kind => by_kind.max() else panic("there are kinds"))
  F64(told_apart) / F64(grouping.group_of.size)
}

// Says whether two lists of labels make the same groups, whatever their numbers.
pub fn same_groups(a: [Int], b: [Int]) -> Bool {
  a.map(label => a.find(label)) == b.map(label => b.find(label))
}
