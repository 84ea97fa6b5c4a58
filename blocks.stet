// A table that's cut into blocks by a grouping of its rows and one of its columns.
//
// The search only ever proposes groupings. Every count and length that it acts on is worked out
// here, from the table itself.

import ./groupings { Grouping }
import ./lengths { Layout, Length, is_measure_of }
import ./tables { Axis, Cell, Table }

// Where one row group meets one column group. Its area is its number of cells.
pub data Block { filled: Int, area: Int } where 0 <= filled <= area and area > 0

// The share of the block's cells that are filled, from 0 to 1.
pub fn Block.density(self) -> F64 { F64(@filled) / F64(@area) }

// How many of the block's cells are empty.
pub fn Block.empty(self) -> Int { @area - @filled }

internal type Blocks {
  internal readonly table: Frozen<Table>,
  internal readonly rows: Grouping,
  internal readonly columns: Grouping,
  // The number of filled cells in each block, by row group and then by column group.
  internal readonly filled: List<List<Int>>,
  internal readonly length: Length,
}
  claim covers(@rows, @columns, @table)
  claim has_shape(@filled, @rows.sizes.size, @columns.sizes.size)
  claim are_counts_of(@filled, @table.cells, @rows.group_of, @columns.group_of)
  claim @filled.sum(counts => counts.sum()) == @table.cells.size
  claim @length == Length.of(@rows.sizes, @columns.sizes, @filled)
  claim is_measure_of(@length, layout_of(@rows, @columns, @filled))

internal spec fn layout_of(rows: Grouping, columns: Grouping, filled: [List<Int>]) -> Layout {
  Layout { row_sizes: rows.sizes, column_sizes: columns.sizes, filled }
}

spec fn covers(rows: Grouping, columns: Grouping, table: Table) -> Bool {
  rows.group_of.size == table.row_count and columns.group_of.size == table.column_count
}

spec fn has_shape(filled: [List<Int>], height: Int, width: Int) -> Bool {
  filled.size == height and every counts in filled { counts.size == width }
}

spec fn are_counts_of(filled: [List<Int>], cells: [Cell], rows: [Int], columns: [Int]) -> Bool {
  every r in 0..filled.size {
    every c in 0..filled[r].size {
      filled[r][c] == cells.count(cell => rows.get(cell.row) == r and columns.get(cell.column) == c)
    }
  }
}

internal fn Blocks.of(
  take table: Frozen<Table>,
  take rows: Grouping,
  take columns: Grouping,
) -> Blocks {
  require rows.group_of.size == table.row_count, columns.group_of.size == table.column_count

  filled = count_filled(table, rows, columns)
  length = Length.of(rows.sizes, columns.sizes, filled)
  Blocks { table, rows, columns, filled, length }
}

// The whole table as one block.
internal fn Blocks.whole(take table: Frozen<Table>) -> Blocks {
  Blocks.of(table, Grouping.whole(table.row_count), Grouping.whole(table.column_count))
}

fn count_filled(table: Table, rows: Grouping, columns: Grouping) -> List<List<Int>> {
  proved require covers(rows, columns, table)
  claim has_shape(result, rows.sizes.size, columns.sizes.size)
  claim are_counts_of(result, table.cells, rows.group_of, columns.group_of)
  claim result.sum(counts => counts.sum()) == table.cells.size

  var filled = List.filled(rows.count(), List.filled(columns.count(), 0))
  for at, cell in table.cells {
    invariant has_shape(filled, rows.sizes.size, columns.sizes.size)
    invariant are_counts_of(filled, table.cells[..at], rows.group_of, columns.group_of)
    invariant filled.sum(counts => counts.sum()) == at

    filled[rows.group_of[cell.row]][columns.group_of[cell.column]] += 1
  }

  filled
}

internal fn Blocks.block(self, row_group: Int, column_group: Int) -> Block {
  area = @rows.sizes[row_group] * @columns.sizes[column_group]
  Block { filled: @filled[row_group][column_group], area }
}

internal fn Blocks.grouping(self, axis: Axis) -> read Grouping {
  match axis {
    :rows => @rows
    :columns => @columns
  }
}

// The groups' sizes and the blocks' counts, which are all that it takes to price a merge.
internal trait Counted {
  sizes(self, axis: Axis) -> [Int]

  // The count of the block where a group on this axis meets a group on the other one.
  filled_at(self, axis: Axis, group: Int, crossing: Int) -> Int
}

pub Blocks is Counted {
  fn sizes(self, axis: Axis) -> [Int] { @grouping(axis).sizes }

  fn filled_at(self, axis: Axis, group: Int, crossing: Int) -> Int {
    match axis {
      :rows => @filled[group][crossing]
      :columns => @filled[crossing][group]
    }
  }
}

// The same table, with `own` as this axis's grouping and `crossing` as the other's.
internal fn Blocks.with_groupings(
  self,
  axis: Axis,
  take own: Grouping,
  take crossing: Grouping,
) -> Blocks {
  match axis {
    :rows => Blocks.of(@table, own, crossing)
    :columns => Blocks.of(@table, crossing, own)
  }
}

// The same table, with one axis grouped differently.
internal fn Blocks.with_grouping(self, axis: Axis, take grouping: Grouping) -> Blocks {
  @with_groupings(axis, grouping, @grouping(axis.other))
}

// Changes to the candidate if that shortens the total description, and says whether it did. Splits,
// regrouping and worthwhile merges all go through this. Moves that the rules call for don't,
// since they may lengthen it. Those include `make_merges`, `fill_up` and `place_unlabelled`.
internal fn Blocks.keep_if_shorter(edit self, take candidate: Blocks) -> Bool {
  claim result == (total_length(old candidate) < total_length(old self))
  claim identical(self, if result { old candidate } else { old self })

  if candidate.length.total() >= @length.total() { return false }
  self = candidate
  true
}

internal spec fn total_length(blocks: Blocks) -> Int {
  blocks.length.groups + blocks.length.counts + blocks.length.cells
}
