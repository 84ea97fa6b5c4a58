// A sparse yes-or-no table, which stores only its filled cells.

// The most rows, or columns, that a table can have. It lets a position fit in 32 bits, and the
// number of cells in any block fit in an Int.
pub const max_side = 1 << 31

pub type Side = Int where 0 <= it <= max_side

pub table Axis | other: Axis {
  rows         | :columns
  columns      | :rows
}

// Rows and columns are numbered from 0.
pub data Cell { row: Int, column: Int }

pub type TableError = bad_size(Int) | outside(Cell)

TableError is Shown {
  fn text(self) -> Text {
    match self {
      :bad_size(size) => "a table has 0 to {max_side} rows and columns, and not {size}"
      :outside(cell) => "the cell at row {cell.row}, column {cell.column} is outside the table"
    }
  }
}

pub type Table {
  pub readonly row_count: Side,
  pub readonly column_count: Side,
  // The filled cells, row by row and from left to right.
  pub readonly cells: List<Cell>,
  by_row: Lines,
  by_column: Lines,
}
  claim every cell in @cells { is_inside(cell, @row_count, @column_count) }
  claim every i in 1..@cells.size { comes_before(@cells[i - 1], @cells[i]) }

spec fn is_inside(cell: Cell, row_count: Int, column_count: Int) -> Bool {
  0 <= cell.row < row_count and 0 <= cell.column < column_count
}

spec fn comes_before(a: Cell, b: Cell) -> Bool {
  a.row < b.row or (a.row == b.row and a.column < b.column)
}

// Makes a table from its filled cells. They can be in any order, and one that's repeated counts
// once.
pub fn Table.new(row_count: Int, column_count: Int, filled: [Cell]) -> Table fails TableError {
  claim succeeds
    == (0 <= row_count <= max_side
      and 0 <= column_count <= max_side
      and every cell in filled { is_inside(cell, row_count, column_count) })
  claim if succeeds {
    result.row_count == row_count and result.column_count == column_count
  }

  claim if succeeds {
    every cell in filled { result.cells.has(cell) }
  }

  claim if succeeds {
    every cell in result.cells { filled.has(cell) }
  }

  rows = Side.of(row_count) else fail :bad_size(row_count)
  columns = Side.of(column_count) else fail :bad_size(column_count)
  for cell in filled {
    if not (0 <= cell.row < rows and 0 <= cell.column < columns) { fail :outside(cell) }
  }

  var cells = copy filled
  cells.sort_by_int(cell => cell.row * max_side + cell.column)
  cells.dedup()
  by_row = Lines.of(cells, :rows, rows)
  by_column = Lines.of(cells, :columns, columns)
  Table { row_count: rows, column_count: columns, cells, by_row, by_column }
}

// Says whether a cell is filled. One that's outside the table isn't.
pub fn Table.has(self, row: Int, column: Int) -> Bool {
  if not (0 <= row < @row_count) { return false }
  columns = @by_row.filled_in(row)
  columns.get(columns.partition_point(each => each < column)) is some(found) and found == column
}

internal fn Table.lines(self, axis: Axis) -> read Lines {
  match axis {
    :rows => @by_row
    :columns => @by_column
  }
}

// An index of the filled cells by row, or by column. A "line" is either, so that code can be
// written once for both.
internal type Lines { starts: List<Int>, positions: List<u32> }

fn Lines.of(cells: [Cell], axis: Axis, line_count: Side) -> Lines {
  var starts = List.filled(line_count + 1, 0)
  for cell in cells { starts[cell.along(axis) + 1] += 1 }
  for line in 0..line_count { starts[line + 1] += starts[line] }

  var next = copy starts, positions = List.filled(cells.size, u32(0))
  for cell in cells {
    line = cell.along(axis)
    positions[next[line]] = u32(cell.along(axis.other))
    next[line] += 1
  }

  Lines { starts, positions }
}

// Returns the positions of a line's filled cells, in rising order.
internal fn Lines.filled_in(self, line: Int) -> [u32] {
  @positions[@starts[line]..@starts[line + 1]]
}

fn Cell.along(self, axis: Axis) -> Int {
  match axis {
    :rows => @row
    :columns => @column
  }
}

// Makes a table whose rows are some of this one's lines, in the order given.
internal fn Table.select(self, axis: Axis, lines: [Int]) -> Table {
  var cells = List<Cell>()
  for row, line in lines {
    for column in @lines(axis).filled_in(line) { cells.push(Cell { row, column }) }
  }

  width = if axis is :rows { @column_count } else { @row_count }
  Table.new(lines.size, width, cells) catch e { panic("part of a table is a table, but {e}") }
}
