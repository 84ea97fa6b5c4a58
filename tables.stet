// A sparse yes-or-no table, which stores only its filled cells.

// The most rows, or columns, that a table can have. It lets a position fit in 32 bits, and the
// number of cells in any block fit in an Int.
pub const max_side = 1 << 31

pub type Side = Int where 0 <= it <= max_side

pub table Axis | other: Axis {
  rows         | :columns
  columns      | :rows
}

// Rows and columns are numbered from 0.
pub data Cell { row: Int, column: Int }

pub type TableError = bad_size(Int) | outside(Cell)

TableError is Shown {
  fn text(self) -> Text {
    match self {
      :bad_size(size) => "a table has 0 to {max_side} rows and columns, and not {size}"
      :outside(cell) => "the cell at row {cell.row}, column {cell.column} is outside the table"
    }
  }
}

pub type Table {
  pub readonly row_count: Side,
  pub readonly column_count: Side,
  // The filled cells, row by row and from left to right.
  pub readonly cells: List<Cell>,
  by_row: Lines,
  by_column: Lines,
}
  claim every cell in @cells { is_inside(cell, @row_count, @column_count) }
  claim every i in 1..@cells.size { comes_before(@cells[i - 1], @cells[i]) }
  claim is_index_of(@by_row, @cells, :rows, @row_count)
  claim is_index_of(@by_column, @cells, :columns, @column_count)

spec fn is_inside(cell: Cell, row_count: Int, column_count: Int) -> Bool {
  0 <= cell.row < row_count and 0 <= cell.column < column_count
}

spec fn comes_before(a: Cell, b: Cell) -> Bool {
  a.row < b.row or (a.row == b.row and a.column < b.column)
}

// Each line's part of the index lists just that line's filled cells, in order.
spec fn is_index_of(lines: Lines, cells: [Cell], axis: Axis, line_count: Int) -> Bool {
  opaque
  lines.starts.size == line_count + 1 and every line in 0..line_count {
    lists(
      lines.positions,
      lines.starts[line],
      lines.starts[line + 1],
      positions_in(cells, axis, line),
    )
  }
}

spec fn lists(positions: [u32], start: Int, end: Int, expected: [Int]) -> Bool {
  0 <= start
    and end == start + expected.size
    and end <= positions.size
    and every at in start..end { positions[at] == expected[at - start] }
}

// Where a line's filled cells are along it.
spec fn positions_in(cells: [Cell], axis: Axis, line: Int) -> [Int] {
  cells.filter(cell => cell.along(axis) == line).map(cell => cell.along(axis.other))
}

// Makes a table from its filled cells. They can be in any order, and one that's repeated counts
// once. Each row and column takes up to 16 bytes here, even if it has no filled cell.
pub fn Table.new(row_count: Int, column_count: Int, filled: [Cell]) -> Table fails TableError {
  claim succeeds
    == (0 <= row_count <= max_side
      and 0 <= column_count <= max_side
      and every cell in filled { is_inside(cell, row_count, column_count) })
  claim if succeeds {
    result.row_count == row_count and result.column_count == column_count
  }

  claim if succeeds {
    every cell in filled { result.cells.has(cell) }
  }

  claim if succeeds {
    every cell in result.cells { filled.has(cell) }
  }

  rows = Side.of(row_count) else fail :bad_size(row_count)
  columns = Side.of(column_count) else fail :bad_size(column_count)
  for cell in filled {
    if not (0 <= cell.row < rows and 0 <= cell.column < columns) { fail :outside(cell) }
  }

  var cells = copy filled
  cells.sort_by_int(cell => cell.row * max_side + cell.column)
  cells.dedup()
  by_row = Lines.of(cells, :rows, rows)
  by_column = Lines.of(cells, :columns, columns)
  Table { row_count: rows, column_count: columns, cells, by_row, by_column }
}

// Says whether a cell is filled. One that's outside the table isn't.
pub fn Table.has(self, row: Int, column: Int) -> Bool {
  claim never panics
  claim result == @cells.has(Cell { row, column })

  if not (0 <= row < @row_count) { return false }
  columns = @by_row.filled_in(row)
  proof positions_rise(@cells, :rows, row)
  spec expected = positions_in(@cells, :rows, row)
  prove columns.size == expected.size and every at, each in expected { columns[at] == each }
  columns.get(columns.partition_point(each => each < column)) is some(found) and found == column
}

fn Table.line_count(self, axis: Axis) -> Side {
  if axis is :rows { @row_count } else { @column_count }
}

internal fn Table.lines(self, axis: Axis) -> read Lines {
  claim every line in 0..@line_count(axis) {
    result.filled_in(line).map(position => Int(position)) == positions_in(@cells, axis, line)
  }

  match axis {
    :rows => @by_row
    :columns => @by_column
  }
}

// An index of the filled cells by row, or by column. A "line" is either, so that code can be
// written once for both.
internal type Lines { starts: List<Int>, positions: List<u32> }

fn Lines.of(cells: [Cell], axis: Axis, line_count: Side) -> Lines {
  proved require every cell in cells { 0 <= cell.along(axis) < line_count }
  claim is_index_of(result, cells, axis, line_count)

  starts = line_starts(cells, axis, line_count)
  prove every line in 0..line_count {
    starts[line + 1] == starts[line] + cells.count(cell => cell.along(axis) == line)
  }

  // The lines' parts don't overlap, so writing to one leaves the others alone.
  prove every a, start in starts {
    every b in a..starts.size { start <= starts[b] }
  }

  var next = copy starts, positions = List.filled(cells.size, u32(0))
  for at, cell in cells {
    invariant every each in 0..line_count {
      next[each] == starts[each] + cells[..at].count(other => other.along(axis) == each)
    }

    invariant every each in 0..line_count {
      lists(positions, starts[each], next[each], positions_in(cells[..at], axis, each))
    }

    line = cell.along(axis)
    prove cells[..at].count(other => other.along(axis) == line)
      < cells.count(other => other.along(axis) == line)
    prove every each in 0..line_count {
      positions_in(cells[..at + 1], axis, each)
        == if each == line {
          positions_in(cells[..at], axis, each) + [cell.along(axis.other)]
        } else {
          positions_in(cells[..at], axis, each)
        }
    }

    positions[next[line]] = u32(cell.along(axis.other))
    next[line] += 1
  }

  Lines { starts, positions }
}

// Returns where each line's part of the index starts, and then where the last one ends.
fn line_starts(cells: [Cell], axis: Axis, line_count: Side) -> List<Int> {
  proved require every cell in cells { 0 <= cell.along(axis) < line_count }
  claim result.size == line_count + 1
  claim every line, start in result { start == cells.count(cell => cell.along(axis) < line) }

  var starts = List.filled(line_count + 1, 0)
  for at, cell in cells {
    // Each line's cells are counted in the entry after its own.
    invariant every line, count in starts {
      count == cells[..at].count(each => each.along(axis) == line - 1)
    }

    starts[cell.along(axis) + 1] += 1
  }

  for line in 0..line_count {
    // Each entry up to here is a running total, and each later one is still one line's count.
    invariant every done in 0..=line {
      starts[done] == cells.count(cell => cell.along(axis) < done)
    }

    invariant every left in line + 1..=line_count {
      starts[left] == cells.count(cell => cell.along(axis) == left - 1)
    }

    starts[line + 1] += starts[line]
  }

  starts
}

// Returns the positions of a line's filled cells, in rising order.
internal fn Lines.filled_in(self, line: Int) -> [u32] {
  @positions[@starts[line]..@starts[line + 1]]
}

fn Cell.along(self, axis: Axis) -> Int {
  match axis {
    :rows => @row
    :columns => @column
  }
}

// Makes a table whose rows are some of this one's lines, in the order given.
internal fn Table.select(self, axis: Axis, lines: [Int]) -> Table {
  claim result.row_count == lines.size and result.column_count == @line_count(axis.other)
  claim every cell in result.cells { positions_in(@cells, axis, lines[cell.row]).has(cell.column) }
  claim every row, line in lines {
    every column in positions_in(@cells, axis, line) { result.cells.has(Cell { row, column }) }
  }

  var cells = List<Cell>()
  for row, line in lines {
    // No earlier line has lost a cell.
    invariant every done in 0..row {
      every column in positions_in(@cells, axis, lines[done]) {
        cells.has(Cell { row: done, column })
      }
    }

    spec before = cells
    for at, column in @lines(axis).filled_in(line) {
      invariant cells
        == before + positions_in(@cells, axis, line)[..at].map(each => Cell { row, column: each })

      cells.push(Cell { row, column })
    }
  }

  Table.new(lines.size, @line_count(axis.other), cells) catch e {
    panic("part of a table is a table, but {e}")
  }
}

proof fn positions_rise(cells: [Cell], axis: Axis, line: Int) {
  require every i in 1..cells.size { comes_before(cells[i - 1], cells[i]) }

  spec positions = positions_in(cells, axis, line)
  claim every j in 0..positions.size {
    every i in 0..j { positions[i] < positions[j] }
  }

  prove every j in 0..cells.size {
    every i in 0..j { comes_before(cells[i], cells[j]) }
  }
}
