type Position = Int where 0 <= it < 5

fn at(row: Int, column: Int) -> Cell { Cell { row, column } }

test "cells are put in order, and a repeated one counts once" {
  table = Table.new(2, 3, [at(1, 0), at(0, 2), at(1, 0), at(0, 1)])
  expect table.cells == [at(0, 1), at(0, 2), at(1, 0)]
}

test "a cell outside the table is refused" {
  cell = each(at(-1, 0), at(0, -1), at(2, 0), at(0, 3), at(Int.max_value(), Int.min_value()))
  expect Table.new(2, 3, [at(0, 0), cell]) fails :outside(_)
}

test "the first cell that's outside is named" {
  expect Table.new(2, 3, [at(0, 0), at(5, 1), at(2, 0)]) fails :outside(Cell { row: 5, column: 1 })
}

test "an impossible size is refused" {
  expect Table.new(-1, 3, []) fails :bad_size(-1)
  expect Table.new(3, 2_147_483_649, []) fails :bad_size(2_147_483_649)
}

test "a failure says what was wrong" {
  expect "{TableError.outside(at(2, 7))}" == "the cell at row 2, column 7 is outside the table"
  expect "{TableError.bad_size(-1)}" == "a table has 0 to 2147483648 rows and columns, and not -1"
}

test "rows and columns both list just the given cells" (pairs: List<(Position, Position)>) {
  given = pairs.map(((row, column)) => at(row, column))
  table = Table.new(5, 6, given)
  for row in -1..=5 {
    for column in -1..=6 { expect table.has(row, column) == given.has(at(row, column)) }
  }

  all = [0, 1, 2, 3, 4]
  for line in all {
    in_row = table.lines(:rows).filled_in(line).map(column => Int(column))
    in_column = table.lines(:columns).filled_in(line).map(row => Int(row))
    expect in_row == all.filter(column => given.has(at(line, column)))
    expect in_column == all.filter(row => given.has(at(row, line)))
  }
}

test "selected rows or columns become the rows of a new table" {
  table = Table.new(3, 2, [at(0, 1), at(2, 0), at(2, 1)])
  expect table.select(:rows, [1, 2]).cells == [at(1, 0), at(1, 1)]
  turned = table.select(:columns, [1])
  expect (turned.row_count, turned.column_count) == (1, 3) and turned.cells == [at(0, 0), at(0, 2)]
}
