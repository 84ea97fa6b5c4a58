// Tables for the other tests.

import ./blocks { Blocks }
import ./groupings { Grouping }
import ./tables { Cell, Table }

// Makes a table from a picture, with a string for each row and a # for each filled cell.
pub fn drawn(picture: [Str]) -> Table {
  var cells = List<Cell>()
  for row, line in picture {
    for column, mark in line.bytes {
      if mark == '#' { cells.push(Cell { row, column }) }
    }
  }

  Table.new(picture.size, picture[0].size, cells) catch e { panic("{e}") }
}

// Cuts a table into blocks, given a label for each row and each column.
pub fn cut(table: Table, rows: [Int], columns: [Int]) -> Blocks {
  Blocks.of(Frozen.of(table), grouped(rows), grouped(columns))
}

pub fn grouped(labels: [Int]) -> Grouping { Grouping.of(labels, (labels.max() else 0) + 1) }
