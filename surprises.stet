// Finds the cells that break their block's pattern.

import ./blocks { Blocks }
import ./tables { Cell }

// A filled cell in a mostly empty block, or an empty cell in a mostly full one.
pub data Surprise {
  cell: Cell,
  is_filled: Bool,
  // If one cell in n of the block is like this one, this is log2(n).
  bits: F64,
}

// Returns up to `limit` surprises, with the most surprising first, and ties by row and then column.
internal fn most_surprising(blocks: Blocks, limit: Size) -> List<Surprise> {
  claim every surprise in result { is_true_of(blocks, surprise) }
  claim result.size <= limit and has_the_top(blocks, result, limit)
  claim is_ranked(result) and result.all_distinct(surprise => surprise.cell)

  var surprises = stray_cells(blocks) + holes(blocks)
  prove every cell: Cell {
    if breaks_pattern(blocks, cell) { lists(surprises, cell) }
  }

  surprises.sort_by(each => (-each.bits, each.cell.row, each.cell.column))
  prove every surprise in surprises { is_true_of(blocks, surprise) }
  prove every cell: Cell {
    if breaks_pattern(blocks, cell) { lists(surprises, cell) }
  }

  prove is_ranked(surprises)
  surprises.truncate(limit)
  surprises
}

// The cell is in the table, and fewer than half of its block's cells are like it.
spec fn breaks_pattern(blocks: Blocks, cell: Cell) -> Bool {
  0 <= cell.row < blocks.table.row_count
    and 0 <= cell.column < blocks.table.column_count
    and 2 * cells_like(blocks, cell) < area_around(blocks, cell)
}

// How many cells of its block are filled, if this one is, or else how many are empty.
spec fn cells_like(blocks: Blocks, cell: Cell) -> Int {
  row_group = blocks.rows.group_of.get(cell.row) else return 0
  column_group = blocks.columns.group_of.get(cell.column) else return 0
  filled = blocks.filled[row_group][column_group]
  if blocks.table.cells.has(cell) { filled } else { area_around(blocks, cell) - filled }
}

// The area of a cell's block.
spec fn area_around(blocks: Blocks, cell: Cell) -> Int {
  row_group = blocks.rows.group_of.get(cell.row) else return 0
  column_group = blocks.columns.group_of.get(cell.column) else return 0
  blocks.rows.sizes[row_group] * blocks.columns.sizes[column_group]
}

// The cell breaks its block's pattern, and the surprise says rightly how, and how rare that is.
internal spec fn is_true_of(blocks: Blocks, surprise: Surprise) -> Bool {
  breaks_pattern(blocks, surprise.cell)
    and surprise.is_filled == blocks.table.cells.has(surprise.cell)
    and identical(surprise.bits, bits_of(blocks, surprise.cell))
}

spec fn bits_of(blocks: Blocks, cell: Cell) -> F64 {
  (F64(area_around(blocks, cell)) / F64(cells_like(blocks, cell))).log2()
}

// A cell that breaks its block's pattern is only left out of a full list, after all that are in it.
internal spec fn has_the_top(blocks: Blocks, surprises: [Surprise], limit: Int) -> Bool {
  every cell: Cell {
    if breaks_pattern(blocks, cell) and not lists(surprises, cell) {
      surprises.size == limit
        and every listed in surprises { may_precede(listed, cell, bits_of(blocks, cell)) }
    }
  }
}

internal spec fn is_ranked(surprises: [Surprise]) -> Bool {
  every at, later in surprises {
    every earlier in surprises[..at] { may_precede(earlier, later.cell, later.bits) }
  }
}

// The cell isn't more surprising than this one, and if they tie, it's no earlier in the table.
spec fn may_precede(surprise: Surprise, cell: Cell, bits: F64) -> Bool {
  not (bits > surprise.bits)
    and (bits != surprise.bits
      or (surprise.cell.row, surprise.cell.column) <= (cell.row, cell.column))
}

spec fn lists(surprises: [Surprise], cell: Cell) -> Bool {
  any surprise in surprises { surprise.cell == cell }
}

fn stray_cells(blocks: Blocks) -> List<Surprise> {
  claim every surprise in result { is_true_of(blocks, surprise) and surprise.is_filled }
  claim result.all_distinct(surprise => surprise.cell)
  claim every cell in blocks.table.cells {
    if breaks_pattern(blocks, cell) { lists(result, cell) }
  }

  prove blocks.table.cells.all_distinct(cell => cell)
  var strays = List<Surprise>()
  for at, cell in blocks.table.cells {
    invariant strays.all_distinct(stray => stray.cell)
    invariant every stray in strays { is_true_of(blocks, stray) and stray.is_filled }
    invariant every stray in strays { blocks.table.cells[..at].has(stray.cell) }
    invariant every done in blocks.table.cells[..at] {
      if breaks_pattern(blocks, done) { lists(strays, done) }
    }

    block = blocks.block(blocks.rows.group_of[cell.row], blocks.columns.group_of[cell.column])
    if block.filled >= block.empty() { continue }
    strays.push(Surprise { cell, is_filled: true, bits: rarity(block.filled, block.area) })
  }

  strays
}

spec fn is_hole(blocks: Blocks, cell: Cell) -> Bool {
  breaks_pattern(blocks, cell) and not blocks.table.cells.has(cell)
}

// This visits every cell of the mostly full blocks, which is under twice the table's filled cells.
fn holes(blocks: Blocks) -> List<Surprise> {
  claim every surprise in result { is_true_of(blocks, surprise) and not surprise.is_filled }
  claim result.all_distinct(surprise => surprise.cell)
  claim every cell: Cell {
    if is_hole(blocks, cell) { lists(result, cell) }
  }

  columns_of = List.filled_by(blocks.columns.count(), group => blocks.columns.members(group))
  var holes = List<Surprise>()
  for row, row_group in blocks.rows.group_of {
    invariant are_holes_before(blocks, holes, row, 0, [])

    for column_group, columns in columns_of {
      invariant are_holes_before(blocks, holes, row, column_group, [])

      block = blocks.block(row_group, column_group)
      if block.filled <= block.empty() { continue }
      for at, column in columns {
        invariant are_holes_before(blocks, holes, row, column_group, columns[..at])

        if blocks.table.has(row, column) { continue }
        bits = rarity(block.empty(), block.area)
        holes.push(Surprise { cell: Cell { row, column }, is_filled: false, bits })
      }
    }
  }

  holes
}

// The list has just the holes that have been passed, once each.
spec fn are_holes_before(
  blocks: Blocks,
  holes: [Surprise],
  row: Int,
  group: Int,
  done: [Int],
) -> Bool {
  holes.all_distinct(hole => hole.cell)
    and every hole in holes {
      is_true_of(blocks, hole)
        and not hole.is_filled
        and is_passed(blocks, hole.cell, row, group, done)
    }
    and every cell: Cell {
      if is_hole(blocks, cell) and is_passed(blocks, cell, row, group, done) { lists(holes, cell) }
    }
}

// The cell is in an earlier row, or an earlier column group of this row, or a column that's done.
spec fn is_passed(blocks: Blocks, cell: Cell, row: Int, group: Int, done: [Int]) -> Bool {
  cell_group = blocks.columns.group_of.get(cell.column) else return false
  cell.row < row or (cell.row == row and (cell_group < group or done.has(cell.column)))
}

fn rarity(alike: Int, area: Int) -> F64 { (F64(area) / F64(alike)).log2() }
