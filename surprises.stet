// Finds the cells that break their block's pattern.

import ./blocks { Blocks }
import ./tables { Cell }

// A filled cell in a mostly empty block, or an empty cell in a mostly full one.
pub data Surprise {
  cell: Cell,
  is_filled: Bool,
  // If one cell in n of the block is like this one, this is log2(n).
  bits: F64,
}

// Returns up to `limit` surprises, with the most surprising first, and ties by row and then column.
internal fn most_surprising(blocks: Blocks, limit: Size) -> List<Surprise> {
  var surprises = stray_cells(blocks) + holes(blocks)
  surprises.sort_by(each => (-each.bits, each.cell.row, each.cell.column))
  surprises.truncate(limit)
  surprises
}

fn stray_cells(blocks: Blocks) -> List<Surprise> {
  blocks.table.cells.filter_map(cell => {
    block = blocks.block(blocks.rows.group_of[cell.row], blocks.columns.group_of[cell.column])
    if block.filled >= block.empty() { return none }
    Surprise { cell, is_filled: true, bits: rarity(block.filled, block.area) }
  })
}

// This visits every cell of the mostly full blocks, which is under twice the table's filled cells.
fn holes(blocks: Blocks) -> List<Surprise> {
  columns_of = List.filled_by(blocks.columns.count(), group => blocks.columns.members(group))
  var holes = List<Surprise>()
  for row, row_group in blocks.rows.group_of {
    for column_group, columns in columns_of {
      block = blocks.block(row_group, column_group)
      if block.filled <= block.empty() { continue }
      for column in columns {
        if blocks.table.has(row, column) { continue }
        bits = rarity(block.empty(), block.area)
        holes.push(Surprise { cell: Cell { row, column }, is_filled: false, bits })
      }
    }
  }

  holes
}

fn rarity(alike: Int, area: Int) -> F64 { (F64(area) / F64(alike)).log2() }
