// Makes tables for the tests and the scripts. A "kind" is a true group of rows or columns, which a
// table is made from and the search should find.

import cocluster { Cell, Table }
import random

// Row r mostly fills the columns that have the same remainder as it does, with 2 million in all.
pub fn twenty_kinds() -> Table {
  var rng = random.new(1), cells = List<Cell>()
  for row in 0..100_000 {
    for _ in 0..20 {
      kind = if rng.chance(0.1) { rng.below(20) } else { row % 20 }
      cells.push(Cell { row, column: rng.below(2500) * 20 + kind })
    }
  }

  Table.new(100_000, 50_000, cells) catch e { panic("{e}") }
}
