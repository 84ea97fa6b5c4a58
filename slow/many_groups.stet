// Checks that a small table with many groups doesn't take far longer than a large one with none.
// It compares times, so it's kept out of the gate. Build it with `stet build`, and run it alone.

import cocluster { Cell, Table, cluster }
import random
import /support/checks { check }

// Each row is one of these kinds, as when tests share a list of the features that they use.
fn repeated_rows(kinds: Int, repeats: Int) -> Table {
  var rng = random.new(1), cells = List<Cell>()
  for kind in 0..kinds {
    for column in 0..100 {
      // The later columns are used more often.
      if not rng.chance(0.05 + 0.003 * F64(column)) { continue }
      for repeat in 0..repeats { cells.push(Cell { row: repeats * kind + repeat, column }) }
    }
  }

  Table.new(kinds * repeats, 100, cells)
}

fn turned(table: Table) -> Table {
  cells = table.cells.map(cell => Cell { row: cell.column, column: cell.row })
  Table.new(table.column_count, table.row_count, cells)
}

fn noise() -> Table {
  var rng = random.new(1)
  cells = List.filled_by(2_000_000, at => Cell { row: at / 20, column: rng.below(50_000) })
  Table.new(100_000, 50_000, cells)
}

// Returns the seconds that it takes to find at least this many blocks.
fn seconds_for(name: Str, table: Table, least_blocks: Int) -> F64 {
  start = Clock.monotonic()
  found = cluster(table)
  seconds = (Clock.monotonic() - start).float_seconds()
  (height, width) = (found.rows().count(), found.columns().count())
  Console.print("{name}: {height} x {width} groups in {seconds.to_fixed(1)} s")
  check(height * width >= least_blocks, "{name}: at least {least_blocks} blocks are found")
  seconds
}

fn main() {
  limit = 6.0 * seconds_for("noise", noise(), 1)
  for (kinds, repeats) in [(500, 40), (1000, 20)] {
    table = repeated_rows(kinds, repeats)
    rows = seconds_for("{kinds} kinds of row", table, 50 * kinds)
    columns = seconds_for("{kinds} kinds of column", turned(table), 50 * kinds)
    check(max(rows, columns) <= limit, "it takes at most six times as long as noise")
  }
}
