// Runs tables of a real size, where sides and areas are far beyond what the other tests reach.

import cocluster { Cell, Table, cluster }
import random

data Wrong { what: Text }

fn check(is_right: Bool, what: Str) {
  if not is_right { fail Wrong { what } }
}

// Row r mostly fills the columns that have the same remainder as it does.
fn planted_blocks_are_recovered() {
  var rng = random.new(1), cells = List<Cell>()
  for row in 0..100_000 {
    for _ in 0..20 {
      kind = if rng.chance(0.1) { rng.below(20) } else { row % 20 }
      cells.push(Cell { row, column: rng.below(2500) * 20 + kind })
    }
  }

  found = cluster(Table.new(100_000, 50_000, cells))
  for grouping in [found.rows(), found.columns()] {
    check(grouping.count() == 20, "there are 20 groups")
    for line, group in grouping.group_of {
      check(group == grouping.group_of[line % 20], "each line is with its kind")
    }
  }
}

fn long_sides_hold_a_few_cells() {
  side = 10_000_000
  cells = [0, side / 2, side - 1].map(line => Cell { row: line, column: line })
  found = cluster(Table.new(side, side, cells))
  check(found.length() == found.ungrouped_length, "it's left as one block")
  check(found.block(0, 0).area == side * side, "the block is the whole table")
  check(found.surprises(9).map(surprise => surprise.cell) == cells, "each cell is a surprise")
}

fn main() {
  planted_blocks_are_recovered()
  long_sides_hold_a_few_cells()
}
