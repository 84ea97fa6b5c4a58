// Runs tables of a real size, where sides and areas are far beyond what the other tests reach.

import cocluster { Cell, Table, cluster }
import /support/checks { check, check_groups_are_kinds }
import /support/kinds { twenty_kinds }

fn long_sides_hold_a_few_cells() {
  side = 10_000_000
  cells = [0, side / 2, side - 1].map(line => Cell { row: line, column: line })
  found = cluster(Table.new(side, side, cells))
  check(found.length() == found.ungrouped_length, "it's left as one block")
  check(found.block(0, 0).area == side * side, "the block is the whole table")
  check(found.surprises(9).map(surprise => surprise.cell) == cells, "each cell is a surprise")
}

fn main() {
  check_groups_are_kinds(cluster(twenty_kinds()), 20)
  long_sides_hold_a_few_cells()
}
