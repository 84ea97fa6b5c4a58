// Starts large tables from a label for each line, where the kinds take turns.

import cocluster { Cell, Table, cluster_with }
import random
import /support/checks { check, check_groups_are_kinds }
import /support/steerings { each_apart }

// Runs 100,000 rows by `width` columns, or the same on its side. A line's kind is its number modulo
// `kinds`, and each row fills a random `filled` of its kind's columns. Returns the length.
fn finds_kinds(width: Int, kinds: Int, filled: Int, is_turned: Bool) -> Text {
  var rng = random.new(1)
  var cells = List<Cell>()
  var ranks = List.filled_by(width / kinds, at => Int(at))
  for row in 0..100_000 {
    rng.shuffle(edit ranks)
    for rank in ranks[..filled] { cells.push(Cell { row, column: rank * kinds + row % kinds }) }
  }

  found = if is_turned {
    turned = cells.map(cell => Cell { row: cell.column, column: cell.row })
    cluster_with(Table.new(width, 100_000, turned), columns: each_apart(100_000))
  } else {
    cluster_with(Table.new(100_000, width, cells), each_apart(100_000))
  }

  check_groups_are_kinds(found, kinds)
  found.length().bits().to_fixed(2)
}

fn main() {
  for is_turned in [false, true] {
    bits = finds_kinds(width: 80, kinds: 4, filled: 20, is_turned)
    check(bits == "200540.34", "four full blocks take 200540.34 bits, and not {bits}")
  }

  _ = finds_kinds(width: 1000, kinds: 10, filled: 50, is_turned: false)
}
