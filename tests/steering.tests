// Steers small tables through the package's public calls.

import cocluster { Cell, Clustering, Steering, SteeringError, Table, cluster, cluster_with }

fn table_of(height: Int, width: Int, is_filled: fn(Int, Int) -> Bool) -> Table {
  var cells = List<Cell>()
  for row in 0..height {
    for column in 0..width {
      if is_filled(row, column) { cells.push(Cell { row, column }) }
    }
  }

  Table.new(height, width, cells) catch e { panic("{e}") }
}

// Even rows fill the even columns and odd rows the odd ones, apart from one stray cell.
fn is_in_table_a(row: Int, column: Int) -> Bool { row % 2 == column % 2 or (row, column) == (2, 5) }

fn table_a() -> Table { table_of(8, 6, is_in_table_a) }

fn start(take labels: List<Int?>) -> Steering { Steering { labels: :start(labels) } }

fn bits(found: Clustering) -> Text { found.length().bits().to_fixed(2) }

fn is_same(a: Clustering, b: Clustering) -> Bool {
  a.rows().group_of == b.rows().group_of
    and a.columns().group_of == b.columns().group_of
    and a.length().bits() == b.length().bits()
    and a.ungrouped_length.bits() == b.ungrouped_length.bits()
    and a.surprises(99) == b.surprises(99)
}

test "with no steering, the answer is the usual one" {
  found = cluster_with(table_a())
  expect is_same(found, cluster(table_a()))
  expect bits(found) == "44.52" and found.ungrouped_length.bits().to_fixed(2) == "55.55"
}

test "a poor start is left for the usual answer" {
  found = cluster_with(table_a(), start([0, 0, 0, 0, 1, 1, 1, 1]), start([0, 0, 0, 1, 1, 1]))
  expect is_same(found, cluster(table_a()))
}

test "a start's lines with no label begin as one more group" {
  found = cluster_with(table_a(), start([4, none, 4, none, 4, none, 4, none]))
  expect is_same(found, cluster(table_a()))
}

test "a start that no one step improves is dropped if it's longer than one block" {
  // Any two lines differ in half their cells, so it costs more to merge them than it saves.
  table = table_of(32, 32, (r, c) => u32(r & c).count_ones() % 2 == 1)
  lines = start(List.filled_by(32, line => some(Int(line))))
  found = cluster_with(table, lines, lines)
  expect is_same(found, cluster(table))
}

test "a list of the wrong length is refused" {
  expect cluster_with(table_a(), start([0, 1, 0, 1, 0, 1, 0])) fails :wrong_length(:rows, 7, 8)
  expect cluster_with(table_a(), columns: start([])) fails :wrong_length(:columns, 0, 6)
  expect "{SteeringError.wrong_length(:rows, 7, 8)}"
    == "the table has 8 rows, but their list of labels has 7 entries"
}

test "labels that would begin with over 10 million blocks are refused" {
  lines = start(List.filled_by(4000, line => some(Int(line))))
  expect cluster_with(Table.new(4000, 4000, []), lines, lines) fails :too_many_blocks(4000, 4000)
}
