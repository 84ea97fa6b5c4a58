import ./samples { Market, drawn, plant }
import ./support/kinds { share_told_apart, table_of }

test "a shuffled table is sorted into its blocks" {
  found = cluster(drawn([
    "#..#.#..#.",
    ".##.#.##.#",
    ".##.#.##.#",
    "#..#.#..#.",
    ".##.#.#..#",
    "#..#.#..#.",
    ".##.#.##.#",
    "#..#.#..#.",
  ]))

  expect found.rows().group_of == [1, 0, 0, 1, 0, 1, 0, 1]
  expect found.columns().group_of == [1, 0, 0, 1, 0, 1, 0, 0, 1, 0]
  expect found.rows().display_order() == [1, 2, 4, 6, 0, 3, 5, 7]
  expect found.columns().display_order() == [1, 2, 4, 6, 7, 9, 0, 3, 5, 8]
  expect found.block(0, 0) == Block { filled: 23, area: 24 }
  expect found.block(0, 1).density() == 0.0 and found.block(1, 1).density() == 1.0
  expect found.length().bits() < found.ungrouped_length.bits()
  expect found.surprises(5).map(each => (each.cell.row, each.cell.column)) == [(4, 7)]
}

test "the fullest block is shown first, and the empty lines last" {
  found = cluster(table_of(16, 15, (r, c) => (2 <= r <= 7 and 3 <= c <= 7) or (r >= 8 and c >= 8)))
  expect found.rows().display_order() == [8, 9, 10, 11, 12, 13, 14, 15, 2, 3, 4, 5, 6, 7, 0, 1]
  expect found.columns().display_order() == [8, 9, 10, 11, 12, 13, 14, 3, 4, 5, 6, 7, 0, 1, 2]
  expect found.rows().count() == 3 and found.columns().count() == 3
  expect found.length().bits().to_fixed(2) == "108.70" and found.surprises(9).is_empty()
}

test "a table with no rows or no columns has no groups on that side" {
  (rows, columns) = each((0, 0), (0, 3), (3, 0))
  found = cluster(Table.new(rows, columns, []))
  expect found.rows().count() == min(rows, 1) and found.columns().count() == min(columns, 1)
}

test "a table with no rows still has a length, and an order for its columns" {
  found = cluster(Table.new(0, 3, []))
  expect found.length().bits().to_fixed(2) == "1.00"
  expect found.columns().display_order() == [0, 1, 2] and found.surprises(9).is_empty()
  expect cluster(Table.new(0, 0, [])).length().bits().to_fixed(2) == "0.00"
}

test "an empty or a full table is one block" {
  found = cluster(drawn(List.filled(each(1, 9), each(".", "#", ".........", "#########"))))
  expect found.rows().count() == 1 and found.columns().count() == 1
  expect found.length() == found.ungrouped_length and found.length().cell_bits() == 0.0
}

test "the answer doesn't depend on the order in which the cells were given" {
  table = plant(3, [15, 25], [20, 10, 10], (r, c) => if r == c { 0.7 } else { 0.2 }).table
  first = cluster(table)
  second = cluster(Table.new(40, 40, table.cells.reversed()))
  expect first.rows() == second.rows() and first.columns() == second.columns()
}

test "two shops that share nothing are told apart, though each customer buys only three things" {
  market = Market { shops: 2, customers: 5000, products: 5000, basket: 3 }
  found = cluster(market.sales(1))
  expect found.rows().count() == 2 and found.columns().count() == 2
  expect share_told_apart(found.rows(), market.shops) > 0.99
}

test "twenty shops that share nothing are told apart, though each has its best-sellers" {
  market = Market { shops: 20, customers: 500, products: 200, basket: 3, skew: 3.0 }
  expect share_told_apart(cluster(market.sales(1)).rows(), market.shops) > 0.95
}
