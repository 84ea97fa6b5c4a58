// Tables and blocks for the modules' own tests.

import random
import ./blocks { Blocks }
import ./groupings { Grouping }
import ./support/kinds { shuffled, table_by_kinds, table_of }
import ./tables { Cell, Table }

// Makes a table from a picture, with a string for each row and a # for each filled cell.
pub fn drawn(picture: [Str]) -> Table {
  table_of(picture.size, picture[0].size, (row, column) => picture[row][column] == '#')
}

// Two full blocks, of 4 by 4 and 4 by 6.
pub fn two_blocks() -> Table {
  drawn([
    "####......",
    "####......",
    "####......",
    "####......",
    "....######",
    "....######",
    "....######",
    "....######",
  ])
}

// Cuts a table into blocks, given a label for each row and each column.
pub fn cut(table: Table, rows: [Int], columns: [Int]) -> Blocks {
  Blocks.of(Frozen.of(table), grouped(rows), grouped(columns))
}

pub fn grouped(labels: [Int]) -> Grouping { Grouping.of(labels, (labels.max() else 0) + 1) }

// A random table, with the groups that it was made from.
pub data Planted { table: Table, rows: List<Int>, columns: List<Int> }

// Makes shuffled groups of the given sizes, and fills each block's cells with the given chance.
pub fn plant(seed: Int, heights: [Int], widths: [Int], chance: fn(Int, Int) -> F64) -> Planted {
  var rng = random.new(seed)
  rows = shuffled(edit rng, heights)
  columns = shuffled(edit rng, widths)
  table = table_by_kinds(rows, columns, (r, c) => rng.chance(chance(r, c)))
  Planted { table, rows, columns }
}

// Shops of the same size, whose customers are the rows and whose products are the columns.
pub data Market {
  shops: Int,
  customers: Int,
  products: Int,
  // How many different products each customer buys.
  basket: Int,
  // The chance that a purchase is made in any shop, and not in the customer's own.
  wandering: F64 = 0.0,
  // A higher power crowds more of the purchases into each shop's first few products.
  skew: F64 = 1.0,
}

// Makes a table of who bought what. Line n belongs to shop n % shops.
pub fn Market.sales(self, seed: Int) -> Table {
  var rng = random.new(seed), cells = List<Cell>()
  for row in 0..@shops * @customers {
    var bought = Set<Int>()
    while bought.size < @basket {
      shop = if rng.chance(@wandering) { rng.below(@shops) } else { row % @shops }
      rank = (rng.float().pow(@skew) * F64(@products)).floor().to_int() else panic("it's finite")
      bought.add(rank * @shops + shop)
    }

    for column in bought { cells.push(Cell { row, column }) }
  }

  Table.new(@shops * @customers, @shops * @products, cells) catch e { panic("{e}") }
}
