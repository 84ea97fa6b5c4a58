// Finds the kinds of shopper in a small record of who bought what.

import cocluster { Cell, Clustering, Table, cluster }

const baskets: List<(Text, Text)> = [
  ("Ada", "flour sugar butter yeast eggs"),
  ("Ben", "tent stove rope torch map"),
  ("Cleo", "seeds trowel gloves compost"),
  ("Dev", "yeast flour eggs butter sugar"),
  ("Edie", "map torch tent rope stove"),
  ("Finn", "butter eggs flour sugar"),
  ("Gus", "compost gloves seeds trowel rope"),
  ("Hana", "rope map stove tent torch"),
  ("Ivo", "sugar yeast butter flour eggs"),
  ("Jo", "trowel seeds compost gloves"),
  ("Kit", "stove tent map torch rope"),
  ("Lena", "eggs butter yeast sugar flour"),
  ("Max", "gloves compost trowel seeds"),
  ("Nia", "torch rope tent map stove"),
  ("Omar", "flour eggs sugar yeast butter"),
  ("Pia", "seeds gloves trowel compost"),
]

fn main() {
  // The package knows rows and columns by number, so the names stay in lists of our own.
  customers = baskets.map(basket => basket.0)
  products = Set.of(baskets.flat_map(basket => basket.1.words().list())).keys().sorted()
  column_of = Map.of_pairs(List.filled_by(products.size, column => (products[column], column)))
  var cells = List<Cell>()
  for row, (_, basket) in baskets {
    for product in basket.words() {
      cells.push(Cell { row, column: column_of.get(product) else panic("every product is listed") })
    }
  }

  found = cluster(Table.new(customers.size, products.size, cells))
  draw(found, customers)

  Console.print("")
  for row_group in 0..found.rows().count() {
    for column_group in 0..found.columns().count() {
      density = found.block(row_group, column_group).density()
      if density < 0.5 { continue }
      who = found.rows().members(row_group).map(row => customers[row]).join(", ")
      what = found.columns().members(column_group).map(column => products[column]).join(", ")
      Console.print("{who} buy {what} ({(100.0 * density).to_fixed(0)}% full)")
    }
  }

  Console.print("")
  for surprise in found.surprises(5) {
    verb = if surprise.is_filled { "bought" } else { "didn't buy" }
    what = "{customers[surprise.cell.row]} {verb} {products[surprise.cell.column]}"
    Console.print("{what} ({surprise.bits.to_fixed(1)} bits of surprise)")
  }

  before = found.ungrouped_length.bits().to_fixed(0)
  Console.print(
    "\nThe groups take the table from {before} bits to {found.length().bits().to_fixed(0)}."
  )
}

// Prints the table in display order, with a gap between groups.
fn draw(found: Clustering, row_names: [Text]) {
  for row_group in 0..found.rows().count() {
    if row_group > 0 { Console.print("") }
    for row in found.rows().members(row_group) {
      var line = row_names[row].pad_end(4)
      for column_group in 0..found.columns().count() {
        line.add("  ")
        for column in found.columns().members(column_group) {
          line.add(if found.table().has(row, column) { "#" } else { "." })
        }
      }

      Console.print(line)
    }
  }
}
