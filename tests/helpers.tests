// The tables that the tests of steering share, and how they compare answers.

import cocluster { Clustering, Table }
import random
import /support/kinds { Shop, in_runs, table_by_kinds, table_of }

// Even rows fill the even columns and odd rows the odd ones, apart from one stray cell.
pub fn is_in_table_a(row: Int, column: Int) -> Bool {
  row % 2 == column % 2 or (row, column) == (2, 5)
}

pub fn table_a() -> Table { table_of(8, 6, is_in_table_a) }

// Full blocks of 8, 6 and 4 lines a side, down the diagonal.
pub fn block_of(line: Int) -> Int { Int(line >= 8) + Int(line >= 14) }

pub fn three_blocks() -> Table { table_of(18, 18, (r, c) => block_of(r) == block_of(c)) }

// Full or empty blocks of these heights and widths, with a # in the picture for each full one.
pub fn blocks_of(heights: [Int], widths: [Int], picture: [Str]) -> Table {
  table_by_kinds(in_runs(heights), in_runs(widths), (r, c) => picture[r][c] == '#')
}

// A shop with 500 customers and 100 products of each kind.
pub fn shop(seed: Int, kinds: Int = 10) -> Table {
  var rng = random.new(seed)
  Shop { kinds }.sales(edit rng)
}

pub fn bits(found: Clustering) -> Text { found.length().bits().to_fixed(2) }

pub fn is_same(a: Clustering, b: Clustering) -> Bool {
  a.rows().group_of == b.rows().group_of
    and a.columns().group_of == b.columns().group_of
    and a.length().bits() == b.length().bits()
    and a.ungrouped_length.bits() == b.ungrouped_length.bits()
    and a.surprises(99) == b.surprises(99)
}
