import ./labellings { Labelling }
import ./rules { Rule }
import ./samples { Market, Planted, cut, drawn, plant }
import ./support/kinds { same_groups, share_told_apart }
import ./tables { Cell, Table }

fn searched(table: Table) -> Blocks {
  var blocks = Blocks.whole(Frozen.of(table))
  shorten(edit blocks)
  blocks
}

fn is_recovered(planted: Planted) -> Bool {
  found = searched(planted.table)
  same_groups(found.rows.group_of, planted.rows)
    and same_groups(found.columns.group_of, planted.columns)
}

fn diagonal(row: Int, column: Int, inside: F64, outside: F64) -> F64 {
  if row == column { inside } else { outside }
}

test "the most mixed group comes first, and pure groups and single lines are left out" {
  table = drawn(["#...", "....", "#.#.", ".#.#", "####", "####", "##.."])
  blocks = cut(table, [0, 0, 1, 1, 2, 2, 3], [0, 0, 0, 0])

  // A column takes 5.1 bits, and a row 4 in group 1 and 2.2 in group 0.
  expect most_mixed_first(blocks) == [(:columns, 0), (:rows, 1), (:rows, 0)]
}

test "noisy blocks of different sizes are recovered" {
  expect is_recovered(plant(each(0..5), [90, 30], [80, 30], (r, c) => diagonal(r, c, 0.9, 0.05)))
}

test "the two group counts are chosen separately" {
  densities = [[0.95, 0.95], [0.95, 0.05], [0.05, 0.05]]
  expect is_recovered(plant(each(0..5), [30, 40, 50], [40, 70], (r, c) => densities[r][c]))
}

test "noise is left as one block" {
  density = each(0.01, 0.1, 0.5, 0.95)
  expect searched(plant(each(0..5), [120], [90], (_, _) => density).table).filled
      .map(row => row.size)
    == [1]
}

test "equal blocks on a diagonal are recovered" {
  sizes = List.filled(each(2, 3, 5, 8), 20)
  noise = each(0.0, 0.05)
  expect is_recovered(plant(each(0..3), sizes, sizes, (r, c) => diagonal(r, c, 1.0 - noise, noise)))
}

test "a small block is found in a large noisy table" {
  expect is_recovered(plant(each(0..3), [15, 300], [15, 300], (r, c) => if r + c == 0 {
    0.95
  } else {
    0.03
  }))
}

test "a small full block is found where its lines are hardly busier than the rest" {
  // The other rows have 10 filled cells each. Only a narrow contrast finds this block.
  market = Market { shops: 1, customers: 10_000, products: 10_000, basket: 10 }
  block = List.filled_by(64, at => Cell { row: at / 8, column: at % 8 })
  found = searched(Table.new(10_000, 10_000, market.sales(1).cells + block))
  expect found.rows.members(found.rows.group_of[0]) == [0, 1, 2, 3, 4, 5, 6, 7]
}

test "blocks are found beside a more mixed group that can't be split" {
  densities = [[0.5, 0.0, 0.0], [0.0, 0.95, 0.0], [0.0, 0.0, 0.95]]
  expect is_recovered(plant(each(0..3), [100, 12, 12], [100, 12, 12], (r, c) => densities[r][c]))
}

test "settling moves misplaced rows and columns to their blocks" {
  planted = plant(each(0..3), [20, 30], [25, 15], (r, c) => diagonal(r, c, 0.9, 0.1))
  var rows = copy planted.rows, columns = copy planted.columns
  for line in 0..5 {
    rows[line] = 1 - rows[line]
    columns[line] = 1 - columns[line]
  }

  var blocks = cut(planted.table, rows, columns)
  settle(edit blocks)
  expect blocks.rows.group_of == planted.rows and blocks.columns.group_of == planted.columns
}

test "the search ends where no regrouping, merge or split that it knows would help" (seed: u8) {
  // Faint blocks leave many lines on the wrong side of an early split.
  planted = plant(seed, [20, 30, 40], [35, 25, 20], (r, c) => diagonal(r, c, 0.6, 0.15))
  var blocks = searched(planted.table)
  length = blocks.length
  expect blocks.rows.count() > 1 and blocks.columns.count() > 1
  for axis in Axis.all {
    expect not regroup_once(edit blocks, axis) and not merge_alike(edit blocks, axis)
  }

  for (axis, group) in most_mixed_first(blocks) { try_split(edit blocks, axis, group) }
  expect blocks.length == length
}

test "how mixed a group is doesn't depend on how many members it has" {
  // Group 0's cells take 19 bits and group 1's only 8, but that's 3.2 and 4 for each row.
  table = drawn(["#...", ".#..", "..#.", "...#", "#...", ".#..", "##..", "..##"])
  blocks = cut(table, [0, 0, 0, 0, 0, 0, 1, 1], [0, 0, 0, 0])
  expect most_mixed_first(blocks).filter(((axis, _)) => axis is :rows) == [(:rows, 1), (:rows, 0)]
}

test "the most mixed group is split first" {
  // Each row group hides two kinds of row. Kinds 2 and 3 differ in more columns than 0 and 1 do.
  densities = [[0.0, 0.0, 0.0], [1.0, 0.0, 0.0], [0.0, 0.0, 1.0], [0.0, 1.0, 1.0]]
  planted = plant(1, [10, 10, 10, 10], [10, 20, 30], (r, c) => densities[r][c])
  var blocks = cut(planted.table, planted.rows.map(kind => kind / 2), planted.columns)
  shorten(edit blocks)

  // A split's new group takes the next number.
  expect blocks.rows.group_of == planted.rows.map(kind => [0, 3, 1, 2][kind])
}

type Shops = Int where 2 <= it <= 5
type Basket = Int where 3 <= it <= 6

test "shops are told apart in a sparse table" (seed: u8, shops: Shops, basket: Basket) {
  // With fewer than three purchases each, it doesn't pay to name every customer and product.
  // If customers wander, part of a shop can end up with another, and no one split pays to free it.
  (wandering, least) = each((0.0, 0.95), (0.02, 0.9))
  market = Market { shops, customers: 600, products: 600, basket, wandering }
  expect share_told_apart(searched(market.sales(seed)).rows, market.shops) > least
}

type ManyShops = Int where 5 <= it <= 10
type Skew = Int where 2 <= it <= 4

test "shops are told apart however their sales are skewed" (
  seed: u8,
  shops: ManyShops,
  skew: Skew,
) {
  market = Market { shops, customers: 300, products: 100, basket: 3, skew: F64(skew) }
  expect share_told_apart(searched(market.sales(seed)).rows, market.shops) > 0.95
}

fn holding(axis: Axis, labels: [Int?]) -> Rules {
  rule = Rule { freedom: :held(Labelling.of(labels)) }
  if axis is :rows { Rules { rows: rule } } else { Rules { columns: rule } }
}

test "a held side isn't split, merged or regrouped, and the other is searched" {
  // Kinds 0 and 1 share a group, kind 2 is cut in half, and the first line is in the wrong group.
  planted = plant(each(0..3), [20, 20, 20], [20, 20, 20], (r, c) => diagonal(r, c, 0.9, 0.05))
  axis = each(Axis.all)
  kinds = if axis is :rows { planted.rows } else { planted.columns }
  var labels = List.filled_by(60, line => some(if kinds[line] < 2 { 0 } else { 1 + line % 2 }))
  labels[0] = if kinds[0] < 2 { 1 } else { 0 }
  held = Labelling.of(labels).grouping
  var blocks = Blocks.whole(Frozen.of(planted.table)).with_grouping(axis, held)
  shorten(edit blocks, holding(axis, labels))
  expect blocks.grouping(axis) == held
  crossing_kinds = if axis is :rows { planted.columns } else { planted.rows }
  expect same_groups(blocks.grouping(axis.other).group_of, crossing_kinds.map(kind => kind / 2))
}

test "no split takes either side over its limit" {
  sizes = List.filled(6, 10)
  planted = plant(each(0..3), sizes, sizes, (r, c) => diagonal(r, c, 0.9, 0.05))
  (rows, columns) = each((3, 3), (2, 5), (5, 2), (1, 9))
  var blocks = Blocks.whole(Frozen.of(planted.table))
  rules = Rules {
    rows: Rule { freedom: :limited(rows) },
    columns: Rule { freedom: :limited(columns) },
  }

  shorten(edit blocks, rules)

  // On a diagonal, a group only pays if the other side has one to match.
  expect blocks.rows.count() == min(rows, columns) and blocks.columns.count() == min(rows, columns)
}

test "the search makes no group that's under its side's least size" {
  sizes = [30, 20, 6, 4]
  planted = plant(each(0..3), sizes, sizes, (r, c) => diagonal(r, c, 0.9, 0.05))
  (rows, columns) = each((5, 5), (1, 12), (12, 1), (25, 8))
  var blocks = Blocks.whole(Frozen.of(planted.table))
  shorten(edit blocks, Rules {
    rows: Rule { least_size: rows },
    columns: Rule { least_size: columns },
  })

  expect blocks.rows.count() > 1 and blocks.rows.sizes.all(size => size >= rows)
  expect blocks.columns.count() > 1 and blocks.columns.sizes.all(size => size >= columns)
}
