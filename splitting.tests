import ./samples { Market, cut, drawn, plant, two_blocks }
import ./support/kinds { same_groups, share_told_apart }
import ./tables { Cell, Table }

test "scores are cut at their main gap" {
  expect cut_in_two([9.0, 1.0, 2.0, 8.0, 0.0])?.group_of == [1, 0, 0, 1, 0]
  expect cut_in_two([0.1, -0.1, 0.0, 0.2, -0.2, 50.0])?.group_of == [0, 0, 0, 0, 0, 1]
  expect cut_in_two([3.0, 3.0]) is none and cut_in_two([3.0]) is none
}

test "rows with as many cells as each other are split by where those are" {
  left = "########........"
  right = "........########"
  columns = List.filled_by(16, column => column / 8)
  blocks = cut(drawn([left, right, "################", right, left]), [0, 0, 1, 0, 0], columns)
  split = split_by_counts(blocks, Strip.of(blocks, :rows, 0)) else panic("no split")
  expect split.rows.group_of == [2, 0, 1, 0, 2] and split.columns == blocks.columns
}

test "columns are split in the same way" {
  blocks = cut(drawn(List.filled(9, "#..#")), List.filled(9, 0), [0, 0, 0, 0])
  split = split_by_counts(blocks, Strip.of(blocks, :columns, 0)) else panic("no split")
  expect split.columns.group_of == [1, 0, 0, 1] and split.rows == blocks.rows
}

test "rows that are alike aren't split" {
  blocks = cut(drawn(List.filled(9, "#..#")), List.filled(9, 0), [0, 0, 0, 0])
  expect split_by_counts(blocks, Strip.of(blocks, :rows, 0)) is none
}

test "equal blocks on a diagonal are split on both axes at once" {
  axis = each(Axis.all)
  table = drawn(["#.#.#.#.", "#.#.#.#.", ".#.#.#.#", "#.#.#.#.", ".#.#.#.#", ".#.#.#.#"])
  blocks = Blocks.whole(Frozen.of(table))
  strip = Strip.of(blocks, axis, 0)
  expect split_by_counts(blocks, strip) is none
  split = split_by_contrast(blocks, strip, each(Reach.all)) else panic("no split")
  expect same_groups(split.rows.group_of, [0, 0, 1, 0, 1, 1])
  expect same_groups(split.columns.group_of, [0, 1, 0, 1, 0, 1, 0, 1])
}

test "an empty or a full block has no contrast" {
  blocks = Blocks.whole(Frozen.of(drawn(List.filled(3, each("...", "###")))))
  expect split_by_contrast(blocks, Strip.of(blocks, :rows, 0), each(Reach.all)) is none
}

test "counts are compared with how much they'd vary by chance" {
  // The wide block's counts vary more, but no more than a coin's tosses do.
  table = drawn([
    "#####.......##",
    "#######.....##",
    "########......",
    "####..........",
  ])

  blocks = cut(table, [0, 0, 0, 0], List.filled(12, 0) + [1, 1])
  expect most_uneven_counts(blocks) == [2.0, 2.0, 0.0, 0.0]
}

test "a proposed split is regrouped before it's measured" {
  // No one block's counts tell the two kinds of row apart, but all of them together do.
  planted =
    plant(each(0..3), [30, 30], List.filled(8, 10), (r, c) => if r == c % 2 { 0.75 } else { 0.25 })
  blocks = cut(planted.table, List.filled(60, 0), planted.columns)
  split = split_by_counts(blocks, Strip.of(blocks, :rows, 0)) else panic("no split")
  expect same_groups(split.rows.group_of, planted.rows)
}

test "a split along a contrast is regrouped too" {
  planted = plant(each(0..5), [20, 40], [40, 20], (r, c) => if r == c { 0.5 } else { 0.15 })
  blocks = Blocks.whole(Frozen.of(planted.table))
  var split =
    split_by_contrast(blocks, Strip.of(blocks, :rows, 0), each(Reach.all)) else panic("no split")
  expect not regroup_once(edit split, :rows) and not regroup_once(edit split, :columns)
}

test "a trial's misplaced rows and columns go to their blocks" {
  var blocks = cut(two_blocks(), [0, 0, 0, 1, 1, 1, 1, 0], [1, 0, 0, 0, 0, 1, 1, 1, 1, 1])
  regroup_trial(edit blocks)
  expect blocks.rows.group_of == [0, 0, 0, 0, 1, 1, 1, 1]
  expect blocks.columns.group_of == [0, 0, 0, 0, 1, 1, 1, 1, 1, 1]
  expect blocks.filled == [[16, 0], [0, 24]]
}

test "a trial's group that everyone leaves is dropped" {
  var blocks = cut(two_blocks(), [1, 1, 1, 0, 2, 2, 2, 2], [0, 0, 0, 0, 1, 1, 1, 1, 1, 1])
  regroup_trial(edit blocks)
  expect blocks.rows.group_of == [0, 0, 0, 0, 1, 1, 1, 1]
}

// Scales a list of scores to a length of 1.
fn direction(scores: [F64]) -> List<F64> {
  length = scores.sum(score => score * score).sqrt()
  scores.map(score => score / length)
}

test "a narrow contrast's column scores follow from its row scores, on a full grid" {
  // The last columns are empty, and the first group's are denser than the second's.
  densities = [[0.9, 0.3, 0.1, 0.0], [0.3, 0.9, 0.1, 0.0]]
  planted = plant(each(0..3), [15, 25], [10, 10, 10, 3], (r, c) => densities[r][c])
  strip = cut(planted.table, List.filled(40, 0), planted.columns.map(kind => Int(kind == 2)))
  contrast = strongest_contrast(strip, :narrow) else panic("no contrast")

  // Each column's total of the rows' scores, less the mean of its group's totals.
  totals = List.filled_by(33, column => {
    strip.rows.members(0)
      .sum(row => if strip.table.has(row, column) { contrast.rows[row] } else { 0.0 })
  })

  expected = direction(List.filled_by(33, column => {
    members = strip.columns.members(strip.columns.group_of[column])
    totals[column] - members.sum(member => totals[member]) / F64(members.size)
  }))

  for column, score in direction(contrast.columns) {
    expect (score - expected[column]).abs() < 1e-6
  }
}

test "a wide contrast isn't drawn to a busy column, and a narrow one is" {
  market = Market { shops: 2, customers: 500, products: 500, basket: 3 }
  best_seller = List.filled_by(50, row => Cell { row, column: 0 })
  table = Table.new(1000, 1000, market.sales(each(0..3)).cells + best_seller)
  strip = Blocks.whole(Frozen.of(table))
  reach = each(Reach.all)
  contrast = strongest_contrast(strip, reach) else panic("no contrast")
  halves = cut_in_two(contrast.rows) else panic("no halves")
  expect (share_told_apart(halves, market.shops) > 0.9) == (reach is :wide)
}

test "several groups are divided at once, and each keeps its number" {
  // Group 0 is all in half 1, so it isn't divided.
  grouping = Grouping.of([0, 1, 2, 3, 0, 1, 2, 3], 4)
  expect split_each(grouping, [2, 0, 1], [1, 0, 1, 1, 0, 1]).group_of == [0, 1, 4, 3, 0, 5, 2, 3]
}

test "a contrast's main groups are its strongest, less any that are too sparse to split" {
  strip = cut(drawn(["####", "##.#"]), [0, 0], [0, 1, 2, 3])
  contrast = Contrast { rows: [], columns: [], strengths: [2.0, 8.0, 5.0, 1.0] }
  expect contrast.main_column_groups(strip, 0.0) == [1]
  expect contrast.main_column_groups(strip, 0.9) == [1, 0]
  expect Contrast { ..contrast, strengths: [1.0, 1.0, 9.0, 1.0] }.main_column_groups(strip, 0.0)
    == [2]
}

test "a contrast divides no more crossing groups than there's room for" {
  // Each of the four column groups is half of one kind and half of the other.
  planted = plant(1, [40, 40], List.filled(8, 10), (r, c) => if r == c % 2 { 0.9 } else { 0.1 })
  blocks = cut(planted.table, List.filled(80, 0), planted.columns.map(kind => kind / 2))
  room = each(1..=4)
  split = split_by_contrast(blocks, Strip.of(blocks, :rows, 0), :wide, room) else panic("no split")
  expect split.rows.count() == 2 and split.columns.count() == 4 + room
}
