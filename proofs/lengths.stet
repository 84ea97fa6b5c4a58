// Shows that a length doesn't depend on how the groups are numbered. It's a sum of whole numbers,
// with a term for each group and each block, so it doesn't matter what the terms' formulas are.

part of lengths

// All that a length is worked out from.
internal spec data Layout { row_sizes: List<Int>, column_sizes: List<Int>, filled: List<List<Int>> }

// `after` has the same blocks as `before`, with its groups in the two orders given.
internal spec fn is_renumbered(after: Layout, before: Layout, rows: [Int], columns: [Int]) -> Bool {
  is_permutation(rows, range_list(0, before.row_sizes.size))
    and is_permutation(columns, range_list(0, before.column_sizes.size))
    and after.row_sizes == rows.map(row => before.row_sizes.get(row) else 0)
    and after.column_sizes == columns.map(column => before.column_sizes.get(column) else 0)
    and every r, row in rows {
      every c, column in columns {
        after.filled.get(r)?.get(c) == before.filled.get(row)?.get(column)
      }
    }
}

internal proof fn renumbering_keeps_length(
  after: Layout,
  before: Layout,
  rows: [Int],
  columns: [Int],
) {
  require is_renumbered(after, before, rows, columns)
  require every size in before.row_sizes { size > 0 },
    every size in before.column_sizes { size > 0 }
  claim grouping_terms(after.row_sizes) == grouping_terms(before.row_sizes)
  claim grouping_terms(after.column_sizes) == grouping_terms(before.column_sizes)
  claim every part: Part {
    first_rows(after, part, after.row_sizes.size) == first_rows(before, part, before.row_sizes.size)
  } by {
    same_blocks(after, before, rows, columns, part)
  }

  same_sizes(after.row_sizes, before.row_sizes, rows)
  same_sizes(after.column_sizes, before.column_sizes, columns)
}

proof fn same_sizes(after: [Int], before: [Int], order: [Int]) {
  require is_permutation(order, range_list(0, before.size))
  require after == order.map(group => before.get(group) else 0)
  require every size in before { size > 0 }
  claim grouping_terms(after) == grouping_terms(before)

  reordered(after, before, order)
}

proof fn same_blocks(after: Layout, before: Layout, rows: [Int], columns: [Int], part: Part) {
  require is_renumbered(after, before, rows, columns)
  claim first_rows(after, part, after.row_sizes.size)
    == first_rows(before, part, before.row_sizes.size)

  spec height = before.row_sizes.size
  spec width = before.column_sizes.size
  prove columns.size == width and rows.size == height
  prove every r, row in rows {
    first_blocks(after, part, r, width) == first_blocks(before, part, row, width)
  } by {
    prove every c, column in columns {
      block_term(after, part, r, c) == block_term(before, part, row, column)
    }

    reordered(
      range_list(0, width).map(c => block_term(after, part, r, c)),
      range_list(0, width).map(c => block_term(before, part, row, c)),
      columns,
    )
  }

  reordered(
    range_list(0, height).map(r => first_blocks(after, part, r, width)),
    range_list(0, height).map(r => first_blocks(before, part, r, width)),
    rows,
  )
}

proof fn reordered(after: [Int], before: [Int], order: [Int]) {
  require is_permutation(order, range_list(0, before.size)), after.size == order.size
  require every at, place in order { before.get(place) == after[at] }
  claim is_permutation(after, before) and after.sum() == before.sum()

  prove range_list(0, before.size).map(place => before.get(place) else 0) == before
  prove order.map(place => before.get(place) else 0) == after
}

// The two parts of a length that have a term for each block.
type Part = counts | cells

internal spec fn is_measure_of(length: Length, layout: Layout) -> Bool {
  length.groups == grouping_terms(layout.row_sizes) + grouping_terms(layout.column_sizes)
    and length.counts == first_rows(layout, :counts, layout.row_sizes.size)
    and length.cells == first_rows(layout, :cells, layout.row_sizes.size)
}

spec fn grouping_terms(sizes: [Int]) -> Int {
  if sizes.is_empty() { return 0 }
  sizes_term(sizes.size, sizes.sum()) + sizes.sum(size => share_term(size, sizes.sum()))
}

// The terms of all the blocks in the first `count` row groups.
spec fn first_rows(layout: Layout, part: Part, count: Int) -> Int {
  range_list(0, count).sum(row => first_blocks(layout, part, row, layout.column_sizes.size))
}

// The terms of a row group's first `count` blocks.
spec fn first_blocks(layout: Layout, part: Part, row: Int, count: Int) -> Int {
  range_list(0, count).sum(column => block_term(layout, part, row, column))
}

// Each term is what the code works out for it, or 0 where the code would panic.
spec fn block_term(layout: Layout, part: Part, row: Int, column: Int) -> Int {
  area = (layout.row_sizes.get(row) else 0) * (layout.column_sizes.get(column) else 0)
  filled = layout.filled.get(row)?.get(column) else 0
  if not (0 <= filled <= area and fits(area)) { return 0 }
  match part {
    :counts => known_count_length(area) else 0
    :cells => known_cells_length(filled, area) else 0
  }
}

spec fn sizes_term(group_count: Int, line_count: Int) -> Int {
  if not (fits(group_count) and fits(line_count)) { return 0 }
  known_sizes_length(group_count, line_count) else 0
}

spec fn share_term(part: Int, whole: Int) -> Int {
  if not (fits(part) and fits(whole)) { return 0 }
  known_share_length(part, whole) else 0
}

spec fn fits(number: Int) -> Bool { Int.min_value() <= number <= Int.max_value() }

// To a proof, these are none if the call doesn't return, which lets them stand inside a sum.
fn known_count_length(area: Int) -> Microbits? { count_length(area) }
fn known_cells_length(filled: Int, area: Int) -> Microbits? { cells_length(filled, area) }
fn known_sizes_length(groups: Int, lines: Int) -> Microbits? { sizes_length(groups, lines) }
fn known_share_length(part: Int, whole: Int) -> Microbits? { share_length(part, whole) }
