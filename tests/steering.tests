// Steers small tables through the package's public calls.

import cocluster {
  Axis, Cell, Clustering, Grouping, Steering, SteeringError, Table, cluster, cluster_with,
}
import random
import /support/kinds { Shop, in_runs, share_told_apart, table_by_kinds, table_of }
import /support/steerings { at_least, at_most, each_apart, held, held_by_kind, labels_given, start }

// Even rows fill the even columns and odd rows the odd ones, apart from one stray cell.
fn is_in_table_a(row: Int, column: Int) -> Bool { row % 2 == column % 2 or (row, column) == (2, 5) }

fn table_a() -> Table { table_of(8, 6, is_in_table_a) }

fn bits(found: Clustering) -> Text { found.length().bits().to_fixed(2) }

fn is_same(a: Clustering, b: Clustering) -> Bool {
  a.rows().group_of == b.rows().group_of
    and a.columns().group_of == b.columns().group_of
    and a.length().bits() == b.length().bits()
    and a.ungrouped_length.bits() == b.ungrouped_length.bits()
    and a.surprises(99) == b.surprises(99)
}

test "with no steering, the answer is the usual one" {
  found = cluster_with(table_a())
  expect is_same(found, cluster(table_a()))
  expect bits(found) == "44.52" and found.ungrouped_length.bits().to_fixed(2) == "55.55"
}

test "a poor start is left for the usual answer" {
  found = cluster_with(table_a(), start([0, 0, 0, 0, 1, 1, 1, 1]), start([0, 0, 0, 1, 1, 1]))
  expect is_same(found, cluster(table_a()))
}

test "a start's lines with no label begin as one more group" {
  found = cluster_with(table_a(), start([4, none, 4, none, 4, none, 4, none]))
  expect is_same(found, cluster(table_a()))
}

test "a start that no one step improves is dropped if it's longer than one block" {
  // Any two lines differ in half their cells, so it costs more to merge them than it saves.
  table = table_of(32, 32, (r, c) => u32(r & c).count_ones() % 2 == 1)
  lines = each_apart(32)
  found = cluster_with(table, lines, lines)
  expect is_same(found, cluster(table))
}

test "holding the usual groups gives the usual answer, with each group's label" {
  found = cluster_with(table_a(), held([7, -3, 7, -3, 7, -3, 7, -3]), held([9, 2, 9, 2, 9, 2]))
  expect is_same(found, cluster(table_a())) and bits(found) == "44.52"
  expect found.row_labels == [7, -3] and found.column_labels == [9, 2]
}

test "held groups are measured as they are, even if they're longer than one block" {
  found = cluster_with(table_a(), held([0, 0, 0, 0, 1, 1, 1, 1]), held([0, 0, 0, 1, 1, 1]))
  expect found.rows().group_of == [0, 0, 0, 0, 1, 1, 1, 1] and bits(found) == "87.32"
  expect found.columns().group_of == [1, 1, 1, 0, 0, 0] and found.column_labels == [1, 0]
  expect [(0, 0), (0, 1), (1, 0), (1, 1)].map(((r, c)) => found.block(r, c).filled) == [7, 6, 6, 6]
}

test "the side that isn't held is searched, and has no labels" {
  found = cluster_with(table_a(), columns: held([0, 1, 0, 1, 2, 1]))
  expect found.columns().group_of == [0, 2, 0, 2, 1, 2] and found.column_labels == [0, 2, 1]
  expect found.rows().group_of == [0, 1, 0, 1, 0, 1, 0, 1] and found.row_labels is none
  expect bits(found) == "54.45"

  across = cluster_with(table_a(), columns: held([0, 0, 0, 1, 1, 1]))
  expect across.rows().count() == 1 and bits(across) == "69.34"
}

test "a new row joins the held group that it's most like" {
  table = table_of(9, 6, (r, c) => if r == 8 { c == 1 or c == 3 } else { is_in_table_a(r, c) })
  found = cluster_with(table, held([7, -3, 7, -3, 7, -3, 7, -3, none]), held([9, 2, 9, 2, 9, 2]))
  expect found.rows().group_of == [1, 0, 1, 0, 1, 0, 1, 0, 0] and found.row_labels == [-3, 7]
  expect bits(found) == "51.51"
  expect found.surprises(9).map(each => (each.cell.row, each.cell.column, each.is_filled))
    == [(8, 5, false), (2, 5, true)]
}

test "a new row that fits two held groups equally well joins the one that's listed first" {
  table = table_of(3, 2, (r, c) => r == c)
  (first, second) = each((4, 9), (9, 4))
  found = cluster_with(table, held([first, second, none]), held([0, 1]))
  expect found.rows().group_of == [0, 1, 0] and found.row_labels == [first, second]
}

test "lines with no label make no new group, however well that would pay" {
  found = cluster_with(table_a(), held([3, none, 3, none, 3, none, 3, none]))
  expect found.rows().sizes == [8] and found.row_labels == [3]
}

test "a side with no lines can be held" {
  found = cluster_with(Table.new(0, 3, []), held([]), held([5, 5, 6]))
  expect found.rows().count() == 0 and found.row_labels == []
  expect found.columns().group_of == [0, 0, 1] and found.column_labels == [5, 6]
}

test "a held side with no label at all is refused" {
  expect cluster_with(table_a(), held(List.filled(8, none))) fails :no_label(:rows)
  expect "{SteeringError.no_label(:columns)}"
    == "the columns are held, but none of them has a label"
}

test "a start with a label for each of 50,000 alike lines is thinned out" {
  // Over a billion pairs of these rows are worth merging, which is too many to list.
  table = table_of(50_000, 2, (r, c) => r % 2 == c)
  found = cluster_with(table, each_apart(50_000))
  expect found.length().bits() <= found.ungrouped_length.bits() and found.rows().count() <= 2
}

// Full blocks of 8, 6 and 4 lines a side, down the diagonal.
fn block_of(line: Int) -> Int { Int(line >= 8) + Int(line >= 14) }

fn three_blocks() -> Table { table_of(18, 18, (r, c) => block_of(r) == block_of(c)) }

test "limits that the usual answer meets change nothing" {
  limit = at_most(each(3, 4, Int.max_value()))
  found = cluster_with(three_blocks(), limit, limit)
  expect is_same(found, cluster(three_blocks())) and bits(found) == "124.87"
}

test "limits of two merge the two smaller blocks, even from a start with three" {
  blocks = List.filled_by(18, line => some(block_of(line)))
  two = each(at_most(2), Steering { ..start(blocks), limit: 2 })
  found = cluster_with(three_blocks(), two, two)
  halves = in_runs([8, 10])
  expect found.rows().group_of == halves and found.columns().group_of == halves
  expect bits(found) == "174.43"
}

test "a limit on one side can leave the other with nothing to divide" {
  found = cluster_with(three_blocks(), at_most(1))
  expect found.rows().count() == 1 and found.columns().count() == 1 and bits(found) == "315.24"
}

// A shop with 500 customers and 100 products of each kind.
fn shop(seed: Int, kinds: Int = 10) -> Table {
  var rng = random.new(seed)
  Shop { kinds }.sales(edit rng)
}

test "a shop's ten kinds of customer are found within a limit of ten" {
  set_time_limit(120s)
  columns = each(at_most(10), Steering {})
  found = cluster_with(shop(each(0..3)), at_most(10), columns)
  expect found.rows().count() == 10 and share_told_apart(found.rows(), 10) >= 0.95
  expect (found.columns().count() <= 10) == (columns.limit is not none)
}

test "a shop's new customers join their own kind, whether most have labels or few do" {
  set_time_limit(120s)
  labelled = each(50, 250, 4500)
  found = cluster_with(shop(1), held_by_kind(5000, 10, new_lines: 5000 - labelled))
  given = labels_given(found, :rows)
  placed = List.filled_by(5000, row => given[row] == row % 10)
  expect 100 * placed[labelled..].count(is_right => is_right) >= 98 * (5000 - labelled)
}

test "copies of a group's only labelled line get its label" {
  table = table_of(40, 40, (r, c) => r / 10 == c / 10)
  uneven =
    held(List.filled_by(40, line => if line <= 20 or line == 30 { some(line / 10) } else { none }))
  side = each(Axis.all)
  found = if side is :rows {
    cluster_with(table, uneven)
  } else {
    cluster_with(table, columns: uneven)
  }

  expect labels_given(found, side) == List.filled_by(40, line => line / 10)
  expect found.rows().count() == 4 and found.columns().count() == 4 and bits(found) == "307.11"
}

test "a coarse start on the other side doesn't hide which label a new line should get" {
  table = table_of(300, 30, (r, c) => r / 100 == c / 10)
  rows = held(List.filled_by(300, row => if row % 100 == 0 { some(row / 100) } else { none }))
  found = cluster_with(table, rows, start(List.filled_by(30, column => some(column / 20))))
  expect labels_given(found, :rows) == List.filled_by(300, row => row / 100)
  expect found.rows().count() == 3 and found.columns().count() == 3 and bits(found) == "646.18"
}

test "a shop's new customers join their own kind, with uneven labels or a start of departments" {
  set_time_limit(120s)
  has_departments = each(false, true)
  labels = List.filled_by(5000, row => {
    is_labelled = if has_departments { row < 500 } else { row < 100 or row % 10 >= 2 }
    if is_labelled { some(row % 10) } else { none }
  })

  departments = start(List.filled_by(1000, column => some(column % 10 / 2)))
  columns = if has_departments { departments } else { Steering {} }
  given = labels_given(cluster_with(shop(each(0..5)), held(labels), columns), :rows)
  placed = List.filled_by(5000, row => labels[row] is none and given[row] == row % 10)
  expect 100 * placed.count(is_right => is_right) >= 95 * labels.count(label => label is none)
}

test "a new line goes by the groups' present densities, even where another choice is shorter" {
  // Ten rows fill the first 10 columns, one fills the next 30, and the new row fills the last 30.
  kinds = in_runs([10, 30, 30])
  table = table_of(12, 70, (r, c) => kinds[c] == max(r - 9, 0))
  (labelled, columns) = (List.filled(10, some(0)) + [some(1)], held(kinds.map(kind => some(kind))))
  found = cluster_with(table, held(labelled + [none]), columns)
  expect labels_given(found, :rows)[11] == 0 and bits(found) == "358.68"
  expect bits(cluster_with(table, held(labelled + [some(1)]), columns)) == "290.61"
}

test "a limit below 1 is refused" {
  expect cluster_with(table_a(), columns: at_most(0)) fails :bad_limit(:columns, 0)
  expect cluster_with(Table.new(0, 0, []), at_most(-1)) fails :bad_limit(:rows, -1)
  expect "{SteeringError.bad_limit(:columns, 0)}"
    == "the limit for the columns has to be at least 1, and not 0"
}

test "a held side with more groups than its limit is refused" {
  labels = held([0, 1, 0, 1, 2, 1])
  expect cluster_with(table_a(), columns: Steering { ..labels, limit: 2 }) fails :over_limit(
    :columns,
    3,
    2,
  )
  expect "{SteeringError.over_limit(:columns, 3, 2)}"
    == "the columns are held in 3 groups, which is over their limit of 2"

  // Lines with no label don't count as a group.
  some_labels = Steering { ..held([0, 1, 0, 1, none, 1]), limit: 2 }
  expect cluster_with(table_a(), columns: some_labels).columns().group_of == [0, 1, 0, 1, 0, 1]
}

test "a list of the wrong length is refused" {
  expect cluster_with(table_a(), start([0, 1, 0, 1, 0, 1, 0])) fails :wrong_length(:rows, 7, 8)
  expect cluster_with(table_a(), columns: start([])) fails :wrong_length(:columns, 0, 6)
  expect "{SteeringError.wrong_length(:rows, 7, 8)}"
    == "the table has 8 rows, but their list of labels has 7 entries"
}

test "labels that would begin with over 10 million blocks are refused" {
  lines = each_apart(4000)
  expect cluster_with(Table.new(4000, 4000, []), lines, lines) fails :too_many_blocks(4000, 4000)
}

test "least sizes that the usual answer meets change nothing" {
  least = at_least(each(1, 4))
  found = cluster_with(three_blocks(), least, least)
  expect is_same(found, cluster(three_blocks())) and bits(found) == "124.87"
  expect found.rows().sizes == [8, 6, 4] and found.columns().sizes == [8, 6, 4]

  tight = cluster_with(table_a(), at_least(4), at_least(3))
  expect is_same(tight, cluster(table_a())) and bits(tight) == "44.52"
}

test "a block that's too small joins the next, whichever way that's asked for" {
  five = Steering { ..start(List.filled_by(18, line => some(block_of(line)))), least_size: 5 }
  (rows, columns) = each(
    (at_least(5), at_least(5)),
    (five, five),
    (at_least(8), at_least(8)),
    (at_most(2), at_least(5)),
    (at_least(7), Steering {}),
  )

  found = cluster_with(three_blocks(), rows, columns)
  halves = in_runs([8, 10])
  expect found.rows().group_of == halves and found.columns().group_of == halves
  expect bits(found) == "174.43"
  expect found.surprises(1).map(each => (each.cell.row, each.cell.column, each.is_filled))
    == [(8, 14, false)]
}

test "a least size of over half a side leaves one block" {
  found = cluster_with(three_blocks(), at_least(each(10, 18)))
  expect found.rows().count() == 1 and found.columns().count() == 1 and bits(found) == "315.24"

  narrow = cluster_with(table_a(), columns: at_least(4))
  expect narrow.rows().count() == 1 and narrow.columns().count() == 1 and bits(narrow) == "55.55"
}

test "a shop's kinds of customer stay apart when its heavy buyers are too few for a group" {
  set_time_limit(120s)
  found = cluster_with(shop(each(0..3)), at_least(200))
  expect found.rows().sizes.all(size => size >= 200) and share_told_apart(found.rows(), 10) >= 0.95
}

test "a held group reaches its least size with lines that have no label" {
  // Only rows 3 and 5 would join row 1 by themselves.
  labels = held([7, -3, 7, none, 7, none, none, 7])
  expect cluster_with(table_a(), Steering { ..labels, least_size: 3 }, held([0, 1, 0, 1, 0, 1]))
      .rows().group_of
    == [0, 1, 0, 1, 0, 1, 0, 0]
  expect cluster_with(table_a(), Steering { ..labels, least_size: 4 }).rows().group_of
    == [0, 1, 0, 1, 0, 1, 1, 0]
}

test "held groups that can't all reach their least size are refused" {
  columns = Steering { ..held([0, 1, 0, 1, 0, each(some(0), none)]), least_size: 4 }
  expect cluster_with(table_a(), columns: columns) fails :held_too_small(:columns, 2, 4)

  // There are enough lines for two groups of 3, but the labelled ones can't move.
  uneven = Steering { ..held([0, 1, 0, 0, 0, none]), least_size: 3 }
  expect cluster_with(table_a(), columns: uneven) fails :held_too_small(:columns, 1, 3)
  expect "{SteeringError.held_too_small(:columns, 1, 3)}"
    == "the columns are held in groups that can't all reach their least size of 3, which would take 1 more with no label"
}

test "a least size below 1, or above the number of lines, is refused" {
  expect cluster_with(table_a(), at_least(0)) fails :bad_least_size(:rows, 0)
  expect cluster_with(Table.new(0, 0, []), columns: at_least(-1)) fails :bad_least_size(
    :columns,
    -1,
  )
  expect cluster_with(table_a(), columns: at_least(7)) fails :too_few_lines(:columns, 6, 7)
  expect "{SteeringError.bad_least_size(:rows, 0)}"
    == "the least size for the rows has to be at least 1, and not 0"
  expect "{SteeringError.too_few_lines(:columns, 6, 7)}"
    == "the least size for the columns is 7, but the table has only 6"
}

test "a side with no lines can have any least size" {
  rows = Steering { ..each(Steering {}, start([]), held([])), least_size: each(5, Int.max_value()) }
  found = cluster_with(Table.new(0, 3, []), rows)
  expect found.rows().count() == 0 and found.columns().count() == 1
}

test "a split that still pays once its smaller half is filled up is kept" {
  found = cluster_with(three_blocks(), at_least(9))
  expect found.rows().sizes == [9, 9] and found.rows().group_of[..8] == List.filled(8, 0)
  expect found.length().bits() < found.ungrouped_length.bits()
}

test "a shop's kinds are found even if each has just the least size" {
  set_time_limit(120s)
  found = cluster_with(shop(each(0..3)), at_least(500))
  expect found.rows().sizes == List.filled(10, 500) and share_told_apart(found.rows(), 10) >= 0.95
}

test "a shop's kinds stay apart when its products only just have their least size" {
  set_time_limit(120s)
  rows = each(at_least(500), Steering {})
  found = cluster_with(shop(each(0..5)), rows, at_least(100))
  expect share_told_apart(found.rows(), 10) >= 0.95
    and share_told_apart(found.columns(), 10) >= 0.95
  if rows.least_size is not none {
    expect found.rows().count() == 10 and found.columns().count() == 10
  }
}

// Full or empty blocks of these heights and widths, with a # in the picture for each full one.
fn blocks_of(heights: [Int], widths: [Int], picture: [Str]) -> Table {
  table_by_kinds(in_runs(heights), in_runs(widths), (r, c) => picture[r][c] == '#')
}

test "limits on both sides join the kinds that cost least to join" {
  table = blocks_of([10, 100, 30, 10], [20, 10, 20, 30], [".##.", "..##", "####", "#..."])
  found = cluster_with(table, at_most(3), at_most(3))
  expect bits(found) == "1435.51"
  expect found.rows().group_of == in_runs([10, 100, 30, 10]).map(kind => [2, 0, 1, 2][kind])
  expect found.columns().members(found.columns().group_of[0]) == List.filled_by(30, at => Int(at))
}

test "a limit with a least size joins whole kinds, where that's shorter than parting them" {
  table = blocks_of([8, 10, 24, 9], [20, 15], ["#.", "##", ".#", ".."])
  found = cluster_with(table, Steering { limit: 3, least_size: 10 })
  expect bits(found) == "521.54"
  expect found.rows().group_of == in_runs([8, 10, 24, 9]).map(kind => [2, 1, 0, 2][kind])
}

test "limits on both sides keep a shop's kinds apart, even where mixing them is a little shorter" {
  set_time_limit(120s)
  found = cluster_with(shop(each(0..12), kinds: 4), at_most(4), at_most(4))
  expect share_told_apart(found.rows(), 4) >= 0.95
}
