import ./samples { cut, drawn, grouped, plant }

type Label = Int where 0 <= it < 3

// Two blocks, with each of the two row groups cut in half for no reason.
fn oversplit() -> Blocks {
  planted = plant(1, [20, 20], [20, 20], (r, c) => if r == c { 0.9 } else { 0.1 })
  rows = List.filled_by(40, row => 2 * planted.rows[row] + row % 2)
  cut(planted.table, rows, planted.columns)
}

test "groups that are alike are merged, and those that differ aren't" {
  var blocks = oversplit()
  expected = blocks.rows.group_of.map(group => group / 2)
  expect merge_alike(edit blocks, :rows)
  expect blocks.rows.group_of == expected
  expect not merge_alike(edit blocks, :rows) and not merge_alike(edit blocks, :columns)
}

test "a merge's saving is just what measuring the result shows" {
  blocks = oversplit()
  merges = worthwhile_merges(blocks, :rows)
  expect merges.size == 2
  for merge in merges {
    after = blocks.with_grouping(:rows, merged(blocks.rows, [merge]))
    expect merge.saving == blocks.length.total() - after.length.total()
  }
}

test "a group takes part in only its best merge" {
  merges = [Merge { first: 0, second: 2, saving: 9 }, Merge { first: 1, second: 2, saving: 5 }]
  expect merged(grouped([0, 1, 2]), merges).group_of == [0, 1, 0]
}

test "a group that has taken another in isn't merged again" {
  later = each(Merge { first: 0, second: 1, saving: 5 }, Merge { first: 2, second: 3, saving: 5 })
  merges = [Merge { first: 0, second: 2, saving: 9 }, later]
  expect merged(grouped([0, 1, 2, 3]), merges).group_of == [0, 1, 0, 2]
}

test "the merges listed are just those that measure shorter, best first" (
  seed: u8,
  rows: [Label; 12],
  columns: [Label; 9],
) {
  // Groups are mixed with the table's own, so that some are worth keeping apart.
  planted = plant(seed, [5, 7], [4, 5], (r, c) => if r == c { 0.9 } else { 0.1 })
  blocks = cut(
    planted.table,
    List.filled_by(12, row => 2 * rows[row] + planted.rows[row]),
    List.filled_by(9, column => 2 * columns[column] + planted.columns[column]),
  )

  axis = each(Axis.all)
  grouping = blocks.grouping(axis)
  var expected = List<Merge>()
  for first in 0..grouping.count() {
    for second in first + 1..grouping.count() {
      joined = grouped(grouping.group_of.map(group => if group == second { first } else { group }))
      saving = blocks.length.total() - blocks.with_grouping(axis, joined).length.total()
      if saving > 0 { expected.push(Merge { first, second, saving }) }
    }
  }

  expect worthwhile_merges(blocks, axis) == expected.sorted_by(merge => -merge.saving)
}

test "the last two groups can be merged" {
  halves = List.filled_by(20, line => line % 2)
  var blocks = cut(plant(1, [20], [20], (_, _) => 0.5).table, halves, halves)
  expect merge_alike(edit blocks, :rows) and merge_alike(edit blocks, :columns)
  expect blocks.rows.count() == 1 and blocks.columns.count() == 1
}

type Height = Int where 1 <= it <= 300
type Chance = Int where 0 <= it < 6

test "the quick bound on a merge's loss is never above the real loss" (
  seed: u8,
  heights: [Height; 2],
  chances: [[Chance; 3]; 2],
) {
  // The bound is closest where a small empty block meets a large sparse one.
  planted = plant(seed, heights, [1, 7, 40], (r, c) => {
    [0.0, 0.002, 0.05, 0.5, 0.99, 1.0][chances[r][c]]
  })

  blocks = cut(planted.table, planted.rows, planted.columns)
  joined = blocks.with_grouping(:rows, Grouping.whole(planted.rows.size))
  bound = least_loss(Profile.of(blocks, :rows, 0), Profile.of(blocks, :rows, 1))

  // The two lengths have 18 terms between them, each rounded by up to a half.
  expect bound <= F64(joined.length.cells - blocks.length.cells) + 9.0
}

test "the quick bound is near enough to rule out groups that differ" {
  // Mixing a full row and an empty one costs 2 bits a column, and the bound is log2(e) of them.
  blocks = cut(drawn(["####", "...."]), [0, 1], [0, 0, 0, 0])
  bound = least_loss(Profile.of(blocks, :rows, 0), Profile.of(blocks, :rows, 1))
  expect bound.round() == 5_770_780.0
}

test "the cheapest merges are made even if they lengthen the description, up to the number asked" {
  rows = ["########........", "######..........", "........########", "...........#####"]
  table = drawn(List.filled_by(200, row => rows[row / 50]))
  var blocks = cut(table, List.filled_by(200, row => row / 50), List.filled_by(16, at => Int(at)))
  expect worthwhile_merges(blocks, :rows).is_empty()
  most = each(1..=3)
  make_merges(edit blocks, :rows, needed_merges(blocks, :rows, 1), most)
  expect blocks.rows.sizes == if most == 1 { [100, 50, 50] } else { [100, 100] }
}

test "overlooking fullness merges a sparse group with its full kind, and not another sparse one" {
  // The sparse groups lose about 200 bits by mixing, and the first two 260, nearly all by fullness.
  densities = [[0.26, 0.0], [0.05, 0.0], [0.0, 0.05]]
  planted = plant(1, [40, 40, 40], [50, 50], (r, c) => densities[r][c])
  var blocks = cut(planted.table, planted.rows, planted.columns)
  (merges, sizes) = each(
    (merges_overlooking_fullness(blocks, :rows, 1), [80, 40]),
    (needed_merges(blocks, :rows, 1), [40, 80]),
  )

  make_merges(edit blocks, :rows, merges, 1)
  expect blocks.rows.sizes == sizes
}

test "a window leaves out just the merges of groups that are further apart" {
  blocks = cut(
    plant(1, [12], [9], (_, _) => 0.5).table,
    List.filled_by(12, at => Int(at)),
    List.filled(9, 0),
  )
  window = each(1, 3, 11)
  near = worthwhile_merges(blocks, :rows).filter(merge => merge.second - merge.first <= window)
  expect worthwhile_merges(blocks, :rows, window) == near and not near.is_empty()
}

test "a group that's too small is merged, even if two others are more alike" {
  rows = ["########........", "#######.........", "........########", "....############"]
  groups = List.filled_by(160, row => row / 50)
  var blocks =
    cut(drawn(groups.map(group => rows[group])), groups, List.filled_by(16, at => Int(at)))
  least_size = each(10, 11)
  make_merges(edit blocks, :rows, needed_merges(blocks, :rows, least_size), 1)
  expect blocks.rows.sizes == if least_size == 10 { [100, 50, 10] } else { [50, 50, 60] }
}

test "of very many merges, each group's best with later ones are listed" {
  // All 1,124,250 pairs are worth merging, and the last group is every other one's best.
  groups = List.filled_by(1600, row => min(row, 1499))
  merges = worthwhile_merges(cut(drawn(List.filled(1600, "#")), groups, [0]), :rows)
  expect merges.size <= 1_000_000
  expect merges.count(merge => merge.second == 1499) == 1499
}
