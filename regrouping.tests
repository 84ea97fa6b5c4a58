import ./labellings { Labelling }
import ./samples { cut, drawn, plant, two_blocks }
import ./tables { Table }

type Label = Int where 0 <= it < 3

test "regrouping one axis leaves the other alone" {
  columns = [1, 0, 0, 0, 0, 1, 1, 1, 1, 1]
  var blocks = cut(two_blocks(), [0, 0, 0, 1, 1, 1, 1, 0], columns)
  expect regroup_once(edit blocks, :rows)
  expect blocks.rows.group_of == [0, 0, 0, 0, 1, 1, 1, 1] and blocks.columns.group_of == columns
  expect not regroup_once(edit blocks, :rows)
}

test "a line that fits two groups equally well goes to the larger, which is cheaper to name" {
  // Both groups are half full, so every row's cells cost a bit each in either.
  table = drawn(["#.", ".#", "#.", ".#"])
  lone = each(0, 1)
  rows = [1 - lone, lone, 1 - lone, 1 - lone]
  expect cheapest_groups(cut(table, rows, [0, 0]), :rows) == List.filled(4, 1 - lone)
}

test "in a tie, a line stays where it is" {
  halves = [0, 1, 1, 0]
  blocks = cut(drawn(["#...", ".#..", "..#.", "...#"]), halves, [0, 0, 0, 0])
  expect cheapest_groups(blocks, :rows) == halves
  expect cheapest_groups(cut(blocks.table, [0, 0, 0, 0], halves), :columns) == halves
}

// What it would cost to name a row's group, and then to give each of its cells by how common such
// cells are in that group's block, with half a filled cell and half an empty one added.
fn plain_price(blocks: Blocks, row: Int, group: Int) -> F64 {
  table = blocks.table
  members = blocks.rows.members(group)
  var bits = (F64(table.row_count) / F64(members.size)).log2()
  for column, column_group in blocks.columns.group_of {
    columns = blocks.columns.members(column_group)
    values = members.flat_map(member => columns.map(other => table.has(member, other)))
    alike = values.count(value => value == table.has(row, column))
    bits += ((F64(values.size) + 1.0) / (F64(alike) + 0.5)).log2()
  }

  bits
}

test "each row goes to a group where a plain count of its bits is lowest, and so does each column" (
  seed: u8,
  rows: [Label; 9],
  columns: [Label; 7],
) {
  table = plant(seed, [9], [7], (_, _) => 0.3).table
  blocks = cut(table, rows.map(label => Int(label)), columns.map(label => Int(label)))
  labels = cheapest_groups(blocks, :rows)
  for row, chosen in labels {
    for group in 0..blocks.rows.count() {
      expect plain_price(blocks, row, chosen) < plain_price(blocks, row, group) + 1e-9
    }
  }

  turned = table.select(:columns, List.filled_by(7, column => Int(column)))
  expect cheapest_groups(cut(turned, blocks.columns.group_of, blocks.rows.group_of), :columns)
    == labels
}

test "a row with no label goes to the labelled group where a plain count of its bits is lowest" (
  seed: u8,
  rows: [Label?; 9],
  columns: [Label; 7],
) {
  labelling = Labelling.of([some(0)] + rows.map(entry => entry.map(label => Int(label))))
  table = plant(seed, [10], [7], (_, _) => 0.3).table
  before = cut(table, labelling.grouping.group_of, columns.map(label => Int(label)))
  var after = copy before
  place_unlabelled(edit after, :rows, labelling)
  expect after.rows.count() == labelling.label_count and after.columns == before.columns
  for row, chosen in after.rows.group_of {
    if labelling.is_labelled(row) {
      expect chosen == before.rows.group_of[row]
      continue
    }

    for group in 0..labelling.label_count {
      expect plain_price(before, row, chosen) < plain_price(before, row, group) + 1e-9
    }
  }
}

test "on a held side, only the lines with no label are regrouped" {
  // Rows 3 and 7 are both in the wrong group.
  labelling = Labelling.of([0, 0, 0, 1, 1, 1, 1, none])
  var blocks = cut(two_blocks(), [0, 0, 0, 1, 1, 1, 1, 0], [0, 0, 0, 0, 1, 1, 1, 1, 1, 1])
  expect regroup_once(edit blocks, :rows, Rule { freedom: :held(labelling) })
  expect blocks.rows.group_of == [0, 0, 0, 1, 1, 1, 1, 1]
}

// The first two rows belong with the next four, and the second is the plainer case.
fn two_leavers() -> Table {
  drawn(["....#####.", "....######"] + List.filled(4, "....######") + List.filled(3, "####......"))
}

test "a group at its least size keeps the lines that would save least by leaving" {
  (least_size, expected) = each((3, [1, 1]), (4, [0, 1]))
  var blocks = cut(two_leavers(), [0, 0, 1, 1, 1, 1, 0, 0, 0], [0, 0, 0, 0, 1, 1, 1, 1, 1, 1])
  expect regroup_once(edit blocks, :rows, Rule { least_size })
  expect blocks.rows.group_of == expected[..] + [1, 1, 1, 1, 0, 0, 0]
}

test "holding a line back can hold back another, from the group that it was to join" {
  var labels: List<Int> = [0, 1, 1, 2, 2, 2, 0, 2]
  blocks = cut(two_blocks(), [0, 0, 1, 1, 2, 2, 2, 2], [0, 0, 0, 0, 1, 1, 1, 1, 1, 1])
  hold_back(edit labels, blocks, :rows, 2)
  expect labels == [0, 1, 1, 2, 2, 2, 0, 2]

  labels[6] = 2
  hold_back(edit labels, blocks, :rows, 2)
  expect labels == blocks.rows.group_of
}

test "a group that everyone leaves is dropped, whatever the least size" {
  var blocks = cut(two_blocks(), [1, 1, 1, 0, 0, 2, 2, 2], [0, 0, 0, 0, 1, 1, 1, 1, 1, 1])
  expect regroup_once(edit blocks, :rows, Rule { least_size: 2 })
  expect blocks.rows.group_of == [0, 0, 0, 0, 1, 1, 1, 1]
}

test "a small group is filled up with the lines that fit it best, from groups that can spare them" {
  // Rows 1 and 2 are the most like row 0, but their group has no line to spare.
  table = drawn(["####....", "###.....", "###.....", "....####", "#....###", "....####"])
  var blocks = cut(table, [0, 1, 1, 2, 2, 2], [0, 0, 0, 0, 1, 1, 1, 1])
  fill_up(edit blocks, :rows, Rule { least_size: 2 })
  expect blocks.rows.group_of == [0, 1, 1, 2, 0, 2]
}

test "a held group is filled up only with lines that have no label, the earliest in a tie" {
  labelling = Labelling.of([0, 1, 1, 1, 1, none, none, none])
  var blocks = cut(two_blocks(), [0, 1, 1, 1, 1, 1, 1, 1], [0, 0, 0, 0, 1, 1, 1, 1, 1, 1])
  fill_up(edit blocks, :rows, Rule { freedom: :held(labelling), least_size: 3 })
  expect blocks.rows.group_of == [0, 1, 1, 1, 1, 0, 0, 1]
}

test "a move costs what a plain count of the line's bits says" (
  seed: u8,
  rows: [Label; 9],
  columns: [Label; 7],
) {
  table = plant(seed, [9], [7], (_, _) => 0.3).table
  blocks = cut(table, rows.map(label => Int(label)), columns.map(label => Int(label)))
  prices = Prices.of(blocks, :rows)
  for row, from in blocks.rows.group_of {
    for to in 0..blocks.rows.count() {
      plain = plain_price(blocks, row, to) - plain_price(blocks, row, from)
      expect (prices.of_move(blocks, :rows, row, from, to) - plain).abs() < 1e-9
    }
  }
}
