import ./samples { cut, drawn, same_groups }

test "scores are cut at their main gap" {
  expect cut_in_two([9.0, 1.0, 2.0, 8.0, 0.0])?.group_of == [1, 0, 0, 1, 0]
  expect cut_in_two([0.1, -0.1, 0.0, 0.2, -0.2, 50.0])?.group_of == [0, 0, 0, 0, 0, 1]
  expect cut_in_two([3.0, 3.0]) is none and cut_in_two([3.0]) is none
}

test "rows with as many cells as each other are split by where those are" {
  left = "########........"
  right = "........########"
  columns = List.filled_by(16, column => column / 8)
  blocks = cut(drawn([left, right, "################", right, left]), [0, 0, 1, 0, 0], columns)
  split = split_by_counts(blocks, Strip.of(blocks, :rows, 0)) else panic("no split")
  expect split.rows.group_of == [2, 0, 1, 0, 2] and split.columns == blocks.columns
}

test "columns are split in the same way" {
  blocks = cut(drawn(List.filled(9, "#..#")), List.filled(9, 0), [0, 0, 0, 0])
  split = split_by_counts(blocks, Strip.of(blocks, :columns, 0)) else panic("no split")
  expect split.columns.group_of == [1, 0, 0, 1] and split.rows == blocks.rows
}

test "rows that are alike aren't split" {
  blocks = cut(drawn(List.filled(9, "#..#")), List.filled(9, 0), [0, 0, 0, 0])
  expect split_by_counts(blocks, Strip.of(blocks, :rows, 0)) is none
}

test "equal blocks on a diagonal are split on both axes at once" {
  axis = each(Axis.all)
  table = drawn(["#.#.#.#.", "#.#.#.#.", ".#.#.#.#", "#.#.#.#.", ".#.#.#.#", ".#.#.#.#"])
  blocks = Blocks.whole(Frozen.of(table))
  strip = Strip.of(blocks, axis, 0)
  expect split_by_counts(blocks, strip) is none
  split = split_by_pattern(blocks, strip) else panic("no split")
  expect same_groups(split.rows.group_of, [0, 0, 1, 0, 1, 1])
  expect same_groups(split.columns.group_of, [0, 1, 0, 1, 0, 1, 0, 1])
}

test "an empty or a full block has no pattern" {
  blocks = Blocks.whole(Frozen.of(drawn(List.filled(3, each("...", "###")))))
  expect split_by_pattern(blocks, Strip.of(blocks, :rows, 0)) is none
}
