import ./samples { cut, drawn }

fn surprise(row: Int, column: Int, is_filled: Bool, bits: F64) -> Surprise {
  Surprise { cell: Cell { row, column }, is_filled, bits }
}

test "holes and stray cells are ranked together, by how rare they are in their blocks" {
  table = drawn([
    "####...#",
    "#.##....",
    "####.#..",
    "####....",
    "...###.#",
    "....####",
  ])

  blocks = cut(table, [0, 0, 0, 0, 1, 1], [0, 0, 0, 0, 1, 1, 1, 1])
  all = [
    surprise(1, 1, false, 4.0),
    surprise(0, 7, true, 3.0),
    surprise(2, 5, true, 3.0),
    surprise(4, 3, true, 3.0),
    surprise(4, 6, false, 3.0),
  ]

  limit = each(0, 1, 2, 5, 6, 1 << 50)
  expect most_surprising(blocks, limit) == all.first_items(limit)
}

test "a pure block has no surprises, and nor has one that's exactly half full" {
  blocks = cut(drawn(["##..#.", "##...#"]), [0, 0], [0, 0, 1, 1, 2, 2])
  expect most_surprising(blocks, 9).is_empty()
}
