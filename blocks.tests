import ./samples { cut, drawn, grouped }

fn checkers() -> Table {
  drawn(["#.#.#.", ".#.#.#", "#.#.#.", ".#.#.#", "#.#.#.", ".#.#.#"])
}

test "each block counts its own cells" {
  blocks = cut(drawn(["##.#", "..#.", "#..#"]), [0, 1, 0], [0, 0, 1, 2])
  expect blocks.filled == [[3, 0, 2], [0, 1, 0]]
  expect blocks.filled_at(:rows, 0, 2) == 2 and blocks.filled_at(:columns, 2, 0) == 2
}

test "one axis can be grouped again by itself" {
  whole = Blocks.whole(Frozen.of(drawn(["##.", "#.."])))
  expect whole.filled == [[3]]
  expect whole.with_grouping(:rows, grouped([0, 1])).filled == [[2], [1]]
  expect whole.with_grouping(:columns, grouped([0, 1, 1])).filled == [[2, 1]]
}

test "a shorter description is kept, and an equal or a longer one isn't" {
  alternate = [0, 1, 0, 1, 0, 1]
  var blocks = Blocks.whole(Frozen.of(checkers()))
  expect blocks.keep_if_shorter(cut(checkers(), alternate, alternate))
  expect not blocks.keep_if_shorter(cut(checkers(), [1, 0, 1, 0, 1, 0], alternate))
  expect not blocks.keep_if_shorter(Blocks.whole(Frozen.of(checkers())))
  expect blocks.filled == [[9, 0], [0, 9]]
}

test "pure blocks aren't kept if their groups cost more than they save" {
  var blocks = Blocks.whole(Frozen.of(drawn(["#.", ".#"])))
  pure = cut(blocks.table, [0, 1], [0, 1])
  expect pure.length.cells < blocks.length.cells
  expect not blocks.keep_if_shorter(pure)
}
