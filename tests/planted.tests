// Steers tables that are drawn from known kinds, and compares the answer with those kinds.

import cocluster { Steering, cluster_with }
import random
import /support/kinds { Shop, shuffled, table_by_kinds }
import /support/steerings { at_least, held, held_by_kind, labels_given, start }

// Each kind has from 10 to `most` lines.
fn random_sizes(edit rng: random.Rng, count: Int, most: Int) -> List<Int> {
  List.filled_by(count, _ => 10 + rng.below(most - 9))
}

// Says which blocks are full. Each kind has one of its own, and in half of the tables it may have
// some of the earlier kinds' too, so no two kinds are alike on either side.
fn random_full_blocks(edit rng: random.Rng, count: Int) -> List<List<Bool>> {
  overlap = if rng.chance(0.5) { 0.0 } else { 0.5 }
  List.filled_by(count, r => List.filled_by(count, c => r == c or (c < r and rng.chance(overlap))))
}

// Holds the lines by kind. Each kind has a label on one line, two, five or all of them.
fn unevenly_held(edit rng: random.Rng, kinds: [Int], count: Int) -> Steering {
  var left = List.filled_by(count, _ => [1, 1, 2, 5, kinds.size][rng.below(5)])
  var labels = List<Int?>()
  for kind in kinds {
    labels.push(if left[kind] > 0 { some(kind) } else { none })
    left[kind] -= 1
  }

  held(labels)
}

type OtherSide = unsteered | coarse_start | arbitrary_start | held

test "new lines get their own kind's label, however unevenly plain kinds are labelled" (seed: Int) {
  var rng = random.new(seed)
  count = 2 + rng.below(5)
  own = shuffled(edit rng, random_sizes(edit rng, count, 30))
  crossing = shuffled(edit rng, random_sizes(edit rng, count, 15))
  is_full = random_full_blocks(edit rng, count)
  uneven = unevenly_held(edit rng, own, count)
  other = match each(OtherSide.all) {
    :unsteered => Steering {}
    :coarse_start => start(crossing.map(kind => some(kind / 2)))
    :arbitrary_start => start(crossing.map(_ => some(Int(rng.below(3)))))
    :held => unevenly_held(edit rng, crossing, count)
  }

  holds_rows = rng.chance(0.5)
  found = if holds_rows {
    cluster_with(table_by_kinds(own, crossing, (r, c) => is_full[r][c]), uneven, other)
  } else {
    cluster_with(table_by_kinds(crossing, own, (r, c) => is_full[c][r]), other, uneven)
  }

  expect labels_given(found, if holds_rows { :rows } else { :columns }) == own
}

test "least sizes that the kinds only just meet give an answer about as short as the kinds" {
  set_time_limit(120s)
  var rng = random.new(each(0..40))
  (count, customers, products) = (3 + rng.below(4), 150 + rng.below(100), 30 + rng.below(20))
  table = Shop { kinds: count, customers, products }.sales(edit rng)
  rows = each(at_least(customers - rng.below(2)), Steering {})
  found = cluster_with(table, rows, at_least(products - rng.below(2)))
  kinds = cluster_with(
    table,
    held_by_kind(table.row_count, count),
    held_by_kind(table.column_count, count),
  )

  // A few lines that fit two kinds about equally may be in the other.
  expect found.length().bits() <= 1.002 * kinds.length().bits()
}
