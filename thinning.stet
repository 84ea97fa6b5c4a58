// Thins out a start that has very many groups, before it's searched. Settling compares every pair
// of groups, and with a label for each of 100,000 lines, that's billions.

import ./blocks { Blocks, total_length }
import ./groupings { Grouping }
import ./merging { merge_alike }
import ./renumbering { groups_of, have_same_groups, renumber }
import ./rules { Rule, Rules }
import ./tables { Axis }
import ./tuning { pairs_per_round }

// While a side has very many groups, compares each with just a few, and merges those that are
// alike.
internal fn thin_out(edit blocks: Blocks, rules: Rules, pairs: Size = pairs_per_round) {
  proved require rules.allow(blocks)
  claim rules.allow(blocks) and identical(blocks.table, old blocks.table)
  claim total_length(blocks) <= total_length(old blocks)

  loop {
    decreases total_length(blocks)

    rows_merged = merge_nearby(edit blocks, :rows, rules.rows, pairs)
    columns_merged = merge_nearby(edit blocks, :columns, rules.columns, pairs)
    if not rows_merged and not columns_merged { return }
  }
}

fn merge_nearby(edit blocks: Blocks, axis: Axis, rule: Rule, pairs: Size) -> Bool {
  count = blocks.grouping(axis).count()
  if rule.freedom is :held(_) or count * count <= pairs { return false }

  // In the caller's order, alike groups may never be near each other, as when kinds take turns.
  var sorted = blocks.with_grouping(axis, by_densities(blocks, axis))
  merge_alike(edit sorted, axis, window: pairs.ceil_div(count)) and blocks.keep_if_shorter(sorted)
}

// Renumbers one side's groups so that those with like densities are near each other, and those with
// the same densities are side by side.
fn by_densities(blocks: Blocks, axis: Axis) -> Grouping {
  claim have_same_groups(result, blocks.grouping(axis))

  var order = groups_of(blocks.grouping(axis))
  order.sort_with((a, b) => is_denser(blocks, axis, a, b))
  renumber(blocks.grouping(axis), order)
}

// Compares two groups in the first crossing group where their densities differ.
fn is_denser(blocks: Blocks, axis: Axis, a: Int, b: Int) -> Bool {
  sizes = blocks.grouping(axis).sizes
  for crossing in 0..blocks.grouping(axis.other).count() {
    own = F64(blocks.filled_at(axis, a, crossing)) / F64(sizes[a])
    other = F64(blocks.filled_at(axis, b, crossing)) / F64(sizes[b])
    if own != other { return own > other }
  }

  false
}
