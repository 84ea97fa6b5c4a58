// Finds a steered answer. It searches with no limits or least sizes first, and then brings that
// answer within them.

import ./blocks { Blocks, total_length }
import ./groupings { Grouping }
import ./joining { join_within }
import ./merging { Merge, make_merges, merges_overlooking_fullness, needed_merges }
import ./regrouping { fill_up, fill_up_held }
import ./rules { Rule, Rules, can_begin, is_all_labelled }
import ./search { settle, shorten }
import ./starting { beats_one_block, coarsest, search_from, search_or_start_over }
import ./tables { Axis }

// Returns the shortest description that's found within the rules.
internal fn steer(first: Blocks, rules: Rules) -> Blocks {
  proved require can_begin(first, rules.unbounded()), rules.fit(first.table)
  claim rules.allow(result) and identical(result.table, first.table)
  claim beats_one_block(result, rules)
  claim if rules.allow(first) and is_all_labelled(rules) {
    total_length(result) <= total_length(first)
  }

  // Least sizes don't change an answer that already meets them, and after that, nor do limits.
  unbounded = search_from(first, rules.unbounded())
  limited = bring_within(unbounded, unbounded, first, rules.without_least_sizes())
  if rules.are_in_bounds(limited) { return limited }
  sized = bring_within(unbounded, unbounded, first, rules.without_limits())
  bring_within(sized, unbounded, first, rules)
}

// Turns the answer under looser rules into one that meets these. If it does already, it's kept.
// `kinds` is the answer with no limits or least sizes at all.
fn bring_within(take found: Blocks, kinds: Blocks, first: Blocks, rules: Rules) -> Blocks {
  proved require can_begin(first, rules.unbounded()), rules.fit(first.table)
  proved require rules.have_labels_kept(found), identical(found.table, first.table)
  proved require rules.have_labels_kept(kinds), identical(kinds.table, first.table)
  proved require beats_one_block(found, rules)
  claim rules.allow(result) and identical(result.table, first.table)
  claim beats_one_block(result, rules)
  claim if rules.allow(first)
      and is_all_labelled(rules)
      and total_length(old found) <= total_length(first) {
    total_length(result) <= total_length(first)
  }

  if rules.are_in_bounds(found) { return found }

  // A search that stays within the rules is stuck with its first splits, so it's usually better to
  // go past them and merge. But that can end up longer, even than the first groups, so both are
  // tried.
  fill_up_held(edit found, rules)
  var merged = copy found

  // Short of groups on both sides, the cheapest merges would join the rare products of different
  // kinds, and then those kinds' customers could no longer be told apart.
  both_shrink =
    rules.rows.excess(found.rows.sizes) > 0 and rules.columns.excess(found.columns.sizes) > 0
  if both_shrink {
    merge_down(edit merged, rules, merges_overlooking_fullness)
  } else {
    merge_down(edit merged, rules, needed_merges)
  }

  search_or_start_over(edit merged, rules)
  within = Blocks.of(
    first.table,
    kept_if_in_bounds(first.rows, rules.rows),
    kept_if_in_bounds(first.columns, rules.columns),
  )
  prove if rules.allow(first) {
    rules.allow(within) and total_length(within) == total_length(first)
  }

  var best = search_from(within, rules)
  _ = best.keep_if_shorter(merged)
  try_filling(edit best, found, rules)
  try_joining(edit best, kinds, rules)
  best
}

// A kind that only just has the least size is often found a few lines short, and merging would then
// mix it with another. So this merges only the groups that are well short, and fills up the rest.
// It changes to that answer if it's shorter.
fn try_filling(edit best: Blocks, take found: Blocks, rules: Rules) {
  proved require rules.allow(best), identical(found.table, best.table), rules.fit(best.table)
  proved require rules.need_only_merges(found)
  claim rules.allow(best) and identical(best.table, old best.table)
  claim total_length(best) <= total_length(old best)

  small = rules.rows.small_count(found.rows.sizes) + rules.columns.small_count(found.columns.sizes)
  if small == 0 { return }
  eased = rules.eased(found.table)

  // A kind's best-sellers are too few for a group, and have to join its own rare products.
  merge_down(edit found, eased, merges_overlooking_fullness)
  settle(edit found, eased)
  fill_up(edit found, :rows, rules.rows)
  fill_up(edit found, :columns, rules.columns)
  settle(edit found, rules)
  if best.keep_if_shorter(found) { shorten(edit best, rules) }
}

// Changes to another way of joining whole kinds, if one is shorter by over a fiftieth of what their
// cells take. Less than that isn't worth the risk of mixing kinds that were kept apart on purpose.
fn try_joining(edit best: Blocks, take kinds: Blocks, rules: Rules) {
  proved require rules.allow(best), identical(kinds.table, best.table), rules.fit(best.table)
  proved require rules.have_labels_kept(kinds)
  claim rules.allow(best) and identical(best.table, old best.table)
  claim total_length(best) <= total_length(old best)

  fill_up_held(edit kinds, rules)
  joined = join_within(kinds, rules, best.length.total() - kinds.length.cells / 50) else return
  if rules.are_in_bounds(joined) and best.keep_if_shorter(joined) {
    search_or_start_over(edit best, rules)
  }
}

fn kept_if_in_bounds(grouping: Grouping, rule: Rule) -> Grouping {
  claim if rule.allows(grouping) { identical(result, grouping) }

  if rule.is_in_bounds(grouping.sizes) { grouping } else { coarsest(grouping, rule) }
}

// Merges groups until both sides are within their limits, and none is too small. It makes the
// first merges in the lists that it's given for a side and its least size.
fn merge_down(
  edit blocks: Blocks,
  rules: Rules,
  list_merges: fn(Blocks, Axis, Int) -> List<Merge>,
) {
  proved require rules.need_only_merges(blocks), rules.fit(blocks.table)
  claim rules.allow(blocks) and identical(blocks.table, old blocks.table)

  while not rules.are_in_bounds(blocks) {
    invariant rules.rows.freedom is not :held(_) or identical(blocks.rows, old blocks.rows)
    invariant rules.columns.freedom is not :held(_) or identical(blocks.columns, old blocks.columns)
    decreases blocks.rows.count() + blocks.columns.count()

    rows = rules.rows.excess(blocks.rows.sizes)
    columns = rules.columns.excess(blocks.columns.sizes)
    axis: Axis = if rows >= columns { :rows } else { :columns }

    // Each round prices every pair, so it makes many merges at first, and the last few one by one.
    proof can_merge(blocks.grouping(axis), rules.on(axis))
    most = max(rows, columns).ceil_div(4)
    merges = list_merges(blocks, axis, rules.on(axis).least_size)
    make_merges(edit blocks, axis, merges, most)
  }
}

// A single group is within any limit, and has all of the lines.
proof fn can_merge(grouping: Grouping, rule: Rule) {
  require rule.fits(grouping.group_of.size)
  claim if rule.excess(grouping.sizes) > 0 { grouping.sizes.size > 1 }
}
