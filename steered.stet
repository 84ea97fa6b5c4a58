// Finds a steered answer. It searches with no limits or least sizes first, and then brings that
// answer within them.

import ./blocks { Blocks, total_length }
import ./groupings { Grouping }
import ./joining { join_within }
import ./lengths { Length }
import ./merging { Merge, make_merges, merges_overlooking_fullness, needed_merges }
import ./regrouping { fill_up, fill_up_held }
import ./rules { Rule, Rules, can_begin, is_all_labelled }
import ./search { settle, shorten }
import ./starting { beats_one_block, coarsest, search_from, search_or_start_over }
import ./tables { Axis }
import ./tuning { joining_margin_divisor, merges_per_round_divisor }

// What every try at meeting some bounds can go back to.
type Origins {
  // The groups that the caller's labels make.
  first: read Blocks,
  // The answer with no limits or least sizes.
  unbounded: read Blocks,
}

// Returns the shortest description that's found within the rules.
internal fn steer(first: Blocks, rules: Rules) -> Blocks {
  proved require can_begin(first, rules.unbounded()), rules.fit(first.table)
  claim rules.allow(result) and identical(result.table, first.table)
  claim beats_one_block(result, rules)
  claim if rules.allow(first) and is_all_labelled(rules) {
    total_length(result) <= total_length(first)
  }

  unbounded = search_from(first, rules.unbounded())
  origins = Origins { first, unbounded }

  // Least sizes mustn't change an answer that already meets them, so the limits are met alone.
  var answer = copy unbounded
  bring_within(edit answer, rules.without_least_sizes(), origins)
  if rules.are_in_bounds(answer) { return answer }

  // Failing that, the same goes for limits, so they're added after the least sizes.
  answer = unbounded
  bring_within(edit answer, rules.without_limits(), origins)
  bring_within(edit answer, rules, origins)
  answer
}

// Turns an answer under looser rules into one that meets these, unless it does already. Four
// candidates are tried in turn, and each has to be shorter than the best so far to replace it.
fn bring_within(edit answer: Blocks, rules: Rules, origins: Origins) {
  spec first = origins.first
  proved require can_begin(first, rules.unbounded()), rules.fit(first.table)
  proved require rules.have_labels_kept(answer), identical(answer.table, first.table)
  proved require rules.have_labels_kept(origins.unbounded)
  proved require identical(origins.unbounded.table, first.table), beats_one_block(answer, rules)
  claim rules.allow(answer) and identical(answer.table, first.table)
  claim beats_one_block(answer, rules)
  claim if rules.allow(first)
      and is_all_labelled(rules)
      and total_length(old answer) <= total_length(first) {
    total_length(answer) <= total_length(first)
  }

  if rules.are_in_bounds(answer) { return }
  fill_up_held(edit answer, rules)
  var best = by_staying_within(origins.first, rules)
  _ = best.keep_if_shorter(by_merging(answer, rules))

  // To save time, the last two are only searched further if they win.
  if by_filling_up(answer, rules) is some(filled) and best.keep_if_shorter(filled) {
    shorten(edit best, rules)
  }

  if by_joining(origins.unbounded, rules, best.length) is some(joined)
      and best.keep_if_shorter(joined) {
    search_or_start_over(edit best, rules)
  }

  answer = best
}

// Searches from the first groups, and never leaves the bounds. That's stuck with its first splits,
// but it's the only candidate that's sure to be no longer than first groups which were in bounds.
fn by_staying_within(first: Blocks, rules: Rules) -> Blocks {
  proved require can_begin(first, rules.unbounded()), rules.fit(first.table)
  claim rules.allow(result) and identical(result.table, first.table)
  claim beats_one_block(result, rules)
  claim if rules.allow(first) and is_all_labelled(rules) {
    total_length(result) <= total_length(first)
  }

  within = Blocks.of(
    first.table,
    kept_if_in_bounds(first.rows, rules.rows),
    kept_if_in_bounds(first.columns, rules.columns),
  )
  prove if rules.allow(first) {
    rules.allow(within) and total_length(within) == total_length(first)
  }

  search_from(within, rules)
}

fn kept_if_in_bounds(grouping: Grouping, rule: Rule) -> Grouping {
  claim if rule.allows(grouping) { identical(result, grouping) }

  if rule.is_in_bounds(grouping.sizes) { grouping } else { coarsest(grouping, rule) }
}

// Merges the groups that were found down to the bounds, and searches on. It's usually the better of
// the first two, since it has seen the groups that lie past the bounds.
fn by_merging(take found: Blocks, rules: Rules) -> Blocks {
  proved require rules.need_only_merges(found), rules.fit(found.table)
  claim rules.allow(result) and identical(result.table, (old found).table)

  // Short of groups on both sides, the cheapest merges would join the rare products of different
  // kinds, and then those kinds' customers could no longer be told apart.
  if rules.rows.excess(found.rows.sizes) > 0 and rules.columns.excess(found.columns.sizes) > 0 {
    merge_down(edit found, rules, merges_overlooking_fullness)
  } else {
    merge_down(edit found, rules, needed_merges)
  }

  search_or_start_over(edit found, rules)
  found
}

// Merges only the groups that are well short of the least size, and fills up the rest. It wins when
// a kind only just has that size, since such a kind is often found a few lines short, and merging
// would mix it with another. Returns none if no group is too small.
fn by_filling_up(found: Blocks, rules: Rules) -> Blocks? {
  proved require rules.need_only_merges(found), rules.fit(found.table)
  claim if result is some(filled) { rules.allow(filled) and identical(filled.table, found.table) }

  small = rules.rows.small_count(found.rows.sizes) + rules.columns.small_count(found.columns.sizes)
  if small == 0 { return none }
  eased = rules.eased(found.table)
  var blocks = copy found

  // A kind's best-sellers are too few for a group, and have to join its own rare products.
  merge_down(edit blocks, eased, merges_overlooking_fullness)
  settle(edit blocks, eased)
  fill_up(edit blocks, :rows, rules.rows)
  fill_up(edit blocks, :columns, rules.columns)
  settle(edit blocks, rules)
  blocks
}

// Looks for the best way of joining the unbounded answer's groups, each as a whole. It wins where
// the cheapest merges lead to dear ones. Returns none unless it's clearly shorter than the best so
// far, since a few bits aren't worth the risk of mixing kinds that were kept apart on purpose.
fn by_joining(take unbounded: Blocks, rules: Rules, best: Length) -> Blocks? {
  proved require rules.have_labels_kept(unbounded), rules.fit(unbounded.table)
  claim if result is some(joined) {
    rules.allow(joined) and identical(joined.table, (old unbounded).table)
  }

  fill_up_held(edit unbounded, rules)
  margin = unbounded.length.cells / joining_margin_divisor
  joined = try join_within(unbounded, rules, best.total() - margin)

  // Joining is only proved to keep the held sides, so the bounds are checked here.
  if rules.are_in_bounds(joined) { joined } else { none }
}

// Merges groups until both sides are within their limits, and none is too small. It makes the
// first merges in the lists that it's given for a side and its least size.
fn merge_down(
  edit blocks: Blocks,
  rules: Rules,
  list_merges: fn(Blocks, Axis, Int) -> List<Merge>,
) {
  proved require rules.need_only_merges(blocks), rules.fit(blocks.table)
  claim rules.allow(blocks) and identical(blocks.table, old blocks.table)

  while not rules.are_in_bounds(blocks) {
    invariant rules.rows.freedom is not :held(_) or identical(blocks.rows, old blocks.rows)
    invariant rules.columns.freedom is not :held(_) or identical(blocks.columns, old blocks.columns)
    decreases blocks.rows.count() + blocks.columns.count()

    rows = rules.rows.excess(blocks.rows.sizes)
    columns = rules.columns.excess(blocks.columns.sizes)
    axis: Axis = if rows >= columns { :rows } else { :columns }

    // Each round prices every pair, so it makes many merges at first, and the last few one by one.
    proof can_merge(blocks.grouping(axis), rules.on(axis))
    most = max(rows, columns).ceil_div(merges_per_round_divisor)
    merges = list_merges(blocks, axis, rules.on(axis).least_size)
    make_merges(edit blocks, axis, merges, most)
  }
}

// A single group is within any limit, and has all of the lines.
proof fn can_merge(grouping: Grouping, rule: Rule) {
  require rule.fits(grouping.group_of.size)
  claim if rule.excess(grouping.sizes) > 0 { grouping.sizes.size > 1 }
}
