// Runs the search from the groups that a caller chose.

import ./blocks { Blocks, total_length }
import ./groupings { Grouping }
import ./labellings { Labelling, keeps_places }
import ./merging { merge_cheapest }
import ./joining { join_within }
import ./regrouping { fill_up, place_unlabelled }
import ./resembling { by_resemblance, starves_a_group }
import ./rules { Rule, Rules }
import ./search { settle, shorten }
import ./tables { Axis }
import ./thinning { thin_out }

// Returns the shortest description that's found within the rules.
internal fn steer(first: Blocks, rules: Rules) -> Blocks {
  proved require can_begin(first, rules.unbounded()), rules.fit(first.table)
  claim rules.allow(result) and identical(result.table, first.table)
  claim beats_one_block(result, rules)
  claim if rules.allow(first) and is_all_labelled(rules) {
    total_length(result) <= total_length(first)
  }

  // Least sizes don't change an answer that already meets them, and after that, nor do limits.
  unbounded = search_from(first, rules.unbounded())
  limited = bring_within(unbounded, unbounded, first, rules.without_least_sizes())
  if rules.are_in_bounds(limited) { return limited }
  sized = bring_within(unbounded, unbounded, first, rules.without_limits())
  bring_within(sized, unbounded, first, rules)
}

// Turns the answer under looser rules into one that meets these. If it does already, it's kept.
// `kinds` is the answer with no limits or least sizes at all.
fn bring_within(take found: Blocks, kinds: Blocks, first: Blocks, rules: Rules) -> Blocks {
  proved require can_begin(first, rules.unbounded()), rules.fit(first.table)
  proved require rules.have_labels_kept(found), identical(found.table, first.table)
  proved require rules.have_labels_kept(kinds), identical(kinds.table, first.table)
  proved require beats_one_block(found, rules)
  claim rules.allow(result) and identical(result.table, first.table)
  claim beats_one_block(result, rules)
  claim if rules.allow(first)
      and is_all_labelled(rules)
      and total_length(old found) <= total_length(first) {
    total_length(result) <= total_length(first)
  }

  if rules.are_in_bounds(found) { return found }

  // A search that stays within the rules is stuck with its first splits, so it's usually better to
  // go past them and merge. But that can end up longer, even than the first groups, so both are
  // tried.
  fill_held(edit found, rules)
  var merged = copy found

  // Short of groups on both sides, the cheapest merges would join the rare products of different
  // kinds, and then those kinds' customers could no longer be told apart.
  both_shrink =
    rules.rows.excess(found.rows.sizes) > 0 and rules.columns.excess(found.columns.sizes) > 0
  merge_down(edit merged, rules, favors_pattern: both_shrink)
  improve(edit merged, rules)
  within = Blocks.of(
    first.table,
    kept_if_in_bounds(first.rows, rules.rows),
    kept_if_in_bounds(first.columns, rules.columns),
  )
  prove if rules.allow(first) {
    rules.allow(within) and total_length(within) == total_length(first)
  }

  var best = search_from(within, rules)
  _ = best.keep_if_shorter(merged)
  try_filling(edit best, found, rules)
  try_joining(edit best, kinds, rules)
  best
}

// A kind that only just has the least size is often found a few lines short, and merging would then
// mix it with another. So this merges only the groups that are well short, and fills up the rest.
// It changes to that answer if it's shorter.
fn try_filling(edit best: Blocks, take found: Blocks, rules: Rules) {
  proved require rules.allow(best), identical(found.table, best.table), rules.fit(best.table)
  proved require rules.need_only_merges(found)
  claim rules.allow(best) and identical(best.table, old best.table)
  claim total_length(best) <= total_length(old best)

  small = rules.rows.small_count(found.rows.sizes) + rules.columns.small_count(found.columns.sizes)
  if small == 0 { return }
  eased = rules.eased(found.table)

  // A kind's best-sellers are too few for a group, and have to join its own rare products.
  merge_down(edit found, eased, favors_pattern: true)
  settle(edit found, eased)
  fill_up(edit found, :rows, rules.rows)
  fill_up(edit found, :columns, rules.columns)
  settle(edit found, rules)
  if best.keep_if_shorter(found) { shorten(edit best, rules) }
}

// Changes to another way of joining whole kinds, if one is shorter by over a fiftieth of what their
// cells take. Less than that isn't worth the risk of mixing kinds that were kept apart on purpose.
fn try_joining(edit best: Blocks, take kinds: Blocks, rules: Rules) {
  proved require rules.allow(best), identical(kinds.table, best.table), rules.fit(best.table)
  proved require rules.have_labels_kept(kinds)
  claim rules.allow(best) and identical(best.table, old best.table)
  claim total_length(best) <= total_length(old best)

  fill_held(edit kinds, rules)
  joined = join_within(kinds, rules, best.length.total() - kinds.length.cells / 50) else return
  if rules.are_in_bounds(joined) and best.keep_if_shorter(joined) { improve(edit best, rules) }
}

// The rules are met, except that a held side's lines with no label may have yet to be placed.
internal spec fn can_begin(blocks: Blocks, rules: Rules) -> Bool {
  can_begin_side(blocks.rows, rules.rows) and can_begin_side(blocks.columns, rules.columns)
}

spec fn can_begin_side(grouping: Grouping, rule: Rule) -> Bool {
  if rule.freedom is :held(labelling) {
    keeps_places(grouping.group_of, labelling)
  } else {
    rule.allows(grouping)
  }
}

internal spec fn is_all_labelled(rules: Rules) -> Bool {
  (rules.rows.freedom is not :held(rows) or rows.label_count == rows.grouping.sizes.size)
    and (rules.columns.freedom is not :held(columns)
      or columns.label_count == columns.grouping.sizes.size)
}

// If nothing is held, the description is no longer than that of one block.
internal spec fn beats_one_block(blocks: Blocks, rules: Rules) -> Bool {
  rules.rows.freedom is :held(_)
    or rules.columns.freedom is :held(_)
    or total_length(blocks) <= total_length(Blocks.whole(blocks.table))
}

fn kept_if_in_bounds(grouping: Grouping, rule: Rule) -> Grouping {
  claim if rule.allows(grouping) { identical(result, grouping) }

  if rule.is_in_bounds(grouping.sizes) { grouping } else { coarsest(grouping, rule) }
}

// A held group that's too small can't be merged, so it takes lines that have no label.
fn fill_held(edit blocks: Blocks, rules: Rules) {
  if rules.rows.freedom is :held(_) { fill_up(edit blocks, :rows, rules.rows) }
  if rules.columns.freedom is :held(_) { fill_up(edit blocks, :columns, rules.columns) }
}

// Merges groups until both sides are within their limits, and none is too small.
fn merge_down(edit blocks: Blocks, rules: Rules, favors_pattern: Bool) {
  proved require rules.need_only_merges(blocks), rules.fit(blocks.table)
  claim rules.allow(blocks) and identical(blocks.table, old blocks.table)

  while not rules.are_in_bounds(blocks) {
    invariant rules.rows.freedom is not :held(_) or identical(blocks.rows, old blocks.rows)
    invariant rules.columns.freedom is not :held(_) or identical(blocks.columns, old blocks.columns)
    decreases blocks.rows.count() + blocks.columns.count()

    rows = rules.rows.excess(blocks.rows.sizes)
    columns = rules.columns.excess(blocks.columns.sizes)
    axis: Axis = if rows >= columns { :rows } else { :columns }

    // Each round prices every pair, so it makes many merges at first, and the last few one by one.
    proof can_merge(blocks.grouping(axis), rules.on(axis))
    most = max(rows, columns).ceil_div(4)
    merge_cheapest(edit blocks, axis, most, favors_pattern, rules.on(axis).least_size)
  }
}

// A single group is within any limit, and has all of the lines.
proof fn can_merge(grouping: Grouping, rule: Rule) {
  require rule.fits(grouping.group_of.size)
  claim if rule.excess(grouping.sizes) > 0 { grouping.sizes.size > 1 }
}

// Searches from the first groups, in which a held side's lines with no label are still apart.
fn search_from(take first: Blocks, rules: Rules) -> Blocks {
  proved require can_begin(first, rules), rules.fit(first.table)
  claim rules.allow(result) and identical(result.table, (old first).table)
  claim beats_one_block(result, rules)
  claim if rules.allow(old first) and is_all_labelled(rules) {
    total_length(result) <= total_length(old first)
  }

  var blocks = first
  fit_other_side(edit blocks, if blocks.rows.count() > 1 { :rows } else { :columns }, rules)
  if rules.rows.freedom is :held(labelling) { place_unlabelled(edit blocks, :rows, labelling) }
  if rules.columns.freedom is :held(labelling) {
    place_unlabelled(edit blocks, :columns, labelling)
  }

  fill_held(edit blocks, rules)
  thin_out(edit blocks, rules)
  improve(edit blocks, rules)
  place_again(edit blocks, rules)
  blocks
}

// Held groups with few labelled lines may not pay to divide the other side. Their new lines then
// look alike and all join one of them, after which dividing it still doesn't pay. So if a group has
// missed many lines that resemble it, this fits the other side to those guesses, and keeps the
// outcome if it's shorter.
fn place_again(edit blocks: Blocks, rules: Rules) {
  proved require rules.allow(blocks)
  claim rules.allow(blocks) and identical(blocks.table, old blocks.table)
  claim total_length(blocks) <= total_length(old blocks)

  // A side that's held in full can't be fitted, and leaves just its densities to choose by.
  if rules.rows.is_held_in_full() or rules.columns.is_held_in_full() { return }
  (rows, columns) = (guess(blocks, :rows, rules.rows), guess(blocks, :columns, rules.columns))
  if not starves_a_group(blocks.rows, rows) and not starves_a_group(blocks.columns, columns) {
    return
  }

  still = Rules {
    rows: still_if_held(rows, rules.rows),
    columns: still_if_held(columns, rules.columns),
  }

  var again = Blocks.of(blocks.table, rows, columns)
  shorten(edit again, still)
  fill_held(edit again, rules)
  settle(edit again, rules)
  if blocks.keep_if_shorter(again) { shorten(edit blocks, rules) }
}

fn guess(blocks: Blocks, axis: Axis, rule: Rule) -> Grouping {
  proved require rule.allows(blocks.grouping(axis))

  :held(labelling) = rule.freedom else return blocks.grouping(axis)
  by_resemblance(blocks, axis, labelling)
}

fn still_if_held(grouping: Grouping, rule: Rule) -> Rule {
  if rule.freedom is :held(_) {
    Rule { freedom: :held(Labelling.of_groups(grouping)) }
  } else {
    rule
  }
}

// If only this side is divided, searches the other with this one held still. Against a single
// group, lines differ only in how full they are. That's too little to place them by, and settling
// would merge most of a start's groups at once.
fn fit_other_side(edit blocks: Blocks, axis: Axis, rules: Rules) {
  proved require can_begin(blocks, rules), rules.fit(blocks.table)
  claim can_begin(blocks, rules) and identical(blocks.table, old blocks.table)
  claim if rules.allow(old blocks) and is_all_labelled(rules) {
    rules.allow(blocks) and total_length(blocks) <= total_length(old blocks)
  }

  if blocks.grouping(axis).count() < 2 or blocks.grouping(axis.other).count() != 1 { return }
  if rules.on(axis.other).freedom is :held(_) { return }
  if rules.on(axis).freedom is :held(labelling) and labelling.is_mostly_unlabelled() {
    // A few labelled lines may not pay for any split, so all of the lines are searched afresh.
    var unsteered = Blocks.whole(blocks.table)
    shorten(edit unsteered, rules.with_rule(axis, Rule {}))
    blocks = blocks.with_grouping(axis.other, unsteered.grouping(axis.other))
  } else {
    still = Rule { freedom: :held(Labelling.of_groups(blocks.grouping(axis))) }
    shorten(edit blocks, rules.with_rule(axis, still))
  }
}

// Unlike the search's own groups, these may need settling even if no split helps. They may also
// lead to a dead end that's longer than having no groups but the held ones.
fn improve(edit blocks: Blocks, rules: Rules) {
  proved require rules.allow(blocks), rules.fit(blocks.table)
  claim rules.allow(blocks) and identical(blocks.table, old blocks.table)
  claim total_length(blocks) <= total_length(old blocks) and beats_one_block(blocks, rules)

  settle(edit blocks, rules)
  shorten(edit blocks, rules)
  plain = Blocks.of(
    blocks.table,
    coarsest(blocks.rows, rules.rows),
    coarsest(blocks.columns, rules.columns),
  )
  if blocks.keep_if_shorter(plain) {
    settle(edit blocks, rules)
    shorten(edit blocks, rules)
  }
}

// As few groups as the rule lets the side have: its held ones, or else just one.
fn coarsest(grouping: Grouping, rule: Rule) -> Grouping {
  if rule.freedom is :held(_) { grouping } else { Grouping.whole(grouping.group_of.size) }
}
