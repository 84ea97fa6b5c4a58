// Runs the search from groups that it didn't find itself, such as those of a caller's labels.

import ./blocks { Blocks, total_length }
import ./groupings { Grouping }
import ./placing { place_again, place_new_lines }
import ./rules { Rule, Rules, can_begin, is_all_labelled }
import ./search { settle, shorten }
import ./tables { Axis }
import ./thinning { thin_out }

// Searches from the first groups, in which a held side's lines with no label are still apart.
internal fn search_from(take first: Blocks, rules: Rules) -> Blocks {
  proved require can_begin(first, rules), rules.fit(first.table)
  claim rules.allow(result) and identical(result.table, (old first).table)
  claim beats_one_block(result, rules)
  claim if rules.allow(old first) and is_all_labelled(rules) {
    total_length(result) <= total_length(old first)
  }

  var blocks = first
  fit_other_side(edit blocks, if blocks.rows.count() > 1 { :rows } else { :columns }, rules)
  place_new_lines(edit blocks, rules)
  thin_out(edit blocks, rules)
  search_or_start_over(edit blocks, rules)
  place_again(edit blocks, rules)
  blocks
}

// If nothing is held, the description is no longer than that of one block.
internal spec fn beats_one_block(blocks: Blocks, rules: Rules) -> Bool {
  rules.rows.freedom is :held(_)
    or rules.columns.freedom is :held(_)
    or total_length(blocks) <= total_length(Blocks.whole(blocks.table))
}

// If only this side is divided, searches the other with this one held still. Against a single
// group, lines differ only in how full they are. That's too little to place them by, and settling
// would merge most of a start's groups at once.
fn fit_other_side(edit blocks: Blocks, axis: Axis, rules: Rules) {
  proved require can_begin(blocks, rules), rules.fit(blocks.table)
  claim can_begin(blocks, rules) and identical(blocks.table, old blocks.table)
  claim if rules.allow(old blocks) and is_all_labelled(rules) {
    rules.allow(blocks) and total_length(blocks) <= total_length(old blocks)
  }

  if blocks.grouping(axis).count() < 2 or blocks.grouping(axis.other).count() != 1 { return }
  if rules.on(axis.other).freedom is :held(_) { return }
  if rules.on(axis).freedom is :held(labelling) and labelling.is_mostly_unlabelled() {
    // A few labelled lines may not pay for any split, so all of the lines are searched afresh.
    var unsteered = Blocks.whole(blocks.table)
    shorten(edit unsteered, rules.with_rule(axis, Rule {}))
    blocks = blocks.with_grouping(axis.other, unsteered.grouping(axis.other))
  } else {
    shorten(edit blocks, rules.with_rule(axis, Rule.still(blocks.grouping(axis))))
  }
}

// Searches on from these groups. Unlike the search's own, they may need settling even if no split
// helps. If they lead to a dead end that's longer than the coarsest groups, it starts over from
// those.
internal fn search_or_start_over(edit blocks: Blocks, rules: Rules) {
  proved require rules.allow(blocks), rules.fit(blocks.table)
  claim rules.allow(blocks) and identical(blocks.table, old blocks.table)
  claim total_length(blocks) <= total_length(old blocks) and beats_one_block(blocks, rules)

  settle(edit blocks, rules)
  shorten(edit blocks, rules)
  fresh = Blocks.of(
    blocks.table,
    coarsest(blocks.rows, rules.rows),
    coarsest(blocks.columns, rules.columns),
  )
  if blocks.keep_if_shorter(fresh) {
    settle(edit blocks, rules)
    shorten(edit blocks, rules)
  }
}

// As few groups as the rule lets the side have: its held ones, or else just one.
internal fn coarsest(grouping: Grouping, rule: Rule) -> Grouping {
  if rule.freedom is :held(_) { grouping } else { Grouping.whole(grouping.group_of.size) }
}
