// Runs the search from the groups that a caller chose.

import ./blocks { Blocks }
import ./groupings { Grouping }
import ./labellings { Labelling }
import ./regrouping { place_unlabelled }
import ./rules { Rule, Rules }
import ./search { settle, shorten }
import ./tables { Axis }

// Searches from the first groups, in which a held side's lines with no label are still apart.
internal fn search_from(take first: Blocks, rules: Rules) -> Blocks {
  var blocks = first
  fit_other_side(edit blocks, rules)
  for axis in Axis.all {
    if rules.on(axis) is :held(labelling) { place_unlabelled(edit blocks, axis, labelling) }
  }

  improve(edit blocks, rules)
  blocks
}

// If only one side is divided, searches the other with that one held still. Against a single group,
// lines differ only in how full they are. That's too little to place them by, and settling would
// merge most of a start's groups at once.
fn fit_other_side(edit blocks: Blocks, rules: Rules) {
  if blocks.rows.count() > 1 and blocks.columns.count() == 1 {
    shorten(edit blocks, Rules { ..rules, rows: :held(Labelling.of_groups(blocks.rows)) })
  } else if blocks.columns.count() > 1 and blocks.rows.count() == 1 {
    shorten(edit blocks, Rules { ..rules, columns: :held(Labelling.of_groups(blocks.columns)) })
  }
}

// Unlike the search's own groups, these may need settling even if no split helps. They may also
// lead to a dead end that's longer than having no groups but the held ones.
fn improve(edit blocks: Blocks, rules: Rules) {
  settle(edit blocks, rules)
  shorten(edit blocks, rules)
  plain =
    Blocks.of(blocks.table, fewest(blocks.rows, rules.rows), fewest(blocks.columns, rules.columns))
  if blocks.keep_if_shorter(plain) {
    settle(edit blocks, rules)
    shorten(edit blocks, rules)
  }
}

fn fewest(grouping: Grouping, rule: Rule) -> Grouping {
  if rule is :held(_) { grouping } else { Grouping.whole(grouping.group_of.size) }
}
