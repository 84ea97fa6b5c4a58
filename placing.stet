// Places a held side's new lines, which are those with no label, in its groups.

import ./blocks { Blocks, total_length }
import ./groupings { Grouping }
import ./regrouping { fill_up_held, place_unlabelled }
import ./resembling { by_resemblance, starves_a_group }
import ./rules { Rule, Rules, can_begin }
import ./search { settle, shorten }
import ./tables { Axis }

// Sends each new line to its cheapest held group, and then fills up any that's too small.
internal fn place_new_lines(edit blocks: Blocks, rules: Rules) {
  proved require can_begin(blocks, rules)
  claim rules.allow(blocks) and identical(blocks.table, old blocks.table)
  claim if rules.allow(old blocks) { identical(blocks, old blocks) }

  if rules.rows.freedom is :held(labelling) { place_unlabelled(edit blocks, :rows, labelling) }
  if rules.columns.freedom is :held(labelling) {
    place_unlabelled(edit blocks, :columns, labelling)
  }

  fill_up_held(edit blocks, rules)
}

// Held groups with few labelled lines may not pay to divide the other side. Their new lines then
// look alike and all join one of them, after which dividing it still doesn't pay. So if a group has
// missed many lines that resemble it, this fits the other side to those guesses, and keeps the
// outcome if it's shorter.
internal fn place_again(edit blocks: Blocks, rules: Rules) {
  proved require rules.allow(blocks)
  claim rules.allow(blocks) and identical(blocks.table, old blocks.table)
  claim total_length(blocks) <= total_length(old blocks)

  // A side that's held in full can't be fitted, and leaves just its densities to choose by.
  if rules.rows.is_held_in_full() or rules.columns.is_held_in_full() { return }
  (rows, columns) =
    (resembled_groups(blocks, :rows, rules.rows), resembled_groups(blocks, :columns, rules.columns))
  if not starves_a_group(blocks.rows, rows) and not starves_a_group(blocks.columns, columns) {
    return
  }

  // The guesses stay put while the other side is fitted to them.
  still = Rules {
    rows: if rules.rows.freedom is :held(_) { Rule.still(rows) } else { rules.rows },
    columns: if rules.columns.freedom is :held(_) { Rule.still(columns) } else { rules.columns },
  }

  var again = Blocks.of(blocks.table, rows, columns)
  shorten(edit again, still)
  fill_up_held(edit again, rules)
  settle(edit again, rules)
  if blocks.keep_if_shorter(again) { shorten(edit blocks, rules) }
}

// A held side's groups, with its new lines moved to those that they clearly resemble more. Any
// other side's are left as they are.
fn resembled_groups(blocks: Blocks, axis: Axis, rule: Rule) -> Grouping {
  proved require rule.allows(blocks.grouping(axis))

  :held(labelling) = rule.freedom else return blocks.grouping(axis)
  by_resemblance(blocks, axis, labelling)
}
