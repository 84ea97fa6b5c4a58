// Looks for the groupings that describe a table most briefly.

import ./blocks { Blocks, total_length }
import ./lengths { cells_length }
import ./merging { merge_alike }
import ./regrouping { fill_up, is_regrouped, regroup_once, regrouping_helps }
import ./rules { Rules }
import ./splitting { Reach, Strip, split_by_contrast, split_by_counts }
import ./tables { Axis }

// Splits, regroups and merges until no split that's tried shortens the description.
internal fn shorten(edit blocks: Blocks, rules: Rules = Rules {}) {
  claim total_length(blocks) < total_length(old blocks) or identical(blocks, old blocks)
  claim identical(blocks.table, old blocks.table)
  claim if rules.allow(old blocks) { rules.allow(blocks) }
  claim is_regrouped(blocks, rules) or identical(blocks, old blocks)

  loop {
    // Each round that keeps a split ends by settling.
    invariant is_regrouped(blocks, rules) or identical(blocks, old blocks)
    invariant total_length(blocks) < total_length(old blocks) or identical(blocks, old blocks)
    decreases total_length(blocks)

    // Regrouping reads the whole table several times, so it waits until each group has had its try.
    before = blocks.length.total()
    spec start = blocks
    for (axis, group) in most_mixed_first(blocks) {
      invariant total_length(blocks) < before or identical(blocks, start)

      try_split(edit blocks, axis, group, rules)
    }

    if blocks.length.total() == before { return }
    settle(edit blocks, rules)
  }
}

// Regroups and merges until neither shortens the description. Merging is tried in every round, as
// two groups that are nearly alike would otherwise trade members for a long time.
internal fn settle(edit blocks: Blocks, rules: Rules = Rules {}) {
  claim total_length(blocks) <= total_length(old blocks)
  claim identical(blocks.table, old blocks.table)
  claim if rules.allow(old blocks) { rules.allow(blocks) }
  claim is_regrouped(blocks, rules)

  loop {
    decreases total_length(blocks)

    before = blocks.length.total()
    spec start = blocks
    for at, axis in Axis.all {
      invariant total_length(blocks) < before
        or (identical(blocks, start)
          and every done in Axis.all[..at] { not regrouping_helps(start, done, rules.on(done)) })

      _ = regroup_once(edit blocks, axis, rules.on(axis))
      if rules.on(axis).freedom is not :held(_) { _ = merge_alike(edit blocks, axis) }
    }

    if blocks.length.total() == before { return }
  }
}

// Splits a group, if the rules allow it and it shortens the total description.
fn try_split(edit blocks: Blocks, axis: Axis, group: Int, rules: Rules = Rules {}) {
  claim total_length(blocks) < total_length(old blocks) or identical(blocks, old blocks)
  claim identical(blocks.table, old blocks.table)
  claim if rules.allow(old blocks) { rules.allow(blocks) }

  if rules.on(axis).room_for(1, blocks.grouping(axis)) == 0 { return }
  strip = Strip.of(blocks, axis, group)
  if split_by_counts(blocks, strip) is some(split) and keep_split(edit blocks, split, rules) {
    return
  }

  // A contrast divides crossing groups too.
  crossing = blocks.grouping(axis.other)
  room = rules.on(axis.other).room_for(crossing.count(), crossing)
  if room == 0 { return }
  for reach in Reach.all {
    invariant identical(blocks, old blocks)

    if split_by_contrast(blocks, strip, reach, room) is some(split)
        and keep_split(edit blocks, split, rules) {
      return
    }
  }
}

// Changes to the split if it's shorter, even once any half that's too small has been filled up.
// Says whether it did.
fn keep_split(edit blocks: Blocks, take split: Blocks, rules: Rules) -> Bool {
  claim if result {
    total_length(blocks) < total_length(old blocks)
  } else {
    identical(blocks, old blocks)
  }

  claim if result { identical(blocks.table, (old split).table) }
  claim if result
      and rules.rows.freedom.allows((old split).rows)
      and rules.columns.freedom.allows((old split).columns) {
    rules.allow(blocks)
  }

  // A split has to pay twice. As it is, since most don't, and filling each one up would mean
  // reading the whole table. And again once it's filled up, since that can cost what it saved.
  if split.length.total() >= blocks.length.total() { return false }
  fill_up(edit split, :rows, rules.rows)
  fill_up(edit split, :columns, rules.columns)
  blocks.keep_if_shorter(split)
}

// Lists the groups of both axes that might be split, by the bits that a member's cells take.
fn most_mixed_first(blocks: Blocks) -> List<(Axis, Int)> {
  var groups = List<(Axis, Int)>()
  for axis in Axis.all {
    for group, size in blocks.grouping(axis).sizes {
      if size > 1 and mixedness(blocks, axis, group) > 0.0 { groups.push((axis, group)) }
    }
  }

  groups.sorted_by(((axis, group)) => -mixedness(blocks, axis, group))
}

fn mixedness(blocks: Blocks, axis: Axis, group: Int) -> F64 {
  size = blocks.grouping(axis).sizes[group]
  var length = 0
  for crossing, width in blocks.grouping(axis.other).sizes {
    length += cells_length(blocks.filled_at(axis, group, crossing), size * width)
  }

  F64(length) / F64(size)
}
