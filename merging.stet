// Joins groups that aren't worth telling apart. An early split can cut through what turns out to be
// one group, and regrouping doesn't undo that, since each line fits the half that it's in.

import ./blocks { Blocks, total_length }
import ./groupings { Grouping }
import ./lengths { cells_length, count_length, share_length, sizes_length }
import ./tables { Axis }

type Merge { first: Int, second: Int, saving: Int }

// Merges pairs of groups, best first and each group at most once, and says whether that shortened
// the description. If not, nothing changes.
internal fn merge_alike(edit blocks: Blocks, axis: Axis) -> Bool {
  claim if result {
    total_length(blocks) < total_length(old blocks)
  } else {
    identical(blocks, old blocks)
  }

  claim identical(blocks.table, old blocks.table)

  merges = worthwhile_merges(blocks, axis)
  if merges.is_empty() { return false }
  blocks.keep_if_shorter(blocks.with_grouping(axis, merged(blocks.grouping(axis), merges)))
}

fn merged(grouping: Grouping, merges: [Merge]) -> Grouping {
  var label_of = List.filled_by(grouping.count(), group => Int(group))
  var is_merged = List.filled(grouping.count(), false)
  for merge in merges {
    if is_merged[merge.first] or is_merged[merge.second] { continue }
    label_of[merge.second] = merge.first
    is_merged[merge.first] = true
    is_merged[merge.second] = true
  }

  Grouping.of(grouping.group_of.map(group => label_of[group]), grouping.count())
}

// Lists the merges that would each shorten the description, with the largest saving first.
fn worthwhile_merges(blocks: Blocks, axis: Axis) -> List<Merge> {
  grouping = blocks.grouping(axis)
  count = grouping.count()
  if count < 2 { return [] }
  line_count = grouping.group_of.size
  one_less = sizes_length(count, line_count) - sizes_length(count - 1, line_count)

  // This looks at every pair of groups, so it saves the logarithms that it can. Overheads depend
  // only on a group's size, and many pairs add up to the same one.
  var overheads = Map<Int, Int>()
  apart = List.filled_by(count, group => {
    overhead(blocks, axis, grouping.sizes[group]) + cells_as_one(blocks, axis, [group])
  })

  var merges = List<Merge>()
  for first in 0..count {
    for second in first + 1..count {
      size = grouping.sizes[first] + grouping.sizes[second]
      together = overheads.get_or_insert_by(size, () => overhead(blocks, axis, size))
        + cells_as_one(blocks, axis, [first, second])
      saving = one_less + apart[first] + apart[second] - together
      if saving > 0 { merges.push(Merge { first, second, saving }) }
    }
  }

  merges.sorted_by(merge => -merge.saving)
}

// The length of the memberships and the blocks' counts, for a group of this size.
fn overhead(blocks: Blocks, axis: Axis, size: Int) -> Int {
  share_length(size, blocks.grouping(axis).group_of.size)
    + blocks.grouping(axis.other).sizes.sum(width => count_length(size * width))
}

// The length of these groups' cells, if they were one group.
inline fn cells_as_one(blocks: Blocks, axis: Axis, groups: [Int]) -> Int {
  size = groups.sum(group => blocks.grouping(axis).sizes[group])
  var length = 0
  for crossing, width in blocks.grouping(axis.other).sizes {
    filled = groups.sum(group => blocks.filled_at(axis, group, crossing))
    if filled > 0 { length += cells_length(filled, size * width) }
  }

  length
}
