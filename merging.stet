// Joins groups that aren't worth telling apart. An early split can cut through what turns out to be
// one group, and regrouping doesn't undo that, since each line fits the half that it's in.

import ./blocks { Blocks, Counted, total_length }
import ./groupings { Grouping }
import ./lengths { cells_length, count_length, ln_2, microbits_per_bit, share_length, sizes_length }
import ./tables { Axis, max_side }

// About the most merges that are listed at once. The pairs of 100,000 groups would fill any memory.
const max_listed = 1_000_000

internal data Merge { first: Int, second: Int, saving: Int }

// Merges pairs of groups, best first and each group at most once, and says whether that shortened
// the description. If not, nothing changes. Only groups whose numbers are within `window` of each
// other are paired.
internal fn merge_alike(edit blocks: Blocks, axis: Axis, window: Size = max_side) -> Bool {
  claim if result {
    total_length(blocks) < total_length(old blocks)
  } else {
    identical(blocks, old blocks)
  }

  claim identical(blocks.table, old blocks.table)
  claim identical(blocks.grouping(axis.other), (old blocks).grouping(axis.other))
  claim blocks.grouping(axis).count() <= (old blocks).grouping(axis).count()
  claim only_grows(blocks.grouping(axis), (old blocks).grouping(axis))

  merges = worthwhile_merges(blocks, axis, window)
  if merges.is_empty() { return false }
  blocks.keep_if_shorter(blocks.with_grouping(axis, merged(blocks.grouping(axis), merges)))
}

// Makes up to `most` of the merges that cost least, even if they lengthen the description. To favor
// a pattern is to overlook half of what two groups lose just because one is fuller than the other.
// If any groups are under the least size, each merge has one of those in it.
internal fn merge_cheapest(
  edit blocks: Blocks,
  axis: Axis,
  most: Size,
  favors_pattern: Bool,
  least_size: Int = 1,
) {
  proved require most > 0, blocks.grouping(axis).count() > 1
  claim blocks.grouping(axis).count() < (old blocks).grouping(axis).count()
  claim identical(blocks.grouping(axis.other), (old blocks).grouping(axis.other))
  claim identical(blocks.table, old blocks.table)

  var merges = needed_merges(blocks, axis, least_size)
  if favors_pattern {
    // Against a single crossing group, fullness is all that two groups can differ in.
    crossing_lines = blocks.grouping(axis.other).group_of.size
    flat = blocks.with_grouping(axis.other, Grouping.whole(crossing_lines))
    own = List.filled_by(flat.grouping(axis).count(), group => cells_as_one(flat, axis, [group]))
    for edit merge in merges {
      together = cells_as_one(flat, axis, [merge.first, merge.second])
      merge.saving += (together - own[merge.first] - own[merge.second]) / 2
    }

    merges.sort_by(merge => -merge.saving)
  }

  blocks = blocks.with_grouping(axis, merged(blocks.grouping(axis), merges, most))
}

// Lists merges whatever they cost, with the cheapest first. If any groups are under the least size,
// each merge has one of those in it.
internal fn needed_merges(blocks: any Counted, axis: Axis, least_size: Int) -> List<Merge> {
  list_merges(blocks, axis, blocks.sizes(axis).size, only_worthwhile: false, least_size)
}

// No group is smaller than the smallest was before.
internal spec fn only_grows(after: Grouping, before: Grouping) -> Bool {
  every size in after.sizes {
    any earlier in before.sizes { earlier <= size }
  }
}

internal fn merged(grouping: Grouping, merges: [Merge], most: Size? = none) -> Grouping {
  claim result.count() <= grouping.count() and only_grows(result, grouping)
  claim if most != 0 and merges.first() is some(best) and best.first != best.second {
    result.count() < grouping.count()
  }

  var label_of = List.filled_by(grouping.count(), group => Int(group))
  var is_merged = List.filled(grouping.count(), false), made = 0
  for at, merge in merges {
    invariant every group, label in label_of {
      label == group or (0 <= label < is_merged.size and is_merged[label] and is_merged[group])
    }

    invariant at > 0 or every each in is_merged { not each }

    // The first merge leaves its second group with no members.
    invariant if at > 0 and merges[0].first != merges[0].second {
      is_merged.get(merges[0].second) == true and not label_of.has(merges[0].second)
    }

    if made == most { break }
    if is_merged[merge.first] or is_merged[merge.second] { continue }
    label_of[merge.second] = merge.first
    is_merged[merge.first] = true
    is_merged[merge.second] = true
    made += 1
  }

  labels = grouping.group_of.map(group => label_of[group])
  prove every group, label in label_of {
    grouping.sizes[group] <= labels.count(each => each == label)
  }

  Grouping.of(labels, grouping.count())
}

// Lists the merges that would each shorten the description, with the largest saving first.
internal fn worthwhile_merges(
  blocks: any Counted,
  axis: Axis,
  window: Size = max_side,
) -> List<Merge> {
  list_merges(blocks, axis, window, only_worthwhile: true)
}

// With over a thousand groups, only each one's best merges with later ones are listed.
fn list_merges(
  blocks: any Counted,
  axis: Axis,
  window: Size,
  only_worthwhile: Bool,
  least_size: Int = 1,
) -> List<Merge> {
  claim every merge in result { merge.first < merge.second }
  claim if not only_worthwhile and window >= blocks.sizes(axis).size > 1 { result.size > 0 }

  // The list grows with the groups, and not with their pairs.
  claim result.size <= 1_000_000 + blocks.sizes(axis).size

  sizes = blocks.sizes(axis)
  count = sizes.size
  if count < 2 { return [] }
  line_count = sizes.sum()
  one_less = sizes_length(count, line_count) - sizes_length(count - 1, line_count)

  // This looks at every pair of groups, so it saves the logarithms that it can. Overheads depend
  // only on a group's size, and many pairs add up to the same one.
  var overheads = Map<Int, Int>()
  own_overheads = sizes.map(size => overhead(blocks, axis, size, line_count))
  own_cells = List.filled_by(count, group => cells_as_one(blocks, axis, [group]))
  profiles = List.filled_by(count, group => Profile.of(blocks, axis, group))

  has_small = sizes.any(size => size < least_size)
  most_each = max_listed.ceil_div(count)
  var merges = List<Merge>()
  for first in 0..count {
    invariant merges.size <= first * most_each
    invariant if not only_worthwhile and window >= count and first > 0 { merges.size > 0 }

    var own = List<Merge>()
    for second in first + 1..min(count, first + 1 + window) {
      invariant only_worthwhile or own.size > 0 or every other in first + 1..second {
        has_small and min(sizes[first], sizes[other]) >= least_size
      }

      if has_small and min(sizes[first], sizes[second]) >= least_size { continue }
      size = sizes[first] + sizes[second]

      // A merge gains by having one group less to describe, and loses by mixing their cells.
      gain = one_less
        + own_overheads[first]
        + own_overheads[second]
        - overheads.get_or_insert_by(size, () => overhead(blocks, axis, size, line_count))
      if only_worthwhile and least_loss(profiles[first], profiles[second]) > F64(gain) { continue }
      loss = cells_as_one(blocks, axis, [first, second]) - own_cells[first] - own_cells[second]
      if gain > loss or not only_worthwhile {
        own.push(Merge { first, second, saving: gain - loss })
      }
    }

    if own.size > most_each { own.sort_by_int(merge => -merge.saving) }
    merges.extend(own.first_items(most_each))
  }

  merges.sorted_by(merge => -merge.saving)
}

// A group's size, and the square roots of how many filled and empty cells a member has, on average,
// in each of its blocks.
type Profile { size: F64, roots: List<F64> }

fn Profile.of(blocks: any Counted, axis: Axis, group: Int) -> Profile {
  size = blocks.sizes(axis)[group]
  var roots = List<F64>()
  for crossing, width in blocks.sizes(axis.other) {
    filled = blocks.filled_at(axis, group, crossing)
    for count in [filled, size * width - filled] { roots.push((F64(count) / F64(size)).sqrt()) }
  }

  Profile { size: F64(size), roots }
}

// Merging two groups adds at least this much to their cells' length, since relative entropy is
// never below the squared Hellinger distance. It takes no logarithms, and rules out most pairs.
fn least_loss(a: Profile, b: Profile) -> F64 {
  var distance = 0.0
  for at, root in a.roots {
    gap = root - b.roots[at]
    distance += gap * gap
  }

  distance * a.size * b.size / (a.size + b.size) / ln_2 * microbits_per_bit
}

// The length of the memberships and the blocks' counts, for a group of this size.
fn overhead(blocks: any Counted, axis: Axis, size: Int, line_count: Int) -> Int {
  share_length(size, line_count) + blocks.sizes(axis.other).sum(width => count_length(size * width))
}

// The length of these groups' cells, if they were one group.
inline fn cells_as_one(blocks: any Counted, axis: Axis, groups: [Int]) -> Int {
  size = groups.sum(group => blocks.sizes(axis)[group])
  var length = 0
  for crossing, width in blocks.sizes(axis.other) {
    filled = groups.sum(group => blocks.filled_at(axis, group, crossing))
    if filled > 0 { length += cells_length(filled, size * width) }
  }

  length
}
