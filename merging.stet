// Joins groups that aren't worth telling apart. An early split can cut through what turns out to be
// one group, and regrouping doesn't undo that, since each line fits the half that it's in. Limits
// and least sizes need merges too, whether or not they pay.

import ./blocks { Blocks, Counted, total_length }
import ./groupings { Grouping }
import ./lengths { cells_length, count_length, ln_2, microbits_per_bit, share_length, sizes_length }
import ./tables { Axis, max_side }
import ./tuning { max_listed, overlooked_fullness_divisor }

// Two groups of one side, and how much shorter the description is with them as one.
internal type Merge {
  internal readonly first: Int,
  internal readonly second: Int,
  internal readonly saving: Int,
}
  claim @first < @second

// Merges pairs of groups, best first and each group at most once, and says whether that shortened
// the description. If not, nothing changes. Only groups whose numbers are within `window` of each
// other are paired.
internal fn merge_alike(edit blocks: Blocks, axis: Axis, window: Size = max_side) -> Bool {
  claim if result {
    total_length(blocks) < total_length(old blocks)
  } else {
    identical(blocks, old blocks)
  }

  claim identical(blocks.table, old blocks.table)
  claim identical(blocks.grouping(axis.other), (old blocks).grouping(axis.other))
  claim blocks.grouping(axis).count() <= (old blocks).grouping(axis).count()
  claim only_grows(blocks.grouping(axis), (old blocks).grouping(axis))

  merges = worthwhile_merges(blocks, axis, window)
  if merges.is_empty() { return false }
  blocks.keep_if_shorter(blocks.with_grouping(axis, merged(blocks.grouping(axis), merges)))
}

// Makes up to `most` of the listed merges, in order and each group at most once, even if they
// lengthen the description.
internal fn make_merges(edit blocks: Blocks, axis: Axis, merges: [Merge], most: Size) {
  proved require most > 0, merges.size > 0
  claim blocks.grouping(axis).count() < (old blocks).grouping(axis).count()
  claim identical(blocks.grouping(axis.other), (old blocks).grouping(axis.other))
  claim identical(blocks.table, old blocks.table)

  blocks = blocks.with_grouping(axis, merged(blocks.grouping(axis), merges, most))
}

// No group is smaller than the smallest was before.
internal spec fn only_grows(after: Grouping, before: Grouping) -> Bool {
  every size in after.sizes {
    any earlier in before.sizes { earlier <= size }
  }
}

internal fn merged(grouping: Grouping, merges: [Merge], most: Size? = none) -> Grouping {
  claim result.count() <= grouping.count() and only_grows(result, grouping)
  claim if most != 0 and merges.first() is some(best) and best.first != best.second {
    result.count() < grouping.count()
  }

  var label_of = List.filled_by(grouping.count(), group => Int(group))
  var is_merged = List.filled(grouping.count(), false), made = 0
  for at, merge in merges {
    invariant every group, label in label_of {
      label == group or (0 <= label < is_merged.size and is_merged[label] and is_merged[group])
    }

    invariant at > 0 or every each in is_merged { not each }

    // The first merge leaves its second group with no members.
    invariant if at > 0 and merges[0].first != merges[0].second {
      is_merged.get(merges[0].second) == true and not label_of.has(merges[0].second)
    }

    if made == most { break }
    if is_merged[merge.first] or is_merged[merge.second] { continue }
    label_of[merge.second] = merge.first
    is_merged[merge.first] = true
    is_merged[merge.second] = true
    made += 1
  }

  labels = grouping.group_of.map(group => label_of[group])
  prove every group, label in label_of {
    grouping.sizes[group] <= labels.count(each => each == label)
  }

  Grouping.of(labels, grouping.count())
}

// Lists the merges that would each shorten the description, with the largest saving first. Only
// groups whose numbers are within `window` of each other are paired.
internal fn worthwhile_merges(
  blocks: any Counted,
  axis: Axis,
  window: Size = max_side,
) -> List<Merge> {
  // The list grows with the groups, and not with their pairs.
  claim result.size <= 1_000_000 + blocks.sizes(axis).size

  count = blocks.sizes(axis).size
  if count < 2 { return [] }
  profiles = List.filled_by(count, group => Profile.of(blocks, axis, group))
  most_each = max_listed.ceil_div(count)
  var pricer = Pricer.of(blocks, axis), merges = List<Merge>()
  for first in 0..count {
    invariant merges.size <= first * most_each

    var own = List<Merge>()
    for second in first + 1..min(count, first + 1 + window) {
      gain = pricer.gain(blocks, first, second)
      if least_loss(profiles[first], profiles[second]) > F64(gain) { continue }
      saving = gain - pricer.loss(blocks, first, second)
      if saving > 0 { own.push(Merge { first, second, saving }) }
    }

    merges.append(best_of(own, most_each))
  }

  merges.sorted_by(merge => -merge.saving)
}

// Lists merges whatever they cost, with the cheapest first. If any groups are under the least size,
// each merge has one of those in it.
internal fn needed_merges(blocks: any Counted, axis: Axis, least_size: Int) -> List<Merge> {
  claim if blocks.sizes(axis).size > 1 { result.size > 0 }
  claim result.size <= 1_000_000 + blocks.sizes(axis).size

  sizes = blocks.sizes(axis)
  count = sizes.size
  if count < 2 { return [] }
  has_small = sizes.any(size => size < least_size)
  most_each = max_listed.ceil_div(count)
  var pricer = Pricer.of(blocks, axis), merges = List<Merge>()
  for first in 0..count {
    invariant merges.size <= first * most_each
    invariant if first > 0 { merges.size > 0 }

    var own = List<Merge>()
    for second in first + 1..count {
      invariant own.size > 0 or every other in first + 1..second {
        has_small and min(sizes[first], sizes[other]) >= least_size
      }

      if has_small and min(sizes[first], sizes[second]) >= least_size { continue }
      saving = pricer.gain(blocks, first, second) - pricer.loss(blocks, first, second)
      own.push(Merge { first, second, saving })
    }

    merges.append(best_of(own, most_each))
  }

  merges.sorted_by(merge => -merge.saving)
}

// Lists the needed merges, but overlooks part of what two groups lose just because one is fuller
// than the other. That favors joining one kind's light and heavy buyers over mixing two kinds.
internal fn merges_overlooking_fullness(
  blocks: Blocks,
  axis: Axis,
  least_size: Int,
) -> List<Merge> {
  claim if blocks.grouping(axis).count() > 1 { result.size > 0 }

  var merges = needed_merges(blocks, axis, least_size)
  if merges.is_empty() { return merges }

  // Against a single crossing group, fullness is all that two groups can differ in.
  crossing_lines = blocks.grouping(axis.other).group_of.size
  flat = blocks.with_grouping(axis.other, Grouping.whole(crossing_lines))
  by_fullness = Pricer.of(flat, axis)
  for edit merge in merges {
    merge.saving += by_fullness.loss(flat, merge.first, merge.second) / overlooked_fullness_divisor
  }

  merges.sort_by(merge => -merge.saving)
  merges
}

// With over a thousand groups, only each one's best merges with later ones are listed.
fn best_of(take merges: List<Merge>, most: Size) -> List<Merge> {
  claim result.size == min((old merges).size, most)

  if merges.size > most { merges.sort_by_int(merge => -merge.saving) }
  merges.truncate(most)
  merges
}

// Prices the merges of one side's groups. Every pair may be priced, so it saves the logarithms that
// it can.
type Pricer {
  axis: Axis,
  line_count: Int,
  // What the side saves on its groups' number and sizes by having one less.
  one_less: Int,
  own_overheads: List<Int>,
  own_cells: List<Int>,
  // Overheads depend only on a group's size, and many pairs add up to the same one.
  overhead_by_size: Map<Int, Int> = Map(),
}

fn Pricer.of(blocks: any Counted, axis: Axis) -> Pricer {
  require blocks.sizes(axis).size > 1

  sizes = blocks.sizes(axis)
  line_count = sizes.sum()
  Pricer {
    axis,
    line_count,
    one_less: sizes_length(sizes.size, line_count) - sizes_length(sizes.size - 1, line_count),
    own_overheads: sizes.map(size => overhead(blocks, axis, size, line_count)),
    own_cells: List.filled_by(sizes.size, group => cells_as_one(blocks, axis, [group])),
  }
}

// What a merge gains by having one group less to describe.
inline fn Pricer.gain(edit self, blocks: any Counted, first: Int, second: Int) -> Int {
  (axis, line_count) = (@axis, @line_count)
  size = blocks.sizes(axis)[first] + blocks.sizes(axis)[second]
  apart = @one_less + @own_overheads[first] + @own_overheads[second]
  apart - @overhead_by_size.get_or_insert_by(size, () => overhead(blocks, axis, size, line_count))
}

// What a merge loses by mixing the two groups' cells.
inline fn Pricer.loss(self, blocks: any Counted, first: Int, second: Int) -> Int {
  cells_as_one(blocks, @axis, [first, second]) - @own_cells[first] - @own_cells[second]
}

// A group's size, and the square roots of how many filled and empty cells a member has, on average,
// in each of its blocks.
type Profile { size: F64, roots: List<F64> }

fn Profile.of(blocks: any Counted, axis: Axis, group: Int) -> Profile {
  size = blocks.sizes(axis)[group]
  var roots = List<F64>()
  for crossing, width in blocks.sizes(axis.other) {
    filled = blocks.filled_at(axis, group, crossing)
    for count in [filled, size * width - filled] { roots.push((F64(count) / F64(size)).sqrt()) }
  }

  Profile { size: F64(size), roots }
}

// Merging two groups adds at least this much to their cells' length, since relative entropy is
// never below the squared Hellinger distance. It takes no logarithms, and rules out most pairs.
fn least_loss(a: Profile, b: Profile) -> F64 {
  var distance = 0.0
  for at, root in a.roots {
    gap = root - b.roots[at]
    distance += gap * gap
  }

  distance * a.size * b.size / (a.size + b.size) / ln_2 * microbits_per_bit
}

// The length of the memberships and the blocks' counts, for a group of this size.
fn overhead(blocks: any Counted, axis: Axis, size: Int, line_count: Int) -> Int {
  share_length(size, line_count) + blocks.sizes(axis.other).sum(width => count_length(size * width))
}

// The length of these groups' cells, if they were one group.
inline fn cells_as_one(blocks: any Counted, axis: Axis, groups: [Int]) -> Int {
  size = groups.sum(group => blocks.sizes(axis)[group])
  var length = 0
  for crossing, width in blocks.sizes(axis.other) {
    filled = groups.sum(group => blocks.filled_at(axis, group, crossing))
    if filled > 0 { length += cells_length(filled, size * width) }
  }

  length
}
