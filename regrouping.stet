// Moves lines between the groups of one side, by what each line would cost in each group.
// - Regrouping sends every line to its cheapest group, as far as the side's rule allows.
// - Filling up brings a group that's too small to its least size, even if that costs bits.
// - Placing gives a held side's lines with no label their first groups.

import ./blocks { Blocks, total_length }
import ./groupings { Grouping, tally }
import ./labellings { Labelling, keeps_every_group, keeps_places }
import ./rules { Freedom, Rule, Rules }
import ./tables { Axis }
import ./tuning { added_cells }

// Regroups one axis, and says whether that shortened the description. If not, nothing changes.
internal fn regroup_once(edit blocks: Blocks, axis: Axis, rule: Rule = Rule {}) -> Bool {
  claim result == regrouping_helps(old blocks, axis, rule)
  claim if result {
    total_length(blocks) < total_length(old blocks)
  } else {
    identical(blocks, old blocks)
  }

  claim identical(blocks.table, old blocks.table)
  claim identical(blocks.grouping(axis.other), (old blocks).grouping(axis.other))
  claim if rule.allows((old blocks).grouping(axis)) { rule.allows(blocks.grouping(axis)) }

  candidate = regrouped(blocks, axis, rule) else return false
  blocks.keep_if_shorter(candidate)
}

// Regrouping again wouldn't shorten the description, on either axis.
internal spec fn is_regrouped(blocks: Blocks, rules: Rules) -> Bool {
  not regrouping_helps(blocks, :rows, rules.rows)
    and not regrouping_helps(blocks, :columns, rules.columns)
}

internal spec fn regrouping_helps(blocks: Blocks, axis: Axis, rule: Rule) -> Bool {
  regrouped(blocks, axis, rule) is some(candidate)
    and total_length(candidate) < total_length(blocks)
}

// Moves each line of one axis to its cheapest group, as far as the rule allows. Returns none if no
// line moves.
fn regrouped(blocks: Blocks, axis: Axis, rule: Rule) -> Blocks? {
  claim if result is some(moved) and rule.allows(blocks.grouping(axis)) {
    rule.allows(moved.grouping(axis))
  }

  grouping = blocks.grouping(axis)
  if grouping.count() < 2 { return none }
  var labels = cheapest_groups(blocks, axis, rule)
  if rule.least_size > 1 { hold_back(edit labels, blocks, axis, rule.least_size) }
  if labels == grouping.group_of { return none }
  blocks.with_grouping(axis, Grouping.of(labels, grouping.count()))
}

// Undoes the moves that save least, out of each group that they'd leave too small. That can leave
// another too small in its turn. A group that everyone leaves is just dropped.
fn hold_back(edit labels: List<Int>, blocks: Blocks, axis: Axis, least_size: Int) {
  require every label in labels { 0 <= label < blocks.grouping(axis).count() }
  claim every group in 0..blocks.grouping(axis).count() {
    not labels.has(group) or labels.count(each => each == group) >= least_size
  }

  // A line only ever goes back to where it was.
  claim labels.size == (old labels).size and every line, label in labels {
    label == (old labels)[line] or label == blocks.grouping(axis).group_of.get(line)
  }

  before = blocks.grouping(axis)
  prices = Prices.of(blocks, axis)
  var leavers = List.filled(before.count(), List<Move>())
  for line, group in before.group_of {
    if labels[line] == group { continue }
    leavers[group].push(Move {
      line,
      cost: prices.of_move(blocks, axis, line, labels[line], group),
    })
  }

  for edit moves in leavers { moves.sort_by(move => -move.cost) }
  var sizes = tally(labels, before.count())
  while sizes.find_where(size => 0 < size < least_size) is some(group) {
    invariant are_sizes_of(sizes, labels)
    invariant every from, moves in leavers {
      every move in moves { before.group_of.get(move.line) == from }
    }

    decreases leavers.sum(moves => moves.size)

    back = leavers[group].pop() else panic("it was large enough with all of its members")
    move_to(edit labels, edit sizes, back.line, group)
  }
}

// Brings each group that's too small up to the least size, with the lines that cost least to move
// there from groups that can spare them. There have to be enough that may move.
internal fn fill_up(edit blocks: Blocks, axis: Axis, rule: Rule) {
  claim every size in blocks.grouping(axis).sizes { size >= rule.least_size }
  claim if rule.freedom.allows((old blocks).grouping(axis)) { rule.allows(blocks.grouping(axis)) }
  claim if rule.allows((old blocks).grouping(axis)) { identical(blocks, old blocks) }
  claim identical(blocks.grouping(axis.other), (old blocks).grouping(axis.other))
  claim identical(blocks.table, old blocks.table)

  before = blocks.grouping(axis)
  if rule.small_count(before.sizes) == 0 { return }
  prices = Prices.of(blocks, axis)
  var labels = copy before.group_of, sizes = copy before.sizes
  for group in 0..before.count() {
    invariant are_sizes_of(sizes, labels)
    invariant every size in sizes[..group] { size >= rule.least_size }
    invariant every line, first in before.group_of { rule.lets_move(line) or labels[line] == first }

    if sizes[group] >= rule.least_size { continue }
    var moves = List<Move>()
    for line, from in labels {
      if sizes[from] <= rule.least_size or not rule.lets_move(line) { continue }
      moves.push(Move { line, cost: prices.of_move(blocks, axis, line, from, group) })
    }

    var cheapest = Heap.of(moves, is_cheaper)
    while sizes[group] < rule.least_size {
      invariant are_sizes_of(sizes, labels)
      invariant every size in sizes[..group] { size >= rule.least_size }
      invariant every line, first in before.group_of {
        rule.lets_move(line) or labels[line] == first
      }

      invariant every move in cheapest.items() { rule.lets_move(move.line) }
      decreases cheapest.size

      line = (cheapest.pop(is_cheaper) else panic("there are enough lines")).line
      if sizes[labels[line]] > rule.least_size { move_to(edit labels, edit sizes, line, group) }
    }
  }

  blocks = blocks.with_grouping(axis, Grouping.of(labels, sizes.size))
}

// A held group that's too small can't be merged, so it takes lines that have no label.
internal fn fill_up_held(edit blocks: Blocks, rules: Rules) {
  if rules.rows.freedom is :held(_) { fill_up(edit blocks, :rows, rules.rows) }
  if rules.columns.freedom is :held(_) { fill_up(edit blocks, :columns, rules.columns) }
}

spec fn are_sizes_of(sizes: [Int], labels: [Int]) -> Bool {
  every group, size in sizes { size == labels.count(each => each == group) }
}

fn move_to(edit labels: [Int], edit sizes: [Int], line: Int, group: Int) {
  sizes[labels[line]] -= 1
  sizes[group] += 1
  labels[line] = group
}

// A line, and the bits that it would add to put it in some other group.
type Move { line: Int, cost: F64 }

fn is_cheaper(a: Move, b: Move) -> Bool {
  a.cost < b.cost or (a.cost == b.cost and a.line < b.line)
}

// Sends each line with no label from the last group, where they begin, to its cheapest labelled
// one. So the prices are those of the labelled lines alone.
internal fn place_unlabelled(edit blocks: Blocks, axis: Axis, labelling: Labelling) {
  proved require keeps_places(blocks.grouping(axis).group_of, labelling)
  claim Freedom.held(labelling).allows(blocks.grouping(axis))
  claim identical(blocks.grouping(axis.other), (old blocks).grouping(axis.other))
  claim identical(blocks.table, old blocks.table)
  claim if (old blocks).grouping(axis).count() == labelling.label_count {
    identical(blocks, old blocks)
  }

  if blocks.grouping(axis).count() == labelling.label_count { return }
  labels = cheapest_groups(blocks, axis, Rule { freedom: :held(labelling) })
  proof keeps_every_group(labels, labelling)
  blocks = blocks.with_grouping(axis, Grouping.of(labels, labelling.label_count))
}

// What a line would cost in each group, in bits, at the blocks' present densities.
type Prices {
  // The price of a line with no filled cells, with that of saying which group it's in.
  empty_line: List<F64>,
  // What each filled cell adds, by the group that crosses the line there and then by the line's.
  filled_cell: List<List<F64>>,
}

fn Prices.of(blocks: Blocks, axis: Axis) -> Prices {
  own = blocks.grouping(axis)
  var empty_line = own.sizes.map(size => (F64(own.group_of.size) / F64(size)).log2())
  var filled_cell = List<List<F64>>()
  for crossing, width in blocks.grouping(axis.other).sizes {
    var extras = List<F64>()
    for group, height in own.sizes {
      filled = blocks.filled_at(axis, group, crossing)
      yes = F64(filled) + added_cells
      no = F64(height * width - filled) + added_cells
      empty_line[group] += F64(width) * (yes / no).log1p() / F64(2.0).ln()
      extras.push((no / yes).log2())
    }

    filled_cell.push(extras)
  }

  Prices { empty_line, filled_cell }
}

// How much more a line costs in one group than in another.
fn Prices.of_move(self, blocks: Blocks, axis: Axis, line: Int, from: Int, to: Int) -> F64 {
  crossing_of = blocks.grouping(axis.other).group_of
  var cost = @empty_line[to] - @empty_line[from]
  for position in blocks.table.lines(axis).filled_in(line) {
    extras = @filled_cell[crossing_of[position]]
    cost += extras[to] - extras[from]
  }

  cost
}

// Returns the cheapest group for each line that may move. In a tie, a line stays where it is, or if
// it may not, takes the first.
simd fn cheapest_groups(blocks: Blocks, axis: Axis, rule: Rule = Rule {}) -> List<Int> {
  claim if rule.freedom is :held(labelling)
      and keeps_places(blocks.grouping(axis).group_of, labelling) {
    keeps_places(result, labelling)
  }

  prices = Prices.of(blocks, axis)
  lines = blocks.table.lines(axis)
  crossing_of = blocks.grouping(axis.other).group_of
  choices = if rule.freedom is :held(labelling) {
    labelling.label_count
  } else {
    prices.empty_line.size
  }

  var labels = copy blocks.grouping(axis).group_of, costs = copy prices.empty_line
  for line in 0..labels.size {
    if not rule.lets_move(line) { continue }
    costs.copy_from(prices.empty_line)
    for position in lines.filled_in(line) {
      add_to(edit costs, prices.filled_cell[crossing_of[position]])
    }

    var cheapest = if labels[line] < choices { labels[line] } else { 0 }, lowest = costs[cheapest]
    for group, cost in costs[..choices] {
      if cost < lowest { (cheapest, lowest) = (group, cost) }
    }

    labels[line] = cheapest
  }

  labels
}

inline fn add_to(edit totals: [F64], amounts: [F64]) {
  require amounts.size == totals.size

  for i in 0..totals.size { totals[i] += amounts[i] }
}
