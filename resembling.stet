// Guesses a held group for each line with no label, by comparing it with the labelled lines cell by
// cell. That needs no groups on the other side, and one labelled line counts for as much as many.

import ./blocks { Blocks }
import ./groupings { Grouping }
import ./labellings { Labelling, keeps_every_group }
import ./rules { Freedom }
import ./tables { Axis }
import ./tuning { clear_odds_ratio, missed_lines_divisor }

// Moves each line with no label to the group that it most resembles, if that's clearly more than it
// resembles its own. Resemblance is the cosine between the line and the sum of a group's labelled
// lines, so it's 1 for a copy of them all, and 0 if they share no filled cell.
internal fn by_resemblance(blocks: Blocks, axis: Axis, labelling: Labelling) -> Grouping {
  proved require Freedom.held(labelling).allows(blocks.grouping(axis))
  claim Freedom.held(labelling).allows(result)

  fillers = count_fillers(blocks, axis, labelling)
  var squares = List.filled(labelling.label_count, 0.0)
  for counts in fillers {
    for count in counts { squares[count.key] += F64(count.value) * F64(count.value) }
  }

  norms = squares.map(square => square.sqrt())
  var labels = copy blocks.grouping(axis).group_of, cosines = List.filled(norms.size, 0.0)
  for line in 0..labels.size {
    if labelling.is_labelled(line) { continue }
    positions = blocks.table.lines(axis).filled_in(line)
    norm = F64(positions.size).sqrt()
    cosines.fill(0.0)
    for position in positions {
      for count in fillers[position] {
        cosines[count.key] += F64(count.value) / (norms[count.key] * norm)
      }
    }

    nearest = cosines.find_max_by(cosine => cosine) else panic("the line is in some group")
    if is_clearly_more(cosines[nearest], cosines[labels[line]]) { labels[line] = nearest }
  }

  proof keeps_every_group(labels, labelling)
  Grouping.of(labels, labelling.label_count)
}

// For each crossing line, how many of each group's labelled lines fill it, if any do.
fn count_fillers(
  blocks: Blocks,
  axis: Axis,
  labelling: Labelling,
) -> List<List<MapEntry<Int, Int>>> {
  List.filled_by(blocks.grouping(axis.other).group_of.size, position => {
    var counts = Map<Int, Int>()
    for line in blocks.table.lines(axis.other).filled_in(position) {
      if labelling.is_labelled(line) { counts.increment(labelling.grouping.group_of[line]) }
    }

    counts.entry_list()
  })
}

// Compares two cosines as odds, since they're all near 0 in a sparse table, and near 1 in a full
// one.
fn is_clearly_more(cosine: F64, other: F64) -> Bool {
  cosine > other and cosine * (1.0 - other) > clear_odds_ratio * other * (1.0 - cosine)
}

// The guess would give some group many more lines, beside the number that it was found to have.
internal fn starves_a_group(found: Grouping, guess: Grouping) -> Bool {
  var missed = List.filled(found.count(), 0)
  for line, group in guess.group_of {
    if group != found.group_of[line] { missed[group] += 1 }
  }

  found.group_of.any(group => missed_lines_divisor * missed[group] > found.sizes[group])
}
