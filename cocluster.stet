// Sorts the rows and columns of a sparse yes-or-no table into matching blocks, choosing both group
// counts by how briefly the table can be described.
//
// Make a Table from its filled cells, and pass it to `cluster`, or to `cluster_with` to steer the
// groups.

pub module

import ./arranging { arrange }
import ./blocks { Blocks, total_length }
import ./groupings
import ./lengths
import ./rules { Rules }
import ./search { shorten }
import ./steered { steer }
import ./steering { Plan, max_first_blocks, meets_steering }
import ./surprises { has_the_top, is_ranked, is_true_of, most_surprising }
import ./tables

pub type Table = tables.Table
pub type Cell = tables.Cell
pub type TableError = tables.TableError
pub type Side = tables.Side
pub type Axis = tables.Axis
pub type Steering = steering.Steering
pub type Labels = steering.Labels
pub type SteeringError = steering.SteeringError
pub type Grouping = groupings.Grouping
pub type Block = blocks.Block
pub type Length = lengths.Length
pub type Surprise = surprises.Surprise

// A table with its rows and columns grouped. Groups are numbered in the order to show them.
pub type Clustering {
  found: Blocks,
  // The length of the table's description as one block, to compare with `length()`.
  pub readonly ungrouped_length: Length,
  // The label of each group, or none if that side wasn't held.
  pub readonly row_labels: List<Int>? = none,
  pub readonly column_labels: List<Int>? = none,
}

// Groups a table's rows and columns. The same table always gets the same answer.
pub fn cluster(take table: Table) -> Clustering {
  claim terminates
  claim identical(result.table(), old table)
  claim result.rows().group_of.size == (old table).row_count
  claim result.columns().group_of.size == (old table).column_count

  // Groups are only returned if they pay for themselves.
  claim result.length().total() <= result.ungrouped_length.total()
  claim if result.rows().count() > 1 or result.columns().count() > 1 {
    result.length().total() < result.ungrouped_length.total()
  }

  // What they're compared with is the whole table as one block.
  claim if (old table).row_count > 0 and (old table).column_count > 0 {
    result.ungrouped_length
      == Length.of([(old table).row_count], [(old table).column_count], [[(old table).cells.size]])
  }

  var found = Blocks.whole(Frozen.of(table))
  ungrouped_length = found.length
  shorten(edit found)
  Clustering { found: arrange(found), ungrouped_length }
}

// Groups a table's rows and columns, steering either side or both. The same table and steering
// always get the same answer.
pub fn cluster_with(
  take table: Table,
  rows: Steering = Steering {},
  columns: Steering = Steering {},
) -> Clustering fails SteeringError {
  spec height = (old table).row_count
  spec width = (old table).column_count
  claim terminates
  claim succeeds
    == (rows.is_valid(height)
      and columns.is_valid(width)
      and rows.first_count(height) * columns.first_count(width) <= 10_000_000)
  claim if succeeds { identical(result.table(), old table) }

  // Held labels, limits and least sizes are kept.
  claim if succeeds {
    rows.is_met_by(result.rows()) and columns.is_met_by(result.columns())
  }

  claim if succeeds { rows.names(result.rows(), result.row_labels) }
  claim if succeeds { columns.names(result.columns(), result.column_labels) }

  // With nothing held, the answer is no longer than the whole table as one block.
  claim if succeeds and rows.labels is not :held(_) and columns.labels is not :held(_) {
    result.length().total() <= result.ungrouped_length.total()
  }

  claim if succeeds and height > 0 and width > 0 {
    result.ungrouped_length == Length.of([height], [width], [[(old table).cells.size]])
  }

  // If the beginning groups would do as an answer, it's no longer than they are.
  claim if succeeds and rows.can_end_as_it_begins(height) and columns.can_end_as_it_begins(width) {
    result.length().total() <= total_length(
      Blocks.of(result.found.table, rows.first_groups(height), columns.first_groups(width))
    )
  }

  row_plan = Plan.of(rows, :rows, table.row_count)
  column_plan = Plan.of(columns, :columns, table.column_count)
  if row_plan.group_count() * column_plan.group_count() > max_first_blocks {
    fail :too_many_blocks(row_plan.group_count(), column_plan.group_count())
  }

  spec plans = (row_plan, column_plan)
  first = Blocks.of(Frozen.of(table), row_plan.first, column_plan.first)
  searched = steer(first, Rules { rows: row_plan.rule, columns: column_plan.rule })
  found = arrange(searched)
  proof meets_steering(rows, plans.0, searched.rows, found.rows)
  proof meets_steering(columns, plans.1, searched.columns, found.columns)
  Clustering {
    ungrouped_length: Blocks.whole(found.table).length,
    row_labels: rows.held_labels(found.rows),
    column_labels: columns.held_labels(found.columns),
    found,
  }
}

pub fn Clustering.table(self) -> read Table { @found.table }

pub fn Clustering.rows(self) -> read Grouping { @found.rows }

pub fn Clustering.columns(self) -> read Grouping { @found.columns }

// The length of the table's description with these groups.
pub fn Clustering.length(self) -> Length {
  claim result == Length.of(@rows().sizes, @columns().sizes, @found.filled)

  @found.length
}

pub fn Clustering.block(self, row_group: Int, column_group: Int) -> Block {
  require 0 <= row_group < @rows().count(), 0 <= column_group < @columns().count()
  claim result.area == @rows().sizes[row_group] * @columns().sizes[column_group]
  claim result.filled == @table().cells.count(cell => {
    @rows().group_of.get(cell.row) == row_group
      and @columns().group_of.get(cell.column) == column_group
  })

  @found.block(row_group, column_group)
}

// Returns up to `limit` of the cells that break their block's pattern, with the most surprising
// first. Ties go by row and then by column.
pub fn Clustering.surprises(self, limit: Size) -> List<Surprise> {
  // Each really does break its block's pattern.
  claim every surprise in result { is_true_of(@found, surprise) }

  // A cell that does is only left out of a full list, in which none is less surprising.
  claim result.size <= limit and has_the_top(@found, result, limit)
  claim is_ranked(result) and result.all_distinct(surprise => surprise.cell)

  most_surprising(@found, limit)
}
