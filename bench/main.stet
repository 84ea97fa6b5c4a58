// Times the package on large random tables, and shows how many groups it finds in each.

import cocluster { Cell, Labels, Steering, Table, cluster, cluster_with }
import random

// A table with `kinds` equal blocks on its diagonal, once its rows and columns are sorted.
data Shape {
  name: Text,
  rows: Int,
  columns: Int,
  kinds: Int,
  cells_per_row: Int,
  // A higher power crowds more of the cells into the first few columns, as best-sellers do.
  skew: F64 = 1.0,
  // This many rows with no cells are added, and as many columns.
  empty_lines: Int = 0,
  steer: (Steer, Steer)? = none,
  least_sizes: (Int, Int)? = none,
}

// How to steer one side. A line's label is its number modulo the count, so 20 labels are the kinds.
type Steer = free | limit(Int) | start(count: Int) | held(count: Int, percent_labelled: Int)

fn Steer.steering(self, line_count: Int, least_size: Int?) -> Steering {
  steering = match self {
    :free => Steering {}
    :limit(limit) => Steering { limit }
    :start(count) => Steering { labels: Labels.start(labels(line_count, count, 100)) }
    :held(count, percent) => Steering { labels: Labels.held(labels(line_count, count, percent)) }
  }

  Steering { ..steering, least_size }
}

fn labels(line_count: Int, count: Int, percent_labelled: Int) -> List<Int?> {
  List.filled_by(line_count, line => {
    if 100 * line < percent_labelled * line_count { some(line % count) } else { none }
  })
}

// The table that's named "skewed", with its rows and its columns steered.
fn steered(name: Str, rows: Steer, columns: Steer, least_sizes: (Int, Int)? = none) -> Shape {
  Shape {
    name,
    rows: 100_000,
    columns: 50_000,
    kinds: 20,
    cells_per_row: 20,
    skew: 3.0,
    steer: (rows, columns),
    least_sizes,
  }
}

// This share of the cells is put anywhere in its row, and not in the row's block.
const noise = 0.1

const shapes: List<Shape> = [
  Shape { name: "small", rows: 5000, columns: 2000, kinds: 10, cells_per_row: 20 },
  Shape { name: "20 blocks", rows: 100_000, columns: 50_000, kinds: 20, cells_per_row: 20 },
  Shape { name: "100 blocks", rows: 100_000, columns: 50_000, kinds: 100, cells_per_row: 20 },
  Shape { name: "skewed", rows: 100_000, columns: 50_000, kinds: 20, cells_per_row: 20, skew: 3.0 },
  Shape { name: "noise", rows: 100_000, columns: 50_000, kinds: 1, cells_per_row: 20 },
  Shape { name: "very sparse", rows: 1_000_000, columns: 1_000_000, kinds: 1, cells_per_row: 1 },
  Shape { name: "large", rows: 1_000_000, columns: 100_000, kinds: 20, cells_per_row: 10 },
  Shape {
    name: "padded",
    rows: 5000,
    columns: 2000,
    kinds: 10,
    cells_per_row: 20,
    empty_lines: 1_000_000,
  },
  Shape {
    name: "long sides",
    rows: 3,
    columns: 1000,
    kinds: 1,
    cells_per_row: 1,
    empty_lines: 10_000_000,
  },
  steered("measure", :held(20, 100), :held(20, 100)),
  steered("place", :held(20, 90), :held(20, 100)),
  steered("place and search", :held(20, 90), :free),
  steered("place most", :held(20, 1), :free),
  steered("good start", :start(20), :start(20)),
  steered("limits", :limit(10), :limit(10)),
  steered("start 1001 x 1001", :start(1001), :start(1001)),
  steered("start 3161 x 3161", :start(3161), :start(3161)),
  steered("start 100000 x 1", :start(100_000), :free),
  steered("hold 100000 x 1", :held(100_000, 100), :free),
  steered("hold 100 x 50000", :held(100, 100), :held(50_000, 100)),
  steered("start 199 x 50000", :start(199), :start(50_000)),
  steered("least sizes", :free, :free, (200, 50)),
  steered("large least sizes", :free, :free, (6000, 1000)),
  steered("limits and least sizes", :limit(10), :limit(10), (8000, 4000)),
  steered("place and fill", :held(20, 90), :held(20, 100), (5000, 1)),
  steered("fill 10000 x 20", :held(10_000, 50), :held(20, 100), (10, 1)),
]

fn random_cells(shape: Shape) -> List<Cell> {
  var rng = random.new(1), cells = List<Cell>()
  width = shape.columns / shape.kinds
  for row in 0..shape.rows {
    for _ in 0..shape.cells_per_row {
      kind = if rng.chance(noise) { rng.below(shape.kinds) } else { row % shape.kinds }
      rank = (rng.float().pow(shape.skew) * F64(width)).floor().to_int() else panic("it's finite")
      cells.push(Cell { row, column: rank * shape.kinds + kind })
    }
  }

  cells
}

// Runs the shapes that are named as arguments, or all of them.
fn main() {
  names = Env.args()
  for shape in shapes {
    if not names.is_empty() and not names.any(name => name == shape.name) { continue }
    cells = random_cells(shape)
    rows = shape.rows + shape.empty_lines
    columns = shape.columns + shape.empty_lines
    start = Clock.monotonic()
    table = Table.new(rows, columns, cells)
    found = if shape.steer is some((row_steer, column_steer)) {
      cluster_with(
        table,
        row_steer.steering(rows, shape.least_sizes.map(sizes => sizes.0)),
        column_steer.steering(columns, shape.least_sizes.map(sizes => sizes.1)),
      )
    } else {
      cluster(table)
    }

    surprises = found.surprises(10)
    seconds = (Clock.monotonic() - start).float_seconds().to_fixed(1)
    size = "{rows} x {columns}, {found.table().cells.size} filled"
    groups = "{found.rows().count()} x {found.columns().count()} groups"
    Console.print("{shape.name} ({size}): {groups} and {surprises.size} surprises in {seconds} s")
  }
}
