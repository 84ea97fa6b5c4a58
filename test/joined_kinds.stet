// Draws tables of full or empty blocks, and measures their steered answers against the best way of
// joining their kinds, which it finds by trying every way. README.md sums up the figures that it
// prints.

import cocluster { Steering, Table, cluster_with }
import random
import /support/checks { check }
import /support/kinds { shuffled, table_by_kinds }

const tables_per_case = 1000

// What's asked of one side.
type Ask = nothing | limit | least_size | both

// The sizes of each side's kinds, and which of their blocks are full.
data Kinds { heights: List<Int>, widths: List<Int>, is_full: List<List<Bool>> }

// There are 3 to 6 kinds on each side, and no two are alike.
fn random_kinds(edit rng: random.Rng) -> Kinds {
  heights = List.filled_by(3 + rng.below(4), _ => [5, 8, 10, 10, 20, 30, 100][rng.below(7)])
  widths = List.filled_by(3 + rng.below(4), _ => [5, 8, 10, 20, 30][rng.below(5)])
  loop {
    is_full = heights.map(_ => widths.map(_ => rng.chance(0.5)))
    turned = List.filled_by(widths.size, column => is_full.map(row => row[column]))
    if Set.of(is_full).size == heights.size and Set.of(turned).size == widths.size {
      return Kinds { heights, widths, is_full }
    }
  }
}

// A limit is under the number of kinds, and a least size is over the smallest kind's.
fn random_steering(edit rng: random.Rng, sizes: [Int], ask: Ask) -> Steering {
  var steering = Steering {}
  if ask is :limit | :both { steering.limit = 2 + rng.below(sizes.size - 2) }
  if ask is :least_size | :both {
    smallest = sizes.min() else panic("there are kinds")
    steering.least_size = smallest + 1 + rng.below(max(sizes.sum() / 3 - smallest, 1))
  }

  steering
}

fn Kinds.table(self, edit rng: random.Rng) -> Table {
  (rows, columns) = (shuffled(edit rng, @heights), shuffled(edit rng, @widths))
  table_by_kinds(rows, columns, (r, c) => @is_full[r][c])
}

// Each kind's group, and each group's number of lines.
data Joining { group_of: List<Int>, sizes: List<Int> }

fn every_joining(sizes: [Int], steering: Steering) -> List<Joining> {
  var all: List<Joining> = [Joining { group_of: [], sizes: [] }]
  for size in sizes {
    all = all.flat_map(earlier => List.filled_by(earlier.sizes.size + 1, group => {
      var next = copy earlier
      next.group_of.push(group)
      if group == next.sizes.size { next.sizes.push(size) } else { next.sizes[group] += size }
      next
    }))
  }

  all.filter(joining => {
    joining.sizes.size <= (steering.limit else sizes.size)
      and joining.sizes.all(size => size >= (steering.least_size else 1))
  })
}

fn share_bits(part: Int, whole: Int) -> F64 {
  if part == 0 { 0.0 } else { F64(part) * (F64(whole) / F64(part)).log2() }
}

fn Joining.bits(self) -> F64 {
  (count, lines) = (F64(@sizes.size), @sizes.sum())
  (count * (count + 1.0)).log2()
    + (count - 1.0) * F64(lines).log2()
    + @sizes.sum(size => share_bits(size, lines))
}

// The description's length, by README.md's formulas.
fn Kinds.bits(self, rows: Joining, columns: Joining) -> F64 {
  var filled = List.filled(rows.sizes.size, List.filled(columns.sizes.size, 0))
  for r, height in @heights {
    for c, width in @widths {
      if @is_full[r][c] {
        filled[rows.group_of[r]][columns.group_of[c]] += height * width
      }
    }
  }

  var bits = rows.bits() + columns.bits()
  for r, height in rows.sizes {
    for c, width in columns.sizes {
      (area, count) = (height * width, filled[r][c])
      bits += F64(area + 1).log2() + share_bits(count, area) + share_bits(area - count, area)
    }
  }

  bits
}

// How much longer a random table's answer is than the best joining, in percent.
fn percent_longer(edit rng: random.Rng, row_ask: Ask, column_ask: Ask) -> F64 {
  kinds = random_kinds(edit rng)
  rows = random_steering(edit rng, kinds.heights, row_ask)
  columns = random_steering(edit rng, kinds.widths, column_ask)
  column_joinings = every_joining(kinds.widths, columns)
  var best = F64.infinity()
  for row_joining in every_joining(kinds.heights, rows) {
    for column_joining in column_joinings {
      best = min(best, kinds.bits(row_joining, column_joining))
    }
  }

  100.0 * (cluster_with(kinds.table(edit rng), rows, columns).length().bits() / best - 1.0)
}

const cases: List<(Ask, Ask)> = [
  (:limit, :nothing),
  (:limit, :limit),
  (:both, :nothing),
  (:least_size, :least_size),
  (:both, :both),
]

fn main() {
  var rng = random.new(1), is_near = true
  for (rows, columns) in cases {
    gaps = List.filled_by(tables_per_case, _ => percent_longer(edit rng, rows, columns))
    (longer, far) = (gaps.count(gap => gap > 0.001), gaps.count(gap => gap > 5.0))
    worst = gaps.max() else panic("there are tables")
    counts = "{longer} longer, {far} by over 5%, at worst by {worst.to_fixed(1)}%"
    Console.print("rows {rows.name}, columns {columns.name}: {counts}")
    if 200 * far > tables_per_case or worst > 20.0 { is_near = false }
  }

  check(is_near, "at most 1 answer in 200 is over 5% longer, and none 20%")
}
