// How many bits it takes to describe a table by its blocks. README.md gives the formulas.

part proofs/lengths

// Lengths are whole millionths of a bit, and each term is rounded by itself. With floats, a sum
// would depend on its order, and renumbering the groups could pass for an improvement.
internal type Microbits = Int where it >= 0

internal const microbits_per_bit = 1_000_000.0
internal const ln_2 = F64(2.0).ln()

// The length of a table's description, in its three parts.
pub type Length {
  internal readonly groups: Microbits,
  internal readonly counts: Microbits,
  internal readonly cells: Microbits,
}

// Measures a table whose groups have these sizes, and whose blocks have these many filled cells.
internal fn Length.of(row_sizes: [Int], column_sizes: [Int], filled: [List<Int>]) -> Length {
  spec layout = Layout { row_sizes, column_sizes, filled }
  claim is_measure_of(result, layout)

  var counts = 0, cells = 0
  for row_group, height in row_sizes {
    invariant counts == first_rows(layout, :counts, row_group)
    invariant cells == first_rows(layout, :cells, row_group)

    spec counts_before = counts
    spec cells_before = cells
    for column_group, width in column_sizes {
      invariant counts == counts_before + first_blocks(layout, :counts, row_group, column_group)
      invariant cells == cells_before + first_blocks(layout, :cells, row_group, column_group)

      counts += count_length(height * width)
      cells += cells_length(filled[row_group][column_group], height * width)
    }
  }

  Length { groups: grouping_length(row_sizes) + grouping_length(column_sizes), counts, cells }
}

internal fn Length.total(self) -> Microbits { @groups + @counts + @cells }

// The whole description.
pub fn Length.bits(self) -> F64 { to_bits(@total()) }

// The part that says how many groups there are, how large each is and who is in it.
pub fn Length.group_bits(self) -> F64 { to_bits(@groups) }

// The part that says how many cells of each block are filled.
pub fn Length.count_bits(self) -> F64 { to_bits(@counts) }

// The part that says which cells those are. It's 0 if every block is full or empty.
pub fn Length.cell_bits(self) -> F64 { to_bits(@cells) }

fn grouping_length(sizes: [Int]) -> Microbits {
  claim result == grouping_terms(sizes)

  if sizes.is_empty() { return 0 }
  line_count = sizes.sum()
  sizes_length(sizes.size, line_count) + sizes.sum(size => share_length(size, line_count))
}

// The length of the number of groups and of their sizes. The last size follows from the others.
internal fn sizes_length(group_count: Int, line_count: Int) -> Microbits {
  count = F64(group_count)
  from_bits((count * (count + 1.0)).log2() + (count - 1.0) * F64(line_count).log2())
}

// The length of a block's count, which is a number from 0 to its area.
internal fn count_length(area: Int) -> Microbits { from_bits((F64(area) + 1.0).log2()) }

// The length of a block's cells, once its count is known.
internal fn cells_length(filled: Int, area: Int) -> Microbits {
  share_length(filled, area) + share_length(area - filled, area)
}

// What it costs to mark `part` items out of `whole`, at log2(whole / part) bits each.
internal fn share_length(part: Int, whole: Int) -> Microbits {
  require 0 <= part <= whole

  if part == 0 { return 0 }

  // For the empty cells of a huge sparse block, whole / part would round to 1.
  from_bits(F64(part) * (F64(whole - part) / F64(part)).log1p() / ln_2)
}

fn from_bits(bits: F64) -> Microbits {
  (bits * microbits_per_bit).round().to_int(0) else panic("a table in memory is under 2^43 bits")
}

fn to_bits(length: Microbits) -> F64 { F64(length) / microbits_per_bit }
