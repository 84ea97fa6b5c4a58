# Notes

## Open questions about the spec
- **What does describing the groups cost?** SPEC.md doesn't say. The usual method for this job
  (cross-associations) pays for the groups' sizes but not for who is in them, and so finds groups
  in pure noise. This package pays for both, and so finds fewer groups in small or faint tables.
- **What if splitting the most mixed group doesn't help?** The next most mixed is tried, and so on,
  since one large noisy group would otherwise hide every other block.
- **Should the search look past a split that doesn't pay?** SPEC.md says to keep a split only if it
  shortens the description, so groups that only pay after many splits can be missed. One table of
  1,000 kinds of row, each repeated 20 times, gets only a handful of groups, while a similar one
  gets 700 and is 30% shorter. Keeping a run of splits that pays as a whole could find them, but
  would bend that rule and take longer.
- **Should empty rows and columns be free?** Each costs time and memory, so raw ids with wide gaps
  can run the caller out of memory, with no `TableError`. The alternative is a much lower limit on a
  side, or groupings that list only the lines in use, which would change `group_of`.
- **Should regrouping stop early once it saves very little?** It goes on while it saves anything, so
  a table that changes gradually, such as a diagonal band, takes time that grows much faster than
  its cells. Stopping early would be faster, and leave the description a little longer.

## Rules that must always hold
1. Every row and every column is in exactly one group, and no group is empty.
2. A block's count is the number of filled cells in it, so the counts add up to the table's.
3. A split is kept only if it shortens the total description, with the groups' own cost included.
4. The display order shows every row and column once, with each group's members side by side.
5. A cell that's reported as surprising really does break its block's pattern, and no cell that's
   left out is more surprising.
6. The table is the one that I gave: no filled cell is lost, invented or counted twice.

## Other rules that a user would notice
- Row groups are numbered from the most filled cells to the fewest. Each column group is placed by
  the row group in which it's densest, or by the earliest of those if several are equal. Column
  groups that are placed by the same row group go from the densest to the sparsest, and a group of
  empty columns is last.
- In a tie, the group with the earlier first member comes first. Within a group, members keep their
  order.
- Surprises that tie are listed by row and then by column.
- A block that's exactly half full has no pattern to break, so it has no surprises.
- A table may have no rows or no columns, and then has no groups on that side.
