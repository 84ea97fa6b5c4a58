# Notes

## Rules that must always hold
They hold with or without steering.
1. Every row and every column is in exactly one group, and no group is empty.
2. A block's count is the number of filled cells in it, so the counts add up to the table's.
3. A split is kept only if it shortens the total description, with the groups' own cost included.
   One that doesn't is never kept, even if later ones would make up for it.
4. The display order shows every row and column once, with each group's members side by side.
5. A cell that's reported as surprising really does break its block's pattern, and no cell that's
   left out is more surprising.
6. The table is the one that the caller gave: no filled cell is lost, invented or counted twice.
7. On a held side, two labelled lines share a group exactly when they share a label, and there are
   as many groups as labels.
8. No side has more groups than its limit, or a group with fewer members than its least size.
9. Where the kinds are plain and each has its own held label, new lines get their own kind's label,
   however unevenly the kinds are labelled. A kind is plain if dividing the other side for it
   shortens the description. Placing new lines rightly comes before speed.
10. Whatever the order of the lines, a start with a label for each takes memory in proportion to the
    table and its beginning blocks.

## Other rules that a user would notice
- Row groups are numbered from the most filled cells to the fewest. Each column group is placed by
  the row group in which it's densest, or by the earliest of those if several are equal. Column
  groups that are placed by the same row group go from the densest to the sparsest, and a group of
  empty columns is last. In a tie, the group with the earlier first member comes first.
- A table may have no rows or no columns, and then has no groups on that side.
- If splitting the most mixed group doesn't help, the next most mixed is tried.
- On a held side, the lines with no label are first placed by the labelled lines alone, and then
  regrouped along with them, so one new line's group can depend on the others. A line that fits
  several held groups equally well joins the one whose label comes first in the list.
- If a held group has missed over a quarter as many lines as it has, which resemble its labelled
  ones cell by cell, new lines are placed a second time, and the shorter answer is kept. That isn't
  tried if the other side is held with every line labelled.
- A held side's lines with no label don't count as a group, against its limit or the 10 million
  blocks. A start's do count toward the blocks.
- If steering has several faults, the rows' is reported before the columns', and too many blocks
  last.
- When limits or least sizes make both sides shrink, keeping the kinds apart is worth a slightly
  longer description. So under any limits or least sizes, another way of joining whole groups is
  taken only if it saves over 2% of the `cell_bits()` of the answer without them.
- A group that would get too small keeps the lines that would save least by leaving. Groups that are
  too small are filled up one at a time, with the lines that cost least to move, and the earliest of
  those in a tie. A split that needs filling up is kept only if it pays both before and after.
